// The plain race of short_race.tests. Tardy flies beside Ace for 10 minutes, and may be heard of
// again days later.
import test_tabs { BrowserTab }
import ../helpers/page {
  arrivals, choose_bird, diary_lines, diary_moments, facts, lost_time, notes, open_race, refusal,
}
import ../helpers/short_race { day, expect_plain_answer, halfway, path, plain_race, row }

with test_tabs

const cut_short = "A race ends 4 days after the release, so later positions of Tardy were left out. Check the dates."

// That's 09:00 on the 19th.
const too_late = 5 * day + 60

fn tardy(minute: Int, north: Int, second: Int = 0) -> Text {
  path("Tardy", halfway) + row("Tardy", minute, north, second: second)
}

fn expect_tardy_halfway(tab: BrowserTab) {
  expect arrivals(tab).last() == "to 11.1 km"
  choose_bird(tab, "Tardy")
  expect lost_time(tab) == ["0:00 min lost", "0:00", "0:00", "0:00"]
  expect diary_lines(tab) == ["was last recorded"]
  expect diary_moments(tab) == ["08h10, at 11.1 km"]
}

test "a bird that's never heard of again needs no note" {
  tab = open_race(plain_race() + path("Tardy", halfway))
  expect_plain_answer(tab, "2 of 3")
  expect_tardy_halfway(tab)
  expect notes(tab).is_empty()
}

test "a straggler that's next heard after 4 days, at the loft or on a roof, is cut short" {
  (minute, second, north) = each((too_late, 0, 20_000), (too_late, 0, 15_000), (4 * day, 1, 20_000))
  tab = open_race(plain_race() + tardy(minute, north, second: second))
  expect_plain_answer(tab, "2 of 3")
  expect_tardy_halfway(tab)
  expect notes(tab) == [cut_short]
}

test "a position at exactly 96 hours is in the race" {
  tab = open_race(plain_race() + tardy(4 * day, 20_000))
  expect facts(tab) == ["22.2 km", "08h00", "3 of 3"] and notes(tab).is_empty()
  expect arrivals(tab) == ["08h19", "08h24", "05h56 on day 5"]
  expect diary_lines(tab).has("sent no positions for 95:50:00")
}

test "a lone straggler's last position still shows where home is" {
  tab = open_race(tardy(too_late, 20_000))
  expect facts(tab) == ["22.2 km", "08h00", "0 of 1"] and notes(tab) == [cut_short]
  expect_tardy_halfway(tab)
}

test "a bird whose rows are all from the next week is left out" {
  tab = open_race(plain_race() + path("Tardy", [(7 * day, 0), (7 * day + 20, 20_000)]))
  expect_plain_answer(tab, "2 of 2")
  expect notes(tab) == [
    "Left out Tardy, whose record doesn't follow on from this release within 4 days. Check the dates.",
  ]
}

test "records are refused if that leaves no bird" {
  tab = open_race(row("Tardy", 0, 0) + row("Tardy", too_late, 20_000))
  expect refusal(tab)
    == "These records run for over 4 days. Paste one race at a time, and check the dates."
}
