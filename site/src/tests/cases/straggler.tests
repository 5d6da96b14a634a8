// A race of 22.2 km due north, released at 08:00 on the 14th, with a fix a minute. Ace takes 20
// minutes and Dozy 25. Tardy flies beside Ace for 10, and may be heard of again days later.
import test_tabs { BrowserTab }
import ../helpers/page {
  arrivals, choose_bird, diary_lines, diary_moments, facts, lost_time, notes, open_race, refusal,
  speed,
}

with test_tabs

const cut_short = "A race ends 4 days after the release, so later positions of Tardy were left out. Check the dates."

// `north` is in hundred-thousandths of a degree from the release.
fn row(name: Str, time: Str, north: Int) -> Text {
  "{name},2026-06-{time},{(50.0 + F64(north) / 1e5).to_fixed(5)},4.00000\n"
}

fn flight(name: Str, step: Int, minutes: Int, day: Int = 14) -> Text {
  List.filled_by(minutes + 1, i => row(name, "{day} 08:{i.zero_pad(2)}:00", step * i)).join("")
}

fn finishers() -> Text { flight("Ace", 1000, 20) + flight("Dozy", 800, 25) }

fn tardy(time: Str, north: Int) -> Text { flight("Tardy", 1000, 10) + row("Tardy", time, north) }

fn expect_finishers(tab: BrowserTab) {
  expect arrivals(tab)[..2] == ["08h19", "08h24"]
  choose_bird(tab, "Ace")
  expect speed(tab) == "1112 m/min"
  choose_bird(tab, "Dozy")
  expect speed(tab) == "889 m/min" and lost_time(tab) == ["4:57 min lost", "0:00", "0:00", "+4:57"]
}

fn expect_tardy_halfway(tab: BrowserTab) {
  expect arrivals(tab).last() == "to 11.1 km"
  choose_bird(tab, "Tardy")
  expect lost_time(tab) == ["0:00 min lost", "0:00", "0:00", "0:00"]
  expect diary_lines(tab) == ["was last recorded"]
  expect diary_moments(tab) == ["08h10, at 11.1 km"]
}

fn expect_plain_answer(tab: BrowserTab) {
  expect facts(tab) == ["22.2 km", "08h00", "2 of 3"]
  expect_finishers(tab)
  expect_tardy_halfway(tab)
}

test "a bird that's never heard of again needs no note" {
  tab = open_race(finishers() + flight("Tardy", 1000, 10))
  expect_plain_answer(tab)
  expect notes(tab).is_empty()
}

test "a straggler that's next heard after 4 days, at the loft or on a roof, is cut short" {
  (time, north) = each(("19 09:00:00", 20_000), ("19 09:00:00", 15_000), ("18 08:00:01", 20_000))
  tab = open_race(finishers() + tardy(time, north))
  expect_plain_answer(tab)
  expect notes(tab) == [cut_short]
}

test "a position at exactly 96 hours is in the race" {
  tab = open_race(finishers() + tardy("18 08:00:00", 20_000))
  expect facts(tab) == ["22.2 km", "08h00", "3 of 3"] and notes(tab).is_empty()
  expect arrivals(tab) == ["08h19", "08h24", "05h56 on day 5"]
  expect diary_lines(tab).has("sent no positions for 95:50:00")
}

test "a lone straggler's last position still shows where home is" {
  tab = open_race(tardy("19 09:00:00", 20_000))
  expect facts(tab) == ["22.2 km", "08h00", "0 of 1"] and notes(tab) == [cut_short]
  expect_tardy_halfway(tab)
}

test "a bird whose rows are all from the next week is left out" {
  tab = open_race(finishers() + flight("Tardy", 1000, 20, day: 21))
  expect facts(tab) == ["22.2 km", "08h00", "2 of 2"]
  expect_finishers(tab)
  expect notes(tab) == [
    "Left out Tardy, whose record doesn't follow on from this release within 4 days. Check the dates.",
  ]
}

test "records are refused if that leaves no bird" {
  tab = open_race(row("Tardy", "14 08:00:00", 0) + row("Tardy", "19 09:00:00", 20_000))
  expect refusal(tab)
    == "These records run for over 4 days. Paste one race at a time, and check the dates."
}
