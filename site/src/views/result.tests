// The result of the race in short_race.tests.
import test_tabs { BrowserTab, css, open_tab }
import ../input/sheet { Sheet }
import ../tests/helpers/page { arrivals, diary_lines, notes, open_race, refusal }
import ../tests/helpers/short_race {
  expect_plain_answer, on_time, path, plain_race, plain_race_with_ride, ride, row, straight,
  tardy_with_ride,
}

with test_tabs

const both = Sheet { ..on_time, distance: "22250", clockings: "Ace, 08:27:00\nDozy, 08:25:20" }

fn table(tab: BrowserTab) -> List<Text> {
  tab.texts(css(".result td")).chunks(6).map(cells => cells.join(" | "))
}

fn speeds(tab: BrowserTab) -> List<Text> { tab.texts(css(".result td:nth-child(4)")) }

test "the result is in clocking order, on the next visit too, and leaves the chart alone" {
  tab = open_race(plain_race_with_ride(), sheet: both)
  for _ in 0..2 {
    expect_plain_answer(tab, "2 of 2")
    expect notes(tab).is_empty()
    expect tab.texts(css(".result th"))
      == ["Rank", "Bird", "Clocked", "Speed", "Behind", "At the loft"]
    expect table(tab) == [
      "1 | Dozy | 08:25:20 | 878.29 | 0:00 | 0:36",
      "2 | Ace | 08:27:00 | 824.07 | +1:40 | 7:13",
    ]

    tab.reload()
  }
}

test "with no distance, the speeds go by the chart's" {
  tab = open_race(plain_race_with_ride(), sheet: Sheet { ..both, distance: "" })
  expect speeds(tab) == ["877.86", "823.67"] and notes(tab).is_empty()
}

test "a distance that's far from the chart's is used, with a note" {
  tab = open_race(plain_race_with_ride(), sheet: Sheet { ..both, distance: "25000" })
  expect_plain_answer(tab, "2 of 2")
  expect speeds(tab) == ["986.84", "925.93"]
  expect notes(tab)
    == ["Your distance is 25000 m, and the chart's is 22239 m. The result uses yours, so check it."]
}

test "a distance that can't be read is refused" {
  expect refusal(open_race(plain_race_with_ride(), sheet: Sheet { ..both, distance: "22 km" }))
    == "Write the distance in whole meters, from 1000 to 2000000, such as 207415."
}

test "a tie, a stranger, a second clocking and lines that are no use" {
  clockings = """
    dozy, 08:26:00
    Tardy, 08:25:20
    Dozy, 08:25:20
    Witpen, 08:30:00
    Ace, 2026-06-18 08:00:01
    Ace, later
    """

  tab = open_race(plain_race_with_ride() + tardy_with_ride(), sheet: Sheet { ..both, clockings })
  expect_plain_answer(tab, "2 of 3")
  expect arrivals(tab)[2] == "to 11.1 km"
  expect notes(tab) == [
    "Skipped lines 5 and 6 of the clockings. A line needs a bird, and a time that's within 4 days after the release.",
  ]

  expect table(tab) == [
    "1 | Dozy | 08:25:20 | 878.29 | 0:00 | 0:36",
    "1 | Tardy | 08:25:20 | 878.29 | 0:00 | –",
    "3 | Witpen, no record | 08:30:00 | 741.67 | +4:40 | –",
    "– | Ace | – | – | – | –",
  ]
}

test "there's no time at the loft after a dropout, or for a bird that's clocked too soon" {
  gappy = path("Dozy", ride + [(0, 0), (15, 12_000)]) + row("Dozy", 25, 20_000)
  tab = open_race(path("Ace", ride + straight) + gappy, sheet: Sheet {
    ..both,
    clockings: "Ace, 08:19:00\nDozy, 08:25:20",
  })

  expect_plain_answer(tab, "2 of 2")
  expect tab.texts(css(".team td.silence")) == ["–", "9:44"]
  expect diary_lines(tab).has("sent no positions for 10:00")
  expect table(tab)
    == ["1 | Ace | 08:19:00 | 1171.05 | 0:00 | –", "2 | Dozy | 08:25:20 | 878.29 | +6:20 | –"]
  expect notes(tab) == [
    "Ace was clocked before getting home on the chart. Check the clockings, and the trackers' clock.",
  ]
}

test "with a slow tracker, a bird is only named if it was still seen short of home" {
  (clocked, cells, is_named) = each(
    ("08:20:20", "1093.72 | 0:00 | –", false),
    ("08:18:00", "1235.50 | 0:00 | –", true),
    ("08:21:00", "1059.00 | 0:00 | 0:19", false),
  )
  records = List.filled_by(8, i => row("Ace", 3 * i, min(3000 * i, 20_000))).join("")
  tab = open_race(records, sheet: Sheet { clockings: "Ace, {clocked}" })
  expect arrivals(tab) == ["08h20"]
  expect table(tab) == ["1 | Ace | {clocked} | {cells}"]
  expect notes(tab).map(note => note.starts_with("Ace was clocked before getting home"))
    == if is_named { [true] } else { [] }
}

test "with no release time, clockings count from the release that's found" {
  tab = open_race(plain_race(), sheet: Sheet {
    clockings: "Ace, 2026-06-15 08:00:00\nDozy, 08:25:20",
  })

  expect table(tab) == [
    "1 | Dozy | 08:25:20 | 877.86 | 0:00 | 0:36",
    "2 | Ace | 08:00:00 on day 2 | 15.44 | +23:34:40 | 23:40:13",
  ]
}

test "there's no result if every line is skipped" {
  tab = open_race(plain_race_with_ride(), sheet: Sheet { ..both, clockings: "Ace, 08:00:00" })
  expect tab.count(css(".result")) == 0
  expect notes(tab).size == 1 and notes(tab)[0].starts_with("Skipped line 1 of the clockings.")
}

test "a newcomer sees Noyon's result, which doesn't stay on for another race" {
  tab = open_tab("/")
  expect table(tab).size == 9 and notes(tab).is_empty()
  expect table(tab)[..2] == [
    "1 | Witpen | 10:55:51 | 1289.49 | 0:00 | 0:22",
    "2 | Blauwe Prins | 10:58:40 | 1267.30 | +2:49 | 3:11",
  ]

  tab.click("Quiévrain")
  expect tab.count(css(".result")) == 0
}

test "a long result is in pages, and a shorter one doesn't open past its end" {
  strangers = List.filled_by(30, i => "S{i}, 08:{30 + i}\n").join("")
  tab = open_race(path("Ace", ride + straight), sheet: Sheet { ..both, clockings: strangers })
  tab.click("Next page")
  expect table(tab)[4..]
    == ["30 | S29, no record | 08:59:00 | 377.12 | +29:00 | –", "– | Ace | – | – | – | –"]
  tab.click("Noyon")
  expect table(tab).size == 9
}
