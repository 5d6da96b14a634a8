// A race of 22.2 km due north, with the ride left in and a fix a minute. The lorry leaves the loft
// at 05:00 on the 14th and arrives at 05:20, and the birds go at 08:00. Ace takes 20 minutes and
// Dozy 25.
import test_tabs { BrowserTab, css, open_tab }
import ../../input/sheet { Sheet }
import ./hand_race { choose_bird }

pub const on_time = Sheet { release: "2026-06-14 08:00" }

// `minute` counts from 08:00, and `north` is in hundred-thousandths of a degree from the release.
pub fn row(name: Str, minute: Int, north: Int, longitude: Str = "4.00000") -> Text {
  time = "{((480 + minute) / 60).zero_pad(2)}:{((480 + minute) % 60).zero_pad(2)}:00"
  "{name},2026-06-14 {time},{(50.0 + F64(north) / 1e5).to_fixed(5)},{longitude}\n"
}

// Returns a bird's rows from one minute to another, if it gains `step` a minute once it's released.
pub fn rows(name: Str, step: Int, from: Int, to: Int) -> Text {
  List
    .filled_by(to - from + 1, i => from + i)
    .map(minute => row(name, minute, max(0, max(-1000 * (minute + 160), step * minute))))
    .join("")
}

pub fn ace() -> Text { rows("Ace", 1000, -180, 20) }

pub fn dozy() -> Text { rows("Dozy", 800, -180, 25) }

// It strays at the release, and flies beside Ace for 10 minutes.
pub fn tardy() -> Text {
  rows("Tardy", 1000, -180, -1) + row("Tardy", 0, -200) + rows("Tardy", 1000, 1, 10)
}

pub fn open_race(records: Str, sheet: Sheet, loft: Str = "") -> BrowserTab {
  tab = open_tab("/")
  tab.click("Paste your race")
  tab.paste("Positions", records)
  tab.type(css("#loft"), loft)
  tab.type("Release time", sheet.release)
  tab.type("Distance", sheet.distance)
  tab.type("Clockings", sheet.clockings)
  tab.click("Draw the chart")
  tab
}

pub fn facts(tab: BrowserTab) -> List<Text> { tab.texts(css(".facts dd")) }

pub fn notes(tab: BrowserTab) -> List<Text> { tab.texts(css(".notes li")) }

pub fn refusal(tab: BrowserTab) -> Text { tab.texts(css("dialog .alert")).join("") }

// Returns a bird's speed, and what it lost to resting, wandering and slower flying.
pub fn figures(tab: BrowserTab, name: Str) -> List<Text> {
  choose_bird(tab, name)
  tab.texts(css(".details dd"))[1..2] + tab.texts(css(".causes strong"))
}

pub fn expect_plain_answer(tab: BrowserTab, home: Str) {
  expect facts(tab) == ["22.2 km", "08h00", home]
  expect tab.texts(css(".arrival"))[..2] == ["08h19", "08h24"]
  expect figures(tab, "Ace") == ["1112 m/min", "0:00", "0:00", "0:00"]
  expect figures(tab, "Dozy") == ["889 m/min", "0:00", "0:00", "+4:57"]
}
