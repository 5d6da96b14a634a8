// A race of 22.2 km due north, with the ride left in and a fix a minute. The lorry leaves the loft
// at 05:00 on the 14th and arrives at 05:20, and the birds go at 08:00. Ace takes 20 minutes and
// Dozy 25.
import test_tabs { BrowserTab }
import ../../input/sheet { Sheet }
import ./page { arrivals, causes, choose_bird, facts, speed }

pub const on_time = Sheet { release: "2026-06-14 08:00" }

// `minute` counts from 08:00, and `north` is in hundred-thousandths of a degree from the release.
pub fn row(name: Str, minute: Int, north: Int, longitude: Str = "4.00000") -> Text {
  time = "{((480 + minute) / 60).zero_pad(2)}:{((480 + minute) % 60).zero_pad(2)}:00"
  "{name},2026-06-14 {time},{(50.0 + F64(north) / 1e5).to_fixed(5)},{longitude}\n"
}

// Returns a bird's rows from one minute to another, if it gains `step` a minute once it's released.
pub fn rows(name: Str, step: Int, from: Int, to: Int) -> Text {
  List
    .filled_by(to - from + 1, i => from + i)
    .map(minute => row(name, minute, max(0, max(-1000 * (minute + 160), step * minute))))
    .join("")
}

pub fn ace() -> Text { rows("Ace", 1000, -180, 20) }

pub fn dozy() -> Text { rows("Dozy", 800, -180, 25) }

// It strays at the release, and flies beside Ace for 10 minutes.
pub fn tardy() -> Text {
  rows("Tardy", 1000, -180, -1) + row("Tardy", 0, -200) + rows("Tardy", 1000, 1, 10)
}

pub fn expect_plain_answer(tab: BrowserTab, home: Str) {
  expect facts(tab) == ["22.2 km", "08h00", home]
  expect arrivals(tab)[..2] == ["08h19", "08h24"]
  choose_bird(tab, "Ace")
  expect speed(tab) == "1112 m/min" and causes(tab) == ["0:00", "0:00", "0:00"]
  choose_bird(tab, "Dozy")
  expect speed(tab) == "889 m/min" and causes(tab) == ["0:00", "0:00", "+4:57"]
}
