// A bird that flies 48 km due north at 1,200 m a minute, with a fix every 30 seconds. Ten minutes
// after the release, its tracker starts to repeat itself.
import test_tabs { BrowserTab, css }
import ../../input/place { Place }
import ../helpers/northward { north }
import ../helpers/page { diary_lines, notes, open_race }
import ../helpers/rows { undated, write_row }

with test_tabs

// The times are in minutes, and the bird really sits for the first `rested` of them. Every other
// repeat is off by `flicker` degrees.
fn open_frozen(repeated: Int, silent: Int, flicker: F64 = 0.0, rested: Int = 0) -> BrowserTab {
  var text = ""
  for seconds in 0..=60 * (40 + rested) by 30 {
    since = seconds - 600
    if 0 < since <= 60 * repeated {
      latitude = north(12_000).latitude + F64(since / 30 % 2) * flicker
      text.add(write_row("Ace", undated(seconds), Place { latitude, longitude: 4.0 }, decimals: 6))
    } else if since <= 0 or since >= 60 * (repeated + silent) {
      place = north(20 * (seconds - since.clamp(0, 60 * rested)))
      text.add(write_row("Ace", undated(seconds), place, decimals: 6))
    }
  }

  open_race(text)
}

test "a tracker that repeats a position and then goes silent has one dropout, and no rest" {
  expect diary_lines(open_frozen(3, 10)) == ["sent no positions for 13:00", "got home"]
}

test "a frozen position that flickers isn't a rest" {
  tab = open_frozen(10, 0, flicker: each(0.000001, 0.00001, 0.0001))
  expect diary_lines(tab) == ["sent no positions for 10:30", "got home"]
}

test "a tracker that freezes, and is next heard from at the loft, shows no rest" {
  expect diary_lines(open_frozen(3, 27)) == ["sent no positions for 30:00", "got home"]
}

test "a tracker that repeats itself until its record ends shows no rest, and the page says why" {
  tab = open_frozen(30, 0)
  tab.click("Paste your race")
  tab.type(css("#loft"), north(48_000).degrees())
  tab.click("Draw the chart")
  expect diary_lines(tab) == ["was last recorded"]
  expect notes(tab) == [
    "Ace's tracker repeated one position from 08h10 until its record ended at 08h40. It may have frozen, or the bird may have landed there.",
  ]
}

test "a bird that turns up too near to have flown on did rest" {
  expect diary_lines(open_frozen(3, 10, rested: 3))
    == ["landed, and rested for 3:00", "sent no positions for 10:00", "got home"]
  expect diary_lines(open_frozen(10, 0, flicker: 0.000001, rested: 10))
    == ["landed, and rested for 10:00", "got home"]
}
