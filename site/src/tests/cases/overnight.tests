// A race of 12 km in which one bird only gets home on a later day.
import test_tabs { BrowserTab, css }
import ../helpers/northward { north }
import ../helpers/page { arrivals, diary_moments, open_race }
import ../helpers/rows { dated, write_row }

with test_tabs

// Ace is home at 08:10. Dozy is silent from 6 km on, and gets home after `minutes`.
fn open_overnight(minutes: Int) -> BrowserTab {
  var text = ""
  for minute in 0..=11 {
    place = north(min(1200 * minute + 1, 12_250))
    late = if minute <= 5 { 0 } else { minutes - 10 }
    text.add(write_row("Ace", dated(60 * minute), place, decimals: 8))
    text.add(write_row("Dozy", dated(60 * (minute + late)), place, decimals: 8))
  }

  open_race(text)
}

test "a bird that's home the next morning doesn't seem to have beaten the winner" {
  expect arrivals(open_overnight(23 * 60)) == ["08h10", "07h00 on day 2"]
}

test "the table, the diary and the replay all say which day it is, after the first" {
  set_time_limit(120s)
  (day, hour) = each((1, 23), (2, 0), (2, 7), (4, 23))
  minutes = 60 * (24 * (day - 1) + hour - 8)
  tab = open_overnight(minutes)
  tab.type("Time in the race", "{60 * minutes}")
  time = "{hour.zero_pad(2)}h00" + if day == 1 { "" } else { " on day {day}" }
  expect arrivals(tab)[1] == time and tab.texts(css(".now")) == [time]
  expect diary_moments(tab).last() == "{time}, at 12 km"
}
