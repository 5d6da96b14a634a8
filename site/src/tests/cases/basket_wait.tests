// The plain race of short_race.tests, with trackers that run in the baskets from 07:30.
import test_tabs { BrowserTab }
import ../helpers/page {
  arrivals, choose_bird, diary_lines, diary_moments, diary_of, facts, lost_time, open_race, speed,
}
import ../helpers/short_race { expect_plain_answer, row }

with test_tabs

// In hundred-thousandths of a degree from the baskets. 200 is 222 m north, or 143 m east.
data Offset { north: Int = 0, east: Int = 0 }

const lap: List<Offset> = [
  Offset { east: 400 },
  Offset { north: -200 },
  Offset { east: -400 },
  Offset {},
]

fn waiting() -> List<Offset> { List.filled(31, Offset {}) }

fn straying(minute: Int, stray: Offset) -> List<Offset> {
  var offsets = waiting()
  offsets[minute] = stray
  offsets
}

// The record begins `trimmed` minutes after 07:30.
fn rows(name: Str, before_flight: [Offset], step: Int, trimmed: Int = 0) -> Text {
  flight = List.filled_by(20_000 / step, minute => Offset { north: step * (minute + 1) })
  var text = ""
  for i, offset in before_flight + flight {
    text.add(row(name, trimmed + i - 30, offset.north, east: offset.east))
  }

  text
}

fn open_after(ace: [Offset], dozy: [Offset]) -> BrowserTab {
  open_race(rows("Ace", ace, 1000) + rows("Dozy", dozy, 800))
}

fn expect_no_trace_of_wait(tab: BrowserTab) {
  expect tab.is_visible("From 50.0000, 4.0000 to the loft at 50.2000, 4.0000.")
  expect arrivals(tab).size == 2 and speed(tab) == "889 m/min" and diary_lines(tab) == ["got home"]
  expect diary_of(tab, "Ace") == ["08h19 got home"]
  expect_plain_answer(tab, "2 of 2")
}

test "the wait in the baskets is no part of the race" {
  expect_no_trace_of_wait(open_after(waiting(), waiting()))
}

test "a stray first position doesn't start the race" {
  expect_no_trace_of_wait(open_after(waiting(), straying(0, Offset { east: 200 })))
}

test "a stray later in the wait doesn't start the race" {
  expect_no_trace_of_wait(open_after(waiting(), straying(15, Offset { east: 200 })))
}

test "a stray behind the baskets doesn't lengthen the course" {
  expect_no_trace_of_wait(open_after(waiting(), straying(0, Offset { north: -200 })))
}

test "a slow drift away and back doesn't start the race" {
  drift = List.filled_by(31, minute => Offset { east: max(0, 200 - 20 * (minute - 15).abs()) })
  expect_no_trace_of_wait(open_after(waiting(), drift))
}

test "a lone bird's stray doesn't start the race" {
  tab = open_race(rows("Ace", straying(15, Offset { east: 200 }), 1000))
  expect facts(tab) == ["22.2 km", "08h00", "1 of 1"]
  expect speed(tab) == "1112 m/min" and diary_lines(tab) == ["got home"]
}

test "after a stray, a lap that ends right over the baskets is still part of the race" {
  tab = open_after(waiting() + lap, straying(15, Offset { east: 200 }) + lap)
  expect facts(tab) == ["22.2 km", "08h00", "2 of 2"]
  expect arrivals(tab) == ["08h23", "08h28"]
  expect lost_time(tab) == ["4:57 min lost", "0:00", "0:00", "+4:57"]
  choose_bird(tab, "Ace")
  expect speed(tab) == "925 m/min"
  expect diary_lines(tab) == ["circled for 4:00", "parted from Dozy", "got home"]
  expect diary_moments(tab)[0] == "08h00, at 0 km"
}

test "after a stray, a bird that sits on when another has flown off is resting" {
  tab = open_after(waiting(), straying(15, Offset { east: 200 }) + List.filled(10, Offset {}))
  expect facts(tab) == ["22.2 km", "08h00", "2 of 2"]
  expect arrivals(tab) == ["08h19", "08h34"]
  expect lost_time(tab) == ["14:57 min lost", "+10:00", "0:00", "+4:57"]
}

test "a perch is part of a race whose records begin at the release" {
  perched = [Offset {}] + List.filled(11, Offset { east: 300 })
  tab = open_race(rows("Ace", perched, 1000, trimmed: 30) + rows("Dozy", perched, 800, trimmed: 30))
  expect facts(tab) == ["22.2 km", "08h00", "2 of 2"]
  expect arrivals(tab) == ["08h30", "08h35"]
  expect lost_time(tab) == ["4:57 min lost", "0:00", "+0:01", "+4:56"]
  for (name, meters) in [("Ace", 715), ("Dozy", 616)] {
    choose_bird(tab, name)
    expect speed(tab) == "{meters} m/min"
    expect diary_lines(tab) == ["landed, and rested for 10:00", "got home"]
    expect diary_moments(tab)[0] == "08h01, at 0 km"
  }
}

test "a lorry that's moved during the wait doesn't start the race" {
  moved = List.filled(10, Offset { east: 300 }) + List.filled(21, Offset {})
  expect_no_trace_of_wait(open_after(moved, moved))
}
