import ../tests/helpers/northward { each_minute, north }
import ../tests/helpers/trackers { Bearing }

fn kept_times(readings: [Reading]) -> List<Int> { clean(readings).readings.map(it => it.time) }

test "rows may be out of order, or pasted twice" {
  readings = each_minute([0, 1200, 2400])
  expect clean(readings.reversed() + readings) == Cleaned { readings }
}

test "a frozen tracker becomes a dropout, but a bird that sits dead still is believed" {
  expect kept_times(each_minute([0, 1200, 2400, 2400, 4800, 6000])) == [0, 60, 120, 240, 300]
  expect clean(each_minute([0, 1200, 2400, 2400, 2400, 3600])).set_aside.is_empty()
}

fn twice_a_minute(meters: [Int]) -> List<Reading> {
  List.filled_by(meters.size, i => Reading { time: 30 * i, place: north(meters[i]) })
}

test "strays in the baskets don't make a takeoff look like the leap after a freeze" {
  readings = twice_a_minute([0, 200, 0, 200, 0, 200, 0, 0, 0, 600, 1200, 1200, 1200, 1800])
  expect clean(readings) == Cleaned { readings }
}

test "a stray isn't the leap after a freeze either" {
  readings = twice_a_minute([0, 0, 0, 290, 0, 0, 0, 180, 360, 540, 720])
  expect clean(readings) == Cleaned { readings }
}

test "a tracker that freezes in the basket and misses the takeoff has a dropout" {
  expect kept_times(each_minute([0, 200, 0, 0, 0, 3600, 4800, 6000])) == [0, 60, 120, 300, 360, 420]
}

test "a tracker that repeats every other position is frozen each time" {
  expect kept_times(each_minute([0, 0, 2400, 2400, 4800, 4800, 7200])) == [0, 120, 240, 360]
}

test "a wild position after a rest doesn't disprove it, but a leap that lasts does" {
  rest: List<Int> = [0, 1200, 2400, 2410, 2400, 2410]
  expect kept_times(each_minute(rest + [90_000, 4800, 6000]))
    == [0, 60, 120, 180, 240, 300, 420, 480]
  expect kept_times(each_minute(rest + [7200, 8400, 9600])) == [0, 60, 120, 360, 420, 480]
}

test "a tracker that freezes at the end of a real rest leaves that rest alone" {
  readings = each_minute([0, 1200, 2400, 2410, 2400, 2400, 2400, 6000, 7200])
  expect kept_times(readings) == [0, 60, 120, 180, 240, 420, 480]
}

test "a wild position is dropped, wherever it comes" {
  expect kept_times(each_minute([90_000, 0, 1200, 2400])) == [60, 120, 180]
  expect kept_times(each_minute([0, 1200, 90_000, 3600])) == [0, 60, 180]
  expect kept_times(each_minute([0, 1200, 2400, 90_000])) == [0, 60, 120]
}

test "a wild position after a silence is dropped, and not the good ones that follow it" {
  before = each_minute([0, 1000, 2000, 3000, 4000, 5000])
  after = each_minute([40_000, 21_000, 22_000, 23_000, 24_000], start: 1200)
  expect clean(before + after) == Cleaned { readings: before + after[1..], set_aside: [1200] }
}

test "which of two positions on one line is wild doesn't depend on the way there" {
  race = each_minute([0, 1200, 2400, 6000, 7200, 8400])
  strayed = each_minute([each(0..40)], start: -60)
  expect kept_times(strayed + race)[1..] == kept_times(race)
}

test "a fix every second is thinned to one in ten, up to the edge of a dropout" {
  times = List.filled_by(24, i => Int(i)) + [200]
  expect kept_times(times.map(time => Reading { time, place: north(time * 20) }))
    == [0, 10, 20, 23, 200]
}

test "what's kept is in strict order, and could have been flown" (rows: List<(u8, i16)>) {
  kept = clean(rows.map(((time, meters)) => Reading { time, place: north(meters) })).readings
  expect kept.is_empty() == rows.is_empty()
  for i in 1..kept.size {
    expect kept[i - 1].time < kept[i].time and can_fly(kept[i - 1], kept[i])
  }
}

type Fixes = Int where 6 <= it <= 30
type Minutes = Int where 0 <= it <= 60
type Error = Int where 8000 <= it <= 90_000

// The tracker reports for `fixes` minutes, and is then silent. Fix `wild` of those may be far off.
data Spell { fixes: Fixes, silent: Minutes, wild: (u8, Error, Bearing)? }
type Spells = List<Spell> where 1 <= it.size <= 3

test "every true position is kept, and no wild one, wherever the silences fall" (spells: Spells) {
  var true_ones = List<Reading>(), all = List<Reading>(), minute = 0
  for spell in spells {
    for fix in 0..spell.fixes {
      reading = Reading { time: 60 * minute, place: north(1200 * minute) }
      if spell.wild is some((at, meters, bearing)) and Int(at) % spell.fixes == fix {
        all.push(Reading { ..reading, place: reading.place.moved(F64(meters), F64(bearing)) })
      } else {
        all.push(reading)
        true_ones.push(reading)
      }

      minute += 1
    }

    minute += spell.silent
  }

  expect clean(all).readings == true_ones
}
