import ../tests/helpers/northward { each_minute, north }
import ./course { Course }
import ./records { Reading }

fn sit(meters: Int, fixes: Int) -> List<Int> { List.filled(fixes, meters) }

// The bird is at each of these distances for a minute, and then flies home.
fn bird(meters: [Int], from_minute: Int = 0) -> Logbook {
  Logbook { name: "", readings: each_minute(meters + [1200, 2400, 3600], start: 60 * from_minute) }
}

fn is_released_at(minute: Int, logbooks: [Logbook]) -> Bool {
  release = Course.find(logbooks, north(3600)).release
  release.time == 60 * minute and release.place == north(0)
}

test "a tracker that's astray for most of the wait is known by the others, or by coming back" {
  expect is_released_at(25, [bird(sit(0, 26)), bird(sit(-250, 20) + sit(0, 6))])
  expect is_released_at(25, [bird(sit(0, 3) + sit(-250, 20) + sit(0, 3))])
  expect is_released_at(25, [bird(sit(-250, 10) + sit(0, 3) + sit(-250, 10) + sit(0, 3))])
}

test "a small slip in the last fixes doesn't move the release" {
  expect is_released_at(10, [bird(sit(0, 9) + [-50, 0])])
  expect is_released_at(10, [bird(sit(0, 10) + [-50])])
}

test "a perch near the baskets isn't taken for them" {
  perching = bird(sit(0, 11) + sit(200, 6))
  expect is_released_at(10, [perching, perching])
  expect is_released_at(10, [perching, bird(sit(0, 3) + sit(200, 3) + sit(0, 5) + sit(200, 6))])
  expect is_released_at(0, [bird([0] + sit(200, 10)), bird(sit(0, 11))])
  expect is_released_at(0, [bird([0] + sit(400, 10))])
}

// This bird's record opens at `first`, and it then sits at 260 m until the 10th minute.
fn percher(first: Int, later: [Int] = []) -> Logbook { bird([first] + sit(260, 10) + later) }

fn is_perch_the_release(logbooks: [Logbook]) -> Bool {
  Course.find(logbooks, north(3600)).release == Reading { time: 600, place: north(260) }
}

test "records that all open within 100 m of one spot, where nobody sits, begin at the release" {
  expect is_released_at(0, [percher(0), percher(each(0, 99, 198))])
  expect is_released_at(0, [percher(0), percher(0), percher(0), percher(198)])
}

test "a record alone, or records that open further apart, may open with a stray" {
  expect is_perch_the_release([percher(0)])
  expect is_perch_the_release([percher(-37), percher(165)])
}

test "so may records that open where a tracker is ever seen sitting" {
  returning = percher(0, later: each([10, 0, 10], [900, 1800, 900, 10, 0, 10]))
  expect is_perch_the_release([percher(0), returning])
}

test "trackers that all open at the same wrong spot are believed" {
  cold = bird([-200] + sit(0, 10))
  expect Course.find([cold, cold], north(3600)).release == Reading { time: 0, place: north(-200) }
}

test "a tracker that sits where it opened is sitting there, however near another's stray is" {
  expect is_released_at(10, [bird([15] + sit(0, 10)), bird([210] + sit(0, 10))])
}

test "a bird that comes back to sit has left if it went beyond 300 m" {
  expect is_released_at(5, [bird(sit(0, 6) + [301] + sit(0, 4))])
  expect is_released_at(10, [bird(sit(0, 6) + [299] + sit(0, 4))])
}

test "the 300 m are measured from the baskets, and not from a small stray" {
  strayed = sit(0, 3) + sit(each(60, 101), 3) + [40] + sit(0, 3)
  expect is_released_at(9, [bird(strayed + [320] + sit(0, 4))])
}

test "a bird that comes back to sit has left if another flew off in the meantime" {
  returning = bird(sit(0, 6) + [200, -200, 200] + sit(0, 10))
  expect is_released_at(5, [returning, bird(sit(0, 8))])
  expect is_released_at(5, [returning, bird(sit(0, 8) + [200, -200, 200, -200, 200, -200])])
  expect is_released_at(5, [returning, bird([600], from_minute: 7)])
}

test "a dropout between two passes overhead isn't sitting" {
  readings = bird(sit(0, 6) + [200, 0, -200, 200, 0]).readings
  expect is_released_at(5, [Logbook { name: "", readings: readings[..8] + readings[10..] }])
}

test "a tracker that dies, wakes late or was on another flight doesn't hide a stray" {
  other = each(
    Logbook { name: "", readings: each_minute([0, 0]) },
    Logbook { name: "", readings: each_minute(sit(3600, 20)) },
    bird(sit(150, 3), from_minute: 8),
    bird([2400], from_minute: 12),
    bird([600], from_minute: -100),
  )

  expect is_released_at(10, [bird(sit(0, 4) + [200] + sit(0, 6)), other])
}

test "a stray that isn't followed by a minute's sitting is taken for the departure" {
  expect is_released_at(10, [bird(sit(0, 8) + [200, 0, 0])])
  expect is_released_at(8, [bird(sit(0, 9) + [200, 0])])
  expect is_released_at(9, [bird(sit(0, 10) + [200])])
}

// This tracker reports from its basket every 10 seconds, for 10 minutes.
fn sitter() -> Logbook {
  Logbook { name: "", readings: List.filled_by(61, i => Reading { time: 10 * i, place: north(0) }) }
}

test "a takeoff is worked back at the bird's cruising speed, even if it lands right afterward" {
  // It's 100 m out 25 seconds before its fix at 600 m.
  lander = Logbook { name: "", readings: each_minute([0, 0, 0, 600, 610, 1800, 3000, 4200]) }
  expect Course.find([lander, sitter()], north(9000)).release.time == 150
}

test "a takeoff is never worked back to before the bird's last fix in its basket" {
  dasher = Logbook { name: "", readings: each_minute([0, 10, 0, 1700, 2900, 4100, 5300]) }
  expect Course.find([dasher, sitter()], north(9000)).release.time == 120
}
