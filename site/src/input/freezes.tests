import ../tests/helpers/northward { each_minute }

// The bird cruises at 1,200 m a minute, and then is at each of these distances from where it
// stopped.
fn after_cruising(meters: [Int]) -> List<Reading> {
  each_minute([-4800, -3600, -2400, -1200] + meters, start: -240)
}

fn set_aside(readings: [Reading]) -> Int { readings.size - without_freezes(readings).size }

fn onward(from: Int) -> List<Int> { [from, from + 1200, from + 2400] }

fn scattering(fixes: Int) -> List<Int> { List.filled_by(fixes, i => 10 * (i % 2)) }

test "repeats are doubted after a leap of over 1.5 times the cruising speed, however long they ran" {
  expect set_aside(after_cruising(List.filled(11, 0) + onward(1790))) == 0
  expect set_aside(after_cruising(List.filled(11, 0) + onward(1810))) == 10
}

test "after a silence, they're doubted if the bird got four fifths as far as by flying on" {
  repeats = after_cruising(List.filled(6, 0))
  expect set_aside(repeats + each_minute(onward(19_100), start: 1200)) == 1
  expect set_aside(repeats + each_minute(onward(19_300), start: 1200)) == 5
}

test "of a longer stop before a silence, only what left the bird too little time is doubted" {
  repeats = after_cruising(List.filled(31, 0))
  expect set_aside(repeats + each_minute(onward(12_000), start: 2400)) == 0
  expect set_aside(repeats + each_minute(onward(15_600), start: 2400)) == 3
}

test "after a silence, they're doubted if the bird sits elsewhere, but not if it sits there still" {
  repeats = after_cruising(List.filled(6, 0))
  expect set_aside(repeats + each_minute([3000, 3010], start: 1200)) == 5
  expect set_aside(repeats + each_minute([20, 30], start: 1200)) == 0
}

test "a stop that scatters outlasts a quick start, but not one that no pigeon could fly" {
  expect set_aside(after_cruising(scattering(31) + onward(3000))) == 0
  expect set_aside(after_cruising(scattering(31) + onward(9000))) == 30
}

test "repeats that last until the record ends are left until it's known where home is" {
  repeats = after_cruising(List.filled(11, 0))
  expect set_aside(repeats) == 0 and without_last_repeats(repeats) == after_cruising([0])
}
