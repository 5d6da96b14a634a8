import ./fixes { Fix }
import ./point { Point }
import ./track { Track }

test "birds of one second share a rank, in the chart's order, and the next is skipped" {
  clockings: List<Clocking> = [
    Clocking { name: "Last", bird: 0, seconds: 700 },
    Clocking { name: "Stranger", bird: none, seconds: 600 },
    Clocking { name: "Second", bird: 2, seconds: 600 },
    Clocking { name: "First", bird: 1, seconds: 600 },
  ]

  expect rank(clockings, 12_000).map(it => "{it.rank} {it.clocking.name} {it.speed} {it.behind}")
    == ["1 First 120000 0", "1 Second 120000 0", "1 Stranger 120000 0", "4 Last 102857 100"]
  expect rank([], 12_000).is_empty()
}

test "half a hundredth is rounded up" {
  // These are 62.625, 500.025 and 0.1736 m/min.
  (meters, seconds, speed) = each((1002, 960, 6263), (20_001, 2400, 50_003), (1000, 345_600, 17))
  expect rank([Clocking { name: "A", bird: 0, seconds }], meters)[0].speed == speed
}

// Each fix is a time and the meters flown, on a course of 2,200 m whose finish is at 2,000.
fn at_loft(flight: [(Int, Int)], clocked: Elapsed) -> AtLoft {
  fixes = flight.map(((time, meters)) => Fix { time, at: Point { x: F64(meters - 2200), y: 0.0 } })
  time_at_loft(Bird("A", Track(fixes), 2200.0, 20), 20, clocked)
}

test "the time at the loft begins when a bird is seen to get home" {
  flight = [(0, 0), (60, 800), (120, 1600), (180, 2200)]
  expect at_loft(flight, 159) == :unknown and at_loft(flight, 160) == :waited(0)
  expect at_loft(flight, 200) == :waited(40) and at_loft(flight[..3], 200) == :unknown

  // This dropout is over by the second in which it gets home.
  expect at_loft([(0, 0), (60, 800), (600, 1999), (660, 2200)], 610) == :waited(10)
}

test "a clocking is only too soon if it's no later than the last position short of home" {
  flight = [(0, 0), (60, 800), (120, 1600), (180, 2200)]
  expect at_loft(flight, each(1, 119, 120)) == :clocked_first and at_loft(flight, 121) == :unknown
  expect at_loft(flight[..3], 60) == :unknown

  // On the chart, this bird is home in the very second of that position.
  near = [(0, 0), (60, 800), (120, 1999), (180, 2200)]
  expect at_loft(near, 119) == :clocked_first and at_loft(near, 120) == :waited(0)
}

test "a bird that got home in a dropout may have done so at any time in it" {
  // Its time on the chart may be anywhere up to the very end of the dropout.
  (before, after) = each((1600, 2200), (1600, 2000), (1999, 2200))
  flight = [(0, 0), (60, 800), (120, before), (420, after)]
  expect at_loft(flight, each(119, 120)) == :clocked_first
  expect at_loft(flight, each(121, 420, 500)) == :unknown
}
