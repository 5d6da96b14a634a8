import ../tests/helpers/flights { Leg, flight }
import ./ledger { Ledger }
import ./point { Point }

// The first rest is from 0 to 100, and the second is as long.
fn rests_around(between: List<Leg>) -> List<(Int, Int)> {
  sit: List<Leg> = [:sit(100)]
  flight(sit + between + sit).rests.map(rest => (rest.from, rest.to))
}

test "rests are joined if they're up to 4 minutes apart, to the second" {
  lap: List<Leg> = [:fly(10, 0, 10), :fly(10, 0, -10)]
  expect rests_around(lap.repeat(11) + [:silence(20, 10)]) == [(0, 440)]
  expect rests_around(lap.repeat(11) + [:silence(21, 10)]) == [(0, 100), (341, 441)]
}

test "they're joined if the bird stayed within 300 m, on the way and where it came down" {
  expect rests_around([:fly(30, 0, 10), :fly(30, 0, -10)]) == [(0, 260)]
  expect rests_around([:fly(30, 10, 0)]) == [(0, 230)]
  expect rests_around([:silence(43, 7), :silence(43, -7)]) == [(0, 100), (186, 286)]
  expect rests_around([:silence(43, 7)]) == [(0, 100), (143, 243)]
}

test "each rest is measured from the end of the one before it" {
  hop: List<Leg> = [:fly(10, 0, 25)]
  expect rests_around(hop + [:sit(60)] + hop + [:sit(60)] + hop) == [(0, 350)]
  expect rests_around(hop + [:sit(50)] + hop) == [(0, 100), (170, 270)]

  // It walks 400 m in its second rest, and then flies back to where that began.
  expect rests_around(hop + [:fly(200, 0, 2), :fly(20, 0, -20)]) == [(0, 310), (330, 430)]
}

test "rests aren't joined across a dropout, however short and near" {
  expect rests_around([:silence(61, 0)]) == [(0, 100), (161, 261)]
  expect rests_around([:fly(10, 10, 0), :silence(61, 0), :fly(10, -10, 0)])
    == [(0, 100), (181, 281)]
  expect rests_around([:fly(10, 10, 0), :silence(60, 0), :fly(10, -10, 0)]) == [(0, 280)]
}

test "the time between is resting, and none of it is wandering" {
  track = flight([:sit(100), :fly(20, 0, 10), :fly(20, 0, -10), :sit(100), :fly(10, -20, 0)])
  expect track.spent(Span { from: 0, to: 250 }) == Ledger { resting: 240, wandering: 10 }
  expect track.spent(Span { from: 105, to: 125 }) == Ledger { resting: 20 }
  expect track.sighting(120) == :landed(Point { x: -100_000.0, y: 200.0 })
}
