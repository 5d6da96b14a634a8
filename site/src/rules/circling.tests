import ../tests/helpers/flights { Leg, flight }

test "three laps are one spell of circling" {
  lap: List<Leg> = [:fly(20, 0, 20), :fly(20, -20, 0), :fly(20, 0, -20), :fly(20, 20, 0)]
  straight: List<Leg> = [:fly(300, 20, 0)]

  // The first turn is at 300 and the last at 520, and a turn is made of two hops.
  expect find_circling(flight(straight + lap.repeat(3) + straight)) == [Span { from: 290, to: 530 }]
}

test "turning back, sitting and going silent aren't circling" {
  expect find_circling(flight([:fly(300, 20, 0), :fly(300, -20, 0)])).is_empty()
  expect find_circling(flight([:fly(100, 20, 0), :silence(300, 0), :fly(100, 20, 0)])).is_empty()
  scatter: List<Leg> = [:fly(10, 1, 0), :fly(10, 0, 1), :fly(10, -1, -1)]
  expect find_circling(flight(scatter.repeat(20))).is_empty()
}

test "laps within a rest aren't circling, but those before it still are" {
  lap: List<Leg> = [:fly(10, 0, 20), :fly(10, -20, 0), :fly(10, 0, -20), :fly(10, 20, 0)]
  stop = lap.repeat(3) + [:sit(100)]
  expect find_circling(flight(stop + stop)) == [Span { from: 0, to: 120 }]
}
