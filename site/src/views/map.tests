import test_tabs
import ../tests/helpers/hand_race { open_hand_race }
import ../tests/helpers/readback { path_points, read_off }

with test_tabs

test "a detour to the west of a northward course is drawn on the left, where it was flown" {
  tab = open_hand_race()
  route = read_off(tab, path_points(tab, ".map .bird-2 .seen"), "Direct", "2 km L", 2.0)
  (km, left) = route.max_by(point => point.1) else panic("expected a route")

  // Five hops take Dozy 16.8° round the loft, at 14.65 km from it.
  expect km.to_fixed(1) == "9.6" and left.to_fixed(1) == "4.2"
}

test "a dropout is a dotted line from the last fix to the next" {
  tab = open_hand_race()
  dotted = read_off(tab, path_points(tab, ".map .bird-1 .silent"), "Direct", "2 km L", 2.0)
  expect dotted.map(point => point.0.to_fixed(1)) == ["9.6", "15.6"]
}
