// A race of 22.2 km due north, released at 08:00 on the 14th. Ace flies it in 20 minutes, and Dozy
// sits on a roof halfway, from 08:10 to 08:30. The tests change one thing or another.
import ./ride_race { row }

pub const loft = "50.2, 4"

// A minute after 08:00, and how many hundred-thousandths of a degree north the bird is then.
pub type Waypoint = (Int, Int)

pub const straight: List<Waypoint> = [(0, 0), (20, 20_000)]
pub const stopping: List<Waypoint> = [(0, 0), (10, 10_000), (30, 10_000), (40, 20_000)]

// Returns a row for each minute from the first waypoint to the last.
pub fn path(name: Str, waypoints: [Waypoint]) -> Text {
  var text = row(name, waypoints[0].0, waypoints[0].1)
  for i in 1..waypoints.size {
    ((start, from), (end, to)) = (waypoints[i - 1], waypoints[i])
    for minute in start + 1..=end {
      text.add(row(name, minute, from + (to - from) * (minute - start) / (end - start)))
    }
  }

  text
}

// The same path as `path` gives, reported on the half minutes and at both ends.
pub fn half_minutes(name: Str, waypoints: [Waypoint] = stopping) -> Text {
  var text = row(name, waypoints[0].0, waypoints[0].1)
  for i in 1..waypoints.size {
    ((start, from), (end, to)) = (waypoints[i - 1], waypoints[i])
    for minute in start..end {
      north = from + (to - from) * (2 * (minute - start) + 1) / (2 * (end - start))
      text.add(row(name, minute, north).replace(":00,", ":30,"))
    }
  }

  (end, north) = waypoints[waypoints.size - 1]
  text + row(name, end, north)
}
