// The race that most cases start from. It's 22.2 km due north, released at 08:00 on 2026-06-14,
// with a position a minute. In the plain race, Ace flies it `straight` and Dozy is `slow`.
import test_tabs { BrowserTab }
import ../../input/place { Place }
import ../../input/sheet { Sheet }
import ./page { arrivals, choose_bird, facts, lost_time, speed }
import ./rows { dated, write_row }

pub const loft = "50.2, 4"
pub const on_time = Sheet { release: "2026-06-14 08:00" }

// In minutes.
pub const day = 24 * 60

// A minute after 08:00, and how many hundred-thousandths of a degree north the bird is then.
pub type Waypoint = (Int, Int)

pub const straight: List<Waypoint> = [(0, 0), (20, 20_000)]
pub const slow: List<Waypoint> = [(0, 0), (25, 20_000)]
pub const halfway: List<Waypoint> = [(0, 0), (10, 10_000)]
pub const stopping: List<Waypoint> = [(0, 0), (10, 10_000), (30, 10_000), (40, 20_000)]

// The lorry leaves the loft at 05:00, and arrives at 05:20.
pub const ride: List<Waypoint> = [(-180, 20_000), (-160, 0)]

// `east` is in hundred-thousandths of a degree too. 100 of those are 111 m north, or 71 m east.
pub fn row(name: Str, minute: Int, north: Int, east: Int = 0, second: Int = 0) -> Text {
  place = Place { latitude: 50.0 + F64(north) / 1e5, longitude: 4.0 + F64(east) / 1e5 }
  write_row(name, dated(60 * minute + second), place)
}

// A minute in which the bird is off the line, and how far east it is then.
pub type Aside = (Int, Int)

// Returns a row for each minute from the first waypoint to the last.
pub fn path(name: Str, waypoints: [Waypoint], asides: [Aside] = []) -> Text {
  var points: List<Waypoint> = [waypoints[0]]
  for i in 1..waypoints.size {
    ((start, from), (end, to)) = (waypoints[i - 1], waypoints[i])
    for minute in start + 1..=end {
      points.push((minute, from + (to - from) * (minute - start) / (end - start)))
    }
  }

  rows = points.map(((minute, north)) => {
    row(name, minute, north, east: asides.first_where(aside => aside.0 == minute)?.1 else 0)
  })

  rows.join("")
}

// The same path as `path` gives, reported on the half minutes and at both ends.
pub fn half_minutes(name: Str, waypoints: [Waypoint]) -> Text {
  var text = row(name, waypoints[0].0, waypoints[0].1)
  for i in 1..waypoints.size {
    ((start, from), (end, to)) = (waypoints[i - 1], waypoints[i])
    for minute in start..end {
      north = from + (to - from) * (2 * (minute - start) + 1) / (2 * (end - start))
      text.add(row(name, minute, north, second: 30))
    }
  }

  (end, north) = waypoints[waypoints.size - 1]
  text + row(name, end, north)
}

pub fn plain_race() -> Text { path("Ace", straight) + path("Dozy", slow) }

pub fn plain_race_with_ride() -> Text { path("Ace", ride + straight) + path("Dozy", ride + slow) }

// It strays at the release, and flies beside Ace for 10 minutes.
pub fn tardy_with_ride() -> Text {
  path("Tardy", ride + [(-1, 0), (0, -200), (1, 1000), (10, 10_000)])
}

// `home` is as in "2 of 3". This leaves Dozy chosen.
pub fn expect_plain_answer(tab: BrowserTab, home: Str) {
  expect facts(tab) == ["22.2 km", "08h00", home]
  expect arrivals(tab)[..2] == ["08h19", "08h24"]
  choose_bird(tab, "Ace")
  expect speed(tab) == "1112 m/min" and lost_time(tab) == ["0:00 min lost", "0:00", "0:00", "0:00"]
  choose_bird(tab, "Dozy")
  expect speed(tab) == "889 m/min" and lost_time(tab) == ["4:57 min lost", "0:00", "0:00", "+4:57"]
}
