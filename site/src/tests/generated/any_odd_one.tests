// Generates a team of sound trackers and one that's at fault, on any side of the baskets. The race
// has to be the one that the sound ones show.
import ../../input/place { Place }
import ../../input/records { Logbook, Reading, Records }
import ../../race { Race }
import ../helpers/northward { north }
import ../helpers/strays { Minutes, release }
import ../helpers/trackers { Bearing, Tracker }

const course_meters = 40_000

type Seconds = Int where 0 <= it <= 900
type Near = Int where 0 <= it <= 290
type Far = Int where 0 <= it <= 3000
type Fixes = Int where 1 <= it <= 2

type Fault =
  // Its bird flies off any way for `detour`, and it's first heard two minutes or more after that.
  | wakes_late(delay: Seconds, detour: Seconds)
  // Its first positions close in on the baskets.
  | warms_up(meters: Far, fixes: Fixes)
  // It's off by this much for the whole wait, and its bird may sit on.
  | is_astray(meters: Near, lingers: Seconds)
  | dies_astray(meters: Near, minutes: Minutes)

type Team = List<Tracker> where 1 <= it.size <= 3

fn homeward(from: Place, seconds: Int) -> Place {
  loft = north(course_meters)
  from.moved(min(20.0 * F64(max(0, seconds)), from.meters_to(loft)), from.bearing_to(loft))
}

// `fix` counts its fixes from the start of the wait.
fn Fault.shown(self, bearing: F64, fix: Int, time: Int) -> Place? {
  (basket, since) = (release.place, time - release.time)
  match self {
    :wakes_late(delay, _) if since < 120 + delay => none
    :wakes_late(_, detour) =>
      homeward(basket.moved(20.0 * F64(min(since, detour)), bearing), since - detour)
    :warms_up(meters, fixes) if fix < fixes => basket.moved(F64(meters / (fix + 1)), bearing)
    :warms_up(_, _) => homeward(basket, since)
    :is_astray(meters, lingers) => homeward(basket.moved(F64(meters), bearing), since - lingers)
    :dies_astray(_, minutes) if fix > 0 and time > 60 * minutes => none
    :dies_astray(meters, _) => basket.moved(F64(meters), bearing)
  }
}

fn logbook_of(tracker: Tracker, name: Str, shown: fn(Int, Int) -> Place?) -> Logbook {
  var readings = List<Reading>()
  for fix in 0..7200 / tracker.pace.seconds {
    time = tracker.time_of(fix)
    if shown(fix, time) is some(place) { readings.push(Reading { time, place }) }
  }

  Logbook { name, readings }
}

test "one faulty tracker doesn't move the release, or cost another bird its race" (
  team: Team,
  odd: Tracker,
  fault: Fault,
  bearing: Bearing,
) {
  set_time_limit(120s)
  var logbooks = team.map(
    it => logbook_of(it, "Sound", (_, time) => homeward(release.place, time - release.time))
  )
  logbooks.push(logbook_of(odd, "Odd", (fix, time) => fault.shown(F64(bearing), fix, time)))
  race = Race(Records { logbooks }, loft: north(course_meters))
  expect race.birds().count(bird => bird.name == "Sound") == team.size

  // It's the last fix before a bird is 100 m out, which takes 5 seconds.
  quickest = team.map(it => it.pace.seconds).min() else panic("a team has a bird")
  expect release.time - quickest <= race.course.release.time <= release.time + 5

  // A tracker that's never seen at the baskets can't be told from one in another truck.
  astray = match fault {
    :is_astray(meters, _) | :dies_astray(meters, _) => meters
    else => 0
  }

  expect race.course.release.place.meters_to(release.place) <= F64(max(astray, 100)) + 1.0
}
