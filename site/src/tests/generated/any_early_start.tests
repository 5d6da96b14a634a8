// Generates waits that the records can't always tell from a departure, as README.md says. The page
// may then start the race early, but it has to warn of that.
import random
import ../../input/records { Logbook, Reading, Records }
import ../../race { Race }
import ../helpers/northward { north }
import ../helpers/strays { release }
import ../helpers/trackers { Bearing, UsualPace }

type Count = Int where 2 <= it <= 5
type Meters = Int where 0 <= it <= 3000
type Minute = Int where 0 <= it < 40
type Scatter = Int where 0 <= it <= 50

// One tracker is off by `meters` for a fix. Every position is up to `scatter` meters off as well.
data Wait {
  count: Count,
  pace: UsualPace,
  scatter: Scatter,
  minute: Minute,
  meters: Meters,
  bearing: Bearing,
  seed: u8,
}

fn Wait.race(self) -> Race {
  var rng = random.new(@seed), logbooks = List<Logbook>()
  for bird in 0..@count {
    var readings = List<Reading>()
    for time in 0..=release.time + 600 by @pace.seconds {
      var place = north(20 * max(0, time - release.time))
      if bird == 0 and time <= 60 * @minute < time + @pace.seconds {
        place = place.moved(F64(@meters), F64(@bearing))
      }

      off = F64(@scatter) * rng.float().sqrt()
      readings.push(Reading { time, place: place.moved(off, 360.0 * rng.float()) })
    }

    logbooks.push(Logbook { name: "{bird}", readings })
  }

  Race(Records { logbooks })
}

test "a race that starts ten minutes early has a warning, and one that's on time has none" (
  wait: Wait,
) {
  set_time_limit(120s)
  race = wait.race()
  early = release.time - race.course.release.time
  has_warning = race.notes.any(note => note.starts_with("Most of these birds sat still"))
  if early >= 600 { expect has_warning }
  if early <= 0 { expect not has_warning }
}
