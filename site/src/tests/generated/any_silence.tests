// Generates a tracker that misses some of its fixes, at any time from the baskets on. The silences
// are taken from the rows that go in, and not from the fixes that the proofs start with.
import ../../input/records { Logbook, Reading, Records }
import ../../race { Race }
import ../../rules/span { Span }
import ../helpers/northward { north }
import ../helpers/strays { release }
import ../helpers/trackers { Tracker }

// These count fixes.
type Lingering = Int where 0 <= it <= 6
type Start = Int where -8 <= it <= 8
type Missed = Int where 1 <= it <= 12
type Gaps = List<(Start, Missed)> where it.size <= 2

// Fix 0 is its first at or after the release. The bird sits on until fix `lingers`.
data Pigeon { tracker: Tracker, lingers: Lingering, gaps: Gaps }

fn Pigeon.readings(self) -> List<Reading> {
  var readings = List<Reading>()
  for fix in -12..=60 {
    if @gaps.any(((start, missed)) => start <= fix < start + missed) { continue }
    flown = 20 * @tracker.pace.seconds * max(0, fix - @lingers)
    time = release.time + @tracker.time_of(fix)
    readings.push(Reading { time, place: north(flown).moved(5.0, F64(120 * fix)) })
  }

  readings
}

test "a silence is a dropout for as long as it's in the race, and never a rest" (pigeon: Pigeon) {
  steady = Pigeon { tracker: Tracker { pace: :quick }, lingers: 0, gaps: [] }
  readings = pigeon.readings()
  logbooks: List<Logbook> = [
    Logbook { name: "Steady", readings: steady.readings() },
    Logbook { name: "Mute", readings },
  ]
  race = Race(Records { logbooks }, loft: north(200_000))
  bird = race.birds().first_where(it => it.name == "Mute") else panic("it's in the race")

  start = race.course.release.time
  waits = List.filled_by(readings.size - 1, i => {
    Span { from: readings[i].time - start, to: readings[i + 1].time - start }
  })

  limit = max(60, pigeon.tracker.pace.seconds * 3 / 2)
  silences = waits.filter(wait => wait.seconds() > limit and wait.to > 0)
  expect bird.track.rests.all(rest => silences.all(silence => silence.overlap(rest) == 0))
  expect bird.track.dropouts == silences.map(it => Span { from: max(0, it.from), to: it.to })
}
