// Generates records that were trimmed to the release, of birds that may perch nearby. None of the
// time since then may be cut from the race.
import ../../input/place { Place }
import ../../input/records { Logbook, Reading, Records }
import ../../race { Race }
import ../../rules/span { Span }
import ../helpers/northward { north }
import ../helpers/strays { Minutes }
import ../helpers/trackers { Bearing, UsualPace }

const loft = north(12_000)

type Near = Int where 0 <= it <= 99
type Meters = Int where 0 <= it <= 400

// The perch is this much further out than any place that could pass for where the records open.
data Perch { meters: Meters, bearing: Bearing }

// Its record opens `off` the true place. It sits for `perched`, with the team or on its `own`.
data Pigeon { pace: UsualPace, off: Near, bearing: Bearing, perched: Minutes, own: Perch? }
type Team = List<Pigeon> where 2 <= it.size <= 5

fn Pigeon.opening(self) -> Place { north(0).moved(F64(@off), F64(@bearing)) }

fn Pigeon.perched_hops(self) -> Int { 60 * @perched / @pace.seconds }

fn Pigeon.readings(self, shared: Perch, clear_meters: Int) -> List<Reading> {
  perch = @own else shared
  roof = north(0).moved(F64(clear_meters + perch.meters), F64(perch.bearing))
  var places: List<Place> = [@opening()]
  if @perched > 0 {
    places += List.filled_by(@perched_hops() + 1, i => roof.moved(4.0, F64(120 * i)))
  }

  from = places[places.size - 1]
  for meters in 20 * @pace.seconds..11_000 by 20 * @pace.seconds {
    places.push(from.moved(F64(meters), from.bearing_to(loft)))
  }

  List.filled_by(places.size, i => Reading { time: i * @pace.seconds, place: places[i] })
}

test "records that are trimmed to the release start the race there, and keep every perch" (
  team: Team,
  shared: Perch,
) {
  set_time_limit(120s)
  clear_meters = 105 + (team.map(pigeon => pigeon.off).max() else panic("a team has a bird"))
  logbooks = List.filled_by(team.size, i => {
    Logbook { name: "{i}", readings: team[i].readings(shared, clear_meters) }
  })

  race = Race(Records { logbooks }, loft: loft)
  expect race.course.release.time == 0 and race.birds().size == team.size
  expect team.any(pigeon => pigeon.opening() == race.course.release.place)
  for bird in race.birds() {
    pigeon = team[bird.name.to_int() else panic("a bird is named by its number")]
    rest = Span { from: pigeon.pace.seconds, to: pigeon.pace.seconds * (1 + pigeon.perched_hops()) }
    expect bird.track.rests == if rest.seconds() >= 60 { [rest] } else { [] }
  }
}
