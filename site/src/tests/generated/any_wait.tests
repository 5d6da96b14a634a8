// Generates what trackers show in the baskets and what the birds then do, so the true release is
// known. However the trackers strayed, the race has to be the one that began there and then.
import ../../input/records { Logbook, Reading, Records }
import ../../race { Race }
import ../helpers/northward { north }
import ../helpers/strays { Minutes, Stray, release, was_misled }
import ../helpers/trackers { UsualPace }

type Delay = Int where 0 <= it <= 17
type Strays = List<(Delay, Stray)> where it.size <= 3

// After `:sortie`, the bird is back on its basket for a while.
type Antic = lap | sortie
type Antics = List<Antic> where it.size <= 2

// `first` is a stray that the record opens with. Those in `later` begin from the 20th minute on.
data Pigeon { pace: UsualPace, first: Stray?, later: Strays, lingers: Minutes, antics: Antics }
type Team = List<Pigeon> where 1 <= it.size <= 3

fn Pigeon.waiting(self) -> List<Reading> {
  // Every stray ends in time for the tracker to be seen sitting again.
  latest = release.time - 121
  List.filled_by(release.time / @pace.seconds, i => {
    time = i * @pace.seconds
    later = @later.filter_map(((delay, stray)) => stray.place(60 * (20 + delay), time, latest))
    Reading { time, place: @first?.place(0, time, latest) else later.first() else release.place }
  })
}

// The first bird flies off at the release, and the others may linger.
fn Pigeon.fixes_before_takeoff(self, number: Int) -> Int {
  if number == 0 { 1 } else { 1 + @lingers }
}

// Each bird ends at a different corner of the loft, so it matters whose end is taken for home.
fn Pigeon.racing(self, number: Int) -> List<Reading> {
  var places = List.filled(@fixes_before_takeoff(number), release.place)
  for antic in @antics {
    places += match antic {
      :lap => [90.0, 180.0, 270.0].map(bearing => release.place.moved(150.0, bearing))
      :sortie => [north(160), north(320), north(160)] + List.filled(8, release.place)
    }

    places.push(release.place)
  }

  step = 15 * @pace.seconds
  places += List.filled_by(3600 / step - 1, i => north((i + 1) * step))
  places.push(north(3600).moved(30.0, 90.0 * F64(number)))
  List.filled_by(places.size, i => Reading {
    time: release.time + i * @pace.seconds,
    place: places[i],
  })
}

// A bird that heads for home shows by its distance when it left. One that stays near the baskets is
// only known to have left at its next fix, and a quicker tracker may report in the meantime.
fn last_fix_before_takeoff(team: [Pigeon]) -> Int? {
  takeoffs = List.filled_by(team.size, i => {
    last_in_basket = (team[i].fixes_before_takeoff(i) - 1) * team[i].pace.seconds
    last_in_basket + if team[i].antics.is_empty() { 1 } else { team[i].pace.seconds }
  })

  unseen = (try takeoffs.min()) - 1
  team.map(pigeon => release.time + unseen - unseen % pigeon.pace.seconds).max()
}

fn logbooks_of(team: [Pigeon], has_wait: Bool) -> List<Logbook> {
  List.filled_by(team.size, i => {
    waiting = if has_wait { team[i].waiting() } else { [] }
    Logbook { name: "Bird {i}", readings: waiting + team[i].racing(i) }
  })
}

test "the race has none of the wait, and all of the time since the first bird flew off" (
  team: Team,
) {
  set_time_limit(120s)
  logbooks = logbooks_of(team, true)
  race = Race(Records { logbooks })
  if was_misled(logbooks, race.course.release) { return }
  expect race.course.release.time == last_fix_before_takeoff(team)
  expect race.course.release.place == release.place

  unwaited = Race(Records { logbooks: logbooks_of(team, false) })
  expect race.course == unwaited.course and race.flocking == unwaited.flocking
  expect race.birds() == unwaited.birds()
}
