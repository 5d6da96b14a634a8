// Generates birds that fly at steady speeds, so none ever gains on the leader, and trackers that
// may die on the way. Wherever a gap shrinks all the same, the page has to say why.
import ../../account { account_for }
import ../../input/records { Logbook, Records }
import ../../race { Race }
import ../../rules/standings { Stretch }
import ../../words { km }
import ../helpers/northward { each_minute, north }

const course_meters = 12_250

// In hundreds of meters a minute.
type Speed = Int where 4 <= it <= 15
type Minutes = Int where 1 <= it <= 30

data Pigeon { speed: Speed, dies: Minutes? }
type Team = List<Pigeon> where 2 <= it.size <= 5

// The last mark that its record reaches.
fn Pigeon.reach(self) -> Int { min(120, @speed * (@dies else 30)) }

// It's a meter ahead, to be clear of the marks.
fn Pigeon.logbook(self, name: Str) -> Logbook {
  meters = List.filled_by(1 + (@dies else 30), minute => 100 * @speed * minute + min(minute, 1))
  Logbook { name, readings: each_minute(meters.map(it => min(it, course_meters))) }
}

// By how many seconds the first bird to get further missed the end of this one's record.
fn Pigeon.missed_by(self, team: [Pigeon]) -> Int? {
  next = try team.filter(other => other.reach() > @reach()).map(other => other.speed).max()
  60 * @reach() / next - 60 * (try @dies)
}

test "a gap only shrinks by over a minute with a warning, and no other record gets one" (
  team: Team,
  from: u8,
  marks: u8,
) {
  set_time_limit(120s)
  logbooks = List.filled_by(team.size, i => team[i].logbook("B{i}"))
  race = Race(Records { logbooks }, loft: north(course_meters))
  var warned = List<Int>()
  for i, pigeon in team {
    is_named = race.notes.any(it => it.starts_with("B{i}'s record ends at {km(pigeon.reach())} km"))
    if is_named { warned.push(pigeon.reach()) }

    // The chart rounds to the second.
    late = pigeon.missed_by(team) else 0
    if late != 60 { expect is_named == (late > 60) }
  }

  expect race.notes.size == warned.size
  wanted = Stretch { from: from % 120, to: min(120, Int(from % 120) + 1 + marks) }
  for bird, flown in race.birds() {
    for mark in 0..flown.last_mark() {
      shrank = race.standings.gap(bird, mark) - race.standings.gap(bird, mark + 1)
      if shrank > 61 { expect warned.has(mark) }
    }

    account = account_for(race.standings, bird, wanted) else continue
    is_blind = warned.any(mark => account.stretch.from <= mark < account.stretch.to)
    is_praised = account.verdict().contains("kept pace") or account.verdict().contains("closed in")
    expect is_praised == (account.loss.total() <= 15 and not is_blind)
  }
}
