// Generates races with a given release, and whatever the trackers may have sent before it.
import ../../input/sheet { Sheet }
import ../../race { Race }
import ../../rules/span { Span }
import ../helpers/northward { north }
import ../helpers/rows { eight, undated, write_row }
import ../helpers/trackers { Tracker }

type Speed = Int where 15 <= it <= 25

// These count fixes.
type Lingering = Int where 0 <= it <= 6
type Start = Int where -70 <= it <= 8
type Missed = Int where 0 <= it <= 70

// Fix 0 is its first at or after the release. The bird sits on until fix `lingers`, and the tracker
// misses the fixes that come just before fix `wakes`.
data Pigeon { tracker: Tracker, speed: Speed, lingers: Lingering, wakes: Start, missed: Missed }
type Team = List<Pigeon> where it.size <= 3

const steady = Pigeon {
  tracker: Tracker { pace: :brisk },
  speed: 20,
  lingers: 0,
  wakes: 0,
  missed: 0,
}

type Who = Int where 0 <= it <= 4
type Earlier = Int where 601 <= it <= 4200
type Meters = Int where -3000 <= it <= 3000

// A row from so many seconds before the release. It may begin a file, which may have any bird's
// name.
data EarlyRow { who: Who, seconds: Earlier, meters: Meters, is_far: Bool, is_new_file: Bool }

// Returns each fix's number and time, from 10 minutes before the release.
fn Pigeon.fixes(self) -> List<(Int, Int)> {
  List
    .filled_by(100, i => (i - 60, @tracker.time_of(i - 60)))
    .filter(((fix, time)) => time >= -600 and not (@wakes - @missed <= fix < @wakes))
}

fn Pigeon.rows(self, who: Int) -> Text {
  @fixes()
    .map(((fix, time)) => {
      on_line = north(@speed * @tracker.pace.seconds * max(0, fix - @lingers))
      place = on_line.moved(F64(5 * fix.floor_mod(3)), 90.0)
      write_row("B{who}", undated(time), place, decimals: 6)
    })
    .join("")
}

fn race_of(early: [EarlyRow], team: [Pigeon]) -> Race {
  var text = ""
  for it in early {
    if it.is_new_file { text.add("# File\n") }
    place = north(if it.is_far { 1000 * it.meters } else { it.meters })
    text.add(write_row("B{it.who}", undated(-it.seconds), place, decimals: 6))
  }

  for who, pigeon in team { text.add(pigeon.rows(who)) }
  Race.from_text(text, north(200_000).degrees(), sheet: Sheet { release: "08:00" })
}

test "nothing from over 10 minutes before the release changes any figure" (
  early: List<EarlyRow>,
  others: Team,
) {
  set_time_limit(120s)

  // These two are level all the way, so their order could be changed as well.
  team = [steady, steady] + others
  (race, plain) = (race_of(early, team), race_of([], team))
  expect race.course == plain.course and race.standings == plain.standings
  expect race.flocking == plain.flocking and race.meetings == plain.meetings
  expect race.circling == plain.circling and race.duration == plain.duration

  // The only new notes name the birds that have no other rows.
  news = race.notes.filter(note => not plain.notes.has(note))
  expect news.all(note => note.starts_with("Left out B"))
  for it in early.filter(it => it.who >= team.size) {
    expect news.any(note => note.starts_with("Left out B{it.who}"))
  }
}

test "from a given release too, a silence is a dropout and never a rest" (pigeon: Pigeon) {
  set_time_limit(120s)
  early = EarlyRow { who: 1, seconds: 601, meters: 0, is_far: false, is_new_file: false }
  race = race_of([early], [steady, pigeon])
  bird = race.birds().first_where(it => it.name == "B1") else panic("it's in the race")
  expect race.course.release.time == eight

  times = [-601] + pigeon.fixes().map(it => it.1)
  waits = List.filled_by(times.size - 1, i => Span { from: times[i], to: times[i + 1] })
  limit = max(60, pigeon.tracker.pace.seconds * 3 / 2)
  silences = waits.filter(wait => wait.seconds() > limit and wait.to > 0)
  expect bird.track.rests.all(rest => silences.all(silence => silence.overlap(rest) == 0))
  expect bird.track.dropouts == silences.map(it => Span { from: max(0, it.from), to: it.to })
}
