// Generates a bird whose tracker goes on after the race has ended. The race has to be the one that
// the records would show if it hadn't, with a note if that cost the bird anything.
import ../../input/records { Logbook, Reading, Records }
import ../../race { Race }
import ../helpers/northward { each_minute, north }
import ../helpers/trackers { Bearing }

const course_meters = 24_000
const end = 96 * 3600

type Minutes = Int where 0 <= it <= 30
type Seconds = Int where 0 <= it <= 900
type Days = Int where 0 <= it <= 9
type Kilometers = Int where -30 <= it <= 60

// In meters a minute. At 0 the tracker repeats itself.
type Step = Int where 0 <= it <= 1500

// The tracker reports for `minutes`, from so far along the course.
data Spell { days: Days, seconds: Seconds, from: Kilometers, step: Step, minutes: Minutes }
type Spells = List<Spell> where 1 <= it.size <= 3

// It flies for `flown`, and its tracker then repeats itself for `repeated`. If it's `heard_again`,
// that's 500 m further on, so many seconds before the end.
data Straggler { flown: Minutes, repeated: Minutes, heard_again: Seconds?, later: Spells }

fn flight(minutes: Int) -> List<Int> {
  List.filled_by(minutes + 1, minute => min(1000 * minute, course_meters))
}

fn Spell.readings(self) -> List<Reading> {
  meters = List.filled_by(@minutes + 1, minute => 1000 * @from + @step * minute)
  each_minute(meters, start: end + 1 + 86_400 * @days + @seconds)
}

fn Straggler.in_time(self) -> List<Reading> {
  reached = flight(@flown)[@flown]
  var readings = each_minute(flight(@flown) + List.filled(@repeated, reached))
  if @heard_again is some(early) {
    readings.push(Reading { time: end - early, place: north(reached + 500) })
  }

  readings
}

fn Straggler.whole(self) -> List<Reading> { @in_time() + @later.flat_map(it => it.readings()) }

fn race_with(tardy: [Reading]) -> Race {
  logbooks: List<Logbook> = [
    Logbook { name: "Ace", readings: each_minute(flight(24)) },
    Logbook { name: "Tardy", readings: tardy },
  ]

  Race(Records { logbooks }, loft: north(course_meters))
}

fn other_notes(race: Race) -> List<Text> {
  race.notes.filter(note => not note.contains("4 days") and not note.starts_with("Left out Tardy"))
}

test "a straggler's race is that of a record that ends in time, and a note names it" (
  straggler: Straggler,
) {
  set_time_limit(120s)
  (race, plain) = (race_with(straggler.whole()), race_with(straggler.in_time()))
  expect race.course == plain.course and race.birds() == plain.birds()
  expect race.flocking == plain.flocking and race.duration == plain.duration

  // The two races would agree as well if both lost a position that was in time.
  if straggler.heard_again is some(early) and straggler.flown < 24 {
    expect race.duration == end - early
  }

  warnings = race.notes.filter(note => note.contains("4 days"))
  expect warnings.all(note => note.contains("Tardy") and not note.contains("Ace"))
  expect warnings.size == if straggler.flown < 24 { 1 } else { 0 }

  // Only a bird that's home can go on to some other journey.
  if straggler.flown < 24 { expect other_notes(race) == other_notes(plain) }
}

type Count = Int where 1 <= it <= 3
type Scale = Int where 1 <= it <= 100

// Its later spells are turned about the release, and may be up to 10,000 km from there.
fn Straggler.anywhere(self, bearing: Bearing, scale: Scale) -> List<Reading> {
  @later.flat_map(it => it.readings()).map(reading => {
    (meters, way) = (north(0).meters_to(reading.place), north(0).bearing_to(reading.place))
    Reading { ..reading, place: north(0).moved(F64(scale) * meters, way + F64(bearing)) }
  })
}

test "whatever one tracker sends after the race, the other birds keep theirs" (
  others: Count,
  waited: Minutes,
  straggler: Straggler,
  was_heard_in_time: Bool,
  bearing: Bearing,
  scale: Scale,
  is_loft_given: Bool,
) {
  set_time_limit(120s)
  readings = each_minute(List.filled(waited, 0) + flight(24), start: -60 * waited)
  team = List.filled(others, Logbook { name: "Sound", readings })
  in_time = if was_heard_in_time { straggler.in_time() } else { [] }
  tardy = Logbook { name: "Tardy", readings: in_time + straggler.anywhere(bearing, scale) }
  loft = if is_loft_given { some(north(course_meters)) } else { none }
  race = Race(Records { logbooks: team + [tardy] }, loft: loft)

  expect race.course.release == Reading { time: 0, place: north(0) }
  sound = race.birds().filter(bird => bird.name == "Sound")
  expect sound.size == others
  expect race.birds().size > others or race.notes.any(note => note.starts_with("Left out Tardy"))

  // The loft is found from the whole records, so it may be a late position near the others' ends.
  // Beside one other bird, it may be one that's anywhere.
  off = race.course.loft.meters_to(north(course_meters))
  is_guess = race.notes.any(note => note.contains("the loft is a guess"))
  expect if is_loft_given {
    off == 0.0
  } else {
    off <= 200.0 or (others == 1 and (off <= 400.0 or is_guess))
  }

  expect sound == Race(Records { logbooks: team }, loft: race.course.loft).birds()
}
