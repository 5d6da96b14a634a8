// Generates records that hold more than the race, to see that no journey is dropped in silence.
import ../../input/records { Logbook, Records }
import ../../race { Race }
import ../helpers/northward { each_minute }

const course_meters = 24_000

type Minutes = Int where 0 <= it <= 20
type Hours = Int where 2 <= it <= 200
type Kilometers = Int where 3 <= it <= 100

// The bird flies toward home from so far out, some hours before the release or after it.
data Journey { is_before: Bool, hours: Hours, kilometers: Kilometers }

fn flight(from: Int) -> List<Int> {
  List.filled_by((course_meters - from) / 1000 + 1, minute => from + 1000 * minute)
}

test "a journey outside the race is mentioned, and time in the baskets or at the loft isn't" (
  waited: Minutes,
  roosted: Minutes,
  other: Journey?,
) {
  sitting = List.filled_by(waited, i => 10 * (i % 2))
  roosting = List.filled_by(roosted, i => course_meters + 90 * ((i + 1) % 2))
  readings = each_minute(sitting + flight(0) + roosting, start: -60 * waited)
  var more = readings
  if other is some(journey) {
    // An earlier one from further out would be taken for the race.
    out = if journey.is_before { min(journey.kilometers, 20) } else { journey.kilometers }
    start = 3600 * if journey.is_before { -journey.hours } else { journey.hours }
    more += each_minute(flight(course_meters - 1000 * out), start: start)
  }

  logbooks: List<Logbook> = [
    Logbook { name: "Ace", readings },
    Logbook { name: "Dozy", readings: more },
  ]
  race = Race(Records { logbooks })
  expect race.course.release.time == 0 and race.arrival(1) == race.arrival(0)
  expect race.notes.count(note => note.starts_with("Left out positions of Dozy from"))
    == race.notes.size
    == if other is none { 0 } else { 1 }
}
