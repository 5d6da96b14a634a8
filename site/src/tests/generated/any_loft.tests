// Generates teams in which some birds never get home, and no loft is given.
import ../../input/records { Logbook, Records }
import ../../race { Race }
import ../helpers/northward { each_minute, north }

const course_kilometers = 12

type Count = Int where 0 <= it <= 3
type Kilometers = Int where 2 <= it <= 30

fn flight(kilometers: Int) -> Logbook {
  Logbook { name: "", readings: each_minute(List.filled_by(kilometers + 1, km => 1000 * km)) }
}

test "the loft is right, or else the page says that it's a guess" (
  home: Count,
  lost: Set<Kilometers>,
) {
  ends = lost.keys().filter(km => km != course_kilometers).first_items(5).list()
  logbooks = (List.filled(1 + home, course_kilometers) + ends).map(km => flight(km))
  race = Race(Records { logbooks })
  is_guess = race.notes.any(note => note.starts_with("These records don't agree on where home"))
  expect is_guess or race.course.loft == north(1000 * course_kilometers)
  if home > 0 or ends.is_empty() { expect not is_guess }
}
