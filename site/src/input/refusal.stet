// Why some records make no race, and what the page then says.
import ./course { Course, most_days, shortest_course }
import ./records { BadLine, Logbook, Records }

// Every pair of birds is compared at every tick, so this and `most_days` keep the page from
// hanging.
const most_birds = 60

pub type Refusal =
  | no_fixes
  | unreadable(BadLine)
  | bad_loft
  | bad_release
  | bad_distance
  | nobody_at_release
  | on_the_move
  | nobody_follows
  | too_many_birds
  | has_ride(is_release_given: Bool)
  | too_near(is_release_given: Bool)
  | too_far
  | too_long

const check_release = "Check the release time, its date and the trackers' clock."

pub fn Refusal.message(self) -> Text {
  match self {
    :no_fixes =>
      "There are no positions here yet. Each line needs a bird, a time, a latitude and a longitude."
    :unreadable(line) => "No positions could be read. Line {line.number} {line.flaw.message}."
    :bad_loft => "Write the loft as a latitude and a longitude, such as 51.1172, 4.6583."
    :bad_release =>
      "Write the release time like a time in the records, such as 08:15 or 2026-06-14 08:15."
    :bad_distance => "Write the distance in whole meters, from 1000 to 2000000, such as 207415."
    :nobody_at_release => "No bird has a position around the release time. {check_release}"
    :on_the_move => "Most of these birds were on the move at the release time. {check_release}"
    :nobody_follows => "No bird's record follows on from the release time. {check_release}"
    :too_many_birds => "The chart has room for {most_birds} birds, and these records have more."
    :too_near(is_release_given) if is_release_given => "At the release time, these birds are within 1 km of the loft. Check the release time, or the loft's position."
    :too_near(_) => "These records start within 1 km of the loft. If they have the ride in them, fill in the release time. Otherwise check the loft's position."
    :has_ride(is_release_given) if is_release_given =>
      "Most of these birds first go far away from the loft. Check the release time."
    :has_ride(_) => "Most of these birds first go far away from the loft. If that's the ride, fill in the release time."
    :too_far => "The loft is over 2,000 km from the release. Are its latitude and longitude the right way round?"
    :too_long =>
      "These records run for over {most_days} days. Paste one race at a time, and check the dates."
  }
}

pub fn objection_to_records(records: Records) -> Refusal? {
  if records.logbooks.is_empty() {
    if records.bad_lines.first() is some(line) { return :unreadable(line) }
    return :no_fixes
  }

  // Up to half of the records may begin after the race, and those aren't counted as birds.
  heard = records.logbooks.count(logbook => not logbook.readings.is_empty())
  if heard > 2 * most_birds { return :too_many_birds }
  none
}

// The `racing` logbooks end when the race does.
pub fn objection_to_course(course: Course, racing: [Logbook]) -> Refusal? {
  if racing.size > most_birds { return :too_many_birds }
  if course.meters() < shortest_course { return :too_near(course.is_release_given) }
  if course.meters() > 2_000_000.0 { return :too_far }
  driven = racing.count(logbook => course.has_ride(logbook))
  if 2 * driven > racing.size { return :has_ride(course.is_release_given) }
  none
}
