// Which readings are in the race depends on the course, and the course is found from them. This
// settles that, by asking course.stet again as each answer rules some readings out.
import ./course { Course, longest_race, shortest_course }
import ./entries { WholeRecord }
import ./place { Place }
import ./records { Logbook, Reading }
import ./refusal { Refusal, objection_to_course }
import ./release { median_place, whereabouts_at }

// The course that's returned may still be one to refuse.
pub fn search_course(records: [WholeRecord], given_release: Int?, given_loft: Place?) -> Course {
  if given_release is some(time) { return from_given_release(time, records, given_loft) }
  course = from_found_release(records, given_loft)

  // What a tracker sends at the loft would pass for its habits in the race, which say when it left.
  // So once it's known where home is, the release is found again without those readings.
  timely = records.map(record => record.cut_at(course.end()))
  racing = timely.filter_map(record => record.logbook())
  if objection_to_course(course, racing) is not none { return course }
  flown = timely.filter_map(record => record.logbook_until_home(course))
  if flown == racing { course } else { Course.find(flown, course.loft) }
}

fn from_given_release(time: Int, records: [WholeRecord], given_loft: Place?) -> Course {
  racing = records.filter_map(record => record.cut_at(time + longest_race).logbook())
  seen = whereabouts_at(time, racing)
  if seen.is_empty() { fail Refusal.nobody_at_release }
  if 2 * seen.count(bird => bird.had_moved) > seen.size { fail Refusal.on_the_move }
  release = Reading { time, place: median_place(seen.map(bird => bird.place)) }

  whole = records.filter_map(record => record.logbook())
  with_usable_loft(Course.from_release(release, whole, given_loft), whole, racing, given_loft)
}

// The loft is found from the whole records, and the release from their positions in the race. That
// takes two looks if a record runs over, since it's the release that says when the race ends.
fn from_found_release(records: [WholeRecord], given_loft: Place?) -> Course {
  whole = records.filter_map(record => record.logbook())
  rough = Course.find(whole, given_loft)
  end = (earlier_race(whole, rough, given_loft) else rough).end()
  if not records.any(record => record.runs_past(end)) { return rough }

  racing = records.filter_map(record => record.cut_at(end).logbook())
  with_usable_loft(Course.find(racing, rough.loft), whole, racing, given_loft)
}

// The course's loft is from the `whole` records, since a late position may show where home is. If
// that would cost other birds their chart, it's found again from the `racing` ones.
fn with_usable_loft(
  course: Course,
  whole: [Logbook],
  racing: [Logbook],
  given_loft: Place?,
) -> Course {
  if whole.size <= 1 or objection_to_course(course, racing) is none { return course }
  if course.is_release_given {
    Course.from_release(course.release, racing, given_loft)
  } else {
    Course.find(racing, given_loft)
  }
}

// The furthest start may be that of a tracker that's only heard once the race is over. So if at
// least half of the records are of a race that had ended by then, that's the one that counts.
fn earlier_race(logbooks: [Logbook], later: Course, given_loft: Place?) -> Course? {
  team = logbooks.filter(logbook => later.came_after(logbook))
  if 2 * team.size < logbooks.size { return none }
  course = Course.find(team, given_loft)
  was_flown = team.any(logbook => course.fixes(logbook.readings) is not none)
  if was_flown and course.meters() >= shortest_course and course.end() < later.release.time {
    course
  } else {
    none
  }
}
