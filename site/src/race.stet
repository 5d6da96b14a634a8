// Everything that the page knows about a race, worked out once from its records.
import ./input/course { Course }
import ./input/course_search { search_course }
import ./input/entries { WholeRecord }
import ./input/place { Place }
import ./input/records { Records, read_records }
import ./input/refusal { Refusal, objection_to_course, objection_to_records }
import ./input/sheet { Distance, Sheet, read_clockings, read_distance }
import ./input/stamps { Stamp }
import ./notes { race_notes }
import ./result { RaceResult }
import ./rules/bird { Bird }
import ./rules/bonds { are_the_bonds }
import ./rules/circling { find_circling }
import ./rules/flocking { Flocking }
import ./rules/meetings { Meeting, find_meetings }
import ./rules/span { Span }
import ./rules/standings { Standings, Stretch }
import ./starters { Starter, birds_of }

pub type Race {
  pub readonly course: Course,
  pub readonly finish: Size,
  pub readonly duration: Size,
  pub readonly standings: Standings,
  pub readonly flocking: Flocking,
  pub readonly meetings: List<Meeting>,
  // For each bird.
  pub readonly circling: List<List<Span>>,
  // What had to be left out of the records, or is in doubt.
  pub readonly notes: List<Text>,
  pub readonly outcome: RaceResult = RaceResult {},
}
  // The flocks are of these birds, in this order.
  claim are_the_bonds(@flocking.bonds, @standings.birds)
  // Nothing is shown of any bird after 96 hours.
  claim @duration <= 96 * 3600
    and every bird in @standings.birds { bird.track.span().to <= @duration }

pub fn Race.new(records: Records, loft: Place? = none) -> Race {
  if objection_to_records(records) is some(refusal) { fail refusal }
  whole = records.logbooks.map(logbook => WholeRecord(logbook))
  course = search_course(whole, records.release, loft)
  timely = whole.map(record => record.cut_at(course.end()))
  entries = timely.map(record => record.entry_on(course))
  racing = entries.filter_map(entry => entry.logbook())
  if objection_to_course(course, racing) is some(refusal) { fail refusal }

  starters = entries.map(entry => Starter(entry, course))
  birds = birds_of(starters)
  if birds.is_empty() and entries.any(entry => entry.is_cut) { fail Refusal.too_long }
  if birds.is_empty() and course.is_release_given { fail Refusal.nobody_follows }
  duration = birds.map(bird => bird.track.span().to).max() else fail Refusal.no_fixes

  flocking = Flocking(birds, duration)
  meetings = find_meetings(birds, flocking)
  circling = birds.map(bird => find_circling(bird.track))
  standings = Standings(birds)

  is_loft_a_guess = loft is none and course.has_rival_loft(whole.filter_map(it => it.logbook()))
  notes = race_notes(records.bad_lines, starters, course, standings, is_loft_a_guess)
  Race { course, finish: course.finish(), duration, standings, flocking, meetings, circling, notes }
}

// If `loft` is blank, it's worked out from the records.
pub fn Race.from_text(records: Str, loft: Str, sheet: Sheet = Sheet {}) -> Race {
  place = Place.parse(loft)
  if place is none and not loft.is_blank() { fail Refusal.bad_loft }
  release = Stamp.parse(sheet.release.trim())
  if release is none and not sheet.release.is_blank() { fail Refusal.bad_release }
  distance = read_distance(sheet.distance)
  if distance is none and not sheet.distance.is_blank() { fail Refusal.bad_distance }

  read = read_records(records, release: release)
  var race = Race(read, loft: place)
  race.add_result(distance, sheet.clockings, offset: read.offset)
  race
}

// `offset` is how far the records' clock is ahead of UTC.
pub fn Race.add_result(edit self, distance: Distance?, clockings: Str, offset: Int? = none) {
  // The distance and the clockings change no gap, lost time or flock, nor anything else on the
  // chart.
  claim identical(self, Race { ..old self, outcome: @outcome })

  names = @birds().map(bird => bird.name)
  clocked = read_clockings(clockings, names, @course.release.time, offset)
  @outcome = RaceResult(@course, @birds(), distance, clocked)
}

// In finishing order, and then by how far they got. Elsewhere, a bird is its position in this list.
pub fn Race.birds(self) -> [Bird] { @standings.birds }

pub fn Race.whole(self) -> Stretch { Stretch { from: 0, to: @finish } }

pub fn Race.arrival(self, bird: Size) -> Int? { @birds()[bird].passes.get(@finish) }
