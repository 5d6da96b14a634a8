// Everything that the page knows about a race, worked out once from its records.
import ./input/cleaning { clean }
import ./input/course { Course, sat_on, shortest_course }
import ./input/freezes { without_last_repeats }
import ./input/place { Place }
import ./input/records { BadLine, Logbook, Records, read_records }
import ./rules/bird { Bird }
import ./rules/bonds { are_the_bonds }
import ./rules/circling { find_circling }
import ./rules/fixes { shortest_rest }
import ./rules/flocking { Flocking }
import ./rules/meetings { Meeting, find_meetings }
import ./rules/span { Span }
import ./rules/standings { Standings, Stretch }
import ./rules/track { Track }
import ./words { clock, listed }

// Every pair of birds is compared at every tick, so these limits keep the page from hanging.
const most_birds = 60
const most_days = 4

pub type Race {
  pub readonly course: Course,
  pub readonly finish: Size,
  pub readonly duration: Size,
  pub readonly standings: Standings,
  pub readonly flocking: Flocking,
  pub readonly meetings: List<Meeting>,
  // For each bird.
  pub readonly circling: List<List<Span>>,
  // What had to be left out of the records, or is in doubt.
  pub readonly notes: List<Text>,
}
  // The flocks are of these birds, in this order.
  claim are_the_bonds(@flocking.bonds, @standings.birds)
  // Nothing is shown of any bird after 96 hours.
  claim @duration <= 96 * 3600 and every bird in @standings.birds {
    bird.track.span().to <= @duration
  }

pub type Refusal =
  | no_fixes
  | unreadable(BadLine)
  | bad_loft
  | too_many_birds
  | has_ride
  | too_near
  | too_far
  | too_long

pub fn Refusal.message(self) -> Text {
  match self {
    :no_fixes =>
      "There are no positions here yet. Each line needs a bird, a time, a latitude and a longitude."
    :unreadable(line) => "No positions could be read. Line {line.number} {line.flaw.message}."
    :bad_loft => "Write the loft as a latitude and a longitude, such as 51.1172, 4.6583."
    :too_many_birds => "The chart has room for {most_birds} birds, and these records have more."
    :too_near => "These records start within 1 km of the loft. Leave out the ride to the release, or check the loft's position."
    :has_ride =>
      "Most of these birds first go far away from the loft. Leave out the ride to the release."
    :too_far => "The loft is over 2,000 km from the release. Are its latitude and longitude the right way round?"
    :too_long =>
      "These records run for over {most_days} days. Paste one race at a time, and check the dates."
  }
}

pub fn Race.new(records: Records, loft: Place? = none) -> Race {
  if records.logbooks.is_empty() {
    if records.bad_lines.first() is some(line) { fail Refusal.unreadable(line) }
    fail Refusal.no_fixes
  }

  if records.logbooks.size > most_birds { fail Refusal.too_many_birds }
  var notes = List<Text>()
  logbooks = believed(records, edit notes)
  course = Course.find(logbooks, loft)
  if course.meters() < shortest_course { fail Refusal.too_near }
  if course.meters() > 2_000_000.0 { fail Refusal.too_far }
  if 2 * logbooks.count(logbook => course.has_ride(logbook)) > logbooks.size {
    fail Refusal.has_ride
  }

  birds = starters(logbooks, course, edit notes)
  duration = birds.map(bird => bird.track.span().to).max() else fail Refusal.no_fixes

  // The list scrolls, so what puts the whole race in doubt goes first.
  notes = doubts(logbooks, course, birds, loft is not none) + notes

  flocking = Flocking(birds, duration)
  meetings = find_meetings(birds, flocking.eras)
  circling = birds.map(bird => find_circling(bird.track))
  standings = Standings(birds)
  Race { course, finish: course.finish(), duration, standings, flocking, meetings, circling, notes }
}

// If `loft` is blank, it's worked out from the records.
pub fn Race.from_text(records: Str, loft: Str) -> Race {
  place = Place.parse(loft)
  if place is none and not loft.is_blank() { fail Refusal.bad_loft }
  Race(read_records(records), loft: place)
}

// In finishing order, and then by how far they got. Elsewhere, a bird is its position in this list.
pub fn Race.birds(self) -> [Bird] { @standings.birds }

pub fn Race.whole(self) -> Stretch { Stretch { from: 0, to: @finish } }

pub fn Race.arrival(self, bird: Size) -> Int? { @birds()[bird].passes.get(@finish) }

fn doubts(logbooks: [Logbook], course: Course, birds: [Bird], is_loft_given: Bool) -> List<Text> {
  var notes = List<Text>()
  if not is_loft_given and course.has_rival_loft(logbooks) {
    notes.push(
      "These records don't agree on where home is, so the loft is a guess. If it's wrong, give its position."
    )
  }

  if 2 * birds.count(bird => sat_on(bird.track)) > birds.size {
    notes.push(
      "Most of these birds sat still after {clock(course.release.time, 0)}. If they were released later, a tracker strayed in the baskets, so leave out the rows from before the release."
    )
  }

  notes
}

fn believed(records: Records, edit notes: List<Text>) -> List<Logbook> {
  if records.bad_lines.first() is some(line) {
    count = records.bad_lines.size.with_noun("line", "lines")
    notes.push("Skipped {count}. Line {line.number} {line.flaw.message}.")
  }

  var logbooks = List<Logbook>()
  for logbook in records.logbooks {
    cleaned = clean(logbook.readings)
    if cleaned.is_in_two_places {
      notes.push(
        "{logbook.name} has several positions for the same time, and only the first was used. If those are different birds, give each its own name."
      )
    }

    if cleaned.doubted > 0 {
      count = cleaned.doubted.with_noun("position", "positions")
      notes.push("Set aside {count} of {logbook.name}, where the tracker froze or jumped.")
    }

    logbooks.push(Logbook { name: logbook.name, readings: cleaned.readings })
  }

  logbooks
}

fn until_frozen(logbook: Logbook, course: Course, edit notes: List<Text>) -> Logbook {
  readings = without_last_repeats(logbook.readings)
  release = course.release.time
  froze = max(0, readings[readings.size - 1].time - release)
  ended = course.fixes(logbook.readings)?.last()?.time else 0
  if ended - froze >= shortest_rest {
    notes.push(
      "{logbook.name}'s tracker repeated one position from {clock(release, froze)} until its record ended at {clock(release, ended)}. It may have frozen, or the bird may have landed there."
    )
  }

  Logbook { name: logbook.name, readings }
}

fn starters(logbooks: [Logbook], course: Course, edit notes: List<Text>) -> List<Bird> {
  var birds = List<Bird>(), travelers = List<Text>()
  for record in logbooks {
    logbook = until_frozen(record, course, edit notes)
    if course.fixes(logbook.readings) is some(fixes) {
      seconds = fixes[fixes.size - 1].time
      if seconds > most_days * 86_400 { fail Refusal.too_long }
      if course.has_other_journey(logbook, seconds) { travelers.push(logbook.name) }
      birds.push(Bird(logbook.name, Track(fixes), course.meters(), course.finish()))
    } else {
      notes.push("Left out {logbook.name}, whose record doesn't follow on from this release.")
    }
  }

  if not travelers.is_empty() {
    notes.insert(
      0,
      "Left out positions of {listed(travelers)} from some other journey, before the release or after getting home. Paste one race at a time, with dates if it goes past midnight.",
    )
  }

  birds.sort_by(bird => (-bird.last_mark(), bird.passes[bird.last_mark()]))
  birds
}
