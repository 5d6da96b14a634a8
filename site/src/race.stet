// Everything that the page knows about a race, worked out once from its records.
import ./account { ending_warning }
import ./input/course { Course, longest_race, most_days, sat_on }
import ./input/course_search { search_course }
import ./input/entries { Entry, WholeRecord }
import ./input/freezes { without_last_repeats }
import ./input/place { Place }
import ./input/records { BadLine, Logbook, Reading, Records, read_records }
import ./input/refusal { Refusal, objection_to_course, objection_to_records }
import ./input/sheet { Distance, Sheet, read_clockings, read_distance }
import ./input/stamps { Stamp }
import ./result { RaceResult }
import ./rules/bird { Bird }
import ./rules/bonds { are_the_bonds }
import ./rules/circling { find_circling }
import ./rules/fixes { shortest_rest }
import ./rules/flocking { Flocking }
import ./rules/meetings { Meeting, find_meetings }
import ./rules/span { Span }
import ./rules/standings { Standings, Stretch }
import ./rules/track { Track }
import ./words { clock, listed }

pub type Race {
  pub readonly course: Course,
  pub readonly finish: Size,
  pub readonly duration: Size,
  pub readonly standings: Standings,
  pub readonly flocking: Flocking,
  pub readonly meetings: List<Meeting>,
  // For each bird.
  pub readonly circling: List<List<Span>>,
  // What had to be left out of the records, or is in doubt.
  pub readonly notes: List<Text>,
  pub readonly outcome: RaceResult = RaceResult {},
}
  // The flocks are of these birds, in this order.
  claim are_the_bonds(@flocking.bonds, @standings.birds)
  // Nothing is shown of any bird after 96 hours.
  claim @duration <= 96 * 3600
    and every bird in @standings.birds { bird.track.span().to <= @duration }

pub fn Race.new(records: Records, loft: Place? = none) -> Race {
  if objection_to_records(records) is some(refusal) { fail refusal }
  whole = records.logbooks.map(logbook => WholeRecord(logbook))
  course = search_course(whole, records.release, loft)
  timely = whole.map(record => record.cut_at(course.end()))
  entries = timely.map(record => record.entry_on(course))
  racing = entries.filter_map(entry => entry.logbook())
  if objection_to_course(course, racing) is some(refusal) { fail refusal }

  var notes = misreadings(records.bad_lines, entries, course)
  birds = starters(entries, course, edit notes)
  if birds.is_empty() and entries.any(entry => entry.is_cut) { fail Refusal.too_long }
  if birds.is_empty() and course.is_release_given { fail Refusal.nobody_follows }
  duration = birds.map(bird => bird.track.span().to).max() else fail Refusal.no_fixes

  flocking = Flocking(birds, duration)
  meetings = find_meetings(birds, flocking)
  circling = birds.map(bird => find_circling(bird.track))
  standings = Standings(birds)

  // The list scrolls, so what puts the whole race in doubt goes first.
  notes = doubts(whole.filter_map(record => record.logbook()), course, standings, loft is not none)
    + notes
  Race { course, finish: course.finish(), duration, standings, flocking, meetings, circling, notes }
}

// If `loft` is blank, it's worked out from the records.
pub fn Race.from_text(records: Str, loft: Str, sheet: Sheet = Sheet {}) -> Race {
  place = Place.parse(loft)
  if place is none and not loft.is_blank() { fail Refusal.bad_loft }
  release = Stamp.parse(sheet.release.trim())
  if release is none and not sheet.release.is_blank() { fail Refusal.bad_release }
  distance = read_distance(sheet.distance)
  if distance is none and not sheet.distance.is_blank() { fail Refusal.bad_distance }

  read = read_records(records, release: release)
  var race = Race(read, loft: place)
  race.add_result(distance, sheet.clockings, offset: read.offset)
  race
}

// `offset` is how far the records' clock is ahead of UTC.
pub fn Race.add_result(edit self, distance: Distance?, clockings: Str, offset: Int? = none) {
  // The distance and the clockings change no gap, lost time or flock, nor anything else on the
  // chart.
  claim identical(self, Race { ..old self, outcome: @outcome })

  names = @birds().map(bird => bird.name)
  clocked = read_clockings(clockings, names, @course.release.time, offset)
  @outcome = RaceResult(@course, @birds(), distance, clocked)
}

// In finishing order, and then by how far they got. Elsewhere, a bird is its position in this list.
pub fn Race.birds(self) -> [Bird] { @standings.birds }

pub fn Race.whole(self) -> Stretch { Stretch { from: 0, to: @finish } }

pub fn Race.arrival(self, bird: Size) -> Int? { @birds()[bird].passes.get(@finish) }

fn doubts(
  logbooks: [Logbook],
  course: Course,
  standings: Standings,
  is_loft_given: Bool,
) -> List<Text> {
  birds = standings.birds[..]
  var notes = List<Text>()
  if not is_loft_given and course.has_rival_loft(logbooks) {
    notes.push(
      "These records don't agree on where home is, so the loft is a guess. If it's wrong, give its position."
    )
  }

  if 2 * birds.count(bird => sat_on(bird.track)) > birds.size {
    advice = if course.is_release_given {
      "check the release time"
    } else {
      "a tracker strayed in the baskets, so fill in the release time"
    }

    notes.push(
      "Most of these birds sat still after {clock(course.release.time, 0)}. If they were released later, {advice}."
    )
  }

  for i, bird in birds {
    if standings.ends_ahead(i) { notes.push(ending_warning(bird)) }
  }

  notes
}

fn misreadings(bad_lines: [BadLine], entries: [Entry], course: Course) -> List<Text> {
  var notes = List<Text>()
  if bad_lines.first() is some(line) {
    count = bad_lines.size.with_noun("line", "lines")
    notes.push("Skipped {count}. Line {line.number} {line.flaw.message}.")
  }

  for entry in entries {
    if count_faults(entry.cleaned.in_two_places, course) > 0 {
      notes.push(
        "{entry.name} has several positions for the same time, and only the first was used. If those are different birds, give each its own name."
      )
    }

    set_aside = count_faults(entry.cleaned.set_aside, course)
    if set_aside > 0 {
      count = set_aside.with_noun("position", "positions")
      notes.push("Set aside {count} of {entry.name}, where the tracker froze or jumped.")
    }
  }

  notes
}

// The wait for a release that was given needs no note, so its faults aren't counted.
fn count_faults(times: [Int], course: Course) -> Int {
  times.count(time => not course.is_release_given or time > course.release.time)
}

fn until_frozen(entry: Entry, course: Course, edit notes: List<Text>) -> List<Reading> {
  release = course.release.time
  readings = without_last_repeats(entry.cleaned.readings)
  last = readings.last() else return []
  froze = max(0, last.time - release)
  ended = course.fixes(entry.cleaned.readings)?.last()?.time else 0
  if ended - froze >= shortest_rest {
    notes.push(
      "{entry.name}'s tracker repeated one position from {clock(release, froze)} until its record ended at {clock(release, ended)}. It may have frozen, or the bird may have landed there."
    )
  }

  readings
}

fn starters(entries: [Entry], course: Course, edit notes: List<Text>) -> List<Bird> {
  claim every bird in result { bird.track.span().to <= longest_race }

  var birds = List<Bird>(), travelers = List<Text>(), stragglers = List<Text>()
  for entry in entries {
    is_home = course.first_at_home(entry.cleaned.readings) is not none
    readings = if is_home {
      entry.cleaned.readings
    } else {
      until_frozen(entry, course, edit notes)
    }

    fixes = course.fixes(readings) else {
      limit = if entry.is_cut { " within {most_days} days. Check the dates" } else { "" }
      notes.push("Left out {entry.name}, whose record doesn't follow on from this release{limit}.")
      continue
    }

    bird = Bird(entry.name, Track(fixes), course.meters(), course.finish())
    if entry.is_cut and not is_home { stragglers.push(entry.name) }

    // What a straggler sent after the race may be the rest of its way home.
    journeys = if is_home { entry.uncut } else { readings[..] }
    if course.has_other_journey(journeys, bird.track.span().to) { travelers.push(entry.name) }
    birds.push(bird)
  }

  if not stragglers.is_empty() {
    notes.insert(
      0,
      "A race ends {most_days} days after the release, so later positions of {listed(stragglers)} were left out. Check the dates.",
    )
  }

  if not travelers.is_empty() {
    notes.insert(
      0,
      "Left out positions of {listed(travelers)} from some other journey, before the release or after getting home. Paste one race at a time, with dates if it goes past midnight.",
    )
  }

  birds.sort_by(bird => (-bird.last_mark(), bird.passes[bird.last_mark()]))
  birds
}
