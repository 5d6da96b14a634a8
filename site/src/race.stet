// Everything that the page knows about a race, worked out once from its records.
import ./account { ending_warning }
import ./input/course { Course, longest_race, most_days, sat_on, shortest_course }
import ./input/entries { Entry, WholeRecord }
import ./input/freezes { without_last_repeats }
import ./input/place { Place }
import ./input/records { BadLine, Logbook, Reading, Records, read_records }
import ./input/release { median_place, whereabouts_at }
import ./input/sheet { Distance, Sheet, read_clockings, read_distance }
import ./input/stamps { Stamp }
import ./result { RaceResult }
import ./rules/bird { Bird }
import ./rules/bonds { are_the_bonds }
import ./rules/circling { find_circling }
import ./rules/fixes { shortest_rest }
import ./rules/flocking { Flocking }
import ./rules/meetings { Meeting, find_meetings }
import ./rules/span { Span }
import ./rules/standings { Standings, Stretch }
import ./rules/track { Track }
import ./words { clock, listed }

// Every pair of birds is compared at every tick, so this and `most_days` keep the page from
// hanging.
const most_birds = 60

pub type Race {
  pub readonly course: Course,
  pub readonly finish: Size,
  pub readonly duration: Size,
  pub readonly standings: Standings,
  pub readonly flocking: Flocking,
  pub readonly meetings: List<Meeting>,
  // For each bird.
  pub readonly circling: List<List<Span>>,
  // What had to be left out of the records, or is in doubt.
  pub readonly notes: List<Text>,
  pub readonly outcome: RaceResult = RaceResult {},
}
  // The flocks are of these birds, in this order.
  claim are_the_bonds(@flocking.bonds, @standings.birds)
  // Nothing is shown of any bird after 96 hours.
  claim @duration <= 96 * 3600
    and every bird in @standings.birds { bird.track.span().to <= @duration }

pub type Refusal =
  | no_fixes
  | unreadable(BadLine)
  | bad_loft
  | bad_release
  | bad_distance
  | nobody_at_release
  | on_the_move
  | nobody_follows
  | too_many_birds
  | has_ride
  | too_near
  | too_far
  | too_long

const check_release = "Check the release time, its date and the trackers' clock."

pub fn Refusal.message(self, is_release_given: Bool) -> Text {
  match self {
    :no_fixes =>
      "There are no positions here yet. Each line needs a bird, a time, a latitude and a longitude."
    :unreadable(line) => "No positions could be read. Line {line.number} {line.flaw.message}."
    :bad_loft => "Write the loft as a latitude and a longitude, such as 51.1172, 4.6583."
    :bad_release =>
      "Write the release time like a time in the records, such as 08:15 or 2026-06-14 08:15."
    :bad_distance => "Write the distance in whole meters, from 1000 to 2000000, such as 207415."
    :nobody_at_release => "No bird has a position around the release time. {check_release}"
    :on_the_move => "Most of these birds were on the move at the release time. {check_release}"
    :nobody_follows => "No bird's record follows on from the release time. {check_release}"
    :too_many_birds => "The chart has room for {most_birds} birds, and these records have more."
    :too_near if is_release_given => "At the release time, these birds are within 1 km of the loft. Check the release time, or the loft's position."
    :too_near => "These records start within 1 km of the loft. If they have the ride in them, fill in the release time. Otherwise check the loft's position."
    :has_ride if is_release_given =>
      "Most of these birds first go far away from the loft. Check the release time."
    :has_ride => "Most of these birds first go far away from the loft. If that's the ride, fill in the release time."
    :too_far => "The loft is over 2,000 km from the release. Are its latitude and longitude the right way round?"
    :too_long =>
      "These records run for over {most_days} days. Paste one race at a time, and check the dates."
  }
}

pub fn Race.new(records: Records, loft: Place? = none) -> Race {
  if records.logbooks.is_empty() {
    if records.bad_lines.first() is some(line) { fail Refusal.unreadable(line) }
    fail Refusal.no_fixes
  }

  // Up to half of the records may begin after the race, and those aren't counted as birds.
  heard = records.logbooks.count(logbook => not logbook.readings.is_empty())
  if heard > 2 * most_birds { fail Refusal.too_many_birds }
  uncut = records.logbooks.map(logbook => WholeRecord(logbook))
  course = if records.release is some(time) {
    given_course(time, uncut, loft)
  } else {
    find_course(uncut, loft)
  }

  timely = uncut.map(record => record.cut_at(course.end()))
  entries = timely.map(record => record.entry_on(course))
  if objection(course, entries.filter_map(entry => entry.logbook())) is some(refusal) {
    fail refusal
  }

  var notes = misreadings(records.bad_lines, entries, course)
  birds = starters(entries, course, edit notes)
  if birds.is_empty() and entries.any(entry => entry.is_cut) { fail Refusal.too_long }
  if birds.is_empty() and course.is_release_given { fail Refusal.nobody_follows }
  duration = birds.map(bird => bird.track.span().to).max() else fail Refusal.no_fixes

  flocking = Flocking(birds, duration)
  meetings = find_meetings(birds, flocking)
  circling = birds.map(bird => find_circling(bird.track))
  standings = Standings(birds)

  // The list scrolls, so what puts the whole race in doubt goes first.
  notes = doubts(uncut.filter_map(record => record.logbook()), course, standings, loft is not none)
    + notes
  Race { course, finish: course.finish(), duration, standings, flocking, meetings, circling, notes }
}

// If `loft` is blank, it's worked out from the records.
pub fn Race.from_text(records: Str, loft: Str, sheet: Sheet = Sheet {}) -> Race {
  place = Place.parse(loft)
  if place is none and not loft.is_blank() { fail Refusal.bad_loft }
  release = Stamp.parse(sheet.release.trim())
  if release is none and not sheet.release.is_blank() { fail Refusal.bad_release }
  distance = read_distance(sheet.distance)
  if distance is none and not sheet.distance.is_blank() { fail Refusal.bad_distance }

  read = read_records(records, release: release)
  var race = Race(read, loft: place)
  race.add_result(distance, sheet.clockings, offset: read.offset)
  race
}

// `offset` is how far the records' clock is ahead of UTC.
pub fn Race.add_result(edit self, distance: Distance?, clockings: Str, offset: Int? = none) {
  // The distance and the clockings change no gap, lost time or flock, nor anything else on the
  // chart.
  claim identical(self, Race { ..old self, outcome: @outcome })

  names = @birds().map(bird => bird.name)
  clocked = read_clockings(clockings, names, @course.release.time, offset)
  @outcome = RaceResult(@course, @birds(), distance, clocked)
}

// In finishing order, and then by how far they got. Elsewhere, a bird is its position in this list.
pub fn Race.birds(self) -> [Bird] { @standings.birds }

pub fn Race.whole(self) -> Stretch { Stretch { from: 0, to: @finish } }

pub fn Race.arrival(self, bird: Size) -> Int? { @birds()[bird].passes.get(@finish) }

fn given_course(time: Int, uncut: [WholeRecord], given_loft: Place?) -> Course {
  racing = uncut.filter_map(record => record.cut_at(time + longest_race).logbook())
  seen = whereabouts_at(time, racing)
  if seen.is_empty() { fail Refusal.nobody_at_release }
  if 2 * seen.count(bird => bird.had_moved) > seen.size { fail Refusal.on_the_move }
  release = Reading { time, place: median_place(seen.map(bird => bird.place)) }

  // As in `course_in_time`, a late position may show where home is, unless that costs others their
  // chart.
  whole = uncut.filter_map(record => record.logbook())
  course = Course.from_release(release, whole, given_loft)
  if whole.size > 1 and objection(course, racing) is not none {
    Course.from_release(release, racing, given_loft)
  } else {
    course
  }
}

// What a tracker sends at the loft would pass for its habits in the race, which say when it left.
// So once it's known where home is, the release is found again without those readings.
fn find_course(uncut: [WholeRecord], given_loft: Place?) -> Course {
  course = course_in_time(uncut, given_loft)
  timely = uncut.map(record => record.cut_at(course.end()))
  racing = timely.filter_map(record => record.logbook())
  if objection(course, racing) is not none { return course }
  flown = timely.filter_map(record => record.logbook_until_home(course))
  if flown == racing { course } else { Course.find(flown, course.loft) }
}

// The loft is found from the whole records, and the release from their positions in the race. That
// takes two looks if a record runs over, since it's the release that says when the race ends.
fn course_in_time(uncut: [WholeRecord], given_loft: Place?) -> Course {
  whole = uncut.filter_map(record => record.logbook())
  rough = Course.find(whole, given_loft)
  end = (earlier_race(whole, rough, given_loft) else rough).end()
  if not uncut.any(entry => entry.runs_past(end)) { return rough }

  racing = uncut.filter_map(record => record.cut_at(end).logbook())
  course = Course.find(racing, rough.loft)

  // A late position isn't taken for the loft if that would cost other birds their chart.
  if uncut.size > 1 and objection(course, racing) is not none {
    Course.find(racing, given_loft)
  } else {
    course
  }
}

// The furthest start may be that of a tracker that's only heard once the race is over. So if at
// least half of the records are of a race that had ended by then, that's the one that counts.
fn earlier_race(logbooks: [Logbook], later: Course, given_loft: Place?) -> Course? {
  team = logbooks.filter(logbook => later.came_after(logbook))
  if 2 * team.size < logbooks.size { return none }
  course = Course.find(team, given_loft)
  was_flown = team.any(logbook => course.fixes(logbook.readings) is not none)
  if was_flown and course.meters() >= shortest_course and course.end() < later.release.time {
    course
  } else {
    none
  }
}

fn objection(course: Course, logbooks: [Logbook]) -> Refusal? {
  if logbooks.size > most_birds { return :too_many_birds }
  if course.meters() < shortest_course { return :too_near }
  if course.meters() > 2_000_000.0 { return :too_far }
  if 2 * logbooks.count(logbook => course.has_ride(logbook)) > logbooks.size { return :has_ride }
  none
}

fn doubts(
  logbooks: [Logbook],
  course: Course,
  standings: Standings,
  is_loft_given: Bool,
) -> List<Text> {
  birds = standings.birds[..]
  var notes = List<Text>()
  if not is_loft_given and course.has_rival_loft(logbooks) {
    notes.push(
      "These records don't agree on where home is, so the loft is a guess. If it's wrong, give its position."
    )
  }

  if 2 * birds.count(bird => sat_on(bird.track)) > birds.size {
    advice = if course.is_release_given {
      "check the release time"
    } else {
      "a tracker strayed in the baskets, so fill in the release time"
    }

    notes.push(
      "Most of these birds sat still after {clock(course.release.time, 0)}. If they were released later, {advice}."
    )
  }

  for i, bird in birds {
    if standings.ends_ahead(i) { notes.push(ending_warning(bird)) }
  }

  notes
}

fn misreadings(bad_lines: [BadLine], entries: [Entry], course: Course) -> List<Text> {
  var notes = List<Text>()
  if bad_lines.first() is some(line) {
    count = bad_lines.size.with_noun("line", "lines")
    notes.push("Skipped {count}. Line {line.number} {line.flaw.message}.")
  }

  for entry in entries {
    if count_faults(entry.cleaned.in_two_places, course) > 0 {
      notes.push(
        "{entry.name} has several positions for the same time, and only the first was used. If those are different birds, give each its own name."
      )
    }

    set_aside = count_faults(entry.cleaned.set_aside, course)
    if set_aside > 0 {
      count = set_aside.with_noun("position", "positions")
      notes.push("Set aside {count} of {entry.name}, where the tracker froze or jumped.")
    }
  }

  notes
}

// The wait for a release that was given needs no note, so its faults aren't counted.
fn count_faults(times: [Int], course: Course) -> Int {
  times.count(time => not course.is_release_given or time > course.release.time)
}

fn until_frozen(entry: Entry, course: Course, edit notes: List<Text>) -> List<Reading> {
  release = course.release.time
  readings = without_last_repeats(entry.cleaned.readings)
  last = readings.last() else return []
  froze = max(0, last.time - release)
  ended = course.fixes(entry.cleaned.readings)?.last()?.time else 0
  if ended - froze >= shortest_rest {
    notes.push(
      "{entry.name}'s tracker repeated one position from {clock(release, froze)} until its record ended at {clock(release, ended)}. It may have frozen, or the bird may have landed there."
    )
  }

  readings
}

fn starters(entries: [Entry], course: Course, edit notes: List<Text>) -> List<Bird> {
  claim every bird in result { bird.track.span().to <= longest_race }

  var birds = List<Bird>(), travelers = List<Text>(), stragglers = List<Text>()
  for entry in entries {
    is_home = course.first_at_home(entry.cleaned.readings) is not none
    readings = if is_home {
      entry.cleaned.readings
    } else {
      until_frozen(entry, course, edit notes)
    }

    fixes = course.fixes(readings) else {
      limit = if entry.is_cut { " within {most_days} days. Check the dates" } else { "" }
      notes.push("Left out {entry.name}, whose record doesn't follow on from this release{limit}.")
      continue
    }

    bird = Bird(entry.name, Track(fixes), course.meters(), course.finish())
    if entry.is_cut and not is_home { stragglers.push(entry.name) }

    // What a straggler sent after the race may be the rest of its way home.
    journeys = if is_home { entry.uncut } else { readings[..] }
    if course.has_other_journey(journeys, bird.track.span().to) { travelers.push(entry.name) }
    birds.push(bird)
  }

  if not stragglers.is_empty() {
    notes.insert(
      0,
      "A race ends {most_days} days after the release, so later positions of {listed(stragglers)} were left out. Check the dates.",
    )
  }

  if not travelers.is_empty() {
    notes.insert(
      0,
      "Left out positions of {listed(travelers)} from some other journey, before the release or after getting home. Paste one race at a time, with dates if it goes past midnight.",
    )
  }

  birds.sort_by(bird => (-bird.last_mark(), bird.passes[bird.last_mark()]))
  birds
}
