// The notes above the chart, on what had to be left out of the records or is in doubt.
import ./account { ending_warning }
import ./input/course { Course, most_days, sat_on }
import ./input/entries { Entry }
import ./input/records { BadLine }
import ./rules/standings { Standings }
import ./starters { Starter }
import ./words { clock, listed }

// The list scrolls, so what puts the whole race in doubt goes first.
pub fn race_notes(
  bad_lines: [BadLine],
  starters: [Starter],
  course: Course,
  standings: Standings,
  is_loft_a_guess: Bool,
) -> List<Text> {
  doubts(course, standings, is_loft_a_guess)
    + other_journeys(starters)
    + stragglers(starters)
    + skipped_lines(bad_lines)
    + starters.flat_map(starter => tracker_faults(starter.entry, course))
    + starters.flat_map(starter => frozen_or_left_out(starter, course))
}

fn doubts(course: Course, standings: Standings, is_loft_a_guess: Bool) -> List<Text> {
  birds = standings.birds[..]
  var notes = List<Text>()
  if is_loft_a_guess {
    notes.push(
      "These records don't agree on where home is, so the loft is a guess. If it's wrong, give its position."
    )
  }

  if 2 * birds.count(bird => sat_on(bird.track)) > birds.size {
    advice = if course.is_release_given {
      "check the release time"
    } else {
      "a tracker strayed in the baskets, so fill in the release time"
    }

    notes.push(
      "Most of these birds sat still after {clock(course.release.time, 0)}. If they were released later, {advice}."
    )
  }

  for i, bird in birds {
    if standings.ends_ahead(i) { notes.push(ending_warning(bird)) }
  }

  notes
}

fn other_journeys(starters: [Starter]) -> List<Text> {
  names = names_where(starters, starter => starter.has_other_journey) else return []
  [
    "Left out positions of {names} from some other journey, before the release or after getting home. Paste one race at a time, with dates if it goes past midnight.",
  ]
}

fn stragglers(starters: [Starter]) -> List<Text> {
  names = names_where(starters, starter => starter.is_straggler) else return []
  [
    "A race ends {most_days} days after the release, so later positions of {names} were left out. Check the dates.",
  ]
}

fn names_where(starters: [Starter], holds: fn(Starter) -> Bool) -> Text? {
  var names = List<Text>()
  for starter in starters {
    if holds(starter) { names.push(starter.entry.name) }
  }

  if names.is_empty() { none } else { listed(names) }
}

fn skipped_lines(bad_lines: [BadLine]) -> List<Text> {
  first = bad_lines.first() else return []
  count = bad_lines.size.with_noun("line", "lines")
  ["Skipped {count}. Line {first.number} {first.flaw.message}."]
}

fn tracker_faults(entry: Entry, course: Course) -> List<Text> {
  var notes = List<Text>()
  if count_faults(entry.cleaned.in_two_places, course) > 0 {
    notes.push(
      "{entry.name} has several positions for the same time, and only the first was used. If those are different birds, give each its own name."
    )
  }

  set_aside = count_faults(entry.cleaned.set_aside, course)
  if set_aside > 0 {
    count = set_aside.with_noun("position", "positions")
    notes.push("Set aside {count} of {entry.name}, where the tracker froze or jumped.")
  }

  notes
}

// The wait for a release that was given needs no note, so its faults aren't counted.
fn count_faults(times: [Int], course: Course) -> Int {
  times.count(time => not course.is_release_given or time > course.release.time)
}

fn frozen_or_left_out(starter: Starter, course: Course) -> List<Text> {
  (name, release) = (starter.entry.name, course.release.time)
  var notes = List<Text>()
  if starter.last_repeats is some(repeats) {
    notes.push(
      "{name}'s tracker repeated one position from {clock(release, repeats.from)} until its record ended at {clock(release, repeats.to)}. It may have frozen, or the bird may have landed there."
    )
  }

  if starter.bird is none {
    limit = if starter.entry.is_cut { " within {most_days} days. Check the dates" } else { "" }
    notes.push("Left out {name}, whose record doesn't follow on from this release{limit}.")
  }

  notes
}
