// Makes the chart's birds from the entries, and keeps account of what that leaves out.
import ./input/course { Course, longest_race }
import ./input/entries { Entry }
import ./input/freezes { without_last_repeats }
import ./input/records { Reading }
import ./rules/bird { Bird }
import ./rules/fixes { shortest_rest }
import ./rules/span { Span }
import ./rules/track { Track }

// What became of one entry.
pub type Starter {
  pub readonly entry: read Entry,
  // This is none if its record doesn't follow on from the release.
  pub readonly bird: Bird? = none,
  // When its tracker repeated one position until its record ended, short of home.
  pub readonly last_repeats: Span?,
  // The race ended before it was home, and its record goes on.
  pub readonly is_straggler: Bool = false,
  pub readonly has_other_journey: Bool = false,
}
  claim if @bird is some(bird) { bird.track.span().to <= longest_race }

pub fn Starter.new(entry: Entry, course: Course) -> Starter {
  believed = entry.cleaned.readings
  is_home = course.first_at_home(believed) is not none
  kept = if is_home { believed } else { without_last_repeats(believed) }
  last_repeats = if is_home { none } else { repeats_after(kept, believed, course) }
  fixes = course.fixes(kept) else return Starter { entry, last_repeats }
  bird = Bird(entry.name, Track(fixes), course.meters(), course.finish())

  // What a straggler sent after the race may be the rest of its way home.
  journeys = if is_home { entry.uncut } else { kept[..] }
  has_other_journey = course.has_other_journey(journeys, bird.track.span().to)
  is_straggler = entry.is_cut and not is_home
  Starter { entry, bird, last_repeats, is_straggler, has_other_journey }
}

// In finishing order, and then by how far they got.
pub fn birds_of(starters: [Starter]) -> List<Bird> {
  claim every bird in result { bird.track.span().to <= longest_race }

  var birds = starters.filter_map(starter => starter.bird)
  birds.sort_by(bird => (-bird.last_mark(), bird.passes[bird.last_mark()]))
  birds
}

// Returns the part of the race that comes after what's `kept`, if it's long enough for a rest.
fn repeats_after(kept: [Reading], believed: [Reading], course: Course) -> Span? {
  froze = max(0, (try kept.last()).time - course.release.time)
  ended = try course.fixes(believed)?.last()?.time
  if ended - froze >= shortest_rest { Span { from: froze, to: ended } } else { none }
}
