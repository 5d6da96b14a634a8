// The result of a race, which sets the fancier's distance and clockings beside the chart.
import ./input/course { Course, most_days }
import ./input/sheet { Clockings, Distance }
import ./rules/bird { Bird }
import ./rules/ranking { AtLoft, Clocking, Placing, rank, time_at_loft }
import ./words { listed }

// `bird` is none if it has no record on the chart, and `placing` if it has no clocking.
pub data Line { name: Text, bird: Size?, placing: Placing?, at_loft: AtLoft = :unknown }

// There are no `lines` unless some bird was clocked.
pub data RaceResult { meters: Size = 0, lines: List<Line> = [], notes: List<Text> = [] }

pub fn RaceResult.new(
  course: Course,
  birds: [Bird],
  distance: Distance?,
  clockings: Clockings,
) -> RaceResult {
  charted = Size(course.meters().round().to_int() else panic("a course is at most 2,000 km"))
  meters: Size = distance else charted
  lines = lines_of(rank(clockings.earliest, meters), birds, course.finish())

  var notes = List<Text>()
  if 50 * (meters - charted).abs() > charted {
    notes.push(
      "Your distance is {meters} m, and the chart's is {charted} m. The result uses yours, so check it."
    )
  }

  if not clockings.skipped.is_empty() {
    noun = if clockings.skipped.size == 1 { "line" } else { "lines" }
    notes.push(
      "Skipped {noun} {listed(clockings.skipped.map(number => "{number}"))} of the clockings. A line needs a bird, and a time that's within {most_days} days after the release."
    )
  }

  too_soon = lines.filter(line => line.at_loft is :clocked_first).map(line => line.name)
  if not too_soon.is_empty() {
    verb = if too_soon.size == 1 { "was" } else { "were" }
    notes.push(
      "{listed(too_soon)} {verb} clocked before getting home on the chart. Check the clockings, and the trackers' clock."
    )
  }

  RaceResult { meters, lines, notes }
}

fn lines_of(placings: [Placing], birds: [Bird], finish: Size) -> List<Line> {
  if placings.is_empty() { return [] }
  var lines = placings.map(placing => {
    Clocking { name, bird, seconds } = placing.clocking
    at_loft = if bird is some(i) { time_at_loft(birds[i], finish, seconds) } else { :unknown }
    Line { name, bird, placing, at_loft }
  })

  for i, bird in birds {
    if placings.all(placing => placing.clocking.bird != i) {
      lines.push(Line { name: bird.name, bird: i, placing: none })
    }
  }

  lines
}
