import ../rules/point { Point }
import ../rules/runs { find_runs }

// Returns an SVG path that joins each point to the next, wherever `is_drawn` has true for
// the first of the two.
pub fn path_through(points: [Point], is_drawn: [Bool]) -> Text {
  var path = ""
  for run in find_runs(is_drawn) {
    for i in run.start..=run.end {
      command = if i == run.start { "M" } else { "L" }
      path.add("{command}{points[i].x.to_fixed(1)},{points[i].y.to_fixed(1)}")
    }
  }

  path
}
