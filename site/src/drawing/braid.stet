// Birds in a flock have nearly the same gap, so their lines would hide each other. Here they're
// wound around each other instead, like the strands of a rope.
import ../race { Race }
import ../rules/point { Point }
import ../rules/span { Span }
import ../rules/standings { Stretch }
import ./frame { Frame }
import ./paths { path_through }

const knot_pixels = 2.0

// A strand eases into and out of a braid over this many knots on each side.
const easing_knots = 3

// One bird's line, as SVG paths. `over` repeats the parts of `seen` that pass in front of the
// other strands, and `silent` has the parts that are only estimated.
pub data Strand { key bird: Size, seen: Text, over: Text, silent: Text, end: Point }

// `sway.y` is how far a strand is moved down from its true gap, and `sway.x` is how far it comes
// toward the reader.
type Knot { mark: Size, time: Int, sway: Point }

pub fn strands(race: Race, frame: Frame) -> List<Strand> {
  var all = List<Strand>()
  for bird in 0..race.birds().size {
    covered = race.standings.covered(bird, frame.shown) else continue
    all.push(strand(race, frame, bird, tie_knots(race, frame, bird, covered)))
  }

  all
}

fn strand(race: Race, frame: Frame, bird: Size, knots: [Knot]) -> Strand {
  points = List.filled_by(knots.size, i => {
    nearby = knots[max(0, i - easing_knots)..min(knots.size, i + easing_knots + 1)]
    sway = nearby.sum(knot => knot.sway.y) / F64(nearby.size)
    Point { x: frame.x(knots[i].mark), y: frame.y(race.standings.gap(bird, knots[i].mark)) + sway }
  })

  is_seen = List.filled_by(knots.size - 1, i => {
    race.birds()[bird].track.silent_seconds(Span { from: knots[i].time, to: knots[i + 1].time })
      == 0
  })

  last = knots[knots.size - 1].mark
  Strand {
    bird,
    seen: path_through(points, is_seen),
    over: path_through(
      points,
      List.filled_by(is_seen.size, i => is_seen[i] and knots[i].sway.x > 1.0),
    ),
    silent: path_through(points, is_seen.map(it => not it)),
    end: Point { x: frame.x(last), y: frame.y(race.standings.gap(bird, last)) },
  }
}

fn tie_knots(race: Race, frame: Frame, bird: Size, covered: Stretch) -> List<Knot> {
  step = (frame.distance.value(knot_pixels) - frame.distance.value(0.0)).to_int_clamped(1, 1000)
  List.filled_by((covered.to - covered.from).ceil_div(step) + 1, i => {
    mark = min(covered.from + i * step, covered.to)
    time = race.birds()[bird].passes[mark]
    Knot { mark, time, sway: sway_in(race.flocking.at(time).flock_of(bird), bird, frame.x(mark)) }
  })
}

fn sway_in(flock: [Size], bird: Size, x: F64) -> Point {
  place = flock.find(bird) else return Point { x: 0.0, y: 0.0 }
  radius = min(1.5 + 1.25 * F64(flock.size), 13.0)
  twist_pixels = 32.0 + 7.0 * F64(flock.size)
  Point.polar(radius, 360.0 * (x / twist_pixels + F64(place) / F64(flock.size)))
}
