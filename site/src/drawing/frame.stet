// The chart's size and axes. Distance runs to the right, and the gap to the leader runs down.
import ../race { Race }
import ../rules/point { Point }
import ../rules/standings { Stretch }
import ./scale { Scale }

const round_gaps = [15, 30, 60, 120, 300, 600, 1800, 3600, 7200, 21_600, 86_400]

// One bird that's hours late would flatten all the others. With `magnifies`, the axis goes by the
// square root of the gap, which gives the front of the race more room.
pub data Frame {
  width: F64,
  height: F64,
  shown: Stretch,
  magnifies: Bool,
  distance: Scale,
  gap: Scale,
}

pub fn Frame.new(race: Race, shown: Stretch, width: F64, magnifies: Bool) -> Frame {
  height = if is_roomy(width) { 440.0 } else { 360.0 }
  right = width - if is_roomy(width) { 112.0 } else { 14.0 }
  deepest = depth(max(60, widest_gap(race, shown)), magnifies)
  Frame {
    width,
    height,
    shown,
    magnifies,
    distance: Scale { low: F64(shown.from), high: F64(shown.to), start: 62.0, end: right },
    gap: Scale { low: 0.0, high: deepest, start: 44.0, end: height - 48.0 },
  }
}

pub fn Frame.x(self, mark: Int) -> F64 { @distance.pixel(F64(mark)) }

pub fn Frame.y(self, gap: Int) -> F64 { @gap.pixel(depth(gap, @magnifies)) }

// Returns the mark that's nearest to a pointer `share` of the way across the drawing.
pub fn Frame.mark_at(self, share: F64) -> Size {
  @distance.value(share * @width).round().to_int_clamped(@shown.from, @shown.to)
}

// Returns how far along its line a bird was at some time, or none if that's off the chart.
pub fn Frame.point_at(self, race: Race, bird: Size, time: Int) -> Point? {
  passes = race.birds()[bird].passes
  mark = race.birds()[bird].mark_at(time)
  if mark < @shown.from or mark > @shown.to { return none }
  here = Point { x: @x(mark), y: @y(race.standings.gap(bird, mark)) }
  if mark == @shown.to or mark + 1 == passes.size { return here }
  next = Point { x: @x(mark + 1), y: @y(race.standings.gap(bird, mark + 1)) }
  here.toward(next, F64(time - passes[mark]) / F64(passes[mark + 1] - passes[mark]))
}

pub fn Frame.has_names(self) -> Bool { is_roomy(@width) }

pub fn Frame.mark_ticks(self) -> List<Int> {
  @distance.ticks([1, 2, 5, 10, 20, 50, 100, 200, 500, 1000, 2000, 5000], 62.0)
}

pub fn Frame.gap_ticks(self) -> List<Int> {
  if not @magnifies { return @gap.ticks(round_gaps, 42.0) }
  var ticks: List<Int> = [0]
  for gap in round_gaps {
    if @y(ticks[ticks.size - 1]) + 32.0 <= @y(gap) <= @gap.end { ticks.push(gap) }
  }

  ticks
}

fn depth(gap: Int, magnifies: Bool) -> F64 {
  if magnifies { F64(gap).sqrt() } else { F64(gap) }
}

fn is_roomy(width: F64) -> Bool { width >= 600.0 }

fn widest_gap(race: Race, shown: Stretch) -> Int {
  var widest = 0
  for bird in 0..race.birds().size {
    covered = race.standings.covered(bird, shown) else continue
    for mark in covered.from..=covered.to { widest = max(widest, race.standings.gap(bird, mark)) }
  }

  widest
}
