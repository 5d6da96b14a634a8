// The braided chart of each bird's gap to the leader.
import icons { Icon }
import ../cursors
import ../drawing/braid { Strand, strands }
import ../drawing/frame { Frame }
import ../drawing/labels { spread }
import ../state
import ../words { km }
import ./colors { color_of }
import ./markers { Legend, Markers }
import ./playback { BirdsOnChart }
import ./plot { CursorLines, Plot }

pub view Chart() {
  live lines = strands(state.race, state.frame)

  <cursors.Handles frame={state.frame}/>
  <Plot
    class="chart"
    height={state.frame.height}
    aria-label="Each bird's gap to the leader along the way home"
  >
    <Axes frame={state.frame}/>
    <Braid lines={@lines}/>
    <CursorLines height={state.frame.height - 24.0}/>
    <Markers/>
    <BirdsOnChart/>
    if state.frame.has_names() { <Names lines={@lines} frame={state.frame}/> }
  </Plot>
  <Legend/>
}

pub view ChartTools() {
  <div class="tools">
    <button
      class="ghost small"
      disabled={not cursors.can_zoom_in(state.frame.shown)}
      on.click={cursors.zoom_in()}
    >
      <Icon name={icons.zoom_in}/>"Zoom to cursors"
    </button>
    <button
      class="ghost small"
      disabled={cursors.stretch == state.race.whole()}
      on.click={cursors.reset(state.race.whole())}
    >
      <Icon name={icons.move_horizontal}/>"Whole race"
    </button>
    <button
      class="ghost small"
      aria-pressed={state.frame.magnifies}
      on.click={state.toggle_magnifying()}
    >
      <Icon name={icons.unfold_vertical}/>"Magnify small gaps"
    </button>
  </div>
}

view Axes(frame: Frame) {
  for mark in frame.mark_ticks() {
    x = frame.x(mark)
    <line class="rule" x1={x} x2={x} y1="0" y2={frame.height - 24.0}/>
    <text class="tick distance" x={x} y={frame.height - 8.0}>"{km(mark)} km"</text>
  }
  for gap in frame.gap_ticks() {
    y = frame.y(gap)
    <line class="rule" x1={frame.distance.start} x2={frame.distance.end} y1={y} y2={y}/>
    <text class="tick gap" x={frame.distance.start - 11.0} y={y}>{gap_label(gap)}</text>
  }
}

fn gap_label(seconds: Int) -> Text {
  if seconds == 0 { return "Leader" }
  if seconds % 3600 == 0 and seconds > 3600 { return "+{seconds / 3600} h" }
  if seconds % 60 == 0 { "+{seconds / 60} min" } else { "+{seconds} s" }
}

view Braid(lines: [Strand]) {
  if lines.first_where(line => line.bird == state.chosen) is some(line) {
    <path class="glow bird-{color_of(line.bird)}" d="{line.seen}{line.silent}"/>
  }
  for line in lines {
    <g class="strand bird-{color_of(line.bird)}" class.chosen={line.bird == state.chosen}>
      <path class="seen" d={line.seen}/>
      <path class="silent" d={line.silent}/>
    </g>
  }
  for line in lines {
    <g class="strand bird-{color_of(line.bird)}" class.chosen={line.bird == state.chosen}>
      <path class="casing" d={line.over}/>
      <path d={line.over}/>
    </g>
  }
}

// If the names don't all fit, only the chosen bird has one.
view Names(lines: [Strand], frame: Frame) {
  live named = lines.filter(line => lines.size <= 26 or line.bird == state.chosen)
  live heights = spread(@named.map(line => line.end.y), 15.0, frame.height - 30.0)

  for i, line in @named {
    <text
      class="name bird-{color_of(line.bird)}"
      class.chosen={line.bird == state.chosen}
      x={line.end.x + 14.0}
      y={@heights[i]}
      role="presentation"
      on.pointerdown={event.stop_propagation()}
      on.click={state.choose(line.bird)}
    >
      {shortened(state.race.birds()[line.bird].name)}
    </text>
  }
}

// Ring numbers differ at their ends, so it's the middle that goes.
fn shortened(name: Str) -> Text {
  letters = name.chars.list().map(letter => "{letter}")
  if letters.size <= 13 { return name }
  "{letters.first_items(6).join("")}…{letters.last_items(5).join("")}"
}

expect shortened("BE 2026-6012345") == "BE 202…12345" and shortened("Vosje") == "Vosje"
