// The birds' routes, seen from above.
import ../drawing/ground { ground_height }
import ../rules/bird { mark_meters }
import ../state
import ../words { km }
import ./colors { color_of }
import ./playback { BirdsOnMap }
import ./plot { CursorLines, Plot }

pub view RouteMap() {
  live routes = state.race.birds().map(bird => state.ground.route(bird.track))

  (left, right) = (state.frame.distance.start, state.frame.distance.end)

  <Plot
    class="map"
    height={ground_height}
    aria-label="Each bird's route, to either side of the straight line home"
  >
    for meters in state.ground.sideways_ticks() {
      y = state.ground.sideways.pixel(F64(meters))
      <line class="rule" class.direct={meters == 0} x1={left} x2={right} y1={y} y2={y}/>
      <text class="tick gap" x={left - 11.0} y={y}>{sideways_label(meters)}</text>
    }
    // An inner svg hides whatever is beyond the ends of the axis.
    <svg
      x={left}
      width={right - left}
      height={ground_height}
      viewBox="{left} 0 {right - left} {ground_height}"
    >
      for bird, route in @routes key bird {
        <g class="strand bird-{color_of(bird)}" class.chosen={bird == state.chosen}>
          <path class="seen" d={route.seen}/>
          <path class="silent" d={route.silent}/>
        </g>
      }
      <BirdsOnMap/>
    </svg>
    <CursorLines height={ground_height}/>
  </Plot>
}

fn sideways_label(meters: Int) -> Text {
  if meters == 0 { return "Direct" }
  side = if meters > 0 { "L" } else { "R" }
  "{km(meters.abs() / mark_meters)} km {side}"
}
