// The badges on the chart, and the key to them. The diary offers the same events to the keyboard.
import ../drawing/markers { all_events, place_markers }
import ../events { Kind, diary }
import ../state
import ./badges { Badge, InlineBadge }

// Any more would bury the lines.
const most_markers = 32

live for_all = place_markers(state.race, state.frame, all_events(state.race))
live is_crowded = @for_all.size > most_markers

live placed = if @is_crowded {
  place_markers(state.race, state.frame, diary(state.race, state.chosen))
} else {
  @for_all
}

pub view Markers() {
  for i, marker in @placed key i {
    <g
      class="marker"
      role="presentation"
      transform="translate({marker.at.x} {marker.at.y})"
      data-tip={marker.describe(state.race)}
      on.pointerdown={event.stop_propagation()}
      on.click={state.examine(marker.event_for(state.chosen))}
    >
      <Badge kind={marker.events[0].kind}/>
    </g>
  }
}

pub view Legend() {
  <ul class="legend">
    <li>
      <svg class="sample" viewBox="0 0 36 20" aria-hidden="true">
        <path class="strand bird-0" d="M2,6C10,6 10,14 18,14S26,6 34,6"/>
        <path class="strand bird-1" d="M2,14C10,14 10,6 18,6S26,14 34,14"/>
      </svg>
      "Flock"
    </li>
    for kind in Kind.all if @placed.any(marker => marker.events[0].kind == kind) {
      <li><InlineBadge kind={kind}/>{kind.label}</li>
    }
    <li>
      <svg class="sample strand bird-7" viewBox="0 0 36 20" aria-hidden="true">
        <path class="silent" d="M3,10H35"/>
      </svg>
      {Kind.dropout.label}
    </li>
    if @is_crowded { <li>"Only the chosen bird's markers fit."</li> }
  </ul>
}
