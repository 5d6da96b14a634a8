// The badges on the chart, and the key to them. The diary offers the same events to the keyboard.
import ../drawing/markers { place_markers }
import ../events { Kind }
import ../state
import ./badges { Badge, InlineBadge }

live placed = place_markers(state.race, state.frame)

pub view Markers() {
  for i, marker in @placed key i {
    <g
      class="marker"
      role="presentation"
      transform="translate({marker.at.x} {marker.at.y})"
      data-tip={marker.describe(state.race)}
      on.pointerdown={event.stop_propagation()}
      on.click={state.examine(marker.event_for(state.chosen))}
    >
      <Badge kind={marker.events[0].kind}/>
    </g>
  }
}

pub view Legend() {
  <ul class="legend">
    <li>
      <svg class="sample" viewBox="0 0 36 20" aria-hidden="true">
        <path class="strand bird-0" d="M2,6C10,6 10,14 18,14S26,6 34,6"/>
        <path class="strand bird-1" d="M2,14C10,14 10,6 18,6S26,14 34,14"/>
      </svg>
      "Flock"
    </li>
    for kind in Kind.all if @placed.any(marker => marker.events[0].kind == kind) {
      <li><InlineBadge kind={kind}/>{kind.label}</li>
    }
    <li>
      <svg class="sample strand bird-7" viewBox="0 0 36 20" aria-hidden="true">
        <path class="silent" d="M3,10H35"/>
      </svg>
      {Kind.dropout.label}
    </li>
  </ul>
}
