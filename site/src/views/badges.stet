// The picture for each kind of event.
import icons { Icon }
import ../events { Kind }

view KindIcon(kind: Kind) {
  name = match kind {
    :split => icons.split
    :reunion => icons.merge
    :join => icons.plus
    :circling => icons.rotate_cw
    :rest => icons.arrow_down_to_line
    :dropout => icons.wifi_off
    :home => icons.house
    :record_end => icons.x
  }

  <Icon name={name}/>
}

// A round badge at the origin of a drawing.
pub view Badge(kind: Kind) {
  // These two icons point up, and the birds fly to the right.
  turn = if kind is :split | :reunion { 90 } else { 0 }

  <g class="event-badge kind-{kind.name}">
    <circle r="9"/>
    <g transform="rotate({turn}) scale(0.5) translate(-12 -12)"><KindIcon kind={kind}/></g>
  </g>
}

// The same, to go in a line of text.
pub view InlineBadge(kind: Kind) {
  <svg class="inline-badge" viewBox="-10 -10 20 20" aria-hidden="true"><Badge kind={kind}/></svg>
}
