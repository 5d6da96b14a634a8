// What the chart and the map share: a distance axis along which the cursors are dragged.
import ../cursors
import ../state

pub view Plot(height: F64, children: view(), ...svg) {
  <svg
    class="plot"
    viewBox="0 0 {state.frame.width} {height}"
    role="img"
    on.pointerdown={if event.button == 0 { cursors.grab(mark_under(event)) }}
    on.pointermove={cursors.drag_to(mark_under(event))}
    on.pointerup={cursors.let_go()}
    on.pointercancel={cursors.cancel_drag()}
    ...
  >
    children()
  </svg>
}

// The two cursors, with a veil over what's outside them.
pub view CursorLines(height: F64) {
  axis = state.frame.distance
  (left, right) = (state.frame.x(cursors.stretch.from), state.frame.x(cursors.stretch.to))

  <rect class="veil" x={axis.start} width={left - axis.start} height={height}/>
  <rect class="veil" x={right} width={axis.end - right} height={height}/>
  <path class="cursor" d="M{left},0V{height}M{right},0V{height}"/>
}

fn mark_under(pointer: PointerEvent) -> Size { state.frame.mark_at(pointer.x / pointer.width) }
