// The two cursors, which pick the stretch of the course whose lost time is divided up.
import widgets/range_slider { Range }
import ./drawing/frame { Frame }
import ./rules/standings { Stretch }

const narrowest_zoom_marks = 10

// `anchor` is the cursor that stays put, and `before` is what to go back to if the drag is
// canceled.
type Drag { anchor: Int, before: Range }

var range = Range { low: 0, high: 0 }
var drag: Drag? = none

// The stretch that fills the chart, if that isn't the whole course. The cursors are always in it.
pub var zoom: Stretch? = none

pub live stretch = Stretch { from: @range.low, to: @range.high }

pub fn place(around: Stretch) {
  @range = Range { low: around.from, high: around.to }
  @drag = none
  if @zoom is some(shown) and (around.from < shown.from or around.to > shown.to) { zoom_out() }
}

pub fn reset(whole: Stretch) {
  zoom_out()
  place(whole)
}

pub fn can_zoom_in(shown: Stretch) -> Bool {
  @stretch != shown and @stretch.to - @stretch.from >= narrowest_zoom_marks
}

pub fn zoom_in() { @zoom = @stretch }

fn zoom_out() { @zoom = none }

// Picks up the nearer cursor. It may then be dragged past the other.
pub fn grab(mark: Size) {
  anchor = if 2 * mark < @range.low + @range.high { @range.high } else { @range.low }
  @drag = Drag { anchor, before: @range }
  drag_to(mark)
}

pub fn drag_to(mark: Size) {
  held = @drag else return
  @range = Range { low: min(mark, held.anchor), high: max(mark, held.anchor) }
}

pub fn let_go() { @drag = none }

// A finger that turns out to be scrolling the page shouldn't have moved a cursor.
pub fn cancel_drag() {
  if @drag.take() is some(held) { @range = held.before }
}

// The cursors' handles, for the keyboard as well as the pointer. Each thumb points with its inner
// edge, so style.css widens the slider by a thumb on each side.
pub view Handles(frame: Frame) {
  <div
    class="handles"
    style.margin-left="{100.0 * frame.distance.start / frame.width}%"
    style.margin-right="{100.0 - 100.0 * frame.distance.end / frame.width}%"
  >
    <range_slider.Slider
      aria-label="Cursors, in hundreds of meters from the release"
      low_label="First cursor"
      high_label="Second cursor"
      min={frame.shown.from}
      max={frame.shown.to}
      value={edit @range}
    />
  </div>
}
