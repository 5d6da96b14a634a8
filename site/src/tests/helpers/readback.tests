// Reads numbers back out of the page's drawings.
import test_tabs { BrowserTab, css }
import ../../rules/point { Point }

fn number(text: Str?) -> F64 { text?.to_float() else panic("expected a number") }

fn pair(text: Str, separator: Ascii) -> Point {
  (x, y) = text.cut(separator)
  Point { x: number(x), y: number(y) }
}

// Returns where a label on an axis is.
pub fn tick(tab: BrowserTab, label: Str) -> Point { text_position(tab, css(".tick", text: label)) }

pub fn text_position(tab: BrowserTab, target: Str) -> Point {
  Point { x: number(tab.attribute(target, "x")), y: number(tab.attribute(target, "y")) }
}

pub fn path_points(tab: BrowserTab, selector: Str) -> List<Point> {
  path = tab.attribute(css(selector), "d") else panic("expected a path")
  pairs = path.replace("M", " ").replace("L", " ")
  pairs.words().list().map(it => pair(it, ','))
}

pub fn translation(tab: BrowserTab, selector: Str) -> Point {
  transform = tab.attribute(css(selector), "transform") else panic("expected a transform")
  pair(transform["translate(".size..].cut(')').0, ' ')
}

// Converts pixels to kilometers across, and down to the units of an axis on which `zero` is at 0
// and `other` at `value`.
pub fn read_off(
  tab: BrowserTab,
  pixels: [Point],
  zero: Str,
  other: Str,
  value: F64,
) -> List<(F64, F64)> {
  origin = Point { x: tick(tab, "0 km").x, y: tick(tab, zero).y }
  known = Point { x: tick(tab, "10 km").x, y: tick(tab, other).y }.minus(origin)
  pixels.map(
    pixel => (10.0 * (pixel.x - origin.x) / known.x, value * (pixel.y - origin.y) / known.y)
  )
}

// Returns the widths of the three causes' bars, as in "25%". `selector` has CAUSE for their class.
pub fn bar_widths(tab: BrowserTab, selector: Str) -> List<Text> {
  [".cause-resting", ".cause-wandering", ".cause-slower"].map(cause => {
    style =
      tab.attribute(css(selector.replace("CAUSE", cause)), "style") else panic("expected a bar")
    style.replace("width:", "").replace(";", "").replace(" ", "")
  })
}
