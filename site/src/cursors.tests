import test_tabs { BrowserTab, css, open_blank_tab }
import ./tests/helpers/hand_race { hand_records, open_hand_race }
import ./tests/helpers/page { causes, paste_race, set_cursors }

with test_tabs

// Points at the chart, above one of the labels on its distance axis.
fn point_above(tab: BrowserTab, label: Str) {
  tick = tab.bounding_box(css(".chart .distance", text: label))
  tab.point_at(css(".chart"), tick.x + tick.width / 2.0 - tab.bounding_box(css(".chart")).x, 150.0)
}

test "dragging on the chart moves the nearer cursor, even past the other, until it's let go" {
  set_time_limit(120s)
  tab = open_hand_race()
  tab.resize(1440, 900)
  point_above(tab, "16 km")
  tab.pointer_down()
  tab.pointer_up()
  point_above(tab, "6 km")
  expect tab.is_visible("From 0 to 16 km")
  tab.pointer_down()
  expect tab.is_visible("From 6 to 16 km")
  point_above(tab, "20 km")
  expect tab.is_visible("From 16 to 20 km")
}

test "a finger that scrolls the page leaves the cursors alone" {
  set_time_limit(120s)
  tab = open_blank_tab()
  tab.add_touch_screen()
  tab.resize(390, 700)
  tab.visit("/")
  paste_race(tab, hand_records())
  tab.finger_down(css(".chart"), 150.0, 200.0)
  expect not tab.is_visible("From 0 to 24 km")
  tab.finger_move(css(".chart"), 150.0, 60.0)
  tab.finger_up()
  expect tab.is_visible("From 0 to 24 km")
}

test "another race puts the cursors at its own ends" {
  tab = open_hand_race()
  tab.click("Noyon")
  set_cursors(tab, 1500, 1800)
  tab.click("Yours")
  expect tab.is_visible("From 0 to 24 km") and tab.value("Second cursor") == "240"
}

test "zooming spreads the stretch over the chart, and changes no figure" {
  tab = open_hand_race()
  expect tab.is_disabled("Zoom to cursors") and tab.is_disabled("Whole race")
  set_cursors(tab, 100, 105)
  expect tab.is_disabled("Zoom to cursors")
  set_cursors(tab, 100, 200)
  figures = causes(tab)
  tab.click("Zoom to cursors")
  ticks = tab.texts(css(".tick.distance"))
  expect ticks.first() == "10 km" and ticks.last() == "20 km"
  expect causes(tab) == figures and tab.count(css(".marker")) == 0
  tab.click("Whole race")
  expect tab.value("First cursor") == "0" and tab.value("Second cursor") == "240"
  expect tab.count(css(".marker")) == 3
}

test "a moment outside the zoom, or another race, zooms back out" {
  target = each(css(".what", text: "got home"), "Quiévrain")
  tab = open_hand_race()
  set_cursors(tab, 100, 200)
  tab.click("Zoom to cursors")
  tab.click(target)
  expect tab.texts(css(".tick.distance")).first() == "0 km"
}
