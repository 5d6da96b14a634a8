// These read the drawing back against the labels on its own axes.
import test_tabs { BrowserTab, css, open_tab, wait }
import ../tests/helpers/hand_race { hand_row, open_hand_race }
import ../tests/helpers/page { choose_bird, open_race, set_cursors }
import ../tests/helpers/readback { path_points, read_off, text_position, tick, translation }

with test_tabs

// These give kilometers, and minutes behind the leader.
fn line(tab: BrowserTab, selector: Str) -> List<(F64, F64)> {
  read_off(tab, path_points(tab, ".chart {selector}"), "Leader", "+10 min", 10.0)
}

fn marker(tab: BrowserTab, kind: Str) -> Text {
  pixel = translation(tab, ".marker:has(.kind-{kind})")
  (km, minutes) = read_off(tab, [pixel], "Leader", "+10 min", 10.0)[0]
  "{km.to_fixed(0)} km, {minutes.to_fixed(1)} min"
}

test "a lone bird's line is its gap at every point" {
  alone = line(open_hand_race(), ".bird-2 .seen").filter(point => point.0 > 6.45)
  expect alone.size == 176
  for (km, minutes) in alone {
    expected = 5.0 + 4.0 * min(km - 6.0, 7.2) / 7.2 + 3.0 * max(km - 13.2, 0.0) / 10.8
    expect (minutes - expected).abs() < 0.03
  }
}

test "a line is braided only while its bird is in a flock" {
  ace = line(open_hand_race(), ".bird-0 .seen")
  expect ace.any(((km, minutes)) => km < 9.0 and minutes < -0.1)
  expect ace.all(((km, minutes)) => minutes == 0.0 or not (10.5 < km < 15.0))
}

test "the line is dotted for just the length of a dropout" {
  tab = open_hand_race()
  dotted = line(tab, ".bird-1 .silent").map(point => point.0.to_fixed(1))
  expect dotted.first() == "9.6" and dotted.last() == "15.6"
  expect line(tab, ".bird-2 .silent").is_empty()
}

test "markers sit on the line where things happened" {
  tab = open_hand_race()
  expect tab.count(css(".marker")) == 3
  expect marker(tab, "split") == "6 km, 0.0 min" and marker(tab, "rest") == "6 km, 2.5 min"
  expect marker(tab, "record_end") == "5 km, 0.0 min"
  expect tab.texts(css(".legend li"))
    == ["Flock", "Split", "Landed", "Record ends", "Tracker silent"]
}

test "a marker says what it is, and a click measures it" {
  set_time_limit(120s)
  tab = open_hand_race()
  choose_bird(tab, "Ace")
  tab.hover(css(".marker:has(.kind-rest)"))
  wait(1s)
  expect tab.is_visible("Dozy landed, and rested for 5:00.")
  tab.click(css(".marker:has(.kind-rest)"))
  expect tab.texts(css(".breakdown h2, .between")) == ["Dozy", "From 5 to 7 km"]
}

test "every scripted split and reunion from Noyon is marked" {
  tab = open_tab("/")
  expect tab.count(css(".marker .kind-split")) == 6 and tab.count(css(".marker .kind-reunion")) == 3
}

test "magnifying small gaps moves the lines and the axis together" {
  tab = open_hand_race()
  before = tick(tab, "+10 min").y
  tab.click("Magnify small gaps")
  expect tick(tab, "+10 min").y > before
  expect line(tab, ".bird-2 .seen")
    .any(((km, minutes)) => km.to_fixed(1) == "16.8" and minutes.to_fixed(2) == "10.00")
}

test "a crowded chart keeps the chosen bird's markers and name" {
  // Each of 40 birds rests for five minutes, in a place of its own.
  var records = ""
  for bird in 1..=40 {
    for minute in 0..=55 {
      records.add(
        hand_row("B{bird}", minute, min(24_250, 500 * (minute - (minute - bird).clamp(0, 5))))
      )
    }
  }

  tab = open_race(records)
  choose_bird(tab, "B20")
  expect tab.is_visible("Only the chosen bird's markers fit.")
    and tab.texts(css(".name")) == ["B20"]
  expect tab.attribute(css(".marker:has(.kind-rest)"), "data-tip")
    == "B20 landed, and rested for 5:00."
}

test "the cursors are drawn where they measure, and a name is level with its line's end" {
  tab = open_hand_race()
  set_cursors(tab, 100, 200)
  path = tab.attribute(css(".chart .cursor"), "d") else ""
  expect ["10 km", "20 km"].all(label => path.contains("M{tick(tab, label).x},"))
  name = text_position(tab, css(".name", text: "Dozy"))
  expect read_off(tab, [name], "Leader", "+10 min", 10.0)[0].1.to_fixed(1) == "12.0"
}
