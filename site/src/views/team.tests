import test_tabs { BrowserTab, css, open_tab }
import ../tests/helpers/hand_race { open_hand_race }
import ../tests/helpers/page { arrivals, set_cursors }
import ../tests/helpers/readback { bar_widths }

with test_tabs

fn column(tab: BrowserTab, name: Str) -> List<Text> { tab.texts(css(".team td.{name}")) }

fn read_seconds(text: Str) -> Int {
  if text.strip_prefix("−") is some(rest) { return -read_seconds(rest) }
  var seconds = 0
  for part in text.split(':') {
    seconds = seconds * 60 + (part.to_int() else panic("expected a time"))
  }

  seconds
}

test "the table has each bird's figures between the cursors" {
  tab = open_hand_race()
  set_cursors(tab, 50, 168)
  expect tab.texts(css(".team td button")) == ["Ace", "Mute", "Dozy", "Lost"]
  expect arrivals(tab) == ["08h20", "08h20", "08h32", "to 4.8 km"]
  expect column(tab, "resting") == ["0:00", "0:00", "+5:00", "–"]
  expect column(tab, "wandering") == ["0:00", "0:00", "+4:00", "–"]
  expect column(tab, "slower") == ["0:00", "0:00", "+1:00", "–"]
  expect column(tab, "lost") == ["0:00", "0:00", "+10:00", "–"]
  expect bar_widths(tab, ".team tr:has(.bird-2) CAUSE") == ["50%", "40%", "10%"]
  expect column(tab, "silence") == ["–", "5:00", "–", "–"]
}

test "after sorting, a name still chooses its own bird" {
  tab = open_hand_race()
  for _ in 0..2 { tab.click(css(".team th button", text: "Resting")) }
  expect tab.texts(css(".team td button"))[0] == "Dozy"
  tab.click(css(".team td button", text: "Mute"))
  expect tab.texts(css(".breakdown h2")) == ["Mute"]
}

test "the figures as they're shown add up, in a race whose lead changes hands" {
  set_time_limit(120s)
  tab = open_tab("/")
  tab.click("Bourges")
  for (from, to) in [(0, 4700), (1234, 2999), (2500, 2777)] {
    set_cursors(tab, from, to)
    parts =
      ["resting", "wandering", "slower"].map(name => column(tab, name).map(it => read_seconds(it)))
    totals = column(tab, "lost").map(it => read_seconds(it))
    expect totals == List.filled_by(9, bird => parts.sum(part => part[bird]))
  }
}
