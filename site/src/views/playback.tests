import test_tabs { css, open_tab, wait }
import ../tests/helpers/hand_race { open_hand_race }
import ../tests/helpers/readback { read_off, translation }

with test_tabs

test "at any moment, each bird is listed once with what it was doing" {
  tab = open_hand_race()
  tab.type("Time in the race", "120")
  expect tab.texts(css(".now, .parties li")) == ["08h02", "Flock: Ace, Mute, Dozy and Lost"]
  tab.type("Time in the race", "540")
  expect tab.texts(css(".parties li")) == ["Alone: Ace", "No signal: Mute and Lost", "Landed: Dozy"]
  tab.type("Time in the race", "1440")
  expect tab.texts(css(".parties li")) == ["Home: Ace and Mute", "Alone: Dozy", "No signal: Lost"]

  pixels = [".chart", ".map"].map(plot => translation(tab, "{plot} .flyer.bird-2"))
  (km, minutes) = read_off(tab, pixels, "Leader", "+10 min", 10.0)[0]
  expect km.to_fixed(1) == "16.8" and minutes.to_fixed(1) == "10.0" and pixels[1].x == pixels[0].x
}

test "two flocks are listed apart" {
  tab = open_tab("/")
  tab.type("Time in the race", "1800")
  expect tab.texts(css(".parties li")) == [
    "Flock: Blauwe Prins, Witpen, Marieke, Kleine Dirk and Den Bonten",
    "Flock: Geschelpte, Vosje, Schallie and Zwartje",
  ]
}

test "the replay pauses, stops at the end, and starts again from the release" {
  tab = open_hand_race()
  tab.set_frame_rate(4)
  tab.click("Replay")
  wait(15s)
  tab.click("Pause")
  wait(5s)
  expect tab.texts(css(".now")) == ["08h16"]
  tab.click("Replay")
  wait(20s)
  expect tab.texts(css(".now")) == ["08h32"]
  tab.click("Replay")
  expect tab.texts(css(".now")) == ["08h00"]
}

test "ending the replay, or opening another race, takes the birds away" {
  tab = open_hand_race()
  tab.click("Replay")
  expect tab.count(css(".flyer")) == 8
  tab.click(each("End the replay", "Quiévrain"))
  wait(1s)
  expect tab.count(css(".flyer")) == 0 and tab.is_visible("Replay")
}
