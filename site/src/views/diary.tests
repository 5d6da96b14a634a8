import test_tabs { css, open_tab }
import ../tests/helpers/hand_race { open_hand_race }
import ../tests/helpers/page { causes, choose_bird, diary_lines, diary_moments }

with test_tabs

test "each bird's diary says what it did, when and where" {
  tab = open_hand_race()
  expect diary_lines(tab) == ["landed, and rested for 5:00", "parted from Ace and Mute", "got home"]
  expect diary_moments(tab) == ["08h05, at 6 km", "08h05, at 6 km", "08h32, at 24 km"]
  choose_bird(tab, "Mute")
  expect diary_lines(tab) == ["parted from Dozy", "sent no positions for 5:00", "got home"]
  choose_bird(tab, "Lost")
  expect tab.texts(css(".what, .diary small")) == ["was last recorded", "08h04, at 4.8 km"]
}

test "picking a rest puts the cursors around it" {
  tab = open_hand_race()
  tab.click(css(".what", text: "landed, and rested for 5:00"))
  expect tab.is_visible("From 5 to 7 km")

  // The kilometer after the rest takes 83 seconds, where Ace took 50.
  expect causes(tab) == ["+5:00", "+0:33", "0:00"]
}

test "a meeting names the other side, and the company that a breakaway had" {
  tab = open_tab("/")
  choose_bird(tab, "Schallie")
  expect diary_lines(tab).has("was reunited with Kleine Dirk")
  choose_bird(tab, "Kleine Dirk")
  expect diary_lines(tab).any(it => it.ends_with("and Marieke, along with Den Bonten"))
}

test "circling is told for the birds that were scripted to circle" {
  tab = open_tab("/")
  for (name, spells) in [("Schallie", 2), ("Vosje", 1)] {
    choose_bird(tab, name)
    expect diary_lines(tab).count(it => it.starts_with("circled")) == spells
  }
}
