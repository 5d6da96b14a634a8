import test_tabs { css, open_tab }
import ../tests/helpers/hand_race { hand_row, open_hand_race }
import ../tests/helpers/page { choose_bird, lost_time, open_race, set_cursors }
import ../tests/helpers/readback { bar_widths }

with test_tabs

test "the whole race's loss is divided into its three kinds" {
  tab = open_hand_race()
  expect lost_time(tab) == ["12:00 min lost", "+5:00", "+4:00", "+3:00"]
  expect tab.texts(css(".causes li > span")) == ["Resting", "Wandering", "Slower flying"]
  expect tab.texts(css(".details dd")) == ["0:00 → 12:00", "750 m/min", "1200 m/min"]
  expect bar_widths(tab, ".causes CAUSE .bar span") == ["41%", "33%", "25%"]
  expect tab.count(css(".caveat")) == 0
}

test "the cursors pick out each kind" {
  tab = open_hand_race()
  set_cursors(tab, 30, 96)
  expect lost_time(tab) == ["7:00 min lost", "+5:00", "+2:00", "0:00"]
  expect tab.is_visible("From 3 to 9.6 km") and tab.is_visible("It lost most on the ground.")
  set_cursors(tab, 96, 168)
  expect lost_time(tab) == ["3:00 min lost", "0:00", "+2:00", "+1:00"]
  expect tab.is_visible("7:00 → 10:00") and tab.is_visible("It lost most by detours and circles.")
  set_cursors(tab, 168, 240)
  expect lost_time(tab) == ["2:00 min lost", "0:00", "0:00", "+2:00"]
  expect tab.is_visible("It lost most by plain slower flying.")
  set_cursors(tab, 200, 200)
  expect tab.is_visible("Move the cursors apart to measure a stretch.")
}

test "a dropout is reported as silence, and costs a bird that kept up nothing" {
  tab = open_hand_race()
  choose_bird(tab, "Mute")
  expect lost_time(tab) == ["0:00 min lost", "0:00", "0:00", "0:00"]
  expect tab.has_text(css(".caveat"), "silent for 5:00. That accounts for 0:00 of")
}

test "nine minutes lost with a dead or frozen tracker aren't called a rest" {
  is_frozen = each(false, true)
  var records = ""
  for minute in 0..=20 {
    records.add(hand_row("Ace", minute, min(1200 * minute, 12_000)))
    meters = 1200 * (minute - (minute - 5).clamp(0, 9))
    if minute <= 5 or minute >= 16 {
      records.add(hand_row("Mute", minute, min(meters, 12_000)))
    } else if is_frozen {
      records.add(hand_row("Mute", minute, 6000))
    }
  }

  tab = open_race(records)
  expect lost_time(tab) == ["9:00 min lost", "0:00", "0:00", "+9:00"]
  expect tab.is_visible("Much of that went while its tracker was silent.")
  expect tab.has_text(css(".caveat"), "silent for 11:00. That accounts for +9:00 of")
}

test "nothing is measured past the end of a record" {
  tab = open_hand_race()
  choose_bird(tab, "Lost")
  expect lost_time(tab).size == 4 and tab.has_text(css(".caveat"), "no further than 4.8 km")
  set_cursors(tab, 100, 200)
  expect lost_time(tab).is_empty()
}

test "the verdict names the largest figure, even if a little of that was in a dropout" {
  tab = open_tab("/")
  expect tab.has_text(css(".breakdown"), "Its tracker was silent")
  expect tab.is_visible("It lost most by plain slower flying.")
}

test "time is won back while the leader rests" {
  // Hare is 5 minutes ahead at 6 km, and then sits there for 8.
  var records = ""
  for minute in 0..=21 {
    hare = 1200 * (minute - (minute - 5).clamp(0, 8))
    records.add(hand_row("Hare", minute, if hare == 6000 { 6001 } else { min(hare, 12_250) }))
    records.add(hand_row("Tortoise", minute, min(600 * minute, 12_250)))
  }

  tab = open_race(records)
  set_cursors(tab, 60, 70)

  // Tortoise takes the lead at the next mark, 10 seconds on.
  expect lost_time(tab) == ["5:00 min won back", "−5:10", "0:00", "+0:10"]
  expect tab.is_visible("It closed in on the leader here.")
}
