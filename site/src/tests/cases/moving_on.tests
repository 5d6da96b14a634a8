// Birds that share a roof from 08:10 to 08:20, and then go on to another.
import test_tabs { BrowserTab, css }
import ../helpers/page {
  causes, choose_bird, diary_of, markers, meetings_of, open_race, paste_race,
}
import ../helpers/short_race { Aside, Waypoint, half_minutes, path, straight }

with test_tabs

const first_stop: List<Waypoint> = [(0, 0), (10, 10_000), (20, 10_000)]

// After the first stop, it flies for so many minutes, sits for `rested`, and flies home.
fn second_stop(flown: Int, rested: Int = 10) -> List<Waypoint> {
  north = 10_000 + 1000 * flown
  first_stop + [(20 + flown, north), (20 + flown + rested, north), (30 + rested, 20_000)]
}

fn both(waypoints: [Waypoint]) -> Text { path("Ace", waypoints) + path("Dozy", waypoints) }

// Each rest in a bird's diary, as in "08h10 10:00".
fn rests_of(tab: BrowserTab, name: Str) -> List<Text> {
  lines = diary_of(tab, name).filter(line => line.contains("rested"))
  lines.map(line => line.replace("landed, and rested for ", ""))
}

fn expect_no_meetings(tab: BrowserTab) {
  expect meetings_of(tab, "Ace").is_empty() and meetings_of(tab, "Dozy").is_empty()
  expect markers(tab) == [0, 0, 0]
}

test "birds that fly a little way side by side, and land again, never part" {
  flown = each(2, 3)
  tab = open_race(both(second_stop(flown)))
  expect_no_meetings(tab)
  for name in ["Ace", "Dozy"] {
    expect rests_of(tab, name) == ["08h10 10:00", "08h{20 + flown} 10:00"]
  }
}

test "nor do birds that hop to a roof 357 m off" {
  records = ["Ace", "Dozy"].map(name => {
    next_roof = path(name, [(21, 10_000), (30, 10_000)]).replace("4.00000", "4.00500")
    path(name, first_stop) + next_roof + path(name, [(31, 11_000), (40, 20_000)])
  })

  tab = open_race(records.join(""))
  expect_no_meetings(tab)
  for name in ["Ace", "Dozy"] { expect rests_of(tab, name) == ["08h10 10:00", "08h21 9:00"] }
}

test "their trackers needn't be in step" {
  tab = open_race(path("Ace", second_stop(2)) + half_minutes("Dozy", second_stop(2)))
  expect_no_meetings(tab)
  expect rests_of(tab, "Dozy") == ["08h10 9:00", "08h22 9:00"]
}

test "they may move on together again" {
  onward: List<Waypoint> = [(21, 11_000), (25, 11_000), (26, 12_000), (32, 12_000), (40, 20_000)]
  tab = open_race(both(first_stop + onward))
  expect_no_meetings(tab)
  for name in ["Ace", "Dozy"] {
    expect rests_of(tab, name) == ["08h10 10:00", "08h21 4:00", "08h26 6:00"]
  }
}

test "if they don't leave the new stop together, they part when the first leaves it" {
  tab = open_race(path("Ace", second_stop(2, rested: 5)) + path("Dozy", second_stop(2)))
  expect meetings_of(tab, "Ace") == ["08h27 parted from Dozy"]
  expect meetings_of(tab, "Dozy") == ["08h27 parted from Ace"]
  expect markers(tab) == [1, 0, 0]
}

test "they still part from a bird that stays behind" {
  tardy = path("Tardy", [(0, 0), (10, 10_000), (40, 10_000), (50, 20_000)])
  tab = open_race(both(second_stop(2)) + tardy)
  expect meetings_of(tab, "Ace") == ["08h20 parted from Tardy"]
  expect meetings_of(tab, "Dozy") == ["08h20 parted from Tardy"]
  expect meetings_of(tab, "Tardy") == ["08h20 parted from Ace and Dozy"]
  expect markers(tab) == [1, 0, 0]
}

test "birds that go on to different roofs part" {
  tab = open_race(path("Ace", second_stop(2)) + path("Dozy", second_stop(3)))
  expect meetings_of(tab, "Ace") == ["08h20 parted from Dozy", "08h33 was reunited with Dozy"]
  expect meetings_of(tab, "Dozy") == ["08h20 parted from Ace", "08h33 was reunited with Ace"]
  expect markers(tab) == [1, 1, 0]
}

test "so do birds that are seen apart on the way to the same one" {
  dozy = path("Dozy", second_stop(6), asides: [(22, 500), (23, 1000), (24, 500)])
  tab = open_race(path("Ace", second_stop(6)) + dozy)
  expect meetings_of(tab, "Ace") == ["08h20 parted from Dozy", "08h36 was reunited with Dozy"]
  expect meetings_of(tab, "Dozy") == ["08h20 parted from Ace", "08h36 was reunited with Ace"]
  expect markers(tab) == [1, 1, 0]
}

test "moving on together makes no flock, and the flight isn't resting" {
  tab = open_race(path("Swift", straight) + both(second_stop(2)))
  for name in ["Ace", "Dozy"] {
    choose_bird(tab, name)
    expect causes(tab) == ["+20:00", "0:00", "0:00"]
  }

  tab.type("Time in the race", "1260")
  expect tab.texts(css(".parties li")) == ["Home: Swift", "Alone: Ace and Dozy"]
}

test "if the takeoff and the approach just meet, birds part only if they're apart at that moment" {
  ace = path("Ace", second_stop(3))
  tab = open_race(ace + path("Dozy", second_stop(3), asides: [(21, 500), (22, 500)]))
  expect meetings_of(tab, "Ace") == ["08h20 parted from Dozy", "08h33 was reunited with Dozy"]
  expect markers(tab) == [1, 1, 0]
  paste_race(tab, ace + path("Dozy", second_stop(3), asides: [(21, 500)]))
  expect_no_meetings(tab)
}

test "birds that are too far apart for a flock still move on together" {
  asides: List<Aside> = List.filled_by(26, i => (11 + i, 300))
  tab = open_race(path("Ace", second_stop(6)) + path("Dozy", second_stop(6), asides: asides))
  expect_no_meetings(tab)
  tab.type("Time in the race", "1380")
  expect tab.texts(css(".now, .parties li")) == ["08h23", "Alone: Ace and Dozy"]
}
