// What a tracker sends in the baskets, or once its bird is home, changes no rest or dropout.
import test_tabs { BrowserTab }
import ../helpers/page { causes, diary_of, facts, notes, open_race }
import ../helpers/short_race { loft, on_time, path, row, stopping, straight }

with test_tabs

// Dozy's tracker freezes at 08:15, and is next heard at the loft.
fn frozen() -> Text {
  path("Ace", straight)
    + path("Dozy", [(0, 0), (15, 15_000), (18, 15_000)])
    + row("Dozy", 23, 20_000)
}

fn every_five_minutes(from: Int, north: Int) -> Text {
  List.filled_by(24, i => row("Dozy", from + 5 * i, north)).join("")
}

fn slow_in_the_baskets() -> Text { every_five_minutes(-120, 0) }

fn slow_at_the_loft() -> Text { every_five_minutes(28, 20_000) }

fn expect_dropout(tab: BrowserTab) {
  expect facts(tab) == ["22.2 km", "08h00", "2 of 2"]
  expect diary_of(tab, "Dozy") == ["08h15 sent no positions for 8:00", "08h22 got home"]
  expect causes(tab) == ["0:00", "0:00", "+2:52"]
  expect notes(tab) == ["Set aside 3 positions of Dozy, where the tracker froze or jumped."]
}

test "a freeze is a dropout, however seldom the tracker reports in the baskets or at the loft" {
  expect_dropout(open_race(frozen() + each("", slow_in_the_baskets(), slow_at_the_loft())))
}

test "so it is with the loft and the release time given" {
  records = slow_in_the_baskets() + frozen() + slow_at_the_loft()
  expect_dropout(open_race(records, sheet: on_time, loft: loft))
}

// The bird flies to and fro at the loft for half an hour, at a third of its speed in the race.
fn round_the_loft(name: Str, home: Int) -> Text {
  List
    .filled_by(30, i => {
      row(name, home + 1 + i, 20_000, east: if i % 2 == 0 { 500 } else { 0 })
    })
    .join("")
}

test "a rest stays a rest if the bird flies round the loft afterward" {
  tab = open_race(path("Ace", straight) + path("Dozy", stopping) + round_the_loft("Dozy", 40))
  expect diary_of(tab, "Dozy")
    == ["08h10 landed, and rested for 20:00", "08h10 parted from Ace", "08h39 got home"]
  expect causes(tab) == ["+20:00", "0:00", "0:00"] and notes(tab).is_empty()
}

test "nor does that make a dropout of the wait in the baskets" {
  tab = open_race(path("Ace", [(-60, 0)] + straight) + round_the_loft("Ace", 20))
  expect facts(tab) == ["22.2 km", "08h00", "1 of 1"] and notes(tab).is_empty()
  expect diary_of(tab, "Ace") == ["08h19 got home"]
}
