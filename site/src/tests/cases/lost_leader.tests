// When the record of the bird in front ends, the others seem to win back their whole gap.
import test_tabs { BrowserTab, css }
import ../helpers/page { causes, choose_bird, notes, open_race, set_cursors, verdict }
import ../helpers/short_race { Waypoint, loft, path, row, stopping, straight }

with test_tabs

const warning = "Ace's record ends at 20 km. Gaps shrink there only because the record ends."

// Ace's record ends 2 km from home.
fn open_with(dozy: [Waypoint], more: Str = "") -> BrowserTab {
  open_race(path("Ace", [(0, 0), (18, 18_000)]) + more + path("Dozy", dozy), loft: loft)
}

fn is_warned(tab: BrowserTab) -> Bool { tab.texts(css(".breakdown .caveat")).has(warning) }

test "a slow bird hasn't kept pace, just because the leader's record ends" {
  tab = open_with(stopping)
  expect notes(tab) == [warning]
  choose_bird(tab, "Dozy")
  expect causes(tab) == ["+20:00", "0:00", "−20:00"] and is_warned(tab)
  expect verdict(tab) == "Nobody knows how it did against the leader here."
  set_cursors(tab, 0, 200)
  expect causes(tab) == ["+20:00", "0:00", "0:00"] and not is_warned(tab)
  expect verdict(tab) == "It lost most on the ground."
}

test "nor has it closed in, while the cursors take in the 100 m beyond" {
  tab = open_with(stopping)
  choose_bird(tab, "Dozy")
  set_cursors(tab, 200, 201)
  expect is_warned(tab) and verdict(tab) == "Nobody knows how it did against the leader here."
  set_cursors(tab, 201, 220)
  expect not is_warned(tab) and verdict(tab) == "It kept pace with the leader here."
}

test "the bird whose record ends didn't fly those, and gets no warning" {
  tab = open_with(stopping)
  choose_bird(tab, "Ace")
  expect not is_warned(tab) and verdict(tab) == "It kept pace with the leader here."
}

test "there's no warning if another bird was level, or if the leader was seen to sit there" {
  sitting = List.filled_by(27, i => {
    row("Ace", 19 + i, 18_000, east: if i % 2 == 0 { 10 } else { 0 })
  })

  tab = if each(false, true) {
    open_with(stopping, more: sitting.join(""))
  } else {
    open_with(straight)
  }

  choose_bird(tab, "Dozy")
  expect notes(tab).is_empty() and tab.count(css(".caveat")) == 0
}
