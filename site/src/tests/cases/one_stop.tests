// In the race of short_race.tests, Dozy sits on a roof halfway, from 08:10 to 08:30.
import test_tabs { BrowserTab, css }
import ../helpers/page { arrivals, causes, choose_bird, diary_lines, facts, notes, open_race }
import ../helpers/short_race { Aside, halfway, path, row, stopping, straight }

with test_tabs

fn open_with(dozy: Str) -> BrowserTab {
  tab = open_race(path("Ace", straight) + dozy)
  expect facts(tab) == ["22.2 km", "08h00", "2 of 2"] and notes(tab).is_empty()
  expect arrivals(tab) == ["08h19", "08h39"]
  expect tab.texts(css(".breakdown .total")) == ["20:00 min lost"]
  tab
}

fn open_straying(strays: [Aside]) -> BrowserTab {
  open_with(path("Dozy", stopping, asides: strays))
}

fn losses(tab: BrowserTab, name: Str) -> List<Text> {
  choose_bird(tab, name)
  causes(tab)
}

// The chosen bird's diary, without its meetings and its arrival.
fn spells(tab: BrowserTab) -> List<Text> { diary_lines(tab).filter(text => text.contains(" for ")) }

fn rested(time: Str) -> Text { "landed, and rested for {time}" }

fn expect_one_stop(tab: BrowserTab) {
  expect losses(tab, "Dozy") == ["+20:00", "0:00", "0:00"]
  expect spells(tab) == [rested("20:00")]
  expect tab.texts(css(".diary li:has(.kind-rest) small")) == ["08h10, at 11.1 km"]
  expect tab.count(css(".marker .kind-rest")) == 1
  expect tab.attribute(css(".marker:has(.kind-rest)"), "data-tip") == "Dozy {rested("20:00")}."
  expect tab.count(css(".marker .kind-circling")) == 0
}

test "a stray doesn't split a stop, and the bird is landed during it" {
  tab = open_straying([(20, 200)])
  expect_one_stop(tab)
  for second in [1170, 1200, 1230] {
    tab.type("Time in the race", "{second}")
    expect tab.texts(css(".parties li")).has("Landed: Dozy")
  }
}

test "nor do three" {
  expect_one_stop(open_straying([(14, 200), (19, 200), (25, 200)]))
}

fn next_roof(east: Int) -> List<Aside> { List.filled_by(9, i => (16 + i, east)) }

test "a hop to a roof 285 m off is part of the stop" {
  expect_one_stop(open_straying(next_roof(400)))
}

test "one to a roof 357 m off isn't" {
  tab = open_straying(next_roof(500))
  expect losses(tab, "Dozy") == ["+18:00", "+2:00", "0:00"]
  expect spells(tab) == [rested("5:00"), rested("8:00"), rested("5:00")]
}

const zigzag: List<Aside> = [(18, 200), (19, -200), (20, 200)]

test "4 minutes of straying are part of the stop, and aren't circling" {
  expect_one_stop(open_straying(zigzag))
}

test "5 minutes of it split the stop" {
  tab = open_straying(zigzag + [(21, -200)])
  expect losses(tab, "Dozy") == ["+15:00", "+5:00", "0:00"]
  expect spells(tab) == [rested("7:00"), "circled for 5:00", rested("8:00")]
}

test "a bird that flies off and comes back has both rests" {
  tab = open_straying([(20, 500)])
  expect losses(tab, "Dozy") == ["+18:00", "+2:00", "0:00"]
  expect spells(tab) == [rested("9:00"), rested("9:00")]
}

test "a stray at either end of a stop is no part of it" {
  tab = open_straying([(each(11, 29), 200)])
  expect losses(tab, "Dozy") == ["+18:00", "+2:00", "0:00"]
  expect spells(tab) == [rested("18:00")]
}

test "a dropout still splits a stop" {
  tab = open_with(path("Dozy", stopping).replace(row("Dozy", 20, 10_000), ""))
  expect losses(tab, "Dozy") == ["+18:00", "0:00", "+2:00"]
  expect spells(tab) == [rested("9:00"), "sent no positions for 2:00", rested("9:00")]
}

test "the leader's rests are joined too" {
  tab = open_race(
    path("Ace", stopping, asides: [(20, 200)])
      + path("Dozy", halfway + [(31, 10_000), (41, 20_000)])
  )
  expect arrivals(tab) == ["08h39", "08h40"]
  expect losses(tab, "Dozy") == ["+1:00", "0:00", "0:00"]
  expect losses(tab, "Ace") == ["0:00", "0:00", "0:00"] and spells(tab) == [rested("20:00")]
}

test "the page gives the rule" {
  expect open_straying([]).texts(css(".method p")).any(text => {
    text.contains("at most 4 minutes apart") and text.contains("within 300 m of where the first")
  })
}
