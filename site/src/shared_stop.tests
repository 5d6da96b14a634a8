// Birds that share a roof, whether or not their trackers report in step.
import test_tabs { BrowserTab, css }
import ./roof_race { diary_of, half_minutes, open_rows, path, stopping, straight }

with test_tabs

fn meetings_of(tab: BrowserTab, name: Str) -> List<Text> {
  diary_of(tab, name).filter(line => line.contains(" from ") or line.contains(" with "))
}

// The splits, reunions and first meetings on the chart.
fn markers(tab: BrowserTab) -> List<Int> {
  [".kind-split", ".kind-reunion", ".kind-join"].map(kind => tab.count(css(".marker {kind}")))
}

test "birds that land and leave together never part" {
  tab = open_rows(path("Ace", stopping) + half_minutes("Dozy"))
  expect diary_of(tab, "Ace") == ["08h10 landed, and rested for 20:00", "08h39 got home"]
  expect diary_of(tab, "Dozy") == ["08h10 landed, and rested for 19:00", "08h39 got home"]
  expect markers(tab) == [0, 0, 0]
}

test "they still part from a bird that flies on" {
  tab = open_rows(path("Ace", straight) + path("Dozy", stopping) + half_minutes("Tardy"))
  expect meetings_of(tab, "Ace") == ["08h10 parted from Dozy and Tardy"]
  expect meetings_of(tab, "Dozy") == ["08h10 parted from Ace"]
  expect meetings_of(tab, "Tardy") == ["08h10 parted from Ace"]
  expect markers(tab) == [1, 0, 0]
}
