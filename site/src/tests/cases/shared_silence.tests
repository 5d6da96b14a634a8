// Both trackers sleep from 08:10 to 08:30, while their birds sit. Dozy flies at half Ace's speed,
// so it loses 5 or 6 seconds on each 100 m, with a silence in them or without.
import test_tabs { BrowserTab, css }
import ../helpers/page { causes, choose_bird, open_race, set_cursors, verdict }
import ../helpers/short_race { path }

with test_tabs

fn open_with(dozy: Str) -> BrowserTab {
  ace = path("Ace", [(0, 0), (10, 10_000)]) + path("Ace", [(30, 10_000), (40, 20_000)])
  tab = open_race(ace + dozy)
  choose_bird(tab, "Dozy")
  tab
}

fn accounts_for(tab: BrowserTab) -> Text {
  caveat = tab.texts(css(".caveat")).first_where(it => it.starts_with("Its tracker was silent"))
  caveat?.cut_text("accounts for ").1?.cut(' ').0 else panic("it had a dropout")
}

test "a silence that the leader had too costs nothing" {
  tab = open_with(path("Dozy", [(0, 0), (10, 10_000)]) + path("Dozy", [(30, 10_000), (50, 20_000)]))
  expect causes(tab) == ["0:00", "0:00", "+9:47"] and accounts_for(tab) == "+0:05"
  expect verdict(tab) == "It lost most by plain slower flying."
  choose_bird(tab, "Ace")
  expect causes(tab) == ["0:00", "0:00", "0:00"] and accounts_for(tab) == "0:00"
}

test "nor does it if the leader was further on, once the cursors take in both" {
  tab = open_with(path("Dozy", [(0, 0), (10, 5000)]) + path("Dozy", [(30, 5000), (60, 20_000)]))
  expect causes(tab) == ["0:00", "0:00", "+19:47"] and accounts_for(tab) == "+0:11"
  expect verdict(tab) == "It lost most by plain slower flying."
  set_cursors(tab, 0, 100)
  expect accounts_for(tab) == "+20:05"
  expect verdict(tab) == "Much of that went while its tracker was silent."
}
