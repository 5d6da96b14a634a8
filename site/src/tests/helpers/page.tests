// Works the page's controls, and reads its text. readback.tests reads its drawings.
import test_tabs { BrowserTab, css, open_tab }
import ../../input/sheet { Sheet }

pub fn open_race(records: Str, sheet: Sheet = Sheet {}, loft: Str = "") -> BrowserTab {
  tab = open_tab("/")
  paste_race(tab, records, sheet: sheet, loft: loft)
  tab
}

// A field that isn't given is left as it is.
pub fn paste_race(tab: BrowserTab, records: Str, sheet: Sheet = Sheet {}, loft: Str = "") {
  tab.click("Paste your race")
  tab.type("Positions", "")
  tab.paste("Positions", records)
  if not loft.is_empty() { tab.type(css("#loft"), loft) }
  if not sheet.release.is_empty() { tab.type("Release time", sheet.release) }
  if not sheet.distance.is_empty() { tab.type("Distance", sheet.distance) }
  if not sheet.clockings.is_empty() { tab.type("Clockings", sheet.clockings) }
  tab.click("Draw the chart")
}

pub fn choose_bird(tab: BrowserTab, name: Str) { tab.click(css(".birds button", text: name)) }

// Neither handle can pass the other, so the first gets out of the way to begin with.
pub fn set_cursors(tab: BrowserTab, from: Int, to: Int) {
  tab.type("First cursor", "0")
  tab.type("Second cursor", "{to}")
  tab.type("First cursor", "{from}")
}

// The race's distance, its release, and how many birds are home.
pub fn facts(tab: BrowserTab) -> List<Text> { tab.texts(css(".facts dd")) }

pub fn notes(tab: BrowserTab) -> List<Text> { tab.texts(css(".notes li")) }

pub fn refusal(tab: BrowserTab) -> Text { tab.texts(css("dialog .alert")).join("\n") }

pub fn arrivals(tab: BrowserTab) -> List<Text> { tab.texts(css(".arrival")) }

// Counts the splits, reunions and first meetings on the chart.
pub fn markers(tab: BrowserTab) -> List<Int> {
  [".kind-split", ".kind-reunion", ".kind-join"].map(kind => tab.count(css(".marker {kind}")))
}

// The chosen bird's resting, wandering and slower flying.
pub fn causes(tab: BrowserTab) -> List<Text> { tab.texts(css(".causes strong")) }

// The chosen bird's lost time, and then its three causes.
pub fn lost_time(tab: BrowserTab) -> List<Text> { tab.texts(css(".total, .causes strong")) }

pub fn speed(tab: BrowserTab) -> Text { tab.texts(css(".details dd"))[1] }

pub fn verdict(tab: BrowserTab) -> Text { tab.texts(css(".verdict"))[0] }

// What the chosen bird did, as in "parted from Ace".
pub fn diary_lines(tab: BrowserTab) -> List<Text> { tab.texts(css(".what")) }

// When and where it did each of those, as in "08h10, at 11.1 km".
pub fn diary_moments(tab: BrowserTab) -> List<Text> { tab.texts(css(".diary small")) }

// Chooses a bird, and returns each line of its diary, as in "08h10 parted from Ace".
pub fn diary_of(tab: BrowserTab, name: Str) -> List<Text> {
  choose_bird(tab, name)
  (moments, lines) = (diary_moments(tab), diary_lines(tab))
  List.filled_by(lines.size, i => "{moments[i].cut(',').0} {lines[i]}")
}

// Like `diary_of`, but only its splits, reunions and first meetings.
pub fn meetings_of(tab: BrowserTab, name: Str) -> List<Text> {
  diary_of(tab, name).filter(line => line.contains(" from ") or line.contains(" with "))
}
