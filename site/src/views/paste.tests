import test_tabs { css, open_tab }
import ../tests/helpers/hand_race { hand_records, open_hand_race }
import ../tests/helpers/page { diary_of, facts, lost_time, notes, open_race, paste_race, refusal }
import ../tests/helpers/short_race { path, straight }

with test_tabs

test "a pasted race is drawn, and is still there after a reload or a look at another" {
  tab = open_hand_race()
  expect facts(tab)[1..] == ["08h00", "3 of 4"]
  tab.reload()
  expect tab.texts(css(".birds button")) == ["Ace", "Mute", "Dozy", "Lost"]
  tab.click("Quiévrain")
  tab.click("Yours")
  expect tab.texts(css("h1")) == ["Your race"] and tab.texts(css(".name.chosen")) == ["Dozy"]
}

test "records that can't be used are explained, and leave the last race in place" {
  tab = open_hand_race()
  paste_race(tab, "Vosje,noon,50,4")
  expect refusal(tab)
    == "No positions could be read. Line 1 has no time such as 08:15:30 or 2026-06-14 08:15:30."
  tab.reload()
  expect tab.count(css(".birds button")) == 4
}

test "a half-filled form survives being closed" {
  tab = open_tab("/")
  tab.click("Paste your race")
  tab.type("Positions", "Vosje,")
  tab.press("escape")
  tab.click("Paste your race")
  expect tab.value("Positions") == "Vosje,"
}

test "a loft has to be a position, and then sets the distance" {
  tab = open_hand_race()
  tab.click("Paste your race")
  tab.type(css("#loft"), "Berlaar")
  tab.click("Draw the chart")
  expect tab.has_text(css("dialog .alert"), "Write the loft as")
  tab.type(css("#loft"), "51, 4")
  tab.click("Draw the chart")
  expect facts(tab) == ["111.2 km", "08h00", "0 of 4"]
}

test "skipped lines are mentioned above the chart" {
  tab = open_race("Export of Sunday\n{hand_records()}")
  expect notes(tab) == ["Skipped 1 line. Line 1 doesn't have the expected columns."]
}

fn dated_race(date: Str) -> Text {
  rows = hand_records().lines().filter(line => not line.starts_with("Lost"))
  rows.map(line => line.replace(",08:", ",{date} 08:") + "\n").join("")
}

test "next week's rows, added below last week's, aren't ignored without a word" {
  tab = open_race(dated_race("2026-06-07") + dated_race("2026-06-14"))
  expect notes(tab) == [
    "Left out positions of Ace, Mute and Dozy from some other journey, before the release or after getting home. Paste one race at a time, with dates if it goes past midnight.",
  ]
}

test "each file names its bird" {
  set_time_limit(120s)
  tab = open_tab("/")
  rows = "time,lat,lon\n08:00,50,4\n08:01,50.01,4\n08:02,50.02,4"
  tab.add_file("Vosje.csv", "text/csv", rows.bytes)
  tab.add_file("Witpen.csv", "text/csv", rows.bytes)
  tab.click("Paste your race")
  tab.drop_files("Positions", ["Vosje.csv", "Witpen.csv"])
  tab.click("Draw the chart")
  expect tab.texts(css(".birds button")) == ["Vosje", "Witpen"]
}

test "the example can be drawn" {
  tab = open_tab("/")
  tab.click("Paste your race")
  tab.click("Fill in an example")
  tab.click("Draw the chart")
  expect facts(tab)[1..] == ["09h00", "6 of 6"]
}

test "a race that there's no room to save is still drawn, and can be gone back to" {
  tab = open_tab("/")
  tab.set_storage_full(true)
  paste_race(tab, hand_records())
  tab.click("Quiévrain")
  tab.click("Yours")
  expect tab.count(css(".birds button")) == 4
}

test "saved records that make no race give way to an invented one" {
  tab = open_tab("/")
  tab.store(:local, "pasted", `{"records":"nonsense"}`)
  tab.reload()
  expect tab.texts(css("h1")) == ["Noyon to Berlaar"] and not tab.is_visible("Yours")
}

test "the example in README.md gives the answer that it shows" {
  records = """
    Ace, 08:00:00, 50.00, 4.00
    Ace, 08:05:00, 50.05, 4.00
    Ace, 08:10:00, 50.10, 4.00
    Dozy, 08:00:00, 50.00, 4.00
    Dozy, 08:05:00, 50.05, 4.00
    Dozy, 08:10:00, 50.05, 4.00
    Dozy, 08:15:00, 50.10, 4.00
    """

  tab = open_race(records)
  expect facts(tab) == ["11.1 km", "08h00", "2 of 2"] and notes(tab).is_empty()
  expect lost_time(tab) == ["5:00 min lost", "+5:00", "0:00", "0:00"]
  expect diary_of(tab, "Dozy")
    == ["08h05 landed, and rested for 5:00", "08h05 parted from Ace", "08h14 got home"]
}

test "sixty birds are drawn, and one more is refused" {
  set_time_limit(120s)
  birds = List.filled_by(61, i => path("B{i}", straight))
  tab = open_race(birds[..60].join(""))
  expect facts(tab) == ["22.2 km", "08h00", "60 of 60"]
  paste_race(tab, birds.join(""))
  expect refusal(tab) == "The chart has room for 60 birds, and these records have more."
  tab.press("escape")
  expect facts(tab) == ["22.2 km", "08h00", "60 of 60"]
}
