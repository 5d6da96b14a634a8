// Which notes are shown above the chart, and in what order.
import test_tabs
import ../../input/sheet { Sheet }
import ../helpers/page { diary_of, facts, notes, open_race }
import ../helpers/short_race { day, on_time, path, row, stopping, straight }

with test_tabs

test "the notes are in order of their kinds, and not of their birds" {
  records: List<Text> = [
    "Ace, noon, 50.20000, 4.00000\n",
    path("Ace", straight) + row("Ace", 240, 30_000),
    path("Dozy", stopping, asides: [(5, 10_000)]),
    path("Icy", [(0, 0), (5, 5000), (9, 5000)]),
    path("Tardy", [(0, 0), (1, 1000)]) + row("Tardy", 5 * day, 20_000),
    path("Late", [(7 * day, 0), (7 * day + 20, 20_000)]),
  ]

  openings = [
    "Left out positions of Ace from some other journey",
    "A race ends 4 days after the release, so later positions of Tardy",
    "Skipped 1 line. Line 1 has no time",
    "Set aside 1 position of Dozy",
    "Icy's tracker repeated one position from 08h05 until its record ended at 08h09",
    "Left out Late, whose record doesn't follow on from this release within 4 days",
  ]

  tab = open_race(records.join(""), sheet: each(Sheet {}, on_time))
  expect facts(tab) == ["22.2 km", "08h00", "2 of 4"] and notes(tab).size == openings.size
  for i, note in notes(tab) { expect note.starts_with(openings[i]) }
}

test "a wild position at the very release has a note only if the release had to be found" {
  (sheet, minute, has_note, dropout) =
    each((on_time, 0, false, "1:00"), (Sheet {}, 0, true, "1:00"), (on_time, 1, true, "2:00"))

  dozy = path("Dozy", [(-5, 0)] + stopping, asides: [(minute, 10_000)])
  tab = open_race(path("Ace", [(-5, 0)] + straight) + dozy, sheet: sheet)
  expect facts(tab) == ["22.2 km", "08h00", "2 of 2"]
  expect diary_of(tab, "Dozy")[0] == "08h00 sent no positions for {dropout}"
  set_aside: List<Text> = ["Set aside 1 position of Dozy, where the tracker froze or jumped."]
  expect notes(tab) == if has_note { set_aside } else { [] }
}
