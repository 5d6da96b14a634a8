import ./input/sheet { Sheet }
import ./race { Race }
import ./tests/helpers/short_race { on_time, path, plain_race_with_ride, ride, straight }

test "a distance gets a note once it's over 2% off, even with no clockings" {
  // The chart's is 22239 m, and 2% of that is 444.78 m.
  (meters, notes) = each((21_794, 1), (21_795, 0), (22_683, 0), (22_684, 1))
  records = path("Ace", ride + straight)
  race = Race.from_text(records, "", sheet: Sheet { ..on_time, distance: "{meters}" })
  expect race.outcome.notes.size == notes and race.outcome.lines.is_empty()
}

test "a clocking with a zone is put on the records' clock" {
  records = plain_race_with_ride().replace(":00,", ":00+02:00,")
  clockings = "Ace, 2026-06-14T06:27:00Z\nDozy, 08:25:20"
  race = Race.from_text(records, "", sheet: Sheet { ..on_time, clockings })
  expect race.outcome.lines.map(line => line.at_loft) == [:waited(36), :waited(433)]
}
