// The page with a release time, on the race in short_race.tests.
import test_tabs { open_tab }
import ../../input/sheet { Sheet }
import ../helpers/hand_race { hand_records }
import ../helpers/page {
  arrivals, causes, choose_bird, diary_lines, diary_moments, facts, notes, open_race, refusal,
  speed,
}
import ../helpers/short_race {
  expect_plain_answer, on_time, path, plain_race_with_ride, ride, row, straight, tardy_with_ride,
}

with test_tabs

const check = "Check the release time, its date and the trackers' clock."

test "with a release time the ride can stay in, on the next visit too" {
  tab = open_race(plain_race_with_ride(), sheet: on_time)
  expect_plain_answer(tab, "2 of 2")
  expect notes(tab).is_empty() and not tab.is_visible("Result")
  tab.reload()
  expect_plain_answer(tab, "2 of 2")
}

test "without one, the ride is refused, and the message offers the field" {
  expect refusal(open_race(plain_race_with_ride()))
    == "These records start within 1 km of the loft. If they have the ride in them, fill in the release time. Otherwise check the loft's position."
}

test "a ride from the club is refused too, as is a release time at its start" {
  tab = open_race(path("Ace", [(-18, 18_000)] + straight))
  expect refusal(tab)
    == "Most of these birds first go far away from the loft. If that's the ride, fill in the release time."
  tab.type("Release time", "2026-06-14 07:42")
  tab.click("Draw the chart")
  expect refusal(tab)
    == "Most of these birds first go far away from the loft. Check the release time."
}

test "a lone bird's perch is part of the race, if the release time is given" {
  perch = List.filled_by(11, i => row("Ace", 1 + i, 0, east: 300))
  flight = List.filled_by(20, i => row("Ace", 12 + i, 1000 * (i + 1)))
  records = row("Ace", 0, 0) + perch.join("") + flight.join("")
  tab = open_race(records, sheet: on_time)
  expect facts(tab) == ["22.2 km", "08h00", "1 of 1"] and speed(tab) == "715 m/min"
  expect diary_lines(tab) == ["landed, and rested for 10:00", "got home"]
  expect diary_moments(tab) == ["08h01, at 0 km", "08h30, at 22 km"]

  tab.click("Paste your race")
  tab.type("Release time", "")
  tab.click("Draw the chart")
  expect facts(tab)[1] == "08h11" and speed(tab) == "1112 m/min"
}

test "a release time that doesn't fit the records is refused" {
  set_time_limit(120s)
  (release, message) = each(
    ("2026-06-14 08:05", "Most of these birds were on the move at the release time. {check}"),
    ("2026-06-14 05:10", "Most of these birds were on the move at the release time. {check}"),
    ("2026-06-15 08:00", "No bird has a position around the release time. {check}"),
    (
      "2026-06-14 05:00",
      "At the release time, these birds are within 1 km of the loft. Check the release time, or the loft's position.",
    ),
    ("08:00", "No bird has a position around the release time. {check}"),
    (
      "soon",
      "Write the release time like a time in the records, such as 08:15 or 2026-06-14 08:15.",
    ),
  )

  expect refusal(open_race(plain_race_with_ride(), sheet: Sheet { release })) == message
}

test "a release time that's early is believed, with a note" {
  tab = open_race(plain_race_with_ride(), sheet: Sheet { release: "2026-06-14 07:50" })
  expect facts(tab) == ["22.2 km", "07h50", "2 of 2"]
  expect notes(tab) == [
    "Most of these birds sat still after 07h50. If they were released later, check the release time.",
  ]
  expect arrivals(tab) == ["08h19", "08h24"]
  for (name, average, lost) in [("Ace", "739 m/min", "0:00"), ("Dozy", "633 m/min", "+4:57")] {
    choose_bird(tab, name)
    expect speed(tab) == average and causes(tab) == ["0:00", "0:00", lost]
    expect diary_lines(tab)[0] == "landed, and rested for 10:00"
    expect diary_moments(tab)[0] == "07h50, at 0 km"
  }
}

test "one stray doesn't move the place, and a tracker that died in the lorry is left out" {
  flat = path("Flat", [(-180, 20_000), (-175, 15_000)])
  tab = open_race(plain_race_with_ride() + tardy_with_ride() + flat, sheet: on_time)
  expect_plain_answer(tab, "2 of 3")
  expect arrivals(tab)[2] == "to 11.1 km"
  expect notes(tab) == ["Left out Flat, whose record doesn't follow on from this release."]
}

test "Clear empties the sheet too, even if there are no records" {
  tab = open_race(each(path("Ace", ride + straight), ""), sheet: Sheet {
    ..on_time,
    distance: "22250",
    clockings: "Ace, 08:27",
  })

  if not tab.is_visible("Clear") { tab.click("Paste your race") }
  tab.click("Clear")
  expect ["Positions", "Release time", "Distance", "Clockings"].all(field => tab.value(field) == "")
}

test "a race that was kept before there were sheets still opens" {
  tab = open_tab("/")
  records = hand_records().replace("\n", `\n`)
  tab.store(:local, "pasted", "\{\"records\":\"{records}\",\"loft\":\"51, 4\"}")
  tab.reload()
  expect facts(tab) == ["111.2 km", "08h00", "0 of 4"]
}
