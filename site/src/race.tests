import ./input/records { BadLine, Logbook, Reading, read_records }
import ./tests/helpers/northward { each_minute, north }

fn logbook(name: Str, meters: [Int], start: Int = 0) -> Logbook {
  Logbook { name, readings: each_minute(meters, start: start) }
}

fn race_of(take logbooks: List<Logbook>, loft: Place? = none) -> Race {
  Race(Records { logbooks }, loft: loft)
}

test "time in the basket and at the loft is no part of the race" {
  race = race_of([
    logbook("Slow", [0, 2, 0, 1000, 2000, 3000, 3250]),
    logbook("Quick", [0, 0, 1, 1500, 3100, 3250, 3251, 3250]),
  ])

  expect race.course.release.time == 120 and race.finish == 30
  expect race.birds().map(bird => bird.name) == ["Quick", "Slow"]
  expect race.arrival(0) == 116 and race.arrival(1) == 180
  expect race.birds().all(bird => bird.track.rests.is_empty())
}

test "a tracker that wakes late has a dropout, and one that dies doesn't get home" {
  race = race_of([logbook("Late", [2400, 3600, 4850], start: 120), logbook("Dead", [0, 1200])])

  expect race.finish == 46 and race.arrival(1) is none
  expect race.birds()[0].track.dropouts == [Span { from: 0, to: 120 }]
}

test "a bird whose tracker is out of step is still in the race, which starts when it left" {
  // Early leaves at 120 s. Sitter reports from its basket at 115 s, and again at 175 s.
  race = race_of([
    logbook("Early", [0, 0, 0, 1200, 2400, 3650]),
    logbook("Sitter", [0, 0, 0, 0, 0, 1200, 2400, 3650], start: 55),
  ])

  expect race.course.release.time == 120 and race.notes.is_empty()
  expect race.birds().map(bird => bird.name) == ["Early", "Sitter"]
  expect race.birds()[1].track.rests == [Span { from: 0, to: 175 }]
}

test "a bird whose tracker is silent at its takeoff is still in the race" {
  silent = Logbook {
    name: "Silent",
    readings: each_minute([0, 0, 0]) + each_minute([6600, 7800, 9050], start: 450),
  }

  race = race_of([silent, logbook("Sitter", List.filled(8, 0) + [1200, 2400])], loft: north(9050))

  // At 55 m/s it would have left at 332 s, so it can't have been any later.
  expect race.course.release.time == 300 and race.notes.is_empty()
}

test "a tracker that freezes in its basket, and then goes silent, shows no rest after the release" {
  flight = List.filled_by(20, minute => 1200 * (minute + 1))
  frozen = each_minute(List.filled(34, 0)) + each_minute(flight[12..], start: 43 * 60)
  race =
    race_of([logbook("A", List.filled(31, 0) + flight), Logbook { name: "B", readings: frozen }])

  expect race.course.release.time == 1800 and race.birds()[1].track.rests.is_empty()
  expect race.birds()[1].track.dropouts == [Span { from: 0, to: 780 }]
}

test "a silence that began in the baskets is a dropout, however soon after the release it ends" {
  flight = List.filled_by(10, minute => 1200 * (minute + 1))
  silent = each_minute([0, 10, 0]) + each_minute([10] + flight, start: 1880)
  race =
    race_of([logbook("A", List.filled(31, 0) + flight), Logbook { name: "B", readings: silent }])

  expect race.course.release.time == 1800 and race.birds()[1].track.rests.is_empty()
  expect race.birds()[1].track.dropouts == [Span { from: 0, to: 80 }]
}

test "a freeze that runs on from the baskets is a dropout, and a last fix in them is no freeze" {
  // B's fixes are 10 seconds later than A's, and it's at the baskets for one after the release.
  next = each(1200, 2400)
  flight = List.filled_by(10, minute => 1200 * minute)
  race = race_of(
    [
      logbook("A", List.filled(30, 0) + flight),
      logbook("B", List.filled(31, 0) + flight.map(meters => next + meters), start: 10),
    ],
    loft: north(50_000),
  )

  expect race.course.release.time == 1800
  expect race.birds()[0].name == "B"
  expect race.birds()[0].track.dropouts
    == if next == 1200 { [] } else { [Span { from: 0, to: 70 }] }
}

test "a bird that walks over the finish is home, whatever its tracker sends next" {
  later = each(List<Int>(), [3001, 3001], [3001, 3100], [3001, 5000, 5000])
  race = race_of([logbook("A", [0, 1000, 2000, 2999, 2999, 3001] + later)], loft: north(3250))
  expect race.arrival(0) == 270 and race.birds()[0].track.rests == [Span { from: 180, to: 300 }]
}

fn flight_from(meters: Int) -> List<Int> {
  List.filled_by((12_000 - meters).ceil_div(1000) + 1, i => min(meters + 1000 * i, 12_000))
}

// Two good trackers sit for half an hour, and are released at 1,800 seconds.
fn race_beside(odd: Logbook) -> Race {
  good = List.filled(30, 0) + flight_from(0)
  race_of([logbook("A", good), logbook("B", good), odd])
}

test "a tracker that wakes up behind the baskets, once the birds are off, isn't the release" {
  race = race_beside(logbook("Late", flight_from(each(-250, -800, -5000)), start: 2100))
  expect race.course.release == Reading { time: 1800, place: north(0) }
  expect race.birds().size == 3 and race.notes.is_empty()
}

test "nor is a first position that's far behind them" {
  race = race_beside(logbook("Cold", [-2000, -900] + List.filled(28, 0) + flight_from(0)))
  expect race.course.release == Reading { time: 1800, place: north(0) }
}

test "a tracker that stays astray behind the baskets doesn't set the time of the release" {
  race = race_beside(
    logbook("Astray", each(List.filled(1, -250), List.filled(40, -250) + flight_from(-250)))
  )
  expect race.course.release.time == 1800
  expect race.birds().count(bird => bird.name != "Astray") == 2
}

test "a record that begins at the club, the night before, doesn't make the others late" {
  club = each_minute(List.filled(3, 4000), start: -40_000)
  ride = each(List<Reading>(), each_minute([3000, 2000, 1000, 0, 10, 0], start: -40_000 + 180))
  driven = Logbook { name: "Driven", readings: club + ride + each_minute(flight_from(0)) }
  race = race_of([driven, logbook("A", flight_from(0))])
  expect race.course.release == Reading { time: 0, place: north(0) }
}

test "a stray that's too far to be told from a departure starts the race with a warning" {
  race = race_beside(logbook("C", List.filled(10, 0) + [400] + List.filled(19, 0) + flight_from(0)))
  expect race.course.release.time == 540
  expect race.notes == [
    "Most of these birds sat still after 00h09. If they were released later, a tracker strayed in the baskets, so fill in the release time.",
  ]
}

test "a loft that's given is used, even if no bird got there" {
  race = race_of([logbook("A", [0, 1200, 2400])], loft: north(10_250))
  expect race.finish == 100 and race.arrival(0) is none
}

test "a loft that's only a guess between two birds' ends is said to be one" {
  team: List<Logbook> = [
    logbook("Home", flight_from(0)),
    logbook("Lost", flight_from(0) + [13_000]),
  ]
  expect race_of(team).notes == [
    "These records don't agree on where home is, so the loft is a guess. If it's wrong, give its position.",
  ]

  expect race_of(team, loft: north(12_000)).notes.is_empty()
}

test "west of a northward course is on the birds' left" {
  course = race_of([logbook("A", [0, 1200, 2400])]).course
  at = course.project(north(1400).moved(500.0, 270.0))
  expect (at.x + 1000.0).abs() < 1.0 and (at.y - 500.0).abs() < 1.0
}

test "whatever is left out is mentioned" {
  race = race_of([logbook("A", [0, 1200, 90_000, 3600, 4800]), logbook("B", [4800, 4801])])
  expect race.notes == [
    "Set aside 1 position of A, where the tracker froze or jumped.",
    "Left out B, whose record doesn't follow on from this release.",
  ]
}

test "a record that begins after the race has ended is left out" {
  race = race_of([logbook("A", [0, 1200, 2400]), logbook("B", [0, 1200, 2400], start: 400_000)])
  expect race.birds().map(bird => bird.name) == ["A"]
  expect race.notes == [
    "Left out B, whose record doesn't follow on from this release within 4 days. Check the dates.",
  ]
}

const next_week = 7 * 86_400

fn is_plain_race(race: Race, birds: Int) -> Bool {
  race.course == Course { release: Reading { time: 0, place: north(0) }, loft: north(12_000) }
    and race.birds().count(bird => bird.last_mark() == race.finish) == birds
}

test "a tracker that's first heard the next week, behind the baskets, isn't the release" {
  late = logbook("Late", flight_from(each(-250, -800, -50_000)), start: next_week)
  birds = each(1, 2)
  expect is_plain_race(race_of(List.filled(birds, logbook("A", flight_from(0))) + [late]), birds)
}

test "nor does a bird that was lost last week take over the race by turning up after it" {
  readings = each_minute([4000, 5000], start: -next_week) + each_minute([12_000], start: next_week)
  flown = logbook("A", flight_from(0))
  expect is_plain_race(race_of([flown, flown, Logbook { name: "Lost", readings }]), 2)
}

test "last week's rows don't take over from a race that most records are in" {
  flown = logbook("A", flight_from(0))
  stale = logbook("Stale", flight_from(4000), start: -next_week)
  expect is_plain_race(race_of([flown, flown, stale]), 2)

  // This tracker has both weeks, and only wakes up 5 km into the second.
  both = Logbook { ..stale, readings: stale.readings + each_minute(flight_from(5000), start: 300) }
  expect is_plain_race(race_of([flown, both]), 2)

  // This one has no race to take over with.
  idle = logbook("Idle", each(List.filled(5, 4000), [12_000, 11_850, 12_000]), start: -next_week)
  expect is_plain_race(race_of([flown, idle]), 1)
}

test "a straggler's last position isn't taken for the loft if that leaves no race" {
  // A place that's so near the release couldn't be a loft, so it leaves no doubt.
  (meters, is_guess) = each((300, false), (3_000_000, true))
  readings = each_minute([0, 1000]) + each_minute([meters], start: next_week)
  race = race_of([
    logbook("Home", flight_from(0)),
    logbook("Dead", [0, 300]),
    Logbook { name: "Tardy", readings },
  ])

  expect is_plain_race(race, 1) and race.notes[0].contains("the loft is a guess") == is_guess
}

test "a ride to next week's release isn't a ride to this one" {
  readings = each_minute(flight_from(0)) + each_minute([-90_000], start: next_week)
  expect is_plain_race(
    race_of(List.filled(2, Logbook { name: "A", readings }), loft: north(12_000)),
    2,
  )
}

test "a record that begins after the race isn't one bird too many" {
  late = logbook("Late", flight_from(0), start: next_week)
  expect is_plain_race(race_of(List.filled(60, logbook("A", flight_from(0))) + [late]), 60)
}

test "one note names every bird that's cut short, and none that was home in time" {
  later = each_minute([12_000], start: 500_000)
  team = [("A", 13), ("B", 3), ("C", 9)].map(((name, fixes)) => {
    Logbook { name, readings: each_minute(flight_from(0)[..fixes]) + later }
  })

  expect race_of(team).notes == [
    "A race ends 4 days after the release, so later positions of B and C were left out. Check the dates.",
  ]
}

test "a doubt about the whole race is mentioned before any one tracker's faults" {
  race = race_of([logbook("A", [0, 1200, 90_000, 3600, 4800]), logbook("B", [0, 1200])])
  expect race.notes.map(note => note.first_bytes(13)) == ["These records", "Set aside 1 p"]
}

test "birds whose column isn't recognized aren't taken for one without a word" {
  rows = "A,08:00,50,4\nB,08:00,50,4\nA,08:01,50.02,4\nB,08:01,50.01,4"
  expect Race.from_text("# Team\ndevice,time,lat,lon\n{rows}", "").notes == [
    "Team has several positions for the same time, and only the first was used. If those are different birds, give each its own name.",
  ]
}

test "records that make no race are refused" {
  flown = logbook("A", [0, 1200, 2400])
  expect Race(read_records("bird,time,lat,lon")) fails Refusal.no_fixes
  expect Race(read_records("hello")) fails Refusal.unreadable(BadLine { number: 1, flaw: :cells })
  expect race_of([logbook("A", [0, 1200, 0])]) fails Refusal.too_near(false)
  expect race_of([flown], loft: Place { latitude: 4.0, longitude: 50.0 }) fails Refusal.too_far
  mistyped = each_minute([0]) + each_minute([1_900_000], start: 7000 * 365 * 86_400)
  expect race_of([Logbook { name: "A", readings: mistyped }]) fails Refusal.too_long
  ride = List.filled_by(120, minute => (1000 * minute - 57_000).abs())
  expect race_of([logbook("A", ride)]) fails Refusal.has_ride(false)
  expect race_of(List.filled(each(61, 121), flown)) fails Refusal.too_many_birds
}
