// The edges of the rules for a given release time. It's 08:00 here, and times count from then.
import ../../input/place { Place }
import ../../input/records { Logbook, Reading, Records, write_records }
import ../../input/refusal { Refusal }
import ../../input/sheet { Sheet }
import ../../race { Race }
import ../../rules/span { Span }
import ../helpers/northward { each_minute, north }
import ../helpers/rows { eight }

const end = 96 * 3600

fn at(time: Int, meters: Int) -> Reading { Reading { time, place: north(meters) } }

// From 2 km out at two minutes, to the loft at 12 km.
fn flight() -> List<Reading> {
  each_minute(List.filled_by(11, i => 1000 * (i + 2)), start: 120)
}

fn text_of(records: [List<Reading>]) -> Text {
  logbooks = List.filled_by(records.size, i => {
    Logbook {
      name: "B{i}",
      readings: records[i].map(it => Reading { ..it, time: eight + it.time }),
    }
  })

  write_records(Records { logbooks })
}

fn race_from(text: Str, release: Str = "08:00", loft: Str = "") -> Race {
  Race.from_text(text, loft, sheet: Sheet { release })
}

// Each bird has these positions before its flight.
fn race_after(openings: [List<Reading>]) -> Race {
  race_from(text_of(openings.map(opening => opening + flight())))
}

// The text has five decimals, which is about a meter.
fn is_from(race: Race, meters: Int) -> Bool {
  race.course.release.place.meters_to(north(meters)) < 1.0
}

test "the place is a bird's last position in the 10 minutes, or else its first in the minute after" {
  expect is_from(race_after([[at(-600, 100)]]), 100)
  expect is_from(race_after([[at(-600, 100), at(0, 200), at(30, 300)]]), 200)
  expect is_from(race_after([[at(-600, 100), at(30, 300)]]), 100)
  expect is_from(race_after([[at(-601, 100), at(30, 300), at(60, 400)]]), 300)
  expect is_from(race_after([[at(60, 400)]]), 400)
  expect race_after([[at(-601, 100), at(61, 400)]]) fails Refusal.nobody_at_release
}

test "the latitude and the longitude each have their own median" {
  spots = [(50.001, 4.0), (50.0, 4.004), (50.005, 4.001), (50.002, 4.002)]
  openings: List<List<Reading>> = spots.map(((latitude, longitude)) => {
    [Reading { time: 0, place: Place { latitude, longitude } }]
  })

  expect race_after(openings[..3]).course.release.place.degrees() == "50.0010, 4.0010"
  expect race_after(openings).course.release.place.degrees() == "50.0015, 4.0015"
}

test "it takes more than half of the birds, and more than 1 km, to be on the move" {
  (moved, sat, woke): (List<Reading>, List<Reading>, List<Reading>) =
    ([at(-600, 1002), at(0, 0)], [at(-600, 998), at(0, 0)], [at(10, 0)])
  expect is_from(race_after([moved, each(sat, woke)]), 0)

  // A bird with no position around the release isn't counted either way.
  expect race_after([moved, moved, sat, []]) fails Refusal.on_the_move
}

test "a wild position in the wait is no move, and needs no note" {
  race = race_after([[at(-120, 0), at(-60, 10), at(0, 90_000)]])
  expect is_from(race, 10) and race.notes.is_empty()
}

test "nor does a bird that's only driven up in the last minutes" {
  race = race_after([[at(0, 0)], [at(-600, -9000), at(-60, 0), at(0, 0)]])
  expect is_from(race, 0) and race.notes.is_empty()
}

test "a wild position in the race still gets its note" {
  expect race_after([[at(0, 0), at(60, 90_000)]]).notes
    == ["Set aside 1 position of B0, where the tracker froze or jumped."]
}

test "a silence from before the 10 minutes is a dropout, and not a rest" {
  earlier = each(List<Reading>(), [at(-601, 0)])
  track = race_after([earlier + [at(60, 0)]]).birds()[0].track
  expect track.rests.is_empty() and track.dropouts == [Span { from: 0, to: 60 }]
}

test "a tracker that freezes in its basket shows no rest after the release" {
  (frozen, back) = each((3, 4), (3, 8))
  race = race_from(text_of([
    each_minute(List.filled(31 + frozen, 0), start: -1800) + flight()[back - 2..],
  ]))
  expect race.birds()[0].track.rests.is_empty()
  expect race.birds()[0].track.dropouts == [Span { from: 0, to: 60 * back }]
}

test "trackers that died in the baskets don't outvote the loft, or put it in doubt" {
  dead: List<Reading> = each([at(-120, 0), at(-60, 10)], [at(-300, -3000)])
  woken = [at(0, 0)] + flight()
  race = race_from(text_of([woken, dead, dead]))
  expect race.course.loft.meters_to(north(12_000)) < 1.0
  expect race.notes.size == 2 and race.notes.all(note => note.starts_with("Left out B"))
}

test "records are refused if no bird follows on from the release" {
  expect race_from(text_of([[at(0, 0)]]), loft: "51, 4") fails Refusal.nobody_follows
  expect race_from(text_of([[at(0, 0)]])) fails Refusal.too_near(true)
}

test "records that are over before the 10 minutes don't count toward any limit" {
  race = race_from(text_of([[at(0, 0)] + flight()] + List.filled(121, [at(-601, 0)])))
  expect race.birds().size == 1 and race.notes.size == 121
}

test "nor do early rows tell two birds of one name apart" {
  rows = text_of([[at(0, 0)] + flight()])
  race = race_from("# Old\nB0,05:00,51,4\n# New\nB0,05:00,52,4\n{rows}")
  expect race.birds().map(bird => bird.name) == ["B0"]
  expect race.notes == ["Left out B0 (Old), whose record doesn't follow on from this release."]
}

test "a release time with a zone is put on the records' clock" {
  rows = text_of([[at(0, 0)] + flight()])
    .replace(",08:", ",1970-01-01T08:")
    .replace(",50.", "+02:00,50.")
  release = each("1970-01-01 08:00", "1970-01-01T06:00Z", " 01/01/1970 8:00 ")
  expect race_from(rows, release: release).course.release.time == eight
}

fn race_of(records: [List<Reading>]) -> Race {
  Race(Records { logbooks: records.map(readings => Logbook { name: "B", readings }), release: 0 })
}

test "the 96 hours start at the release time, and a later position still shows where home is" {
  wait = each_minute([0, 10, 0], start: -60)
  expect race_of([wait + [at(end, 12_000)]]).duration == end
  late = race_of([wait + [at(end + 1, 12_000)]])
  expect late.duration == 60 and late.course.loft == north(12_000)
  expect late.notes[0].starts_with("A race ends 4 days after the release")
}

test "a late position isn't taken for the loft if that costs another bird its chart" {
  race = race_of([[at(0, 0)] + flight(), [at(0, 0), at(60, 1000), at(2 * end, 3_000_000)]])
  expect race.course.loft == north(12_000)
}
