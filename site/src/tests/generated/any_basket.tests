// Generates a whole team's trackers as they are in life: each scatters all the time, and reports at
// its own pace and on its own beat, so the release falls between their fixes.
import random
import ../../input/place { Place }
import ../../input/records { Logbook, Reading, Records }
import ../../race { Race }
import ../helpers/northward { north }
import ../helpers/strays { Stray, release, was_misled }
import ../helpers/trackers { Pace, Tracker }

const course_meters = 12_000

type Seconds = Int where 0 <= it <= 600

// In meters a second.
type Speed = Int where 12 <= it <= 30

// Every position is up to this many meters off. With more, a tracker no longer seems to stay put.
type Scatter = Int where 0 <= it <= 20

// A stray begins in the record's first minute, or once the tracker has been seen sitting.
type Minute = Int where 20 <= it <= 34
type Strays = List<(Minute, Stray)> where it.size <= 3

data Pigeon { tracker: Tracker, speed: Speed, lingers: Seconds, first: Stray?, later: Strays }
type Kinds = List<Pigeon> where 1 <= it.size <= 6
type Count = Int where 1 <= it <= 60

// There are `count` birds, which take turns at being of each kind, each on a beat of its own.
data Basketing { kinds: Kinds, count: Count, scatter: Scatter, seed: u8 }

// The first bird flies off at the release.
fn Basketing.team(self) -> List<Pigeon> {
  List.filled_by(@count, i => {
    kind = @kinds[i % @kinds.size]
    lingers = if i == 0 { 0 } else { kind.lingers }
    tracker = Tracker { ..kind.tracker, beat: (kind.tracker.beat + 7 * i) % 120 }
    Pigeon { ..kind, tracker, lingers }
  })
}

fn Pigeon.takeoff(self) -> Int { release.time + @lingers }

fn Pigeon.arrival(self, meters: Int) -> Int { @takeoff() + meters / @speed }

fn Pigeon.shown_at(self, time: Int, scatter: Int) -> Place {
  if time >= @takeoff() {
    return north(min(course_meters, @speed * (time - @takeoff())))
  }

  // With the scatter at both ends, a stray is still within 300 m. It's over in time for two fixes.
  (reach, latest) = (299 - 2 * scatter, release.time - 241)
  later =
    @later.filter_map(((minute, stray)) => stray.within(reach).place(60 * minute, time, latest))
  @first?.within(reach).place(0, time, latest) else later.first() else release.place
}

fn Basketing.logbooks(self) -> List<Logbook> {
  var rng = random.new(@seed), logbooks = List<Logbook>()
  for number, pigeon in @team() {
    var readings = List<Reading>()
    wait = pigeon.tracker.pace.seconds
    until = pigeon.arrival(course_meters) + 2 * wait
    for time in pigeon.tracker.lag()..until by wait {
      off = F64(@scatter) * rng.float().sqrt()
      place = pigeon.shown_at(time, @scatter).moved(off, 360.0 * rng.float())
      readings.push(Reading { time, place })
    }

    logbooks.push(Logbook { name: "{number}", readings })
  }

  logbooks
}

fn check(basketing: Basketing) {
  (team, logbooks) = (basketing.team(), basketing.logbooks())
  race = Race(Records { logbooks })
  expect race.birds().size == team.size
  if was_misled(logbooks, race.course.release) { return }

  // It's the last fix before a bird is 100 m out, which takes the slowest 12 s with the scatter.
  quickest = team.map(pigeon => pigeon.tracker.pace.seconds).min() else panic("a team has a bird")
  start = race.course.release
  expect release.time - quickest - 12 <= start.time <= release.time + 12

  // A stray of under 100 m counts as sitting in the baskets, so one that ends late may be the
  // place.
  // So may the first wingbeats, if they're nearer one of the last two fixes than those are apart.
  has_strays = team.any(pigeon => not pigeon.later.is_empty())
  misplaced = start.place.meters_to(release.place).to_int_clamped()
  expect misplaced <= if has_strays { 100 } else { 3 * basketing.scatter }

  for bird in race.birds() {
    pigeon = team[bird.name.to_int() else panic("a bird is named by its number")]

    // The 6 km mark is passed in steady flight, and the scatter moves both it and the bird.
    passed = start.time + bird.passes[60]
    expect (passed - pigeon.arrival(6000)).abs()
      <= 2 + (misplaced + basketing.scatter) / pigeon.speed

    // Only a bird that sits on is resting, from the start until about its last fix in the basket.
    rested = bird.track.rests.sum(rest => rest.seconds())
    sat = max(0, pigeon.takeoff() - start.time)
    two_waits = 2 * pigeon.tracker.pace.seconds
    expect rested <= sat + 12
    expect rested >= sat - two_waits or sat < 60 + two_waits
  }
}

test "a team's race starts at the release, with every bird in it" (basketing: Basketing) {
  set_time_limit(120s)
  check(basketing)
}

fn stray_by(edit rng: random.Rng) -> Stray {
  Stray {
    meters: rng.below(300),
    bearing: rng.below(360),
    minutes: rng.below(16),
    drifts_out: rng.below(2) == 0,
    drifts_back: rng.below(2) == 0,
  }
}

// Generated values are mostly small, so this is the worst that the types allow.
fn largest(seed: u8) -> Basketing {
  var rng = random.new(seed), kinds = List<Pigeon>()
  for _ in 0..6 {
    kinds.push(Pigeon {
      tracker: Tracker { pace: Pace.all[rng.below(4)], beat: rng.below(120) },
      speed: 12 + rng.below(19),
      lingers: rng.below(2) * rng.below(601),
      first: stray_by(edit rng),
      later: [(20 + rng.below(15), stray_by(edit rng)), (20 + rng.below(15), stray_by(edit rng))],
    })
  }

  Basketing { kinds, count: 60, scatter: 20, seed }
}

test "so does that of 60 birds whose trackers all scatter by 20 m, and stray" (seed: u8) {
  set_time_limit(120s)
  check(largest(seed))
}
