// Generates birds whose trackers each report at their own pace and on their own beat. It's known
// when the birds really land and leave, and so when they part and meet.
import ../../input/records { Logbook, Reading, Records }
import ../../race { Race }
import ../helpers/northward { north }
import ../helpers/trackers { Tracker }

// In meters a second.
type Speed = Int where 12 <= it <= 30

// `flown` gives the meters that a bird has flown by some time. It never repeats a position.
fn readings_of(tracker: Tracker, until: Int, flown: fn(Int) -> Int) -> List<Reading> {
  List.filled_by(until / tracker.pace.seconds + 1, fix => {
    time = fix * tracker.pace.seconds - tracker.lag()
    Reading { time, place: north(flown(max(0, time))).moved(3.0, F64(fix % 2 * 180 + 90)) }
  })
}

// Each bird is named by its number, and none gets home.
fn race_of(team: [List<Reading>]) -> Race {
  logbooks = List.filled_by(team.size, i => Logbook { name: "{i}", readings: team[i] })
  Race(Records { logbooks, release: 0 }, loft: north(200_000))
}

// The meetings that have these two birds on different sides.
fn between(race: Race, one: Int, other: Int) -> List<(Int, Text)> {
  race.meetings.filter_map(meeting => {
    sides = [one, other].filter_map(number => {
      meeting.parties.find_where(party => party.any(bird => race.birds()[bird].name == "{number}"))
    })

    if sides.size == 2 and sides[0] != sides[1] {
      (meeting.time, meeting.change.name)
    } else {
      none
    }
  })
}

type Team = List<Tracker> where 2 <= it.size <= 5

// The birds fly for 10 minutes, sit for 15, fly for 10, sit for 15, and fly for 10.
fn two_stops(time: Int) -> Int {
  time - (time - 600).clamp(0, 900) - (time - 2100).clamp(0, 900)
}

type Second = Int where 300 <= it <= 3300
type Seconds = Int where 1 <= it <= 240
type Gaps = List<(Second, Seconds)> where it.size <= 2

test "birds that land and leave together part only from one that flies on" (
  team: Team,
  flier: Tracker?,
  speed: Speed,
) {
  set_time_limit(120s)
  var records = team.map(tracker => readings_of(tracker, 3600, time => speed * two_stops(time)))
  if flier is some(tracker) {
    records.push(readings_of(tracker, 3600, time => speed * time))
  }

  race = race_of(records)
  for other in 0..team.size {
    for one in 0..other { expect between(race, one, other).is_empty() }
    if flier is none { continue }
    found = between(race, other, team.size)
    expect found.map(it => it.1) == ["split"] and (found[0].0 - 600).abs() <= 120
  }
}

test "nor does a dropout part them, or a record that ends once they've landed" (
  team: Team,
  speed: Speed,
  gaps: Gaps,
  end: Second?,
) {
  set_time_limit(120s)
  var records = team.map(tracker => readings_of(tracker, 3600, time => speed * two_stops(time)))
  records[0].retain(it => not gaps.any(((from, seconds)) => from <= it.time < from + seconds))
  last = records[0].find_where(it => it.time >= (end else 3600) and not (1500 < it.time < 2100))
  if last is some(i) and records[0][i].time >= 600 { records[0].truncate(i + 1) }
  expect race_of(records).meetings.is_empty()
}

type Turn = Int where 0 <= it <= 2

// It comes to the roof with the birds of the same turn, and goes with those of the same turn. The
// turns are 7 minutes apart. A latecomer lost its time at the release, or else on the way.
data Visitor { tracker: Tracker, comes: Turn, goes: Turn }
type Visitors = List<Visitor> where 2 <= it.size <= 5

fn Visitor.lands(self) -> Int { 1200 + 420 * @comes }

fn Visitor.leaves(self) -> Int { 2700 + 420 * @goes }

// How many seconds of flying at full speed it has done. They all set off in one flock if `had_met`.
fn Visitor.flown(self, time: Int, had_met: Bool) -> Int {
  parted = if had_met { 300 } else { 0 }
  if time <= parted { return time }
  if time >= @lands() { return 1200 + max(0, time - @leaves()) }
  parted + (time - parted) * (1200 - parted) / (@lands() - parted)
}

test "birds part or meet once on a roof, just if they didn't both come and go together" (
  visitors: Visitors,
  had_met: Bool,
) {
  set_time_limit(120s)
  race =
    race_of(visitors.map(it => readings_of(it.tracker, 4200, time => 25 * it.flown(time, had_met))))

  for j, other in visitors {
    for i, one in visitors[..j] {
      found = between(race, i, j).filter(it => it.0 > 900)
      (came_together, go_together) = (one.comes == other.comes, one.goes == other.goes)
      expect found.size == if came_together == go_together { 0 } else { 1 }
      (time, change) = found.first() else continue
      expect (time - min(one.leaves(), other.leaves())).abs() <= 135
      expect (change == "split") == came_together
      if go_together and (had_met or visitors.size == 2) { expect (change == "reunion") == had_met }
    }
  }
}

// The meters from one roof to the next, which are enough for any tracker to tell the two apart.
type Hop = Int where 450 <= it <= 6000
type Hops = List<Hop> where 1 <= it.size <= 3

// The birds fly for 20 minutes, sit for 15 on each roof, and fly on for 10 from the last.
data Tour { speed: Speed, hops: Hops }

fn Tour.leaves(self, roof: Int) -> Int {
  2100 + @hops[..roof].sum(hop => hop.ceil_div(@speed) + 900)
}

fn Tour.end(self) -> Int { @leaves(@hops.size) + 600 }

// The meters flown by a bird that goes no further than its `last` roof, if it has one.
fn Tour.flown(self, time: Int, last: Int? = none) -> Int {
  var seconds = time
  for roof in 0..=@hops.size {
    sat = max(0, time - (@leaves(roof) - 900))
    if last == roof { return @speed * (seconds - sat) }
    seconds -= min(sat, 900)
  }

  @speed * seconds
}

type Roof = Int where 0 <= it <= 4
type Tourists = List<(Tracker, Roof)> where 2 <= it.size <= 4

test "however short their flights, birds part only where one stays behind" (
  tour: Tour,
  tourists: Tourists,
) {
  set_time_limit(120s)
  race = race_of(tourists.map(((tracker, last)) => {
    readings_of(tracker, tour.end(), time => tour.flown(time, last: last))
  }))

  for j, other in tourists {
    for i, one in tourists[..j] {
      (found, roof) = (between(race, i, j), min(one.1, other.1))
      if one.1 == other.1 or roof > tour.hops.size {
        expect found.is_empty()
      } else {
        expect found.map(it => it.1) == ["split"] and (found[0].0 - tour.leaves(roof)).abs() <= 135
      }
    }
  }
}

// A dropout that begins around the time when the birds leave a roof.
type Around = Int where -300 <= it <= 500
type Lapses = List<(Roof, Around, Seconds)> where it.size <= 2

test "a dropout doesn't part birds on their way from roof to roof" (
  tour: Tour,
  one: Tracker,
  other: Tracker,
  lapses: Lapses,
) {
  set_time_limit(120s)
  var records = [one, other].map(it => readings_of(it, tour.end(), time => tour.flown(time)))
  for (roof, around, seconds) in lapses {
    from = tour.leaves(roof % tour.hops.size) + around
    records[0].retain(it => not (from <= it.time < from + seconds))
  }

  expect race_of(records).meetings.is_empty()
}
