// Generates a flight with rests, freezes and silences, and whatever its tracker may send in the
// baskets or once it's home. The rests and dropouts have to be those of the flight by itself.
import ../../input/hops { can_fly }
import ../../input/records { Logbook, Reading, Records }
import ../../race { Race }
import ../../rules/span { Span }
import ../../rules/track { Track }
import ../helpers/northward { north }
import ../helpers/trackers { Beat, Pace }

type Minutes = Int where 1 <= it <= 8
type Percent = Int where 0 <= it <= 125

// While its tracker repeats itself or is silent, the bird goes on at `Percent` of its speed.
type Leg =
  | fly(Minutes)
  | rest(Minutes, scatters: Bool)
  | freeze(Minutes, scatters: Bool, silent: Minutes?, Percent)
  | silence(Minutes, Percent)

type Legs = List<Leg> where it.size <= 4

// It sits on in its basket if it `lingers`, flies 4 minutes, and then its legs. Home is `left`
// further, or where it's next heard. The release is at 0, and falls between two fixes by `beat`.
data Flight { pace: Pace, beat: Beat, lingers: Minutes?, legs: Legs, left: Minutes? }

// The tracker reports `count` times, to and fro between the baskets or the loft and a spot that's
// `meters` off, or else from that spot alone.
type Count = Int where 1 <= it <= 60
type Meters = Int where 0 <= it <= 1500
data Spell { pace: Pace, count: Count, meters: Meters, moves: Bool }
type Spells = List<Spell> where 1 <= it.size <= 3

type FlightLog { wait: Int, time: Int, meters: Int = 0, readings: List<Reading> = [] }

fn FlightLog.go(edit self, minutes: Int, percent: Int, shown: fn(Int, Int) -> Int?) {
  for fix in 0..max(1, 60 * minutes / @wait) {
    @time += @wait
    @meters += 20 * min(@wait, @time) * percent / 100
    if shown(fix, @meters) is some(meters) {
      @readings.push(Reading { time: @time, place: north(meters) })
    }
  }
}

// From its last position by the release to its first at home.
fn Flight.readings(self) -> List<Reading> {
  var log = FlightLog { wait: @pace.seconds, time: -(@beat % @pace.seconds) }
  log.readings.push(Reading { time: log.time, place: north(0) })
  if @lingers is some(minutes) { log.go(minutes, 0, (_, meters) => meters) }
  log.go(4, 100, (_, meters) => meters)
  for leg in @legs {
    start = log.meters
    match leg {
      :fly(minutes) => log.go(minutes, 100, (_, meters) => meters)
      :rest(minutes, scatters) =>
        log.go(minutes, 0, (fix, _) => start + if scatters { 5 * (fix % 3) } else { 0 })
      :freeze(minutes, scatters, silent, percent) => {
        log.go(minutes, percent, (fix, _) => start + if scatters { 5 * (fix % 3) } else { 0 })
        if silent is some(more) { log.go(more, percent, (_, _) => none) }
      }
      :silence(minutes, percent) => log.go(minutes, percent, (_, _) => none)
    }
  }

  if @left is some(minutes) { log.go(minutes, 100, (_, meters) => meters) }
  wait = max(20, @pace.seconds)
  log.readings + [Reading { time: log.time + wait, place: north(log.meters + 20 * wait) }]
}

// These go on from a reading, or back from it if `step` is -1. None is wild.
fn beyond(edge: Reading, spells: [Spell], step: Int, reach: Int) -> List<Reading> {
  var readings = List<Reading>(), time = edge.time
  for spell in spells {
    for fix in 0..spell.count {
      time += step * spell.pace.seconds
      meters = if spell.moves and fix % 2 == 1 { 0 } else { min(spell.meters, reach) }
      place = edge.place.moved(F64(min(meters, 190 + 10 * spell.pace.seconds)), 90.0)
      readings.push(Reading { time, place })
    }

    // It's back on the spot, a minute later, before it reports in some other way.
    time += step * 60
    readings.push(Reading { time, place: edge.place })
  }

  readings
}

// `mates` are birds that sit in the baskets for ten minutes, and are only heard for two more.
fn race_of(flight: Flight, more: [Reading], mates: Int, is_given: Bool) -> Race {
  mate = List.filled_by(73, i => Reading { time: 10 * i - 600, place: north(200 * max(0, i - 60)) })
  readings = flight.readings()
  logbooks = List.filled(mates, Logbook { name: "Mate", readings: mate })
    + [Logbook { name: "Dozy", readings: readings + more }]
  release = if is_given { some(0) } else { none }
  Race(Records { logbooks, release }, loft: readings[readings.size - 1].place)
}

fn track_in(race: Race) -> Track {
  race.birds().first_where(it => it.name == "Dozy")?.track else panic("it's in the race")
}

test "nothing that a tracker sends once its bird is home changes the release, a rest or a dropout" (
  flight: Flight,
  spells: Spells,
  has_mate: Bool,
  is_given: Bool,
) {
  set_time_limit(120s)
  readings = flight.readings()
  waiting =
    List.filled_by(5, i => Reading { time: readings[0].time - 60 * (i + 1), place: north(0) })
  roosting = beyond(readings[readings.size - 1], spells, 1, 1500)
  mates = if has_mate { 1 } else { 0 }
  race = race_of(flight, waiting + roosting, mates, is_given)
  plain = race_of(flight, waiting, mates, is_given)
  expect race.course == plain.course

  // Later positions may show that one which leaps to the loft is wild.
  (last_out, home) = (readings[readings.size - 2], readings[readings.size - 1])
  is_believed = track_in(race).fixes.any(fix => race.course.release.time + fix.time == home.time)
  if is_believed or can_fly(last_out, home) { expect track_in(race) == track_in(plain) }
}

test "nor does anything that it sends in the baskets, if the release is the same" (
  flight: Flight,
  spells: Spells,
  is_given: Bool,
) {
  set_time_limit(120s)
  waiting = beyond(flight.readings()[0], spells, -1, 290)
  (race, plain) = (race_of(flight, waiting, 2, is_given), race_of(flight, [], 2, is_given))
  if is_given { expect race.course == plain.course }
  if race.course != plain.course { return }

  // If it was frozen at the release, the baskets show since when. That may make a dropout of a wait
  // that would be too short for one.
  (track, plain_track) = (track_in(race), track_in(plain))
  first_wait = Span { from: 0, to: track.fixes[1].time }
  was_frozen = race.course.release.time + first_wait.to > flight.readings()[1].time
  expect track.rests == plain_track.rests
  expect track.dropouts.filter(span => not was_frozen or span != first_wait)
    == plain_track.dropouts.filter(span => not was_frozen or span != first_wait)
}

test "a leap to the loft ends the race, though later rows made it look wild at first" {
  flight = Flight {
    pace: :rapid,
    beat: 1,
    lingers: none,
    legs: [:freeze(1, true, none, 77)],
    left: none,
  }

  readings = flight.readings()
  spell = Spell { pace: :slow, count: 1, meters: each(201, 900), moves: false }
  race = race_of(flight, beyond(readings[readings.size - 1], [spell], 1, 1500), 1, false)
  expect track_in(race).rests.is_empty()
    and track_in(race).dropouts == [Span { from: 242, to: 319 }]
}
