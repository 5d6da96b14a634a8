// Generates a flight in which the tracker fails, so it's known where the bird really rested. The
// records go in as text, and come out as the rests that the page would list.
import random
import ../../input/records { Logbook, Reading, Records, write_records }
import ../../input/sheet { Sheet }
import ../../race { Race }
import ../../rules/span { Span }
import ../helpers/northward { north }
import ../helpers/trackers { UsualPace }

// In meters a second.
type Speed = Int where 12 <= it <= 30
type Percent = Int where 85 <= it <= 125
type Fixes = Int where 0 <= it <= 40

// In meters.
type Flicker = Int where 0 <= it <= 1
type Scatter = Int where 0 <= it <= 15

// The bird flies for 20 fixes, and sits for `rested`. Its tracker then repeats itself for
// `repeated` and misses `missed`, while the bird flies on at `percent` of its speed. Home is `left`
// more away.
data Flight {
  pace: UsualPace,
  speed: Speed,
  percent: Percent,
  rested: Fixes,
  repeated: Fixes,
  missed: Fixes,
  left: Fixes,
  flicker: Flicker,
  scatter: Scatter,
  seed: u8,
}

fn Flight.takeoff(self) -> Int { 20 + @rested }

fn Flight.recovery(self) -> Int { @takeoff() + @repeated + @missed + 1 }

fn Flight.meters_at(self, fix: Int) -> Int {
  hop = @speed * @pace.seconds
  unseen = (fix - @takeoff()).clamp(0, @recovery() - @takeoff())
  hop * (min(fix, 20) + max(0, fix - @recovery())) + hop * unseen * @percent / 100
}

// If it doesn't `recover`, the record ends with the repeats.
fn Flight.rests_found(self, recovers: Bool = true, release: Str = "") -> List<Span> {
  var rng = random.new(@seed), readings = List<Reading>()
  for fix in 0..=@recovery() + @left {
    place = if fix <= @takeoff() or (recovers and fix >= @recovery()) {
      north(@meters_at(fix)).moved(F64(@scatter), F64(120 * fix))
    } else if fix <= @takeoff() + @repeated {
      readings[@takeoff()].place.moved(F64(@flicker) * rng.float(), 360.0 * rng.float())
    } else {
      continue
    }

    readings.push(Reading { time: fix * @pace.seconds, place })
  }

  text = write_records(Records { logbooks: [Logbook { name: "Ace", readings }] })
  loft = if recovers { "" } else { north(500_000).degrees() }
  race = Race.from_text(text, loft, sheet: Sheet { release })
  start = race.course.release.time
  race.birds()[0].track.rests.map(rest => Span { from: start + rest.from, to: start + rest.to })
}

test "a bird that flew on is never said to have rested, however its tracker froze" (
  flight: Flight,
  recovers: Bool,
) {
  expect Flight { ..flight, rested: 0 }.rests_found(recovers: recovers).is_empty()
}

test "a rest is found to the second if the tracker scatters, whatever fails after it" (
  flight: Flight,
  recovers: Bool,
) {
  // A bird that sits within 300 m of the loft is home, and isn't resting.
  if flight.meters_at(flight.recovery() + flight.left) - flight.meters_at(20) < 350 { return }
  rest = Span { from: 20 * flight.pace.seconds, to: flight.takeoff() * flight.pace.seconds }
  found = Flight { ..flight, scatter: max(flight.scatter, 4) }.rests_found(recovers: recovers)
  expect found == if rest.seconds() >= 60 { [rest] } else { [] }
}

test "giving the release time changes no rest" (flight: Flight, recovers: Bool) {
  expect flight.rests_found(recovers: recovers, release: "00:00")
    == flight.rests_found(recovers: recovers)
}
