// Some trackers repeat their last position through a dropout, which would pass for a rest. What
// gives that away is where the bird turns up afterward.
import ../rules/fixes { patience_for }
import ../rules/runs { Run, find_runs }
import ./hops { can_fly, speed, stays_put, top_speed }
import ./records { Reading }

// A repeated position may flicker in its last digits, and the fifth decimal is about a meter.
const flicker_meters = 3.0

// A bird that averaged this share of its cruising speed may well never have stopped.
const flying_on_share = 0.8

// This allows for scatter in a measured speed.
const speed_slack = 1.02

// What's usual for one bird and its tracker.
pub type Habits { pub readonly cruising_speed: F64, pub readonly patience: Int }

pub fn Habits.new(readings: [Reading]) -> Habits {
  Habits {
    cruising_speed: cruising_speed(readings),
    patience: patience_for(readings.map(it => it.time)),
  }
}

// The median speed of the hops in which the bird was plainly flying.
fn cruising_speed(readings: [Reading]) -> F64 {
  hops = flying_hops(readings)
  all = hops.map(hop => hop.speed)
  unrepeated = hops
    .filter(hop => hop.from == 0 or not is_repeat(readings[hop.from - 1], readings[hop.from]))
    .map(hop => hop.speed)
  if 2 * unrepeated.size > all.size { return lower_median(all) else top_speed }

  // Most moves follow a repeat, so they may be leaps. If all do, time them from the last change.
  changes = without_ends(readings, runs_of(readings, is_repeat))
  lower_median(unrepeated)
    else lower_median(flying_hops(changes).map(hop => hop.speed))
    else top_speed
}

type Hop { from: Int, speed: F64 }

fn flying_hops(readings: [Reading]) -> List<Hop> {
  List
    .filled_by(max(0, readings.size - 1), i => Hop {
      from: i,
      speed: speed(readings[i], readings[i + 1]),
    })
    .filter(hop => hop.speed > 5.0)
}

// Of an even number, that's the lower of the middle two.
fn lower_median(speeds: [F64]) -> F64? { speeds.sorted().get((speeds.size - 1) / 2) }

// No bird is taken to have flown faster than this, in meters a second.
pub fn Habits.leap_speed(self) -> F64 { min(1.5 * @cruising_speed, top_speed) }

// Of each freeze, only the first reading is kept, so the rest of it becomes a dropout. One may
// begin before the `release`, but it's judged by the readings from then on. If the release isn't
// known, all of them count.
pub fn without_freezes(readings: [Reading], release: Int? = none) -> List<Reading> {
  habits = Habits(at_or_after(release, readings))
  repeats = runs_of(readings, is_repeat).filter(hops => is_past(release, readings[hops.end]))
  kept =
    without_ends(readings, repeats.filter_map(hops => stale_part(readings, hops, habits, release)))

  // Only now, since a tracker may freeze at the end of a real rest.
  stops = runs_of(kept, stays_put).filter(hops => is_past(release, kept[hops.end]))
  without_ends(kept, stops.filter(hops => is_disproved(kept, hops, habits, release)))
}

// If a record ends in repeats, nothing shows whether the bird flew on. At the loft that's no fault,
// so this is kept apart from the cleaning.
pub fn without_last_repeats(readings: [Reading]) -> List<Reading> {
  last = runs_of(readings, is_repeat).filter(hops => hops.end + 1 == readings.size)
  without_ends(readings, last)
}

// A repeated position is suspect in itself, so it's doubted for as long as the bird could have been
// flying on.
fn stale_part(readings: [Reading], hops: Run, habits: Habits, release: Int?) -> Run? {
  (stop, last) = (at_or_after(release, readings[hops.start..hops.end + 1]), readings[hops.end])
  next = try readings.get(hops.end + 1)
  if speed(last, next) > habits.leap_speed() or flew_on(stop, next, habits) { return hops }
  if next.time - last.time <= habits.patience or stays_put(last, next) { return none }

  // If it's next heard from sitting somewhere else, as at the loft, it may have lost the time
  // there.
  flies_on = readings.get(hops.end + 2) is some(later) and not stays_put(next, later)
  if not flies_on { return hops }

  // It did stop, as in its basket, but it may have had to leave before the repeats ended.
  too_late = try readings[hops.start + 1..hops.end + 1].find_where(
    it => speed(it, next) > speed_slack * habits.cruising_speed
  )
  Run { start: hops.start + too_late, end: hops.end }
}

// A stop that scatters like a live tracker's takes more to disprove, and one wild position won't
// do.
fn is_disproved(readings: [Reading], hops: Run, habits: Habits, release: Int?) -> Bool {
  (stop, last) = (at_or_after(release, readings[hops.start..hops.end + 1]), readings[hops.end])
  following = readings[hops.end + 1..].first_items(3)
  by_distance = following.sorted_by(it => last.place.meters_to(it.place))
  onward = by_distance.get((following.size - 1) / 2) else return false
  not can_fly(last, onward)
    or (speed(last, onward) > habits.leap_speed() and flew_on(stop, onward, habits))
}

// A stop may have just one reading in the race. Any takeoff from there would pass for flying on.
fn flew_on(stop: [Reading], to: Reading, habits: Habits) -> Bool {
  stop.size >= 2 and speed(stop[0], to) >= flying_on_share * habits.cruising_speed
}

fn is_past(release: Int?, reading: Reading) -> Bool {
  time = release else return true
  reading.time > time
}

fn at_or_after(release: Int?, readings: [Reading]) -> [Reading] {
  time = release else return readings
  readings[readings.partition_point(reading => reading.time < time)..]
}

fn is_repeat(from: Reading, to: Reading) -> Bool {
  from.place.meters_to(to.place) <= flicker_meters
}

fn runs_of(readings: [Reading], holds: fn(Reading, Reading) -> Bool) -> List<Run> {
  find_runs(List.filled_by(max(0, readings.size - 1), i => holds(readings[i], readings[i + 1])))
}

// Leaves out the reading that ends each of these hops.
fn without_ends(readings: [Reading], runs: [Run]) -> List<Reading> {
  var kept = List<Reading>(), next = 0
  for hops in runs {
    kept.extend(readings[next..hops.start + 1])
    next = hops.end + 1
  }

  kept.extend(readings[next..])
  kept
}
