// Trackers repeat themselves, freeze and throw out wild positions. This keeps what can be believed.
import ../rules/fixes { is_still }
import ../rules/runs { find_runs }
import ./records { Reading }

// A tracker in the baskets may give positions that are up to this far off.
pub const stray_meters = 300.0

// In meters a second. It's nearly 200 km/h, which no pigeon keeps up even with a gale behind it.
const top_speed = 55.0

// Over less time than this, the scatter of GPS would look like wandering.
const shortest_hop = 10

pub data Cleaned { readings: List<Reading>, doubted: Int }

pub fn clean(readings: [Reading]) -> Cleaned {
  thinned = thin(readings.sorted_by(reading => reading.time))

  // In the baskets, a stray would pass for the leap after a freeze, or for a slow cruising speed.
  settled = last_stop_at_start(thinned)
  believed = without_strays(thinned[..settled] + without_freezes(thinned[settled..]))
  Cleaned { doubted: thinned.size - believed.size, readings: believed }
}

pub fn can_fly(from: Reading, to: Reading) -> Bool {
  from.place.meters_to(to.place) <= 200.0 + top_speed * F64(to.time - from.time)
}

// The last reading before a pause is always kept, so that a dropout starts when it really did.
fn thin(readings: [Reading]) -> List<Reading> {
  var kept = List<Reading>()
  for i, reading in readings {
    since = if kept.last() is some(last) { reading.time - last.time } else { shortest_hop }
    ends_burst = i + 1 == readings.size or readings[i + 1].time - reading.time > shortest_hop
    if since >= shortest_hop or (since > 0 and ends_burst) { kept.push(reading) }
  }

  kept
}

// Returns where the last stop begins from which every earlier position could have been a stray.
fn last_stop_at_start(readings: [Reading]) -> Int {
  var still = List<Bool>()
  for i in 1..readings.size {
    (from, to) = (readings[i - 1], readings[i])

    // The first position may be a stray too, on the other side.
    if to.place.meters_to(readings[0].place) > 2.0 * stray_meters { break }
    still.push(is_still(from.place.meters_to(to.place), to.time - from.time))
  }

  stop = find_runs(still).last_where(hops => {
    readings[..hops.start].all(it => it.place.meters_to(readings[hops.end].place) <= stray_meters)
  })

  stop?.start else 0
}

// Some trackers repeat their last position through a dropout, which would pass for a rest. What
// gives that away is the leap afterward, to where the bird has got to in the meantime.
fn without_freezes(readings: [Reading]) -> List<Reading> {
  leap = min(1.5 * cruising_speed(readings), top_speed)
  repeats = readings.chunks_by(reading => reading.place)
  var kept = List<Reading>()
  for i, same in repeats {
    was_frozen = repeats.get(i + 1) is some(next) and speed(same[same.size - 1], next[0]) > leap
    kept.extend(if was_frozen { same[..1] } else { same })
  }

  kept
}

// Any reading may be the wild one, including the first. So this trusts the longest run that could
// have been flown, and works outward from there.
fn without_strays(readings: [Reading]) -> List<Reading> {
  if readings.is_empty() { return [] }
  anchor = start_of_longest_flight(readings)
  var kept: List<Reading> = [readings[anchor]]
  for reading in reverse readings[..anchor] {
    if can_fly(reading, kept[kept.size - 1]) { kept.push(reading) }
  }

  kept.reverse()
  for reading in readings[anchor + 1..] {
    if can_fly(kept[kept.size - 1], reading) { kept.push(reading) }
  }

  kept
}

fn start_of_longest_flight(readings: [Reading]) -> Int {
  var start = 0, best_start = 0, best_hops = 0
  for i in 1..readings.size {
    if not can_fly(readings[i - 1], readings[i]) { start = i }
    if i - start > best_hops { (best_start, best_hops) = (start, i - start) }
  }

  best_start
}

// The median speed of the hops in which the bird was plainly flying.
fn cruising_speed(readings: [Reading]) -> F64 {
  var speeds = List<F64>()
  for i in 1..readings.size { speeds.push(speed(readings[i - 1], readings[i])) }
  speeds.retain(it => it > 5.0)
  speeds.sort()
  speeds.get((speeds.size - 1) / 2) else top_speed
}

fn speed(from: Reading, to: Reading) -> F64 {
  from.place.meters_to(to.place) / F64(to.time - from.time)
}
