// Trackers repeat themselves, freeze and throw out wild positions. This keeps what can be believed.
import ../rules/runs { find_runs }
import ./freezes { without_freezes }
import ./hops { can_fly, stays_put }
import ./records { Reading }

// A tracker in the baskets may give positions that are up to this far off.
pub const stray_meters = 300.0

// Over less time than this, the scatter of GPS would look like wandering.
const shortest_hop = 10

pub data Cleaned { readings: List<Reading>, doubted: Int, is_in_two_places: Bool = false }

pub fn clean(readings: [Reading]) -> Cleaned {
  sorted = readings.sorted_by(reading => reading.time)
  thinned = thin(sorted)

  // In the baskets, a stray would pass for the leap after a freeze, or for a slow cruising speed.
  settled = last_stop_at_start(thinned)
  believed = without_strays(thinned[..settled] + without_freezes(thinned[settled..]))
  doubted = thinned.size - believed.size
  Cleaned { readings: believed, doubted, is_in_two_places: is_in_two_places(sorted) }
}

fn is_in_two_places(readings: [Reading]) -> Bool {
  for i in 1..readings.size {
    (from, to) = (readings[i - 1], readings[i])
    if from.time == to.time and not can_fly(from, to) { return true }
  }

  false
}

// The last reading before a pause is always kept, so that a dropout starts when it really did.
fn thin(readings: [Reading]) -> List<Reading> {
  var kept = List<Reading>()
  for i, reading in readings {
    since = if kept.last() is some(last) { reading.time - last.time } else { shortest_hop }
    ends_burst = i + 1 == readings.size or readings[i + 1].time - reading.time > shortest_hop
    if since >= shortest_hop or (since > 0 and ends_burst) { kept.push(reading) }
  }

  kept
}

// Returns where the last stop begins from which every earlier position could have been a stray.
fn last_stop_at_start(readings: [Reading]) -> Int {
  var still = List<Bool>()
  for i in 1..readings.size {
    (from, to) = (readings[i - 1], readings[i])

    // The first position may be a stray too, on the other side.
    if to.place.meters_to(readings[0].place) > 2.0 * stray_meters { break }
    still.push(stays_put(from, to))
  }

  stop = find_runs(still).last_where(hops => {
    readings[..hops.start].all(it => it.place.meters_to(readings[hops.end].place) <= stray_meters)
  })

  stop?.start else 0
}

// Any reading may be the wild one, including the first. So this trusts the longest run that could
// have been flown, and works outward from there.
fn without_strays(readings: [Reading]) -> List<Reading> {
  if readings.is_empty() { return [] }
  anchor = start_of_longest_flight(readings)
  var kept: List<Reading> = [readings[anchor]]
  for reading in reverse readings[..anchor] {
    if can_fly(reading, kept[kept.size - 1]) { kept.push(reading) }
  }

  kept.reverse()
  for reading in readings[anchor + 1..] {
    if can_fly(kept[kept.size - 1], reading) { kept.push(reading) }
  }

  kept
}

fn start_of_longest_flight(readings: [Reading]) -> Int {
  var start = 0, best_start = 0, best_hops = 0
  for i in 1..readings.size {
    if not can_fly(readings[i - 1], readings[i]) { start = i }
    if i - start > best_hops { (best_start, best_hops) = (start, i - start) }
  }

  best_start
}
