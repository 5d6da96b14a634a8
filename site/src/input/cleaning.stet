// Trackers repeat themselves, freeze and throw out wild positions. This keeps what can be believed.
import ../rules/runs { find_runs }
import ./freezes { without_freezes }
import ./hops { can_fly, reach, stays_put }
import ./records { Reading }

// A tracker in the baskets may give positions that are up to this far off.
pub const stray_meters = 300.0

// Over less time than this, the scatter of GPS would look like wandering.
const shortest_hop = 10

// `set_aside` has the times of the readings that were frozen or wild, and `in_two_places` those for
// which the tracker gave positions that are far apart. All three lists are in order of time.
pub data Cleaned {
  readings: List<Reading>,
  set_aside: List<Int> = [],
  in_two_places: List<Int> = [],
}

// A bird's race runs from the `release` until it got `home`, with both ends included. Where one
// isn't known, it runs to that end of the record. The race is thinned and judged by itself, and the
// other readings only show what's wild, or was already frozen at the release.
pub fn clean(readings: [Reading], release: Int? = none, home: Int? = none) -> Cleaned {
  sorted = readings.sorted_by(reading => reading.time)
  began = release.map(time => sorted.partition_point(it => it.time < time)) else 0
  ended = home.map(time => sorted.partition_point(it => it.time <= time)) else sorted.size
  (waiting, racing, at_home) =
    (thin(sorted[..began]), thin(sorted[began..ended]), thin(sorted[ended..]))
  thinned = waiting + racing + at_home

  // In the baskets, a stray would pass for the leap after a freeze, or for a slow cruising speed.
  settled = last_stop_at_start(racing)
  judged = if settled > 0 { waiting.size + settled } else { 0 }
  live = without_freezes(thinned[judged..waiting.size + racing.size], release: release)
  believed = without_strays(thinned[..judged] + live + at_home)
  set_aside = times_left_out(thinned, believed)
  Cleaned { readings: believed, set_aside, in_two_places: times_in_two_places(sorted) }
}

fn times_left_out(all: [Reading], kept: [Reading]) -> List<Int> {
  var times = List<Int>(), next = 0
  for reading in all {
    if kept.get(next)?.time == reading.time { next += 1 } else { times.push(reading.time) }
  }

  times
}

fn times_in_two_places(readings: [Reading]) -> List<Int> {
  var times = List<Int>()
  for i in 1..readings.size {
    (from, to) = (readings[i - 1], readings[i])
    if from.time == to.time and not can_fly(from, to) { times.push(to.time) }
  }

  times
}

// The last reading before a pause is always kept, so that a dropout starts when it really did.
fn thin(readings: [Reading]) -> List<Reading> {
  var kept = List<Reading>()
  for i, reading in readings {
    since = if kept.last() is some(last) { reading.time - last.time } else { shortest_hop }
    ends_burst = i + 1 == readings.size or readings[i + 1].time - reading.time > shortest_hop
    if since >= shortest_hop or (since > 0 and ends_burst) { kept.push(reading) }
  }

  kept
}

// Returns where the last stop begins from which every earlier position could have been a stray.
fn last_stop_at_start(readings: [Reading]) -> Int {
  var still = List<Bool>()
  for i in 1..readings.size {
    (from, to) = (readings[i - 1], readings[i])

    // The first position may be a stray too, on the other side.
    if to.place.meters_to(readings[0].place) > 2.0 * stray_meters { break }
    still.push(stays_put(from, to))
  }

  stop = find_runs(still).last_where(hops => {
    readings[..hops.start].all(it => it.place.meters_to(readings[hops.end].place) <= stray_meters)
  })

  stop?.start else 0
}

// The best way that could have been flown to a reading: how many readings it takes in, how long it
// is, and which came before.
type Way { size: Int, meters: F64, previous: Int? }

// Any reading may be the wild one, and next to a silence it may well be within reach on that side.
// So this keeps as many as could all have been flown, and in a tie, those with the shortest path.
fn without_strays(readings: [Reading]) -> List<Reading> {
  var ways = List<Way>(), best = List<Int>()
  for i, reading in readings {
    var way = Way { size: 1, meters: 0.0, previous: none }
    for from in reverse 0..i {
      // `best` has the best of the ways up to each reading, so this is seldom more than one step.
      if ways[best[from]].size + 1 < way.size { break }
      if ways[from].size + 1 < way.size { continue }
      hop = readings[from].place.meters_to(reading.place)
      if hop > reach(reading.time - readings[from].time) { continue }
      onward = Way { size: ways[from].size + 1, meters: ways[from].meters + hop, previous: from }
      if onward.beats(way) { way = onward }
    }

    best.push(if best.last() is some(last) and not way.beats(ways[last]) { last } else { i })
    ways.push(way)
  }

  var kept = List<Reading>(), next = best.last()
  while next is some(i) {
    kept.push(readings[i])
    next = ways[i].previous
  }

  kept.reversed()
}

// Ways along one line only differ by rounding, which would leave it to the readings in the baskets.
fn Way.beats(self, other: Way) -> Bool {
  @size > other.size or (@size == other.size and @meters < other.meters - 0.001)
}
