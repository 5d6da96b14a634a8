// Trackers run while the birds wait in the baskets, and their positions stray. This finds the last
// time that each was seen sitting there, since whatever it showed before that was no departure.
import ../rules/fixes {
  Fix, find_rests, hop_meters, hop_span, is_still, patience_for, shortest_rest,
}
import ../rules/point { Point }
import ../rules/span { Span }
import ./cleaning { stray_meters }
import ./place { Place }
import ./records { Logbook }

// A tracker that's no further off than this is at the baskets.
pub const basket_meters = 100.0

// Spots that are this close are tried only once, or a night's wait would give thousands.
const same_spot_meters = 10.0

// By `time` a tracker had sat for a minute. `seat` is the recent fix that best says where.
type Sitting { time: Int, seat: Fix }

// A record for as long as it could be at the baskets, on a map that's centered on the furthest
// start. `stops` has the last sitting of each rest.
type Opening { fixes: List<Fix>, rests: List<Span>, sittings: List<Sitting>, stops: List<Sitting> }

// How the team waited, if the baskets were at `spot`.
type Wait {
  spot: Point,
  departure: Int,
  // Of the places where the trackers last sat before that, the nearest.
  last_seat: Point,
  trackers_seen: Int,
  // When the last tracker to sit there first did, and when any last did.
  gathered: Int,
  ended: Int,
  // From each tracker's first sitting to its last, added up.
  seconds: Int,
}

// Returns each record from its last sitting in the baskets, or all of one that shows none.
pub fn without_waiting(logbooks: [Logbook], furthest_start: Place) -> List<Logbook> {
  openings = logbooks.map(logbook => Opening(logbook, furthest_start))
  waits = spots(openings).filter_map(spot => Wait.around(spot, openings))
  likely = waits.filter(wait => not waits.any(other => other.rules_out(wait)))
  wait = likely.max_by(it => it.ended) else return logbooks
  if open_at_release(logbooks, openings, furthest_start) { return logbooks }
  List.filled_by(logbooks.size, i => {
    start = openings[i].start(wait.spot, wait.departure)
    Logbook { ..logbooks[i], readings: logbooks[i].readings.filter(it => it.time >= start.time) }
  })
}

// Records that open at one spot, where no tracker is ever seen sitting, begin at the release. So
// wherever the birds sat next was a perch. One record alone may just as well open with a stray.
fn open_at_release(logbooks: [Logbook], openings: [Opening], center: Place) -> Bool {
  starts = openings.map(opening => opening.fixes[0])
  spot = middle(starts.map(start => start.at))
  starts.size >= 2
    and starts.all(start => is_at(start, spot))
    and not openings.any(opening => opening.sat_at(spot))
    and not logbooks.any(logbook => Opening(logbook, center, is_whole: true).sat_at(spot))
}

// Returns the center of the smallest circle around these points, by ever shorter steps toward
// whichever is furthest. For points that could be at one spot, it's right to about a meter.
fn middle(points: [Point]) -> Point {
  var found = points[0]
  for step in 2..1000 {
    furthest = points.max_by(point => point.distance_to(found)) else panic("a race has a bird")
    found = found.toward(furthest, 1.0 / F64(step))
  }

  found
}

// Any start may be a stray, so the baskets may be wherever a tracker sat near the furthest one.
fn spots(openings: [Opening]) -> List<Point> {
  var found = List<Point>()
  for stop in openings.flat_map(opening => opening.stops).sorted_by(stop => -stop.time) {
    is_new = found.all(spot => spot.distance_to(stop.seat.at) > same_spot_meters)
    if is_new and stop.seat.at.length() <= stray_meters { found.push(stop.seat.at) }
  }

  found
}

// A spot may be a small stray itself, which would shift the limit on the others. So it's moved to
// where a tracker last sat, and only counts if the wait that's found there ends there too.
fn Wait.around(spot: Point, openings: [Opening]) -> Wait? {
  wait = Wait.at(Wait.at(spot, openings).last_seat, openings)
  if wait.last_seat.distance_to(wait.spot) <= same_spot_meters { wait } else { none }
}

fn Wait.at(spot: Point, openings: [Opening]) -> Wait {
  arrivals = openings.filter_map(it => it.fixes.first_where(fix => is_at(fix, spot))?.time)
  began = arrivals.min() else panic("a spot is where some tracker was")

  // A record that was over before the wait began is of some other flight.
  team = openings.filter(opening => opening.fixes.any(fix => fix.time >= began))
  var departure = team.filter_map(opening => opening.flight(spot)).min() else Int.max_value()

  // A bird that's away by then has left too, and so has one that's only back after that.
  while team.filter_map(opening => opening.leaving(spot, departure)).min() is some(earlier) {
    departure = earlier
  }

  times_seated = team.filter_map(opening => {
    to = try opening.last_sitting(spot, departure)?.time
    Span { from: try opening.sittings.first_where(it => is_at(it.seat, spot))?.time, to }
  })

  seats = team.filter_map(opening => opening.sittings_before(departure).last()?.seat.at)
  Wait {
    spot,
    departure,
    last_seat: seats.min_by(seat => seat.distance_to(spot)) else spot,
    trackers_seen: arrivals.count(time => time < departure),
    gathered: times_seated.map(span => span.from).max() else began,
    ended: times_seated.map(span => span.to).max() else began,
    seconds: times_seated.sum(span => span.seconds()),
  }
}

// The baskets are where most trackers were. If the team only gathered at a spot after it had sat
// longer at another, that's a perch which it flew to.
fn Wait.rules_out(self, other: Wait) -> Bool {
  if @trackers_seen != other.trackers_seen { return @trackers_seen > other.trackers_seen }
  @ended < other.gathered and @seconds > other.seconds
}

// If it `is_whole`, it goes on to the end of the record, since a bird may come back from afar.
fn Opening.new(logbook: Logbook, center: Place, is_whole: Bool = false) -> Opening {
  var fixes = List<Fix>()
  for i, reading in logbook.readings {
    at = Point.polar(center.meters_to(reading.place), center.bearing_to(reading.place))
    fixes.push(Fix { time: reading.time, at })

    // The center may be a stray itself, so this is out of a stray's reach of any spot.
    if not is_whole and i > 0 and at.length() > 2.0 * stray_meters and moves(fixes, i - 1) { break }
  }

  rests = find_rests(fixes, patience_for(fixes.map(fix => fix.time)))
  var sittings = List<Sitting>(), stops = List<Sitting>()
  for rest in rests {
    resting = with_both_ends(rest, fixes)
    for i, fix in resting {
      if fix.time - rest.from < shortest_rest { continue }
      sittings.push(Sitting { time: fix.time, seat: most_central(resting[..i + 1].last_items(3)) })
    }

    stops.push(sittings[sittings.size - 1])
  }

  Opening { fixes, rests, sittings, stops }
}

// Any one fix of a rest may be a small stray, or the first wingbeats.
fn most_central(fixes: [Fix]) -> Fix {
  fixes.min_by(fix => fixes.map(other => other.at.distance_to(fix.at)).sum())
    else panic("a rest has fixes")
}

fn Opening.sat_at(self, spot: Point) -> Bool {
  @rests.any(rest => with_both_ends(rest, @fixes).any(fix => is_at(fix, spot)))
}

fn Opening.sittings_before(self, until: Int) -> [Sitting] {
  @sittings[..@sittings.partition_point(it => it.time < until)]
}

fn Opening.last_sitting(self, spot: Point, until: Int) -> Sitting? {
  @sittings_before(until).last_where(it => is_at(it.seat, spot))
}

fn Opening.start(self, spot: Point, until: Int) -> Fix {
  @last_sitting(spot, until)?.seat else @fixes[0]
}

// Returns when it moved off, if it wasn't seen sitting at the spot again in time.
fn Opening.leaving(self, spot: Point, until: Int) -> Int? {
  start = @start(spot, until)
  onward = at_or_after(start.time, strictly_before(until, @fixes))
  onward.first_where(fix => not is_at(fix, start.at))?.time
}

// Returns when it was first seen on the move, too far from the spot for that to be a stray.
fn Opening.flight(self, spot: Point) -> Int? {
  for i in 1..@fixes.size {
    if @fixes[i].at.distance_to(spot) > stray_meters and moves(@fixes, i - 1) {
      return @fixes[i].time
    }
  }

  none
}

fn is_at(fix: Fix, spot: Point) -> Bool { fix.at.distance_to(spot) <= basket_meters }

fn moves(fixes: [Fix], hop: Int) -> Bool {
  not is_still(hop_meters(fixes, hop), hop_span(fixes, hop).seconds())
}

fn with_both_ends(span: Span, fixes: [Fix]) -> [Fix] {
  at_or_after(span.from, strictly_before(span.to + 1, fixes))
}

fn at_or_after(time: Int, fixes: [Fix]) -> [Fix] {
  fixes[fixes.partition_point(fix => fix.time < time)..]
}

fn strictly_before(time: Int, fixes: [Fix]) -> [Fix] {
  fixes[..fixes.partition_point(fix => fix.time < time)]
}
