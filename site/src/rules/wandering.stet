// A hop wanders for the part of its length that brings the bird no nearer home than it had already
// been. Nothing is known of the way that it went during a dropout, so that never counts. Nor
// does a stray in the middle of a rest.
import ./fixes {
  Fix, Patience, hop_meters, hop_span, is_chronological, is_seen_flying, is_seen_sitting,
  wait_between,
}
import ./span { Span, are_apart, encloses }

// Shares are in millionths, so each second of a hop adds its share in microseconds.
pub const million = 1_000_000

// For one fix, the microseconds wandered by then, and the share of the next hop.
pub data Tally { wandered: Int, share: Int }

// How much of the second that begins at `time` went on wandering.
pub spec fn share_at(fixes: [Fix], patience: Int, rests: [Span], time: Int) -> Int {
  claim 0 <= result <= million

  hop_share(fixes, patience, rests, fixes.count(fix => fix.time <= time) - 1)
}

pub spec fn hop_share(fixes: [Fix], patience: Int, rests: [Span], hop: Int) -> Int {
  claim 0 <= result <= million

  if not (0 <= hop < fixes.size - 1) { return 0 }
  (from, to) = (fixes[hop], fixes[hop + 1])
  if wait_between(from, to) > patience or is_seen_sitting(from, to, patience) { return 0 }
  if any rest in rests { rest.from <= from.time and to.time <= rest.to } { return 0 }
  flown = max(1, nearest_millimeter(from.at.distance_to(to.at)))
  gained = max(0, nearest_by(fixes, hop) - nearest_millimeter(to.at.length()))
  million * max(0, flown - gained) / flown
}

// The nearest that the bird had been to the loft by a fix.
spec fn nearest_by(fixes: [Fix], fix: Int) -> Int {
  require 0 <= fix < fixes.size

  here = nearest_millimeter(fixes[fix].at.length())
  if fix == 0 { here } else { min(nearest_by(fixes, fix - 1), here) }
}

spec fn nearest_millimeter(meters: F64) -> Int { (meters * 1000.0).round().to_int_clamped() }

pub spec fn wandered_in(fixes: [Fix], patience: Int, rests: [Span], from: Int, to: Int) -> Int {
  range_list(from, to).sum(time => share_at(fixes, patience, rests, time))
}

pub spec fn are_the_tallies(tallies: [Tally], fixes: [Fix], patience: Int, rests: [Span]) -> Bool {
  tallies.size <= fixes.size and every i in 0..tallies.size {
    tallies[i].share == hop_share(fixes, patience, rests, i)
      and tallies[i].wandered == wandered_in(fixes, patience, rests, fixes[0].time, fixes[i].time)
  }
}

pub fn tally_wandering(fixes: [Fix], patience: Patience, rests: [Span]) -> List<Tally> {
  proved require not fixes.is_empty() and is_chronological(fixes) and are_apart(rests)
  claim result.size == fixes.size and are_the_tallies(result, fixes, patience, rests)

  var tallies = List<Tally>(), wandered = 0
  var nearest = millimeters(fixes[0].at.length())
  for hop in 0..fixes.size - 1 {
    invariant tallies.size == hop and are_the_tallies(tallies, fixes, patience, rests)
    invariant nearest == nearest_by(fixes, hop)
    invariant wandered == wandered_in(fixes, patience, rests, fixes[0].time, fixes[hop].time)

    gained = max(0, nearest - millimeters(fixes[hop + 1].at.length()))
    nearest -= gained
    flown = max(1, millimeters(hop_meters(fixes, hop)))
    share = if is_seen_flying(fixes, hop, patience) and not encloses(rests, hop_span(fixes, hop)) {
      million * max(0, flown - gained) / flown
    } else {
      0
    }

    tallies.push(Tally { wandered, share })
    wandered += share * hop_span(fixes, hop).seconds()
    proof grows_steadily(fixes, patience, rests, hop, fixes[hop + 1].time)
  }

  tallies.push(Tally { wandered, share: 0 })
  tallies
}

// Returns the microseconds that had gone on wandering by then.
pub fn wandered_by(
  tallies: [Tally],
  fixes: [Fix],
  patience: Patience,
  rests: [Span],
  time: Int,
) -> Int {
  proved require not fixes.is_empty() and is_chronological(fixes)
  proved require tallies.size == fixes.size and are_the_tallies(tallies, fixes, patience, rests)
  claim result == wandered_in(fixes, patience, rests, fixes[0].time, time)

  last = fixes.partition_point(fix => fix.time <= time) - 1
  if last < 0 { return 0 }
  proof grows_steadily(fixes, patience, rests, last, time)
  tallies[last].wandered + tallies[last].share * (time - fixes[last].time)
}

fn millimeters(meters: F64) -> Int { (meters * 1000.0).round().to_int_clamped() }

// `hop` is -1 before the record, and the last fix after it.
pub proof fn is_in_hop(fixes: [Fix], hop: Int, time: Int) {
  require is_chronological(fixes) and -1 <= hop < fixes.size
  require hop == -1 or fixes[hop].time <= time
  require hop + 1 == fixes.size or time < fixes[hop + 1].time
  claim fixes.count(fix => fix.time <= time) == hop + 1
}

proof fn grows_steadily(fixes: [Fix], patience: Int, rests: [Span], hop: Int, time: Int) {
  require is_chronological(fixes) and 0 <= hop < fixes.size and fixes[hop].time <= time
  require hop + 1 == fixes.size or time <= fixes[hop + 1].time
  decreases time - fixes[hop].time
  claim wandered_in(fixes, patience, rests, fixes[0].time, time)
    == wandered_in(fixes, patience, rests, fixes[0].time, fixes[hop].time)
      + hop_share(fixes, patience, rests, hop) * (time - fixes[hop].time)

  if time > fixes[hop].time {
    grows_steadily(fixes, patience, rests, hop, time - 1)
    is_in_hop(fixes, hop, time - 1)
  }
}

pub proof fn adds_up(fixes: [Fix], patience: Int, rests: [Span], from: Int, to: Int) {
  require not fixes.is_empty() and is_chronological(fixes) and from <= to
  decreases to - from
  claim wandered_in(fixes, patience, rests, fixes[0].time, to)
    == wandered_in(fixes, patience, rests, fixes[0].time, from)
      + wandered_in(fixes, patience, rests, from, to)

  if from < to { adds_up(fixes, patience, rests, from, to - 1) }
}
