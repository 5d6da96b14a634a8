// What a bird did, as told by its fixes. A hop is the move from one fix to the next.
import ./point { Point }
import ./runs { Run, find_runs }
import ./span { Span }

pub const shortest_rest = 60

// Where a tracker was, so many seconds after the release.
pub data Fix { time: Int, at: Point }

// The most seconds that a tracker can go without a fix before that's a dropout.
pub type Patience = Int where 60 <= it <= 360

pub fn are_in_order(fixes: [Fix]) -> Bool {
  claim result == every later in 0..fixes.size {
    every earlier in 0..later { fixes[earlier].time < fixes[later].time }
  }

  for i in 1..fixes.size {
    if fixes[i - 1].time >= fixes[i].time { return false }
  }

  true
}

// Trackers are set to anything from seconds to minutes, so each is judged by its own usual wait.
pub fn patience_for(times: [Int]) -> Patience {
  if times.size < 2 { return 60 }
  waits = List.filled_by(times.size - 1, hop => times[hop + 1] - times[hop]).sorted()
  (waits[(waits.size - 1) / 2] * 3 / 2).clamp(60, 360)
}

pub fn hop_span(fixes: [Fix], hop: Int) -> Span {
  Span { from: fixes[hop].time, to: fixes[hop + 1].time }
}

pub fn hop_meters(fixes: [Fix], hop: Int) -> F64 { fixes[hop].at.distance_to(fixes[hop + 1].at) }

pub fn run_span(fixes: [Fix], hops: Run) -> Span {
  Span { from: fixes[hops.start].time, to: fixes[hops.end].time }
}

pub fn find_dropouts(fixes: [Fix], patience: Patience) -> List<Span> {
  require not fixes.is_empty()
  claim every i in 1..fixes.size {
    if fixes[i].time - fixes[i - 1].time > patience {
      result.has(Span { from: fixes[i - 1].time, to: fixes[i].time })
    }
  }

  hops = List.filled_by(fixes.size - 1, hop => hop_span(fixes, hop))
  hops.filter(hop => hop.seconds() > patience)
}

// A rest has to be seen: the tracker keeps reporting, and the bird stays put.
pub fn find_rests(fixes: [Fix], patience: Patience) -> List<Span> {
  require not fixes.is_empty() and are_in_order(fixes)
  claim every rest in result { is_recorded(rest, fixes, patience) }

  seen_still = List.filled_by(fixes.size - 1, hop => {
    seconds = hop_span(fixes, hop).seconds()
    seconds <= patience and is_still(hop_meters(fixes, hop), seconds)
  })

  stops = find_runs(seen_still).map(run => run_span(fixes, run))
  stops.filter(stop => stop.seconds() >= shortest_rest)
}

// No part of the span falls between two fixes that are more than `patience` apart.
pub spec fn is_recorded(span: Span, fixes: [Fix], patience: Int) -> Bool {
  every i in 1..fixes.size {
    if fixes[i].time - fixes[i - 1].time > patience {
      span.to <= fixes[i - 1].time or fixes[i].time <= span.from
    }
  }
}

// Returns the seconds that had gone on wandering by each fix. A hop wanders for the part of its
// length that brings the bird no nearer home than it had already been. Nothing is known of the way
// that it went during a dropout, so that never counts.
pub fn tally_wandering(fixes: [Fix], patience: Patience) -> List<F64> {
  var totals: List<F64> = [0.0]
  var nearest = fixes[0].at.length()
  for hop in 0..fixes.size - 1 {
    (seconds, meters) = (hop_span(fixes, hop).seconds(), hop_meters(fixes, hop))
    gained = max(0.0, nearest - fixes[hop + 1].at.length())
    nearest -= gained
    wasted = if is_seen_flying(fixes, hop, patience) {
      max(0.0, 1.0 - gained / meters)
    } else {
      0.0
    }

    totals.push(totals[hop] + wasted * F64(seconds))
  }

  totals
}

pub fn is_seen_flying(fixes: [Fix], hop: Int, patience: Patience) -> Bool {
  seconds = hop_span(fixes, hop).seconds()
  seconds <= patience and not is_still(hop_meters(fixes, hop), seconds)
}

// This allows for the scatter of GPS, and for a bird that walks along a gutter.
pub fn is_still(meters: F64, seconds: Int) -> Bool { meters <= 40.0 + F64(seconds) / 4.0 }
