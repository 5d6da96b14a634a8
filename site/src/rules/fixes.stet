// What a bird did, as told by its fixes. A hop is the move from one fix to the next.
import ./point { Point }
import ./runs { Run, find_runs }
import ./span { Span, are_apart }

pub const shortest_rest = 60

// Where a bird was, so many seconds after the release. The fix at the release itself doesn't come
// from the tracker, which by then had gone `unheard` for some seconds.
pub data Fix { time: Int, at: Point, unheard: Size = 0 }

// How long the tracker went without reporting, before the second of these two fixes.
pub spec fn wait_between(from: Fix, to: Fix) -> Int { from.unheard + to.time - from.time }

// The most seconds that a tracker can go without a fix before that's a dropout.
pub type Patience = Int where 60 <= it <= 360

pub spec fn is_chronological(fixes: [Fix]) -> Bool {
  every later in 0..fixes.size {
    every earlier in 0..later { fixes[earlier].time < fixes[later].time }
  }
}

pub fn are_in_order(fixes: [Fix]) -> Bool {
  claim result == is_chronological(fixes)

  for i in 1..fixes.size {
    if fixes[i - 1].time >= fixes[i].time { return false }
  }

  true
}

// Trackers are set to anything from seconds to minutes, so each is judged by its own usual wait.
pub fn patience_for(times: [Int]) -> Patience {
  claim is_patience_for(waits_between(times), result)

  if times.size < 2 { return 60 }
  waits = List.filled_by(times.size - 1, hop => times[hop + 1] - times[hop])
  sorted = waits.sorted()
  middle = (waits.size - 1) / 2
  usual = sorted[middle]
  prove waits == waits_between(times)
  prove sorted[middle..].count(wait => wait < usual) == 0
  prove sorted[..middle + 1].count(wait => wait > usual) == 0
  prove sorted == sorted[..middle + 1] + sorted[middle + 1..]
  (usual * 3 / 2).clamp(60, 360)
}

pub spec fn waits_between(times: [Int]) -> [Int] {
  range_list(1, times.size).map(i => times[i] - times[i - 1])
}

// It's 1.5 times the usual wait, kept between one minute and six.
pub spec fn is_patience_for(waits: [Int], patience: Int) -> Bool {
  waits.is_empty() or any usual in waits {
    is_median(usual, waits) and patience == max(60, min(usual * 3 / 2, 360))
  }
}

spec fn is_median(usual: Int, waits: [Int]) -> Bool {
  2 * waits.count(wait => wait < usual) < waits.size
    and 2 * waits.count(wait => wait > usual) <= waits.size
}

pub fn hop_span(fixes: [Fix], hop: Int) -> Span {
  Span { from: fixes[hop].time, to: fixes[hop + 1].time }
}

pub fn hop_meters(fixes: [Fix], hop: Int) -> F64 { fixes[hop].at.distance_to(fixes[hop + 1].at) }

pub fn run_span(fixes: [Fix], hops: Run) -> Span {
  Span { from: fixes[hops.start].time, to: fixes[hops.end].time }
}

pub fn is_missed(fixes: [Fix], hop: Int, patience: Patience) -> Bool {
  fixes[hop].unheard + hop_span(fixes, hop).seconds() > patience
}

pub fn find_dropouts(fixes: [Fix], patience: Patience) -> List<Span> {
  require not fixes.is_empty()
  claim are_the_dropouts(result, fixes, patience)

  var dropouts = List<Span>()
  for hop in 0..fixes.size - 1 {
    if is_missed(fixes, hop, patience) { dropouts.push(hop_span(fixes, hop)) }
  }

  dropouts
}

// Each wait of over `patience` between two fixes is listed, and nothing else is.
pub spec fn are_the_dropouts(spans: [Span], fixes: [Fix], patience: Int) -> Bool {
  (every i in 1..fixes.size {
    if wait_between(fixes[i - 1], fixes[i]) > patience {
      spans.has(Span { from: fixes[i - 1].time, to: fixes[i].time })
    }
  })
    and every span in spans {
      any i in 1..fixes.size {
        wait_between(fixes[i - 1], fixes[i]) > patience
          and span.from == fixes[i - 1].time
          and span.to == fixes[i].time
      }
    }
}

// A rest has to be seen: the tracker keeps reporting, and the bird stays put.
pub fn find_rests(fixes: [Fix], patience: Patience) -> List<Span> {
  require not fixes.is_empty() and are_in_order(fixes)
  claim every rest in result { is_recorded(rest, fixes, patience) }
  claim are_the_rests(result, fixes, patience)
  claim are_apart(result)

  seen_still = List.filled_by(fixes.size - 1, hop => {
    seconds = hop_span(fixes, hop).seconds()
    not is_missed(fixes, hop, patience) and is_still(hop_meters(fixes, hop), seconds)
  })

  prove every hop in 0..fixes.size - 1 {
    seen_still[hop] == is_seen_sitting(fixes[hop], fixes[hop + 1], patience)
  }

  runs = find_runs(seen_still)
  stops = runs.filter(run => run_span(fixes, run).seconds() >= shortest_rest)
  rests = stops.map(run => run_span(fixes, run))
  prove every run in stops { is_stop(fixes, run.start, run.end, patience) }
  prove every last in 0..fixes.size {
    every first in 0..last {
      if is_stop(fixes, first, last, patience) {
        any run in stops { run.start <= first and last <= run.end }
      }
    }
  } by {
    // The run that has a stop's first hop goes on to its last, and so is long enough.
    if is_stop(fixes, first, last, patience) {
      prove seen_still[first]
      if runs.first_where(run => run.start <= first < run.end) is some(run) {
        prove last <= run.end
        prove stops.has(run)
      }
    }
  }

  rests
}

// Every span is a stop, and every stop is within a span.
pub spec fn are_the_rests(spans: [Span], fixes: [Fix], patience: Int) -> Bool {
  (every span in spans {
    any last in 0..fixes.size {
      any first in 0..last {
        is_stop(fixes, first, last, patience)
          and span.from == fixes[first].time
          and span.to == fixes[last].time
      }
    }
  })
    and every last in 0..fixes.size {
      every first in 0..last {
        if is_stop(fixes, first, last, patience) {
          any span in spans {
            span.from <= fixes[first].time and fixes[last].time <= span.to
          }
        }
      }
    }
}

// From one fix to another is a minute or more, in which the tracker kept reporting and stayed put.
pub spec fn is_stop(fixes: [Fix], first: Int, last: Int, patience: Int) -> Bool {
  0 <= first < last < fixes.size
    and fixes[last].time - fixes[first].time >= 60
    and every hop in first..last { is_seen_sitting(fixes[hop], fixes[hop + 1], patience) }
}

pub spec fn is_seen_sitting(from: Fix, to: Fix, patience: Int) -> Bool {
  0 < to.time - from.time <= wait_between(from, to) <= min(patience, 360)
    and from.at.distance_to(to.at) <= 40.0 + F64(to.time - from.time) / 4.0
}

// No part of the span falls in a wait of more than `patience`.
pub spec fn is_recorded(span: Span, fixes: [Fix], patience: Int) -> Bool {
  every i in 1..fixes.size {
    if wait_between(fixes[i - 1], fixes[i]) > patience {
      span.to <= fixes[i - 1].time or fixes[i].time <= span.from
    }
  }
}

pub fn is_seen_flying(fixes: [Fix], hop: Int, patience: Patience) -> Bool {
  seconds = hop_span(fixes, hop).seconds()
  not is_missed(fixes, hop, patience) and not is_still(hop_meters(fixes, hop), seconds)
}

// This allows for the scatter of GPS, and for a bird that walks along a gutter.
pub fn is_still(meters: F64, seconds: Int) -> Bool { meters <= 40.0 + F64(seconds) / 4.0 }
