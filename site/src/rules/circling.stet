import ./fixes { Fix, Patience, hop_meters, is_seen_flying, run_span }
import ./runs { Run, find_runs }
import ./span { Span }
import ./track { Track }

const window_seconds = 90

// It takes four hops to show three turns, which is what tells a circle from turning back.
const fewest_hops = 4

// A bird is circling while it keeps turning and gets almost nowhere, unless that's within a rest.
pub fn find_circling(track: Track) -> List<Span> {
  claim every spell in result {
    every rest in track.rests { min(spell.to, rest.to) <= max(spell.from, rest.from) }
  }

  fixes = track.fixes[..]
  var is_circling = List.filled(fixes.size - 1, false)
  for start in 0..fixes.size {
    window_end = fixes.partition_point(fix => fix.time < fixes[start].time + window_seconds)
    end = max(window_end, start + fewest_hops)
    window = fixes.slice(start, end + 1) else break
    if is_airborne(window, track.patience) and gets_nowhere(window) and turning(window) >= 260.0 {
      is_circling[start..end].fill(true)
    }
  }

  spells = find_runs(is_circling).map(run => run_span(fixes, without_straight_ends(fixes, run)))
  spells.filter(spell => track.rests.all(rest => rest.overlap(spell) == 0))
}

fn is_airborne(fixes: [Fix], patience: Patience) -> Bool {
  for hop in 0..fixes.size - 1 {
    if not is_seen_flying(fixes, hop, patience) { return false }
  }

  true
}

fn gets_nowhere(fixes: [Fix]) -> Bool {
  var flown = 0.0
  for hop in 0..fixes.size - 1 { flown += hop_meters(fixes, hop) }
  fixes[0].at.distance_to(fixes[fixes.size - 1].at) < flown / 3.0
}

fn turning(fixes: [Fix]) -> F64 {
  var degrees = 0.0
  for fix in 1..fixes.size - 1 { degrees += turn_at(fixes, fix) }
  degrees
}

// A window that's mostly circle also takes in some of the way there and the way on.
fn without_straight_ends(fixes: [Fix], hops: Run) -> Run {
  var start = hops.start, end = hops.end
  while start + 1 < end and turn_at(fixes, start + 1) < 15.0 { start += 1 }
  while start + 1 < end and turn_at(fixes, end - 1) < 15.0 { end -= 1 }
  Run { start, end }
}

// Returns the degrees turned at a fix, to the left or to the right.
fn turn_at(fixes: [Fix], fix: Int) -> F64 {
  arriving = fixes[fix].at.minus(fixes[fix - 1].at)
  leaving = fixes[fix + 1].at.minus(fixes[fix].at)
  ((leaving.angle() - arriving.angle() + 180.0).floor_mod(360.0) - 180.0).abs()
}
