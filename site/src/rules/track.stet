import ./fixes {
  Fix, Patience, are_in_order, are_the_dropouts, are_the_rests, find_dropouts, find_rests,
  is_chronological, is_patience_for, is_recorded, patience_for, wait_between, waits_between,
}
import ./joining { are_joined, is_seen, join_rests }
import ./ledger { Ledger }
import ./point { Point }
import ./span { Span, are_apart, count_covered, covers, seconds_covered }
import ./wandering {
  Tally, adds_up, are_the_tallies, is_in_hop, million, share_at, tally_wandering, wandered_by,
  wandered_in,
}

// One bird's record, and what it shows.
pub type Track {
  pub readonly fixes: List<Fix>,
  pub readonly patience: Patience,
  pub readonly dropouts: List<Span>,
  pub readonly rests: List<Span>,
  // The rests as they were before any were joined.
  pieces: List<Span>,
  wandering: List<Tally>,
}
  claim not @fixes.is_empty() and is_chronological(@fixes)
  claim are_the_dropouts(@dropouts, @fixes, @patience)
  claim are_the_rests(@pieces, @fixes, @patience) and are_apart(@pieces)
  claim are_joined(@rests, @pieces, @fixes, @patience) and are_apart(@rests)
  claim every rest in @rests { is_seen(rest, @fixes, @patience) }
  claim @wandering.size == @fixes.size and are_the_tallies(@wandering, @fixes, @patience, @rests)
  // A tracker dropout is never called a rest.
  claim every rest in @rests { is_recorded(rest, @fixes, @patience) }
  claim every rest in @rests {
    every dropout in @dropouts { rest.to <= dropout.from or dropout.to <= rest.from }
  }

// A bird is unseen during a dropout, and outside its record.
pub type Sighting = unseen | landed(Point) | flying(Point)

pub fn Track.new(take fixes: List<Fix>) -> Track {
  require not fixes.is_empty() and are_in_order(fixes)
  claim identical(result.fixes, old fixes)
  claim is_patience_for(waits_between(result.fixes.map(fix => fix.time)), result.patience)

  patience = patience_for(fixes.map(fix => fix.time))
  dropouts = find_dropouts(fixes, patience)
  pieces = find_rests(fixes, patience)
  rests = join_rests(pieces, fixes, patience)
  wandering = tally_wandering(fixes, patience, rests)
  Track { fixes, patience, dropouts, rests, pieces, wandering }
}

pub fn Track.span(self) -> Span {
  Span { from: @fixes[0].time, to: @fixes[@fixes.size - 1].time }
}

// Between two fixes, the bird is taken to have flown straight and at a steady speed.
pub fn Track.position(self, time: Int) -> Point {
  claim every i in 1..@fixes.size {
    (from, to) = (@fixes[i - 1], @fixes[i])
    if from.time <= time < to.time {
      share = F64(time - from.time) / F64(to.time - from.time)
      identical(result.x, from.at.x + (to.at.x - from.at.x) * share)
        and identical(result.y, from.at.y + (to.at.y - from.at.y) * share)
    }
  }

  (before, after, share) = @locate(time)
  @fixes[before].at.toward(@fixes[after].at, share)
}

pub fn Track.sighting(self, time: Int) -> Sighting {
  spec is_outside = time < @fixes[0].time or @fixes[@fixes.size - 1].time < time
  spec is_in_dropout = any i in 1..@fixes.size {
    @fixes[i - 1].time < time < @fixes[i].time
      and wait_between(@fixes[i - 1], @fixes[i]) > @patience
  }

  claim (result is :unseen) == (is_outside or is_in_dropout)
  claim (result is :landed(_)) == any rest in @rests { rest.from <= time <= rest.to }
  claim if result is :landed(at) | :flying(at) { identical(at, @position(time)) }

  if not @span().has(time) or @dropouts.any(dropout => dropout.surrounds(time)) { return :unseen }
  at = @position(time)
  if @rests.any(rest => rest.has(time)) { :landed(at) } else { :flying(at) }
}

// Divides up a span of the bird's time.
pub fn Track.spent(self, span: Span) -> Ledger {
  require span.from <= span.to
  claim result.total() == span.seconds()
  claim result.resting == @rested(span.from, span.to)
  claim result.wandering == @wandered(span.from, span.to)

  // Wandering is counted second by second, and is off by less than one.
  claim (
    million * result.wandering - wandered_in(@fixes, @patience, @rests, span.from, span.to)
  ).abs() < million

  // No second is counted twice, and whatever the tracker missed is left in `flying`.
  claim result.resting >= 0 and result.wandering >= 0
  claim result.flying >= count_covered(@dropouts, span.from, span.to)

  // Not one second between two fixes that are over six minutes apart is counted as resting.
  claim every i in 1..@fixes.size {
    (before, after) = (@fixes[i - 1].time, @fixes[i].time)
    if after - before > 360 and before <= span.from and span.to <= after { result.resting == 0 }
  }

  resting = seconds_covered(@rests, span)
  wandering = @seconds_wandered(span.to) - @seconds_wandered(span.from)
  proof adds_up(@fixes, @patience, @rests, span.from, span.to)
  proof counts_once(self, span.from, span.to)
  Ledger { resting, wandering, flying: span.seconds() - resting - wandering }
}

pub spec fn Track.rested(self, from: Int, to: Int) -> Int { count_covered(@rests, from, to) }

// The running total is rounded, and not each part, so that the parts of a flight add up.
pub spec fn Track.wandered(self, from: Int, to: Int) -> Int {
  start = @fixes[0].time
  (wandered_in(@fixes, @patience, @rests, start, to) + 500_000) / million
    - (wandered_in(@fixes, @patience, @rests, start, from) + 500_000) / million
}

// Returns how much of a span the tracker missed, in dropouts or after its record ended.
pub fn Track.silent_seconds(self, span: Span) -> Int {
  span.seconds() - @span().overlap(span) + @dropouts.sum(dropout => dropout.overlap(span))
}

fn Track.seconds_wandered(self, time: Int) -> Int {
  claim result == (wandered_in(@fixes, @patience, @rests, @fixes[0].time, time) + 500_000) / million

  (wandered_by(@wandering, @fixes, @patience, @rests, time) + million / 2) / million
}

// Returns the fixes on either side of a time, and how far it is from the first to the second.
// Outside the record, both are the nearest fix.
fn Track.locate(self, time: Int) -> (Int, Int, F64) {
  after = @fixes.partition_point(fix => fix.time <= time)
  if after == 0 { return (0, 0, 0.0) }
  before = after - 1
  if after == @fixes.size { return (before, before, 0.0) }
  start = @fixes[before].time
  (before, after, F64(time - start) / F64(@fixes[after].time - start))
}

// A bird that really flies off between two rests still has both: wherever it's seen over 300 m from
// its perch before it next sits down, it isn't resting.
pub proof fn flight_is_no_rest(track: Track, next: Int, perch: Fix, away: Fix) {
  require 1 <= next < track.pieces.size
  require (any fix in track.fixes { identical(fix, perch) })
    and any fix in track.fixes { identical(fix, away) }
  require track.pieces[next - 1].to == perch.time < away.time <= track.pieces[next].from
  require perch.at.distance_to(away.at) > 300.0
  claim any rest in track.rests { rest.to == perch.time }
  claim any rest in track.rests { rest.from == track.pieces[next].from }
  claim every rest in track.rests { rest.to <= perch.time or away.time <= rest.from }
}

proof fn counts_once(track: Track, from: Int, to: Int) {
  require from <= to
  decreases to - from
  claim wandered_in(track.fixes, track.patience, track.rests, from, to)
    <= million
      * (to - from - count_covered(track.rests, from, to) - count_covered(track.dropouts, from, to))

  if from < to {
    counts_once(track, from, to - 1)
    has_one_use(track, to - 1)
  }
}

proof fn has_one_use(track: Track, time: Int) {
  claim not (covers(track.rests, time) and covers(track.dropouts, time))
  claim if covers(track.rests, time) or covers(track.dropouts, time) {
    share_at(track.fixes, track.patience, track.rests, time) == 0
  }

  spec hop = track.fixes.partition_point(fix => fix.time <= time) - 1
  is_in_hop(track.fixes, hop, time)
  prove if covers(track.dropouts, time) {
    0 <= hop < track.fixes.size - 1
      and wait_between(track.fixes[hop], track.fixes[hop + 1]) > track.patience
  }
}
