// Where and when a bird came down and took off, as far as its record tells. A dropout is never a
// rest, but it can hide either end of one.
import ./fixes { is_still, shortest_rest }
import ./joining { break_meters }
import ./point { Point }
import ./span { Span }
import ./track { Track }

// A landing or a takeoff. It's at one end of a rest, unless a dropout leaves a range of times.
pub data Edge { earliest: Int, latest: Int, at: Point }

pub fn Edge.is_close_to(self, other: Edge, seconds: Int) -> Bool {
  @earliest - other.latest <= seconds
    and other.earliest - @latest <= seconds
    and @at.distance_to(other.at) <= break_meters
}

// The way from one rest to the next.
pub data Move { takeoff: Edge, landing: Edge }

// A time at one spot when a bird was on the ground, or may have been. It takes in the dropouts
// there.
pub data Stay { landing: Edge, takeoff: Edge, evidence: Evidence }

pub type Evidence =
  // Its tracker went silent there, or was heard again, so nobody knows whether it came down.
  | silence
  // It was seen to rest. If dropouts made several rests of that, there are `moves` between them.
  | rests(moves: List<Move>)

pub fn Stay.has_rest(self) -> Bool { @evidence is :rests(_) }

pub fn Stay.last_move_where(self, holds: fn(Move) -> Bool) -> Move? {
  if @evidence is :rests(moves) { moves.last_where(holds) } else { none }
}

// They're in order.
pub fn find_stays(track: Track) -> List<Stay> {
  end = track.span().to
  var pieces = track.rests.map(rest => stay_at(track, rest, rest, :rests([])))
  pieces.push(stay_before(track, Span { from: end, to: end + 1 }))
  for dropout in track.dropouts {
    pieces.push(stay_before(track, dropout))
    pieces.push(stay_after(track, dropout))
  }

  pieces.sort_by(piece => (piece.landing.latest, piece.takeoff.latest))
  var stays = List<Stay>()
  for i, piece in pieces {
    if i > 0 and is_same_stay(track, stays[stays.size - 1], pieces[i - 1], piece) {
      stays[stays.size - 1].take_in(piece)
    } else {
      stays.push(piece)
    }
  }

  stays
}

// Returns the move from a stay to the next one that has a rest, and that one's number.
pub fn move_on(stays: [Stay], from: Size) -> (Move, Size)? {
  to = from + 1 + (try stays[from + 1..].find_where(later => later.has_rest()))
  (Move { takeoff: stays[from].takeoff, landing: stays[to].landing }, to)
}

fn stay_before(track: Track, silence: Span) -> Stay {
  at_most = Span { from: end_of_sitting(track, silence.from, -1), to: silence.to }
  stay_at(track, Span { from: silence.from, to: silence.from }, at_most, :silence)
}

fn stay_after(track: Track, silence: Span) -> Stay {
  at_most = Span { from: silence.from, to: end_of_sitting(track, silence.to, 1) }
  stay_at(track, Span { from: silence.to, to: silence.to }, at_most, :silence)
}

// A silence may leave too little of a stop for a rest. This follows that part from the fix at
// `time`, forward or, if `step` is -1, back.
fn end_of_sitting(track: Track, time: Int, step: Int) -> Int {
  var at = track.fixes.partition_point(fix => fix.time < time)
  while 0 <= at + step < track.fixes.size {
    (here, next) = (track.fixes[at], track.fixes[at + step])
    sits = is_still(here.at.distance_to(next.at), (next.time - here.time).abs())
    if not sits or (next.time - time).abs() >= shortest_rest { break }
    at += step
  }

  track.fixes[at].time
}

fn stay_at(track: Track, seen: Span, at_most: Span, take evidence: Evidence) -> Stay {
  Stay {
    landing: Edge { earliest: at_most.from, latest: seen.from, at: track.position(seen.from) },
    takeoff: Edge { earliest: seen.to, latest: at_most.to, at: track.position(seen.to) },
    evidence,
  }
}

// `earlier` is the last piece of `stay`. Two rests with no dropout between them have already been
// joined, if they're one stop.
fn is_same_stay(track: Track, stay: Stay, earlier: Stay, later: Stay) -> Bool {
  if earlier.has_rest() and later.has_rest() { return false }
  spot = if stay.has_rest() { stay.takeoff.at } else { earlier.takeoff.at }
  first = track.fixes.partition_point(fix => fix.time < earlier.takeoff.earliest)
  last = track.fixes.partition_point(fix => fix.time < later.landing.latest)
  track.fixes[first..last + 1].all(fix => spot.distance_to(fix.at) <= break_meters)
}

fn Stay.take_in(edit self, later: Stay) {
  if not later.has_rest() {
    @takeoff.latest = later.takeoff.latest
    return
  }

  if edit @evidence is :rests(moves) {
    landing = Edge { ..later.landing, earliest: @takeoff.earliest }
    moves.push(Move { takeoff: @takeoff, landing })
  } else {
    @landing = Edge { ..later.landing, earliest: @landing.earliest }
    @evidence = later.evidence
  }

  @takeoff = later.takeoff
}
