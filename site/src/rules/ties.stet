// A flock ends when its birds land, and each tracker shows that at a different time. A tie holds
// two birds that land together, from their approach until one leaves or they're a flock again. If
// they move on together, it holds through their next stop too.
import ./bird { Bird }
import ./bonds { Bond, parting_meters, shortest_bond, tick_seconds }
import ./flocking { Flocking }
import ./runs { Run }
import ./span { Span }
import ./stays { Edge, Move, Stay, find_stays, move_on }
import ./track { Track }

const bond_ticks = shortest_bond / tick_seconds

// Two birds that landed together and didn't leave together. `ours` and `theirs` number their stays.
// If they moved on together to those, they can't part before the time when they `arrived`.
type Parting { a: Size, b: Size, ours: Size, theirs: Size, start: Size, arrived: Int }

pub fn find_ties(birds: [Bird], flocking: Flocking) -> List<Bond> {
  stays = birds.map(bird => find_stays(bird.track))
  var ties = List<Bond>(), partings = List<Parting>()

  // Birds that leave together do so with the first of them, or one would still be tied to those
  // that stay while another was off in a new flock.
  var departures = stays.map(own => own.map(stay => stay.takeoff.latest))
  for b in 0..birds.size {
    for a in 0..b {
      pair = Pair { a, b, birds, stays, flocking }
      var tied_until = 0, reached = (-1, -1)
      for (i, j) in close_landings(stays[a], stays[b], pair.limit()) {
        // The pair may have been followed through these stays already, from an earlier one.
        if i <= reached.0 and j <= reached.1 { continue }
        landed = min(stays[a][i].landing.earliest, stays[b][j].landing.earliest)
        start = pair.approach(landed, tied_until) else continue

        var ours = i, theirs = j, arrived = 0
        while pair.shared_move(Stop { ours, theirs }) is some(move) {
          if move.to.ours > ours {
            departures[a][ours] = min(departures[a][ours], move.theirs.takeoff.latest)
          }

          if move.to.theirs > theirs {
            departures[b][theirs] = min(departures[b][theirs], move.ours.takeoff.latest)
          }

          (ours, theirs) = (move.to.ours, move.to.theirs)
          arrived = min(move.ours.landing.latest, move.theirs.landing.latest)
        }

        reached = (ours, theirs)
        (one, other) = (stays[a][ours], stays[b][theirs])
        last = pair.takeoff(one.takeoff, other.takeoff) else {
          partings.push(Parting { a, b, ours, theirs, start, arrived })
          continue
        }

        ties.push(Bond { a, b, ticks: Run { start, end: last + 1 } })
        tied_until = last + 1
        if pair.share_a_flock(last) {
          departures[a][ours] = min(departures[a][ours], other.takeoff.latest)
          departures[b][theirs] = min(departures[b][theirs], one.takeoff.latest)
        }
      }
    }
  }

  ties + partings.filter_map(it => {
    left = min(departures[it.a][it.ours], departures[it.b][it.theirs])
    end = max(left, it.arrived).ceil_div(tick_seconds)
    if it.start >= end { return none }
    Bond { a: it.a, b: it.b, ticks: Run { start: it.start, end } }
  })
}

// Numbers the stays of two birds that begin close together, if at least one was seen to rest.
fn close_landings(ours: [Stay], theirs: [Stay], limit: Int) -> List<(Size, Size)> {
  var found = List<(Size, Size)>()
  for i, one in ours {
    first = theirs.partition_point(other => other.landing.latest < one.landing.earliest - limit)
    for j in first..theirs.size {
      other = theirs[j]
      if other.landing.earliest > one.landing.latest + limit { break }
      if (one.has_rest() or other.has_rest()) and one.landing.is_close_to(other.landing, limit) {
        found.push((i, j))
      }
    }
  }

  found
}

// Numbers a stay of each bird. Here `ours` is bird `a`'s, and `theirs` is bird `b`'s.
data Stop { ours: Size, theirs: Size }

data SharedMove { ours: Move, theirs: Move, to: Stop }

type Pair { a: Size, b: Size, birds: [Bird], stays: [List<Stay>], flocking: read Flocking }

// The longer of their dropout limits. A bird's path is drawn straight between its fixes, so for
// this long before a landing or after a takeoff, two that fly side by side can seem far apart.
fn Pair.limit(self) -> Int { max(@birds[@a].track.patience, @birds[@b].track.patience) }

// If they came in one flock, returns a tick from before their approach when they were together.
fn Pair.approach(self, landed: Int, tied_until: Int) -> Size? {
  var tick = max(0, landed - @limit()) / tick_seconds
  for later in tick..=landed / tick_seconds {
    if @share_a_flock(later) { return later }
  }

  // A dropout may have left too little of the flight for a flock, so look at what came before it.
  var seen = 0
  while tick >= tied_until {
    if tick == 0 or seen > bond_ticks or @are_seen_apart(tick * tick_seconds) { return none }
    if @dropout_at(tick) is some(dropout) {
      (tick, seen) = (dropout.from / tick_seconds, 0)
      if @share_a_flock(tick) { break }
    } else {
      (tick, seen) = (tick - 1, seen + 1)
    }
  }

  tick
}

// If they move on together from a stop, returns how each of them does. A dropout can make one
// stay of a bird's two rests, so it's enough that the other's move is to a new one.
fn Pair.shared_move(self, from: Stop) -> SharedMove? {
  their_way = move_on(@stays[@b], from.theirs)
  if move_on(@stays[@a], from.ours) is some((ours, our_next)) {
    if their_way is some((theirs, their_next)) and @move_together(ours, theirs) {
      return SharedMove { ours, theirs, to: Stop { ours: our_next, theirs: their_next } }
    }

    if @stays[@b][from.theirs].last_move_where(it => @move_together(ours, it)) is some(theirs) {
      return SharedMove { ours, theirs, to: Stop { ..from, ours: our_next } }
    }
  }

  (theirs, their_next) = try their_way
  ours = try @stays[@a][from.ours].last_move_where(it => @move_together(it, theirs))
  SharedMove { ours, theirs, to: Stop { ..from, theirs: their_next } }
}

fn Pair.move_together(self, one: Move, other: Move) -> Bool {
  if not one.takeoff.is_close_to(other.takeoff, @limit()) { return false }
  if not one.landing.is_close_to(other.landing, @limit()) { return false }

  // If both trackers were silent, the birds may have left after both rests ended, and likewise
  // landed before the next began.
  (ours, theirs) = (one.takeoff, other.takeoff)
  left = max(max(ours.earliest, theirs.earliest), min(ours.latest, theirs.latest))
  (here, there) = (one.landing, other.landing)
  landed = min(min(here.latest, there.latest), max(here.earliest, there.earliest))
  not @are_ever_seen_apart(left + @limit(), landed - @limit())
}

// Both go straight between fixes, so they're furthest apart at a fix, or at one of the two times.
fn Pair.are_ever_seen_apart(self, from: Int, to: Int) -> Bool {
  if from > to { return false }
  (one, other) = (@birds[@a].track, @birds[@b].track)
  @are_seen_apart(from)
    or @are_seen_apart(to)
    or is_heard_apart(one, other, from, to)
    or is_heard_apart(other, one, from, to)
}

// Whether a fix of `one` between these times is too far from the other bird. This runs for every
// fix of every pair, so it steps along the other's fixes, where `position` would search them.
fn is_heard_apart(one: Track, other: Track, from: Int, to: Int) -> Bool {
  first = one.fixes.partition_point(fix => fix.time < from)
  last = one.fixes.partition_point(fix => fix.time < to)
  var next = other.fixes.partition_point(fix => fix.time <= from)
  for fix in one.fixes[first..last] {
    while other.fixes[next].time <= fix.time { next += 1 }
    (before, after) = (other.fixes[next - 1], other.fixes[next])
    there = before.at.toward(after.at, F64(fix.time - before.time) / F64(after.time - before.time))
    if fix.at.distance_to(there) > parting_meters and other.sighting(fix.time) is not :unseen {
      return true
    }
  }

  false
}

// If they leave together, returns a tick after their takeoff when they're in one flock. If nobody
// could tell, it's the tick when one was lost from sight.
fn Pair.takeoff(self, one: Edge, other: Edge) -> Size? {
  if not one.is_close_to(other, @limit()) { return none }
  last = max(one.latest, other.latest)
  under_way = (last + @limit()).ceil_div(tick_seconds)
  for tick in reverse last / tick_seconds..=under_way {
    if @share_a_flock(tick) { return tick }
  }

  // They may yet become a flock, unless they're apart once each has a fix in the air.
  airborne = max(next_fix(@birds[@a].track, one.latest), next_fix(@birds[@b].track, other.latest))
  first = min(one.earliest, other.earliest).ceil_div(tick_seconds)
  for tick in first..=under_way + bond_ticks + 1 {
    if not @are_seen(tick * tick_seconds) or @share_a_flock(tick) { return tick }
    if tick * tick_seconds >= airborne and @are_seen_apart(tick * tick_seconds) { break }
  }

  none
}

fn next_fix(track: Track, time: Int) -> Int {
  track.fixes.get(track.fixes.partition_point(fix => fix.time <= time))?.time else time
}

fn Pair.share_a_flock(self, tick: Int) -> Bool {
  @flocking.at(tick * tick_seconds).flocks.any(flock => flock.has(@a) and flock.has(@b))
}

fn Pair.are_seen_apart(self, time: Int) -> Bool {
  (one, other) = (@birds[@a].track, @birds[@b].track)
  one.position(time).distance_to(other.position(time)) > parting_meters and @are_seen(time)
}

fn Pair.are_seen(self, time: Int) -> Bool {
  [@a, @b].all(bird => @birds[bird].track.sighting(time) is not :unseen)
}

fn Pair.dropout_at(self, tick: Int) -> Span? {
  time = tick * tick_seconds
  @birds[@a].track.dropouts.first_where(dropout => dropout.surrounds(time))
    else @birds[@b].track.dropouts.first_where(dropout => dropout.surrounds(time))
}
