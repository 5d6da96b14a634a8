// Whether two birds land together, move on together and leave together. Every time here is in
// seconds. Flocks only change at a tick, so they're looked for at the times that fall on one.
import ./bird { Bird }
import ./bonds { parting_meters, shortest_bond, tick_seconds }
import ./flocking { Flocking }
import ./span { Span }
import ./stays { Move, Stay, move_on }
import ./track { Track }

// `a` and `b` are positions in `birds` and in `stays`.
pub data Pair { a: Size, b: Size, birds: [Bird], stays: [List<Stay>], flocking: read Flocking }

// Numbers a stay of each bird. Here `ours` is bird `a`'s, and `theirs` is bird `b`'s.
pub data Stop { ours: Size, theirs: Size }

pub data SharedMove { ours: Move, theirs: Move, to: Stop }

// The longer of their dropout limits. A bird's path is drawn straight between its fixes, so for
// this long before a landing or after a takeoff, two that fly side by side can seem far apart.
fn Pair.limit(self) -> Int { max(@birds[@a].track.patience, @birds[@b].track.patience) }

// Returns the stays that begin close together, if at least one has a rest.
pub fn Pair.close_landings(self) -> List<Stop> {
  (their_stays, limit) = (@stays[@b][..], @limit())
  var found = List<Stop>()
  for ours, one in @stays[@a] {
    first = their_stays.partition_point(it => it.landing.latest < one.landing.earliest - limit)
    for theirs in first..their_stays.size {
      other = their_stays[theirs]
      if other.landing.earliest > one.landing.latest + limit { break }
      if (one.has_rest() or other.has_rest()) and one.landing.is_close_to(other.landing, limit) {
        found.push(Stop { ours, theirs })
      }
    }
  }

  found
}

// If they came to a stop in one flock, returns a time from before their approach when they were
// together. It's enough that they came from an earlier stop, whose tie held until `tied_until`.
pub fn Pair.approach(self, stop: Stop, tied_until: Int?) -> Int? {
  landed = min(@stays[@a][stop.ours].landing.earliest, @stays[@b][stop.theirs].landing.earliest)
  var time = down_to_tick(max(0, landed - @limit()))
  for later in time..=landed by tick_seconds {
    if @share_a_flock(later) { return later }
  }

  // A dropout may have left too little of the flight for a flock, so look at what came before it.
  var seconds_seen = 0
  loop {
    if tied_until is some(end) and time < end { return time }
    if time == 0 or seconds_seen > shortest_bond or @are_seen_apart(time) { return none }
    if @dropout_at(time) is some(dropout) {
      (time, seconds_seen) = (down_to_tick(dropout.from), 0)
      if @share_a_flock(time) { return time }
    } else {
      (time, seconds_seen) = (time - tick_seconds, seconds_seen + tick_seconds)
    }
  }
}

// If they move on together from a stop, returns how each of them does. A dropout can make one
// stay of a bird's two rests, so it's enough that the other's move is to a new one.
pub fn Pair.shared_move(self, from: Stop) -> SharedMove? {
  their_way = move_on(@stays[@b], from.theirs)
  if move_on(@stays[@a], from.ours) is some((ours, our_next)) {
    if their_way is some((theirs, their_next)) and @move_together(ours, theirs) {
      return SharedMove { ours, theirs, to: Stop { ours: our_next, theirs: their_next } }
    }

    if @stays[@b][from.theirs].last_move_where(it => @move_together(ours, it)) is some(theirs) {
      return SharedMove { ours, theirs, to: Stop { ..from, ours: our_next } }
    }
  }

  (theirs, their_next) = try their_way
  ours = try @stays[@a][from.ours].last_move_where(it => @move_together(it, theirs))
  SharedMove { ours, theirs, to: Stop { ..from, theirs: their_next } }
}

fn Pair.move_together(self, one: Move, other: Move) -> Bool {
  if not one.takeoff.is_close_to(other.takeoff, @limit()) { return false }
  if not one.landing.is_close_to(other.landing, @limit()) { return false }

  // If both trackers were silent, the birds may have left after both rests ended, and likewise
  // landed before the next began.
  (ours, theirs) = (one.takeoff, other.takeoff)
  left = max(max(ours.earliest, theirs.earliest), min(ours.latest, theirs.latest))
  (here, there) = (one.landing, other.landing)
  landed = min(min(here.latest, there.latest), max(here.earliest, there.earliest))
  not @are_ever_seen_apart(left + @limit(), landed - @limit())
}

// Both go straight between fixes, so they're furthest apart at a fix, or at one of the two times.
fn Pair.are_ever_seen_apart(self, from: Int, to: Int) -> Bool {
  if from > to { return false }
  (one, other) = (@birds[@a].track, @birds[@b].track)
  @are_seen_apart(from)
    or @are_seen_apart(to)
    or is_heard_apart(one, other, from, to)
    or is_heard_apart(other, one, from, to)
}

// Whether a fix of `one` between these times is too far from the other bird. This runs for every
// fix of every pair, so it steps along the other's fixes, where `position` would search them.
fn is_heard_apart(one: Track, other: Track, from: Int, to: Int) -> Bool {
  first = one.fixes.partition_point(fix => fix.time < from)
  last = one.fixes.partition_point(fix => fix.time < to)
  var next = other.fixes.partition_point(fix => fix.time <= from)
  for fix in one.fixes[first..last] {
    while other.fixes[next].time <= fix.time { next += 1 }
    (before, after) = (other.fixes[next - 1], other.fixes[next])
    there = before.at.toward(after.at, F64(fix.time - before.time) / F64(after.time - before.time))
    if fix.at.distance_to(there) > parting_meters and other.sighting(fix.time) is not :unseen {
      return true
    }
  }

  false
}

// If they leave a stop together, returns a time after their takeoff when they're in one flock. If
// nobody could tell, it's when one was lost from sight.
pub fn Pair.takeoff(self, stop: Stop) -> Int? {
  (one, other) = (@stays[@a][stop.ours].takeoff, @stays[@b][stop.theirs].takeoff)
  if not one.is_close_to(other, @limit()) { return none }
  last = max(one.latest, other.latest)
  under_way = up_to_tick(last + @limit())
  for earlier in 0..=under_way - down_to_tick(last) by tick_seconds {
    if @share_a_flock(under_way - earlier) { return under_way - earlier }
  }

  // They may yet become a flock, unless they're apart once each has a fix in the air.
  airborne = max(next_fix(@birds[@a].track, one.latest), next_fix(@birds[@b].track, other.latest))
  first = up_to_tick(min(one.earliest, other.earliest))
  for time in first..=under_way + shortest_bond + tick_seconds by tick_seconds {
    if not @are_seen(time) or @share_a_flock(time) { return time }
    if time >= airborne and @are_seen_apart(time) { break }
  }

  none
}

fn next_fix(track: Track, time: Int) -> Int {
  track.fixes.get(track.fixes.partition_point(fix => fix.time <= time))?.time else time
}

pub fn Pair.share_a_flock(self, time: Int) -> Bool {
  @flocking.at(time).flocks.any(flock => flock.has(@a) and flock.has(@b))
}

fn Pair.are_seen_apart(self, time: Int) -> Bool {
  (one, other) = (@birds[@a].track, @birds[@b].track)
  one.position(time).distance_to(other.position(time)) > parting_meters and @are_seen(time)
}

fn Pair.are_seen(self, time: Int) -> Bool {
  [@a, @b].all(bird => @birds[bird].track.sighting(time) is not :unseen)
}

fn Pair.dropout_at(self, time: Int) -> Span? {
  @birds[@a].track.dropouts.first_where(dropout => dropout.surrounds(time))
    else @birds[@b].track.dropouts.first_where(dropout => dropout.surrounds(time))
}

fn down_to_tick(time: Int) -> Int { time / tick_seconds * tick_seconds }

pub fn up_to_tick(time: Int) -> Int { time.ceil_div(tick_seconds) * tick_seconds }
