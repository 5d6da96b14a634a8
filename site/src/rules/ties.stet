// A flock ends when its birds land, and each tracker shows that at a different time. A tie holds
// two birds that land together, from their approach until one leaves or they're a flock again.
import ./bird { Bird }
import ./bonds { Bond, parting_meters, shortest_bond, tick_seconds }
import ./flocking { Flocking }
import ./runs { Run }
import ./span { Span }
import ./stays { Edge, Stay, find_stays }
import ./track { Track }

const bond_ticks = shortest_bond / tick_seconds

// Two birds that landed together and didn't leave together. `ours` and `theirs` number their stays.
type Parting { a: Size, b: Size, ours: Size, theirs: Size, start: Size }

pub fn find_ties(birds: [Bird], flocking: Flocking) -> List<Bond> {
  stays = birds.map(bird => find_stays(bird.track))
  var ties = List<Bond>(), partings = List<Parting>()

  // Birds that leave together do so with the first of them, or one would still be tied to those
  // that stay while another was off in a new flock.
  var departures = stays.map(own => own.map(stay => stay.takeoff.latest))
  for b in 0..birds.size {
    for a in 0..b {
      pair = Pair { a, b, birds, flocking }
      var tied_until = 0
      for (ours, theirs) in close_landings(stays[a], stays[b], pair.limit()) {
        (one, other) = (stays[a][ours], stays[b][theirs])
        landed = min(one.landing.earliest, other.landing.earliest)
        start = pair.approach(landed, tied_until) else continue
        last = pair.takeoff(one.takeoff, other.takeoff) else {
          partings.push(Parting { a, b, ours, theirs, start })
          continue
        }

        ties.push(Bond { a, b, ticks: Run { start, end: last + 1 } })
        tied_until = last + 1
        if pair.share_a_flock(last) {
          departures[a][ours] = min(departures[a][ours], other.takeoff.latest)
          departures[b][theirs] = min(departures[b][theirs], one.takeoff.latest)
        }
      }
    }
  }

  ties + partings.filter_map(it => {
    end = min(departures[it.a][it.ours], departures[it.b][it.theirs]).ceil_div(tick_seconds)
    if it.start >= end { return none }
    Bond { a: it.a, b: it.b, ticks: Run { start: it.start, end } }
  })
}

// Numbers the stays of two birds that begin close together, if at least one was seen to rest.
fn close_landings(ours: [Stay], theirs: [Stay], limit: Int) -> List<(Size, Size)> {
  var found = List<(Size, Size)>()
  for i, one in ours {
    first = theirs.partition_point(other => other.landing.latest < one.landing.earliest - limit)
    for j in first..theirs.size {
      other = theirs[j]
      if other.landing.earliest > one.landing.latest + limit { break }
      if (one.has_rest() or other.has_rest()) and one.landing.is_close_to(other.landing, limit) {
        found.push((i, j))
      }
    }
  }

  found
}

type Pair { a: Size, b: Size, birds: [Bird], flocking: read Flocking }

// The longer of their dropout limits. A bird's path is drawn straight between its fixes, so for
// this long before a landing or after a takeoff, two that fly side by side can seem far apart.
fn Pair.limit(self) -> Int { max(@birds[@a].track.patience, @birds[@b].track.patience) }

// If they came in one flock, returns a tick from before their approach when they were together.
fn Pair.approach(self, landed: Int, tied_until: Int) -> Size? {
  var tick = max(0, landed - @limit()) / tick_seconds
  for later in tick..=landed / tick_seconds {
    if @share_a_flock(later) { return later }
  }

  // A dropout may have left too little of the flight for a flock, so look at what came before it.
  var seen = 0
  while tick >= tied_until {
    if tick == 0 or seen > bond_ticks or @are_seen_apart(tick) { return none }
    if @dropout_at(tick) is some(dropout) {
      (tick, seen) = (dropout.from / tick_seconds, 0)
      if @share_a_flock(tick) { break }
    } else {
      (tick, seen) = (tick - 1, seen + 1)
    }
  }

  tick
}

// If they leave together, returns a tick after their takeoff when they're in one flock. If nobody
// could tell, it's the tick when one was lost from sight.
fn Pair.takeoff(self, one: Edge, other: Edge) -> Size? {
  if not one.is_close_to(other, @limit()) { return none }
  last = max(one.latest, other.latest)
  under_way = (last + @limit()).ceil_div(tick_seconds)
  for tick in reverse last / tick_seconds..=under_way {
    if @share_a_flock(tick) { return tick }
  }

  // They may yet become a flock, unless they're apart once each has a fix in the air.
  airborne = max(next_fix(@birds[@a].track, one.latest), next_fix(@birds[@b].track, other.latest))
  first = min(one.earliest, other.earliest).ceil_div(tick_seconds)
  for tick in first..=under_way + bond_ticks + 1 {
    if @distance_at(tick) is none or @share_a_flock(tick) { return tick }
    if tick * tick_seconds >= airborne and @are_seen_apart(tick) { break }
  }

  none
}

fn next_fix(track: Track, time: Int) -> Int {
  track.fixes.get(track.fixes.partition_point(fix => fix.time <= time))?.time else time
}

fn Pair.share_a_flock(self, tick: Int) -> Bool {
  @flocking.at(tick * tick_seconds).flocks.any(flock => flock.has(@a) and flock.has(@b))
}

fn Pair.are_seen_apart(self, tick: Int) -> Bool {
  @distance_at(tick) is some(meters) and meters > parting_meters
}

// Returns none if either is unseen.
fn Pair.distance_at(self, tick: Int) -> F64? {
  (one, other, time) = (@birds[@a].track, @birds[@b].track, tick * tick_seconds)
  if one.sighting(time) is :unseen or other.sighting(time) is :unseen { return none }
  one.position(time).distance_to(other.position(time))
}

fn Pair.dropout_at(self, tick: Int) -> Span? {
  time = tick * tick_seconds
  @birds[@a].track.dropouts.first_where(dropout => dropout.surrounds(time))
    else @birds[@b].track.dropouts.first_where(dropout => dropout.surrounds(time))
}
