// A flock ends when its birds land, and each tracker shows that at a different time. A tie holds
// two birds that land together, from their approach until one leaves or they're a flock again. If
// they move on together, it holds through their next stop too.
import ./bird { Bird }
import ./bonds { tick_seconds }
import ./flocking { Flocking }
import ./pair { Pair, SharedMove, Stop, up_to_tick }
import ./stays { find_stays }

// It holds `from` one time until just before the other. Both are in seconds, and fall on a tick.
pub data Tie { a: Size, b: Size, from: Int, until: Int } where from < until

// A pair's time together, from a stop where they landed together to the last that they moved on to.
type Tour { last_stop: Stop, departures: List<Departure>, ending: Ending }

// Birds that leave together do so with the first of them, or one would still be tied to those that
// stay while another was off in a new flock. So a bird had left its stay `by` when its mate did.
type Departure { bird: Size, stay: Size, by: Int }

type Ending = together(Tie) | apart(Parting)

// A tie that ends when the first of its birds leaves the `stop`, which any other pair may show to
// have been sooner. If they moved on together to there, they can't part before they `arrived`.
type Parting { a: Size, b: Size, from: Int, stop: Stop, arrived: Int? }

// `left` has the time when each bird left each of its stays.
type Findings { left: List<List<Int>>, ties: List<Tie> = [], partings: List<Parting> = [] }

pub fn find_ties(birds: [Bird], flocking: Flocking) -> List<Tie> {
  stays = birds.map(bird => find_stays(bird.track))
  var findings = Findings { left: stays.map(own => own.map(stay => stay.takeoff.latest)) }
  for b in 0..birds.size {
    for a in 0..b {
      for tour in find_tours(Pair { a, b, birds, stays, flocking }) { findings.add(tour) }
    }
  }

  findings.ties + findings.partings.filter_map(parting => parting.tie(findings.left))
}

fn Findings.add(edit self, tour: Tour) {
  for it in tour.departures {
    @left[it.bird][it.stay] = min(@left[it.bird][it.stay], it.by)
  }

  match tour.ending {
    :together(tie) => @ties.push(tie)
    :apart(parting) => @partings.push(parting)
  }
}

fn Parting.tie(self, left: [List<Int>]) -> Tie? {
  first_left = min(left[@a][@stop.ours], left[@b][@stop.theirs])
  until = up_to_tick(max(first_left, @arrived else first_left))
  if @from < until { Tie { a: @a, b: @b, from: @from, until } } else { none }
}

fn find_tours(pair: Pair) -> List<Tour> {
  var tours = List<Tour>(), tied_until: Int? = none
  for stop in pair.close_landings() {
    if tours.last() is some(earlier) and earlier.has_reached(stop) { continue }
    from = pair.approach(stop, tied_until) else continue
    tour = Tour(pair, stop, from)
    if tour.ending is :together(tie) { tied_until = tie.until }
    tours.push(tour)
  }

  tours
}

fn Tour.has_reached(self, stop: Stop) -> Bool {
  stop.ours <= @last_stop.ours and stop.theirs <= @last_stop.theirs
}

// `from` is when its tie begins.
fn Tour.new(pair: Pair, first_stop: Stop, from: Int) -> Tour {
  var stop = first_stop, departures = List<Departure>(), arrived: Int? = none
  while pair.shared_move(stop) is some(move) {
    departures += departures_in(move, pair, stop)
    arrived = min(move.ours.landing.latest, move.theirs.landing.latest)
    stop = move.to
  }

  (a, b) = (pair.a, pair.b)
  under_way = pair.takeoff(stop) else return Tour {
    last_stop: stop,
    departures,
    ending: :apart(Parting { a, b, from, stop, arrived }),
  }

  if pair.share_a_flock(under_way) { departures += departures_in_a_flock(pair, stop) }
  tie = Tie { a, b, from, until: under_way + tick_seconds }
  Tour { last_stop: stop, departures, ending: :together(tie) }
}

// A bird whose move is between two rests of one stay doesn't leave that.
fn departures_in(move: SharedMove, pair: Pair, stop: Stop) -> List<Departure> {
  var departures = List<Departure>()
  if move.to.ours != stop.ours {
    departures.push(Departure { bird: pair.a, stay: stop.ours, by: move.theirs.takeoff.latest })
  }

  if move.to.theirs != stop.theirs {
    departures.push(Departure { bird: pair.b, stay: stop.theirs, by: move.ours.takeoff.latest })
  }

  departures
}

fn departures_in_a_flock(pair: Pair, stop: Stop) -> List<Departure> {
  (ours, theirs) = (pair.stays[pair.a][stop.ours].takeoff, pair.stays[pair.b][stop.theirs].takeoff)
  [
    Departure { bird: pair.a, stay: stop.ours, by: theirs.latest },
    Departure { bird: pair.b, stay: stop.theirs, by: ours.latest },
  ]
}
