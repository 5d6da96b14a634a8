// A flock ends when its birds land, and each tracker shows that at a different time. A tie holds
// two birds that land together, from their approach until one leaves or they're a flock again. If
// they move on together, it holds through their next stop too.
import ./bird { Bird }
import ./bonds { tick_seconds }
import ./flocking { Flocking }
import ./pair { Pair, Stop, up_to_tick }
import ./stays { find_stays }

// It holds `from` one time until just before the other. Both are in seconds, and fall on a tick.
pub data Tie { a: Size, b: Size, from: Int, until: Int } where from < until

// Two birds that landed together and didn't leave together. `ours` and `theirs` number their stays.
// If they moved on together to those, they can't part before the time when they `arrived`.
type Parting { a: Size, b: Size, ours: Size, theirs: Size, start: Int, arrived: Int }

pub fn find_ties(birds: [Bird], flocking: Flocking) -> List<Tie> {
  stays = birds.map(bird => find_stays(bird.track))
  var ties = List<Tie>(), partings = List<Parting>()

  // Birds that leave together do so with the first of them, or one would still be tied to those
  // that stay while another was off in a new flock.
  var departures = stays.map(own => own.map(stay => stay.takeoff.latest))
  for b in 0..birds.size {
    for a in 0..b {
      pair = Pair { a, b, birds, stays, flocking }
      var tied_until = 0, reached = (-1, -1)
      for stop in pair.close_landings() {
        (i, j) = (stop.ours, stop.theirs)

        // The pair may have been followed through these stays already, from an earlier one.
        if i <= reached.0 and j <= reached.1 { continue }
        start = pair.approach(stop, tied_until) else continue

        var ours = i, theirs = j, arrived = 0
        while pair.shared_move(Stop { ours, theirs }) is some(move) {
          if move.to.ours > ours {
            departures[a][ours] = min(departures[a][ours], move.theirs.takeoff.latest)
          }

          if move.to.theirs > theirs {
            departures[b][theirs] = min(departures[b][theirs], move.ours.takeoff.latest)
          }

          (ours, theirs) = (move.to.ours, move.to.theirs)
          arrived = min(move.ours.landing.latest, move.theirs.landing.latest)
        }

        reached = (ours, theirs)
        (one, other) = (stays[a][ours], stays[b][theirs])
        last = pair.takeoff(Stop { ours, theirs }) else {
          partings.push(Parting { a, b, ours, theirs, start, arrived })
          continue
        }

        tied_until = last + tick_seconds
        ties.push(Tie { a, b, from: start, until: tied_until })
        if pair.share_a_flock(last) {
          departures[a][ours] = min(departures[a][ours], other.takeoff.latest)
          departures[b][theirs] = min(departures[b][theirs], one.takeoff.latest)
        }
      }
    }
  }

  ties + partings.filter_map(it => {
    left = min(departures[it.a][it.ours], departures[it.b][it.theirs])
    end = up_to_tick(max(left, it.arrived))
    if it.start >= end { return none }
    Tie { a: it.a, b: it.b, from: it.start, until: end }
  })
}
