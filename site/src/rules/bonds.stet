// Which pairs of birds flew together. The sky is looked at once a tick.
import ./bird { Bird }
import ./runs { Run, find_runs }
import ./track { Sighting }

pub const tick_seconds = 15
pub const shortest_bond = 180

// Two birds have to come closer to pair up than to stay paired, so that a pair at the edge of the
// range doesn't flicker.
pub const meeting_meters = 150.0
pub const parting_meters = 300.0

pub data Bond { a: Size, b: Size, ticks: Run }

pub fn find_bonds(birds: [Bird], tick_count: Size) -> List<Bond> {
  claim every bond in result { is_lasting(bond, birds) }

  sky = birds.map(
    bird => List.filled_by(tick_count, tick => bird.track.sighting(tick * tick_seconds))
  )
  var bonds = List<Bond>()
  for b in 0..birds.size {
    for a in 0..b {
      for ticks in spells_together(sky[a], sky[b]) { bonds.push(Bond { a, b, ticks }) }
    }
  }

  bonds
}

// At every tick for three minutes or more, both birds were seen in the air within 300 meters.
pub spec fn is_lasting(bond: Bond, birds: [Bird]) -> Bool {
  bond.a < bond.b < birds.size
    and (bond.ticks.end - 1 - bond.ticks.start) * 15 >= 180
    and every tick in bond.ticks.start..bond.ticks.end {
      are_within(
        birds[bond.a].track.sighting(tick * 15),
        birds[bond.b].track.sighting(tick * 15),
        300.0,
      )
    }
}

fn spells_together(a: [Sighting], b: [Sighting]) -> List<Run> {
  require a.size == b.size
  claim every run in result { run.end <= a.size and (run.end - 1 - run.start) * 15 >= 180 }
  claim every run in result {
    every tick in run.start..run.end { are_within(a[tick], b[tick], 300.0) }
  }

  var together = List<Bool>()
  for tick in 0..a.size {
    invariant together.size == tick
    invariant every past in 0..tick { not together[past] or are_within(a[past], b[past], 300.0) }

    have_met = together.last() == true or are_within(a[tick], b[tick], meeting_meters)
    together.push(have_met and are_within(a[tick], b[tick], parting_meters))
  }

  find_runs(together).filter(run => (run.end - 1 - run.start) * tick_seconds >= shortest_bond)
}

fn are_within(a: Sighting, b: Sighting, meters: F64) -> Bool {
  a is :flying(here) and b is :flying(there) and here.distance_to(there) <= meters
}
