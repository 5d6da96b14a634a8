// Which pairs of birds flew together. The sky is looked at once a tick.
import ./bird { Bird }
import ./runs { Run, find_runs }
import ./track { Sighting }

pub const tick_seconds = 15
pub const shortest_bond = 180

// Two birds have to come closer to pair up than to stay paired, so that a pair at the edge of the
// range doesn't flicker.
pub const meeting_meters = 150.0
pub const parting_meters = 300.0

pub data Bond { a: Size, b: Size, ticks: Run }

pub fn find_bonds(birds: [Bird], duration: Size) -> List<Bond> {
  require every bird in birds { bird.track.span().to <= duration }
  claim are_the_bonds(result, birds)

  tick_count = duration / tick_seconds + 1
  sky = birds.map(
    bird => List.filled_by(tick_count, tick => bird.track.sighting(tick * tick_seconds))
  )
  var bonds = List<Bond>()
  for b in 0..birds.size {
    invariant every bond in bonds { is_lasting(bond, birds) }

    for a in 0..b {
      invariant every spell: Bond {
        if (spell.b < b or (spell.b == b and spell.a < a)) and is_lasting(spell, birds) {
          is_found(spell, bonds)
        }
      }

      found = spells_together(sky[a], sky[b]).map(ticks => Bond { a, b, ticks })
      prove every spell: Bond {
        if spell.a == a and spell.b == b and is_lasting(spell, birds) { is_found(spell, found) }
      } by {
        prove birds[a].track.sighting((spell.ticks.end - 1) * 15) is :flying(_)
        prove spell.ticks.end <= tick_count
        prove is_spell(spell.ticks, sky[a], sky[b])
      }

      bonds += found
    }
  }

  bonds
}

// Every bond is a lasting one, and every lasting spell is part of a bond.
pub spec fn are_the_bonds(bonds: [Bond], birds: [Bird]) -> Bool {
  (every bond in bonds { is_lasting(bond, birds) }) and every spell: Bond {
    if is_lasting(spell, birds) { is_found(spell, bonds) }
  }
}

// Both birds were seen in the air within 150 meters, and from then on within 300, at every tick for
// three minutes or more.
pub spec fn is_lasting(bond: Bond, birds: [Bird]) -> Bool {
  if not (bond.a < bond.b < birds.size) { return false }
  (a, b) = (birds[bond.a].track, birds[bond.b].track)
  (bond.ticks.end - 1 - bond.ticks.start) * 15 >= 180
    and fly_within(a.sighting(bond.ticks.start * 15), b.sighting(bond.ticks.start * 15), 150.0)
    and every tick in bond.ticks.start..bond.ticks.end {
      fly_within(a.sighting(tick * 15), b.sighting(tick * 15), 300.0)
    }
}

spec fn is_found(spell: Bond, bonds: [Bond]) -> Bool {
  any bond in bonds {
    bond.a == spell.a
      and bond.b == spell.b
      and bond.ticks.start <= spell.ticks.start
      and spell.ticks.end <= bond.ticks.end
  }
}

spec fn fly_within(a: Sighting, b: Sighting, meters: F64) -> Bool {
  (:flying(here), :flying(there)) = (a, b) else return false
  (east, north) = (there.x - here.x, there.y - here.y)
  (east * east + north * north).sqrt() <= meters
}

spec fn is_spell(ticks: Run, a: [Sighting], b: [Sighting]) -> Bool {
  ticks.end <= a.size == b.size
    and (ticks.end - 1 - ticks.start) * 15 >= 180
    and fly_within(a[ticks.start], b[ticks.start], 150.0)
    and every tick in ticks.start..ticks.end { fly_within(a[tick], b[tick], 300.0) }
}

fn spells_together(a: [Sighting], b: [Sighting]) -> List<Run> {
  require a.size == b.size
  claim every run in result { is_spell(run, a, b) }
  claim every spell: Run {
    if is_spell(spell, a, b) {
      any run in result { run.start <= spell.start and spell.end <= run.end }
    }
  }

  var together = List<Bool>()
  for tick in 0..a.size {
    invariant together.size == tick
    invariant every past in 0..tick {
      had_met = (past > 0 and together[past - 1]) or fly_within(a[past], b[past], 150.0)
      together[past] == (had_met and fly_within(a[past], b[past], 300.0))
    }

    have_met = together.last() == true or are_within(a[tick], b[tick], meeting_meters)
    together.push(have_met and are_within(a[tick], b[tick], parting_meters))
  }

  runs = find_runs(together)
  lasting = runs.filter(run => (run.end - 1 - run.start) * tick_seconds >= shortest_bond)
  prove every spell: Run {
    if is_spell(spell, a, b) {
      any run in lasting { run.start <= spell.start and spell.end <= run.end }
    }
  } by {
    if runs.first_where(run => run.start <= spell.start < run.end) is some(run) {
      prove spell.end <= run.end
    }
  }

  lasting
}

fn are_within(a: Sighting, b: Sighting, meters: F64) -> Bool {
  claim result == fly_within(a, b, meters)

  a is :flying(here) and b is :flying(there) and here.distance_to(there) <= meters
}
