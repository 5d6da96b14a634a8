// The flocks through a whole race.
import ./bird { Bird }
import ./bonds { Bond, find_bonds, is_lasting, tick_seconds }
import ./grouping { Grouping, is_held_together }

// The bonds and flocks from this tick until the next era begins.
pub data Era { tick: Size, bonds: List<Bond>, grouping: Grouping }

pub fn Era.time(self) -> Int { @tick * tick_seconds }

// An era begins at the release, and whenever a bond forms or breaks.
pub fn find_eras(birds: [Bird], duration: Size) -> List<Era> {
  // A brief crossing of paths never makes a flock, or joins two: only lasting bonds hold one
  // together.
  claim every era in result {
    every flock in era.grouping.flocks { is_held_together(flock, era.bonds) }
  }

  claim every era in result {
    every bond in era.bonds {
      is_lasting(bond, birds) and bond.ticks.start <= era.tick < bond.ticks.end
    }
  }

  all_bonds = find_bonds(birds, duration / tick_seconds + 1)
  var eras = List<Era>()
  for tick in turning_points(all_bonds) {
    bonds = all_bonds.filter(bond => bond.ticks.start <= tick < bond.ticks.end)
    grouping = Grouping(birds.size, bonds)
    eras.push(Era { tick, bonds, grouping })
  }

  eras
}

pub fn grouping_at(eras: [Era], time: Int) -> read Grouping {
  require time >= 0

  eras[eras.partition_point(era => era.time() <= time) - 1].grouping
}

fn turning_points(bonds: [Bond]) -> List<Size> {
  var ticks = Set<Size>()
  ticks.add(0)
  for bond in bonds {
    ticks.add(bond.ticks.start)
    ticks.add(bond.ticks.end)
  }

  ticks.keys().sorted()
}
