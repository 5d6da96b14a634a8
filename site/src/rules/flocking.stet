// The flocks through a whole race.
import ./bird { Bird }
import ./bonds { Bond, are_the_bonds, find_bonds, tick_seconds }
import ./grouping { Grouping }

// The flocks from this tick until the next era begins.
pub data Era { tick: Size, grouping: Grouping }

pub fn Era.time(self) -> Int { @tick * tick_seconds }

pub type Flocking { pub readonly bonds: List<Bond>, pub readonly eras: List<Era> }
  claim are_turning_points(@eras.map(era => era.tick), @bonds)
  claim every era in @eras { era.grouping.is_made_by(holding_at(@bonds, era.tick)) }

pub fn Flocking.new(birds: [Bird], duration: Size) -> Flocking {
  require every bird in birds { bird.track.span().to <= duration }

  // A brief crossing of paths never makes a flock, or joins two: only lasting bonds hold one
  // together.
  claim are_the_bonds(result.bonds, birds)

  bonds = find_bonds(birds, duration)
  ticks = turning_points(bonds)
  eras = ticks.map(tick => {
    holding = bonds.filter(bond => bond.ticks.start <= tick < bond.ticks.end)
    Era { tick, grouping: Grouping(birds.size, holding) }
  })

  Flocking { bonds, eras }
}

// These are the flocks of the last tick at or before that time.
pub fn Flocking.at(self, time: Int) -> read Grouping {
  require time >= 0
  claim result.is_made_by(holding_at(@bonds, time / 15))

  latest = @eras.partition_point(era => era.time() <= time) - 1
  spec ticks = @eras.map(era => era.tick)
  proof nothing_changes(ticks, @bonds, latest, time / 15)
  @eras[latest].grouping
}

pub spec fn holding_at(bonds: [Bond], tick: Int) -> [Bond] {
  bonds.filter(bond => bond.ticks.start <= tick < bond.ticks.end)
}

// An era begins at the release, and whenever a bond forms or breaks.
spec fn are_turning_points(ticks: [Size], bonds: [Bond]) -> Bool {
  ticks.first() == 0
    and (every later in 0..ticks.size {
      every earlier in 0..later { ticks[earlier] <= ticks[later] }
    })
    and every bond in bonds { ticks.has(bond.ticks.start) and ticks.has(bond.ticks.end) }
}

fn turning_points(bonds: [Bond]) -> List<Size> {
  claim are_turning_points(result, bonds)

  var ticks = Set<Size>()
  ticks.add(0)
  for bond in bonds {
    ticks.add(bond.ticks.start)
    ticks.add(bond.ticks.end)
  }

  ticks.keys().sorted()
}

proof fn nothing_changes(ticks: [Size], bonds: [Bond], era: Int, tick: Int) {
  require are_turning_points(ticks, bonds) and 0 <= era < ticks.size
  require ticks[era] <= tick and (era + 1 == ticks.size or tick < ticks[era + 1])
  claim holding_at(bonds, tick) == holding_at(bonds, ticks[era])
}
