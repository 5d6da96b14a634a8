// Who was with whom at one moment of the race.
import ./race { Race }
import ./rules/bonds { Bond, is_lasting }
import ./rules/flocking { holding_at }
import ./rules/grouping { first_birds_differ, has_a_bond }

pub table Status | label: Str {
  flock          | "Flock"
  alone          | "Alone"
  landed         | "Landed"
  unseen         | "No signal"
  home           | "Home"
}

pub data Party { status: Status, birds: List<Size> }

// Each flock is a party, and the other birds are listed by their status.
pub fn parties_at(race: Race, time: Int) -> List<Party> {
  require time >= 0

  spec grouping = race.flocking.at(time)
  claim lists_each_once(result, race.birds().size)
  claim every party in result {
    every bird in party.birds { party.status == status_at(race, bird, time) }
  }

  // A flock's party has all of its birds that are flying, and no others.
  claim every party in result {
    every bird in party.birds {
      every mate in 0..race.birds().size {
        if party.status == :flock and status_at(race, mate, time) == :flock {
          party.birds.has(mate) == grouping.flock_of(bird).has(mate)
        }
      }
    }
  } by {
    first_birds_differ(grouping, bird, mate)
  }

  statuses = List.filled_by(race.birds().size, bird => status_at(race, bird, time))
  firsts = List.filled_by(race.birds().size, bird => race.flocking.at(time).flock_of(bird).first())

  gather(statuses, firsts)
}

// For each bird, `firsts` has the first bird in its flock.
fn gather(statuses: [Status], firsts: [Size?]) -> List<Party> {
  require statuses.size == firsts.size
  claim lists_each_once(result, statuses.size)
  claim every party in result {
    every bird in party.birds { party.status == statuses[bird] }
  }

  claim every party in result {
    every bird in party.birds {
      every mate in 0..statuses.size {
        if party.status == :flock and statuses[mate] == :flock {
          party.birds.has(mate) == (firsts[mate] == firsts[bird])
        }
      }
    }
  }

  birds = List.filled_by(statuses.size, bird => Size(bird))
  parties = birds.group_by(
    bird => (statuses[bird], if statuses[bird] == :flock { firsts[bird] } else { none })
  )
  prove every bird in 0..statuses.size { birds[bird] == bird and birds.has(bird) }
  parties.map((key, members) => Party { status: key.0, birds: members })
}

spec fn lists_each_once(parties: [Party], bird_count: Size) -> Bool {
  (every bird in 0..bird_count {
    any party in parties { party.birds.has(bird) }
  })
    and every later in 0..parties.size {
      every bird in parties[later].birds {
        bird < bird_count and every earlier in 0..later { not parties[earlier].birds.has(bird) }
      }
    }
}

// Flocks only change at a tick, so one may still list a bird that has since landed or gone silent.
pub fn status_at(race: Race, bird: Size, time: Int) -> Status {
  require time >= 0 and bird < race.birds().size

  // A bird is never shown as landed while its tracker is silent.
  spec track = race.birds()[bird].track
  claim if result == :landed {
    every dropout in track.dropouts { time <= dropout.from or dropout.to <= time }
  }

  // It's home from when it arrives. Until then it's landed just in a rest, and has no signal just
  // when it's unseen.
  claim (result == :home) == is_home(race, bird, time)
  claim (result == :landed)
    == (not is_home(race, bird, time) and any rest in track.rests { rest.from <= time <= rest.to })
  claim (result == :unseen) == (not is_home(race, bird, time) and track.sighting(time) is :unseen)

  // It's never shown in a flock unless it's in the middle of three minutes with some bird. If it
  // is, and both are still in the air, it always is.
  claim if result == :flock {
    any spell: Bond { is_under_way(race, spell, bird, time) }
  }

  claim every spell: Bond {
    if is_under_way(race, spell, bird, time)
        and is_flying(race, spell.a, time)
        and is_flying(race, spell.b, time) {
      result == :flock
    }
  }

  own = status_by_itself(race, bird, time)
  if own != :alone { return own }
  flock = race.flocking.at(time).flock_of(bird)
  has_company = flock.any(mate => mate != bird and status_by_itself(race, mate, time) == :alone)
  proof has_a_bond(flock, holding_at(race.flocking.bonds, time / 15), bird)
  prove every spell: Bond {
    if is_under_way(race, spell, bird, time) { flock.has(spell.a) and flock.has(spell.b) }
  } by {
    shares_a_flock(race, spell, bird, time)
  }

  if has_company { :flock } else { :alone }
}

fn status_by_itself(race: Race, bird: Size, time: Int) -> Status {
  claim (result == :alone) == is_flying(race, bird, time)

  if race.arrival(bird) is some(arrival) and arrival <= time { return :home }
  match race.birds()[bird].track.sighting(time) {
    :unseen => :unseen
    :landed(_) => :landed
    :flying(_) => :alone
  }
}

spec fn is_under_way(race: Race, spell: Bond, bird: Int, time: Int) -> Bool {
  (spell.a == bird or spell.b == bird)
    and spell.ticks.start <= time / 15 < spell.ticks.end
    and is_lasting(spell, race.birds())
}

spec fn is_flying(race: Race, bird: Size, time: Int) -> Bool {
  bird < race.birds().size
    and race.birds()[bird].track.sighting(time) is :flying(_)
    and not is_home(race, bird, time)
}

spec fn is_home(race: Race, bird: Size, time: Int) -> Bool {
  bird < race.birds().size
    and race.finish < race.birds()[bird].passes.size
    and race.birds()[bird].passes[race.finish] <= time
}

proof fn shares_a_flock(race: Race, spell: Bond, bird: Size, time: Int) {
  require time >= 0 and is_under_way(race, spell, bird, time)

  spec flock = race.flocking.at(time).flock_of(bird)
  claim flock.has(spell.a) and flock.has(spell.b)

  spec holding = holding_at(race.flocking.bonds, time / 15)
  prove any bond in holding { bond.a == spell.a and bond.b == spell.b }
}
