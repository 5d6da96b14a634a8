import ./bonds { Bond }

// The flocks at one moment, each a list of birds. A bird that's on its own is in none of them.
pub type Grouping { pub readonly flocks: List<List<Size>> }
  // A bird belongs to at most one flock at a time.
  claim every later in 0..@flocks.size {
    every earlier in 0..later {
      every bird in @flocks[earlier] { not @flocks[later].has(bird) }
    }
  }
  claim every flock in @flocks { flock.size >= 2 and is_rising(flock) }

// A flock is all the birds that a chain of bonds holds together.
pub fn Grouping.new(bird_count: Size, bonds: [Bond]) -> Grouping {
  require every bond in bonds { bond.a < bond.b < bird_count }
  claim result.is_made_by(bonds)

  labels = label_chains(bird_count, bonds)
  var flocks = List<List<Size>>()
  for label in 0..bird_count {
    invariant every flock in flocks {
      every bird in flock { bird < bird_count and labels[bird] < label }
    }

    invariant every bond in bonds {
      if labels[bond.a] < label {
        any flock in flocks { flock.has(bond.a) and flock.has(bond.b) }
      }
    }

    flock = labeled(labels, label)
    if flock.size >= 2 { flocks.push(flock) }
  }

  Grouping { flocks }
}

// Returns the birds in this one's flock, itself included, or an empty list if it has none.
pub fn Grouping.flock_of(self, bird: Size) -> List<Size> {
  claim every flock in @flocks {
    if flock.has(bird) { result == flock }
  }

  claim result.is_empty() or (@flocks.has(result) and result.has(bird))

  @flocks.first_where(flock => flock.has(bird)) else []
}

// Each flock is held together by these bonds, and each bond's two birds are in one flock.
pub spec fn Grouping.is_made_by(self, bonds: [Bond]) -> Bool {
  (every flock in @flocks { is_held_together(flock, bonds) }) and every bond in bonds {
    any flock in @flocks { flock.has(bond.a) and flock.has(bond.b) }
  }
}

// If the birds are put on two sides so that no bond is cut, the whole flock is on one side.
pub spec fn is_held_together(flock: [Size], bonds: [Bond]) -> Bool {
  every side: List<Int> {
    if cuts_no_bond(side, bonds) {
      every a in flock {
        every b in flock { side.has(a) == side.has(b) }
      }
    }
  }
}

// A bird with no bond could be put on a side by itself.
pub proof fn has_a_bond(flock: [Size], bonds: [Bond], bird: Size) {
  claim if is_held_together(flock, bonds) and flock.has(bird) and flock.any(mate => mate != bird) {
    any bond in bonds { bond.a == bird or bond.b == bird }
  }

  spec side: List<Int> = [Int(bird)]
  prove if every bond in bonds { bond.a != bird and bond.b != bird } { cuts_no_bond(side, bonds) }
}

// So a flock can be known by its first bird.
pub proof fn first_birds_differ(grouping: Grouping, bird: Size, mate: Size) {
  spec own = grouping.flock_of(bird)
  spec other = grouping.flock_of(mate)
  claim if not own.is_empty() { (other.first() == own.first()) == own.has(mate) }
}

spec fn is_rising(birds: [Size]) -> Bool {
  every i in 1..birds.size { birds[i - 1] < birds[i] }
}

spec fn cuts_no_bond(side: [Int], bonds: [Bond]) -> Bool {
  every bond in bonds { side.has(bond.a) == side.has(bond.b) }
}

// Labels each bird with one of the birds in its chain, the same one for all of them.
fn label_chains(bird_count: Size, bonds: [Bond]) -> List<Int> {
  require every bond in bonds { bond.a < bond.b < bird_count }
  claim result.size == bird_count and every label in result { 0 <= label < bird_count }
  claim every bond in bonds { result[bond.a] == result[bond.b] }
  claim stay_on_their_side(result, bonds)

  var labels = List.filled_by(bird_count, bird => Int(bird))
  for bond in bonds { merge_labels(edit labels, bond.a, bond.b) }

  labels
}

// Gives `a`'s label to all the birds that have `b`'s.
pub fn merge_labels(edit labels: List<Int>, a: Size, b: Size) {
  require a < labels.size and b < labels.size
  claim labels == (old labels).map(it => if it == (old labels)[b] { (old labels)[a] } else { it })

  (kept, dropped) = (labels[a], labels[b])
  if kept != dropped {
    labels = labels.map(label => if label == dropped { kept } else { label })
  }
}

spec fn stay_on_their_side(labels: [Int], bonds: [Bond]) -> Bool {
  every side: List<Int> {
    if cuts_no_bond(side, bonds) {
      every bird in 0..labels.size { side.has(bird) == side.has(labels[bird]) }
    }
  }
}

fn labeled(labels: [Int], wanted: Int) -> List<Size> {
  claim every bird in result { bird < labels.size and labels[bird] == wanted }
  claim every bird in 0..labels.size {
    if labels[bird] == wanted { result.has(bird) }
  }

  claim is_rising(result)

  var birds = List<Size>()
  for bird, label in labels {
    if label == wanted { birds.push(bird) }
  }

  birds
}
