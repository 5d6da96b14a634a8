// Seconds, by what they went on. `flying` is the time that carried the bird toward home, so when
// two birds cover the same ground, the one with more of it flew slower.
pub data Ledger { resting: Int = 0, wandering: Int = 0, flying: Int = 0 }

pub table Cause | label: Str {
  resting       | "Resting"
  wandering     | "Wandering"
  slower        | "Slower flying"
}

pub fn Ledger.total(self) -> Int { @resting + @wandering + @flying }

pub fn Ledger.due_to(self, cause: Cause) -> Int {
  match cause {
    :resting => @resting
    :wandering => @wandering
    :slower => @flying
  }
}

pub fn Ledger.plus(self, other: Ledger) -> Ledger {
  Ledger {
    resting: @resting + other.resting,
    wandering: @wandering + other.wandering,
    flying: @flying + other.flying,
  }
}

pub fn Ledger.minus(self, other: Ledger) -> Ledger {
  Ledger {
    resting: @resting - other.resting,
    wandering: @wandering - other.wandering,
    flying: @flying - other.flying,
  }
}
