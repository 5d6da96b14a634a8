// Who was with whom at one moment of the race.
import ./race { Race }

pub table Status | label: Str {
  flock          | "Flock"
  alone          | "Alone"
  landed         | "Landed"
  unseen         | "No signal"
  home           | "Home"
}

pub data Party { status: Status, birds: List<Size> }

// Each flock is a party, and the other birds are listed by their status.
pub fn parties_at(race: Race, time: Int) -> List<Party> {
  grouping = race.flocking.at(time)
  birds = List.filled_by(race.birds().size, bird => Size(bird))
  parties = birds.group_by(bird => {
    status = status_at(race, bird, time)
    (status, if status == :flock { grouping.flock_of(bird).first() } else { none })
  })

  parties.map((key, members) => Party { status: key.0, birds: members })
}

// Flocks only change at a tick, so one may still list a bird that has since landed or gone silent.
pub fn status_at(race: Race, bird: Size, time: Int) -> Status {
  own = status_by_itself(race, bird, time)
  if own != :alone { return own }
  flock = race.flocking.at(time).flock_of(bird)
  has_company = flock.any(mate => mate != bird and status_by_itself(race, mate, time) == :alone)
  if has_company { :flock } else { :alone }
}

fn status_by_itself(race: Race, bird: Size, time: Int) -> Status {
  if race.arrival(bird) is some(arrival) and arrival <= time { return :home }
  match race.birds()[bird].track.sighting(time) {
    :unseen => :unseen
    :landed(_) => :landed
    :flying(_) => :alone
  }
}
