// Splits and reunions, found by comparing each era's flocks with the last one's.
import ./bird { Bird }
import ./bonds { tick_seconds }
import ./flocking { Era }
import ./grouping { Grouping }

// Birds that haven't shared a flock before `join`, and those that have are in a `reunion`.
pub type Change = split | reunion | join

// `parties` are the groups that a flock broke into, or was made from, with the largest first.
pub data Meeting { time: Int, change: Change, parties: List<List<Size>> } where parties.size >= 2

pub fn find_meetings(birds: [Bird], eras: [Era]) -> List<Meeting> {
  var meetings = List<Meeting>()
  var past_flocks = Set<List<Size>>()
  for i in 1..eras.size {
    (before, after, time) = (eras[i - 1].grouping, eras[i].grouping, eras[i].time())
    for flock in before.flocks {
      past_flocks.add(flock)
      parties = divide(flock, birds, after, time)
      if parties.size >= 2 { meetings.push(Meeting { time, change: :split, parties }) }
    }

    for flock in after.flocks {
      parties = divide(flock, birds, before, time - tick_seconds)
      if parties.size < 2 { continue }
      change = if have_met(parties, past_flocks) { Change.reunion } else { Change.join }
      meetings.push(Meeting { time, change, parties })
    }
  }

  meetings
}

type Company = in_flock(first_bird: Size) | alone(bird: Size) | on_ground

// Sorts a flock's birds by the company that they kept at another time. Those that were unseen are
// left out, so neither a dropout nor getting home is taken for a split.
fn divide(flock: [Size], birds: [Bird], grouping: Grouping, time: Int) -> List<List<Size>> {
  var parties = Map<Company, List<Size>>()
  for bird in flock {
    company: Company = match birds[bird].track.sighting(time) {
      :unseen => continue
      :landed(_) => :on_ground
      :flying(_) => if grouping.flock_of(bird).first() is some(first) {
        :in_flock(first)
      } else {
        :alone(bird)
      }
    }

    parties.get_or_insert(company, []).push(bird)
  }

  parties.values().sorted_by(party => -party.size)
}

fn have_met(parties: [List<Size>], past_flocks: Set<List<Size>>) -> Bool {
  past_flocks.any(flock => parties.count(party => party.any(bird => flock.has(bird))) >= 2)
}
