// Splits and reunions, found by comparing the company that the birds keep from one tick to the
// next. That's their flocks in the air, and their ties through a stop.
import ./bird { Bird }
import ./bonds { tick_seconds }
import ./flocking { Flocking }
import ./grouping { merge_labels }
import ./ties { Tie, find_ties }

// Birds that haven't shared a flock before `join`, and those that have are in a `reunion`.
pub type Change = split | reunion | join

// `parties` are the groups that a company broke into, or was made from, with the largest first.
pub data Meeting { time: Int, change: Change, parties: List<List<Size>> } where parties.size >= 2

pub fn find_meetings(birds: [Bird], flocking: Flocking) -> List<Meeting> {
  // A tie only begins between birds that are together already.
  ties = find_ties(birds, flocking).sorted_by(tie => tie.from)
  times = Set.of(flocking.eras[1..].map(era => era.time()) + ties.map(tie => tie.until))
  var meetings = List<Meeting>(), past_flocks = Set<List<Size>>()
  var current = List<Tie>(), begun = 0
  for time in times.keys().sorted() {
    due = ties.partition_point(tie => tie.from <= time)
    current.extend(ties[begun..due])
    current.retain(tie => tie.until >= time)
    begun = due

    // Birds that are unseen are left out, so neither a dropout nor getting home is taken for a
    // split.
    is_seen = birds.map(bird => {
      [time - tick_seconds, time].all(it => bird.track.sighting(it) is not :unseen)
    })

    before = companies_at(time - tick_seconds, flocking, current, is_seen)
    after = companies_at(time, flocking, current, is_seen)
    for flock in flocking.at(time - tick_seconds).flocks { past_flocks.add(flock) }
    for parties in divide(before, after, is_seen) {
      meetings.push(Meeting { time, change: :split, parties })
    }

    for parties in divide(after, before, is_seen) {
      change = if have_met(parties, past_flocks) { Change.reunion } else { Change.join }
      meetings.push(Meeting { time, change, parties })
    }
  }

  meetings
}

// Labels each bird with one of its company, the same one for all of them.
fn companies_at(time: Int, flocking: Flocking, ties: [Tie], is_seen: [Bool]) -> List<Int> {
  grouping = flocking.at(time)
  var labels = List.filled_by(is_seen.size, bird => Int(grouping.flock_of(bird).first() else bird))
  for tie in ties {
    holds = tie.from <= time < tie.until and is_seen[tie.a] and is_seen[tie.b]
    if holds { merge_labels(edit labels, tie.a, tie.b) }
  }

  labels
}

// Returns the parties of each company whose birds kept different company at the `other` tick.
fn divide(companies: [Int], other: [Int], is_seen: [Bool]) -> List<List<List<Size>>> {
  seen = List.filled_by(is_seen.size, bird => Size(bird)).filter(bird => is_seen[bird])
  seen
    .group_by(bird => companies[bird])
    .map((_, company) => company.group_by(bird => other[bird]).values().sorted_by(it => -it.size))
    .filter(parties => parties.size >= 2)
}

fn have_met(parties: [List<Size>], past_flocks: Set<List<Size>>) -> Bool {
  past_flocks.any(flock => parties.count(party => party.any(bird => flock.has(bird))) >= 2)
}
