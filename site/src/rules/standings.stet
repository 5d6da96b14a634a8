// Who leads at each mark, how far behind the others are, and why.
import ./bird { Bird }
import ./ledger { Ledger }
import ./runs { find_runs }
import ./span { Span, count_covered }

// Birds in one flock differ by a few seconds, which means nothing.
pub const negligible_seconds = 15

// A record that ends no longer than this before the next bird comes by needs no warning.
const unwatched_seconds = 60

// The part of the course between two marks.
pub data Stretch { from: Size, to: Size } where from <= to

// The first bird to reach a mark, and when it did. A pacemaker was in front on the way to each
// mark, and `spent` adds up what all the pacemakers so far did with their time in front. `silent`
// is the part of that time that their trackers missed.
pub data Lead { bird: Size, time: Int, spent: Ledger = Ledger {}, silent: Int = 0 }

pub type Standings { pub readonly birds: List<Bird>, pub readonly leads: List<Lead> }
  claim every mark in 0..@leads.size {
    is_first(@birds, mark, @leads[mark].bird, @leads[mark].time)
  }
  claim every bird in @birds { bird.passes.size <= @leads.size }
  claim every lead in @leads { lead.spent.total() == lead.time }
  claim every mark in 1..@leads.size {
    follows_pacemaker(@birds, @leads[mark - 1], @leads[mark], mark)
  }

pub fn Standings.new(take birds: List<Bird>) -> Standings {
  claim identical(result.birds, old birds)

  var leads = List<Lead>()
  loop {
    (bird, time) = first_to(birds, leads.size) else break
    previous = leads.last() else Lead { bird, time: 0 }

    // A leader that lands stays in front until it's passed, unless another was level with it.
    was_level =
      leads.is_empty() or birds[bird].passes[leads.size - 1] - previous.time <= negligible_seconds
    pacemaker = if was_level { bird } else { previous.bird }
    track = birds[pacemaker].track
    in_front = Span { from: previous.time, to: time }
    silent = previous.silent + track.silent_seconds(in_front)
    leads.push(Lead { bird, time, spent: previous.spent.plus(track.spent(in_front)), silent })
  }

  Standings { birds, leads }
}

// Returns how many seconds after the leader a bird reached a mark.
pub fn Standings.gap(self, bird: Size, mark: Size) -> Int {
  require bird < @birds.size and mark < @birds[bird].passes.size
  claim result >= 0
  claim if mark == 0 { result == 0 }
  claim any first in 0..@birds.size {
    is_first(@birds, mark, first, @birds[bird].passes[mark] - result)
  }

  @birds[bird].passes[mark] - @leads[mark].time
}

// Returns the time that a bird lost to the leader over a stretch. A part is negative if the leader
// spent longer on it.
pub fn Standings.loss(self, bird: Size, stretch: Stretch) -> Ledger {
  require bird < @birds.size and stretch.to < @birds[bird].passes.size

  // The three kinds of lost time add up to the measured gap.
  claim result.resting + result.wandering + result.flying
    == @gap(bird, stretch.to) - @gap(bird, stretch.from)

  // Resting and wandering are its own on that stretch, less the pacemakers'.
  spec track = @birds[bird].track
  spec entered = @birds[bird].passes[stretch.from]
  spec left = @birds[bird].passes[stretch.to]
  claim result.resting == track.rested(entered, left) - @pacemakers_rested(stretch.from, stretch.to)
  claim result.wandering
    == track.wandered(entered, left) - @pacemakers_wandered(stretch.from, stretch.to)

  // A bird is never charged with resting or wandering for time that its tracker missed, whatever
  // the leader did. And one that leads all the way loses nothing of any kind.
  claim result.resting <= track.rested(entered, left)
  claim result.resting + result.wandering
    <= left - entered - count_covered(track.dropouts, entered, left)
  claim if every mark in stretch.from..=stretch.to { @leads[mark].bird == bird } {
    result == Ledger {}
  }

  proof leads_add_up(self, stretch.from, stretch.to)
  proof own_lead_adds_up(self, bird, stretch.from, stretch.to)
  own = @birds[bird].track.spent(@time_on(bird, stretch))
  own.minus(@leads[stretch.to].spent.minus(@leads[stretch.from].spent))
}

pub fn Standings.time_on(self, bird: Size, stretch: Stretch) -> Span {
  Span { from: @birds[bird].passes[stretch.from], to: @birds[bird].passes[stretch.to] }
}

// Returns the part of a stretch that a bird's record covers, or none if it ends before that.
pub fn Standings.covered(self, bird: Size, stretch: Stretch) -> Stretch? {
  spec end = @birds[bird].passes.size - 1
  claim (result is none) == (stretch.from >= end and stretch.to > end)
  claim if result is some(part) {
    part.from == stretch.from and part.to == min(stretch.to, end)
  }

  last = @birds[bird].last_mark()
  if stretch.to <= last { return stretch }
  if stretch.from < last { Stretch { from: stretch.from, to: last } } else { none }
}

// Whether a bird's record ends so far ahead of the next to go on that the gaps shrink there.
pub fn Standings.ends_ahead(self, bird: Size) -> Bool {
  require bird < @birds.size

  // Some bird got further, and the first to do so only came by over a minute after the record
  // ended.
  spec end = @birds[bird].passes.size - 1
  claim result
    == (end + 1 < @leads.size
      and @birds[@leads[end + 1].bird].passes[end] > @birds[bird].track.span().to + 60)

  mark = @birds[bird].last_mark()
  next = @leads.get(mark + 1) else return false
  @birds[next.bird].passes[mark] - @birds[bird].track.span().to > unwatched_seconds
}

// Returns a bird's slower flying from the mark before each of its dropouts to the mark after. A
// loss is less by what it won back where only the leader was silent.
pub fn Standings.lost_in_silence(self, bird: Size, stretch: Stretch) -> Int {
  require bird < @birds.size and stretch.to < @birds[bird].passes.size

  // A bird that leads all the way loses nothing to silence.
  claim if every mark in stretch.from..=stretch.to { @leads[mark].bird == bird } { result == 0 }

  flown = @birds[bird]
  var is_silent = List.filled(stretch.to - stretch.from, false)
  for dropout in flown.track.dropouts {
    (before, after) = (flown.mark_at(dropout.from), flown.mark_at(dropout.to - 1) + 1)
    for mark in max(before, stretch.from)..min(after, stretch.to) {
      is_silent[mark - stretch.from] = true
    }
  }

  lost = @slower_flying(bird, stretch, is_silent)
  if lost <= 0 { return lost }
  only_leader_is = List.filled_by(is_silent.size, i => {
    not is_silent[i] and @leads[stretch.from + i + 1].silent > @leads[stretch.from + i].silent
  })

  won_back = max(0, -@slower_flying(bird, stretch, only_leader_is))
  max(0, lost - won_back)
}

// `counts` has a flag for each 100 m of the stretch.
fn Standings.slower_flying(self, bird: Size, stretch: Stretch, counts: [Bool]) -> Int {
  find_runs(counts).sum(run => {
    @loss(bird, Stretch { from: stretch.from + run.start, to: stretch.from + run.end }).flying
  })
}

pub fn Standings.leader_silent_seconds(self, stretch: Stretch) -> Int {
  @leads[stretch.to].silent - @leads[stretch.from].silent
}

// A tie goes to the bird that's listed first.
fn first_to(birds: [Bird], mark: Size) -> (Size, Int)? {
  claim if result is some((bird, time)) { is_first(birds, mark, bird, time) }
  claim if result is none {
    every bird in birds { bird.passes.size <= mark }
  }

  var first: (Size, Int)? = none
  for index, bird in birds {
    time = bird.passes.get(mark) else continue
    if first is some((_, best)) and best <= time { continue }
    first = (index, time)
  }

  first
}

spec fn is_first(birds: [Bird], mark: Int, bird: Int, time: Int) -> Bool {
  0 <= bird < birds.size
    and 0 <= mark < birds[bird].passes.size
    and birds[bird].passes[mark] == time
    and every other in birds { mark >= other.passes.size or time <= other.passes[mark] }
}

// The bird that's first to a mark set the pace there if it was within 15 seconds of the lead at the
// mark before. If not, the bird that led then did.
spec fn pacemaker_to(birds: [Bird], previous: Lead, lead: Lead, mark: Int) -> Int {
  require lead.bird < birds.size and 1 <= mark < birds[lead.bird].passes.size

  if birds[lead.bird].passes[mark - 1] - previous.time <= 15 { lead.bird } else { previous.bird }
}

spec fn follows_pacemaker(birds: [Bird], previous: Lead, lead: Lead, mark: Int) -> Bool {
  if not (previous.bird < birds.size
      and lead.bird < birds.size
      and 1 <= mark < birds[lead.bird].passes.size) {
    return false
  }

  track = birds[pacemaker_to(birds, previous, lead, mark)].track
  previous.time <= lead.time
    and lead.spent.resting - previous.spent.resting == track.rested(previous.time, lead.time)
    and lead.spent.wandering - previous.spent.wandering == track.wandered(previous.time, lead.time)
    and lead.spent.wandering >= previous.spent.wandering
}

// What the pacemaker did on the way from a mark to the next.
spec fn Standings.pace_rested(self, mark: Int) -> Int {
  if not (0 <= mark < @leads.size - 1) { return 0 }
  (previous, lead) = (@leads[mark], @leads[mark + 1])
  @birds[pacemaker_to(@birds, previous, lead, mark + 1)].track.rested(previous.time, lead.time)
}

spec fn Standings.pace_wandered(self, mark: Int) -> Int {
  if not (0 <= mark < @leads.size - 1) { return 0 }
  (previous, lead) = (@leads[mark], @leads[mark + 1])
  @birds[pacemaker_to(@birds, previous, lead, mark + 1)].track.wandered(previous.time, lead.time)
}

spec fn Standings.pacemakers_rested(self, from: Int, to: Int) -> Int {
  range_list(from, to).sum(mark => @pace_rested(mark))
}

spec fn Standings.pacemakers_wandered(self, from: Int, to: Int) -> Int {
  range_list(from, to).sum(mark => @pace_wandered(mark))
}

proof fn leads_add_up(standings: Standings, from: Int, to: Int) {
  require 0 <= from <= to < standings.leads.size
  decreases to - from

  spec before = standings.leads[from].spent
  spec after = standings.leads[to].spent
  claim after.resting - before.resting == standings.pacemakers_rested(from, to) >= 0
  claim after.wandering - before.wandering == standings.pacemakers_wandered(from, to) >= 0

  if from < to {
    leads_add_up(standings, from, to - 1)
    prove range_list(from, to) == range_list(from, to - 1) + [to - 1]
  }
}

proof fn own_lead_adds_up(standings: Standings, bird: Int, from: Int, to: Int) {
  require 0 <= from <= to < standings.leads.size and 0 <= bird < standings.birds.size
  decreases to - from

  spec track = standings.birds[bird].track
  spec first = standings.leads[from]
  spec last = standings.leads[to]
  claim first.time <= last.time
  claim if every mark in from..=to { standings.leads[mark].bird == bird } {
    last.spent.resting - first.spent.resting == track.rested(first.time, last.time)
      and last.spent.wandering - first.spent.wandering == track.wandered(first.time, last.time)
  }

  if from < to {
    own_lead_adds_up(standings, bird, from, to - 1)
    spec middle = standings.leads[to - 1].time
    prove range_list(first.time, last.time)
      == range_list(first.time, middle) + range_list(middle, last.time)
  }
}
