// Who leads at each mark, how far behind the others are, and why.
import ./bird { Bird }
import ./ledger { Ledger }
import ./span { Span }

// Birds in one flock differ by a few seconds, which means nothing.
pub const negligible_seconds = 15

// The part of the course between two marks.
pub data Stretch { from: Size, to: Size } where from <= to

// The first bird to reach a mark, and when it did. A pacemaker was in front on the way to each
// mark, and `spent` adds up what all the pacemakers so far did with their time in front. `silent`
// is the part of that time that their trackers missed.
pub data Lead { bird: Size, time: Int, spent: Ledger = Ledger {}, silent: Int = 0 }

pub type Standings { pub readonly birds: List<Bird>, pub readonly leads: List<Lead> }
  claim every mark in 0..@leads.size {
    is_first(@birds, mark, @leads[mark].bird, @leads[mark].time)
  }
  claim every bird in @birds { bird.passes.size <= @leads.size }
  claim every lead in @leads { lead.spent.total() == lead.time }

pub fn Standings.new(take birds: List<Bird>) -> Standings {
  var leads = List<Lead>()
  loop {
    (bird, time) = first_to(birds, leads.size) else break
    previous = leads.last() else Lead { bird, time: 0 }

    // A leader that lands stays in front until it's passed, unless another was level with it.
    was_level =
      leads.is_empty() or birds[bird].passes[leads.size - 1] - previous.time <= negligible_seconds
    pacemaker = if was_level { bird } else { previous.bird }
    track = birds[pacemaker].track
    in_front = Span { from: previous.time, to: time }
    silent = previous.silent + track.silent_seconds(in_front)
    leads.push(Lead { bird, time, spent: previous.spent.plus(track.spent(in_front)), silent })
  }

  Standings { birds, leads }
}

// Returns how many seconds after the leader a bird reached a mark.
pub fn Standings.gap(self, bird: Size, mark: Size) -> Int {
  require bird < @birds.size and mark < @birds[bird].passes.size
  claim result >= 0
  claim if mark == 0 { result == 0 }

  @birds[bird].passes[mark] - @leads[mark].time
}

// Returns the time that a bird lost to the leader over a stretch. A part is negative if the leader
// spent longer on it.
pub fn Standings.loss(self, bird: Size, stretch: Stretch) -> Ledger {
  require bird < @birds.size and stretch.to < @birds[bird].passes.size

  // The three kinds of lost time add up to the measured gap.
  claim result.resting + result.wandering + result.flying
    == @gap(bird, stretch.to) - @gap(bird, stretch.from)

  own = @birds[bird].track.spent(@time_on(bird, stretch))
  own.minus(@leads[stretch.to].spent.minus(@leads[stretch.from].spent))
}

pub fn Standings.time_on(self, bird: Size, stretch: Stretch) -> Span {
  Span { from: @birds[bird].passes[stretch.from], to: @birds[bird].passes[stretch.to] }
}

// Returns the part of a stretch that a bird's record covers, or none if it ends before that.
pub fn Standings.covered(self, bird: Size, stretch: Stretch) -> Stretch? {
  last = @birds[bird].last_mark()
  if stretch.to <= last { return stretch }
  if stretch.from < last { Stretch { from: stretch.from, to: last } } else { none }
}

// Returns the part of a bird's slower flying that falls in its dropouts.
pub fn Standings.lost_in_silence(self, bird: Size, stretch: Stretch) -> Int {
  span = @time_on(bird, stretch)
  @birds[bird].track.dropouts.sum(dropout => {
    from = @birds[bird].mark_at(dropout.from).clamp(stretch.from, stretch.to)
    to = @birds[bird].mark_at(dropout.to).clamp(stretch.from, stretch.to)
    dropout.overlap(span) - (@leads[to].spent.flying - @leads[from].spent.flying)
  })
}

pub fn Standings.leader_silent_seconds(self, stretch: Stretch) -> Int {
  @leads[stretch.to].silent - @leads[stretch.from].silent
}

// A tie goes to the bird that's listed first.
fn first_to(birds: [Bird], mark: Size) -> (Size, Int)? {
  claim if result is some((bird, time)) { is_first(birds, mark, bird, time) }
  claim if result is none {
    every bird in birds { bird.passes.size <= mark }
  }

  var first: (Size, Int)? = none
  for index, bird in birds {
    time = bird.passes.get(mark) else continue
    if first is some((_, best)) and best <= time { continue }
    first = (index, time)
  }

  first
}

spec fn is_first(birds: [Bird], mark: Int, bird: Int, time: Int) -> Bool {
  0 <= bird < birds.size
    and 0 <= mark < birds[bird].passes.size
    and birds[bird].passes[mark] == time
    and every other in birds { mark >= other.passes.size or time <= other.passes[mark] }
}
