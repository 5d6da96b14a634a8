// The figures of a race's result, from the birds' clockings.
import ./bird { Bird }
import ./fixes { is_missed, wait_between }
import ./shares { is_nearest }

// A clocking is after the release, and within the 96 hours.
pub type Elapsed = Int where 1 <= it <= 96 * 3600

// `bird` is its position on the chart, or none if it has no record there.
pub data Clocking { name: Text, bird: Size?, seconds: Elapsed }

// `speed` is in hundredths of a meter a minute, and `behind` in seconds.
pub data Placing { clocking: Clocking, rank: Int, speed: Int, behind: Int }

pub fn rank(clockings: [Clocking], meters: Size) -> List<Placing> {
  claim is_permutation(result.map(placing => placing.clocking), clockings)
  claim every later in 0..result.size {
    every earlier in 0..later {
      may_precede(result[earlier].clocking, result[later].clocking)
    }
  }

  claim every placing in result {
    placing.rank == 1 + clockings.count(other => other.seconds < placing.clocking.seconds)
  }

  claim every placing in result {
    is_nearest(placing.speed, 100 * 60 * meters, placing.clocking.seconds)
      and placing.behind == placing.clocking.seconds - result[0].clocking.seconds
  }

  // No bird is shown as worse than one that was clocked after it.
  claim every one in result {
    every other in result {
      if one.clocking.seconds < other.clocking.seconds {
        one.rank < other.rank and one.speed >= other.speed and 0 <= one.behind < other.behind
      }
    }
  }

  sorted = clockings.sorted_by(it => (it.seconds, it.bird else Int.max_value()))
  sorted.map(clocking => Placing {
    clocking,
    rank: 1 + count_before(sorted, clocking.seconds),
    speed: (2 * 6000 * meters + clocking.seconds) / (2 * clocking.seconds),
    behind: clocking.seconds - sorted[0].seconds,
  })
}

fn count_before(sorted: [Clocking], seconds: Int) -> Int {
  proved require every later in 0..sorted.size {
    every earlier in 0..later { sorted[earlier].seconds <= sorted[later].seconds }
  }

  claim result == sorted.count(it => it.seconds < seconds)

  sorted.partition_point(it => it.seconds < seconds)
}

// Birds of one second are in the chart's order, and then come those with no record.
spec fn may_precede(one: Clocking, other: Clocking) -> Bool {
  if one.seconds != other.seconds { return one.seconds < other.seconds }
  if other.bird is some(later) { one.bird is some(earlier) and earlier <= later } else { true }
}

pub type AtLoft = unknown | clocked_first | waited(seconds: Int)

// A bird's record ends with the hop that got it home. It may have been home for any part of that,
// so only a clocking that's no later than the hop's start is known to be too soon. If the hop is a
// dropout, the chart's time is too rough to count from.
pub fn time_at_loft(bird: Bird, finish: Size, clocked: Elapsed) -> AtLoft {
  require bird.track.fixes.size >= 2

  spec is_home = finish < bird.passes.size
  spec before = bird.track.fixes[bird.track.fixes.size - 2]
  spec last = bird.track.fixes[bird.track.fixes.size - 1]
  spec was_seen = wait_between(before, last) <= bird.track.patience
  claim (result is :waited(_)) == (is_home and was_seen and clocked >= bird.passes[finish])
  claim if result is :waited(seconds) { seconds >= 0 and bird.passes[finish] + seconds == clocked }
  claim (result is :clocked_first)
    == (is_home and clocked <= before.time and result is not :waited(_))

  home = bird.passes.get(finish) else return :unknown
  (fixes, last_hop) = (bird.track.fixes[..], bird.track.fixes.size - 2)
  if clocked >= home and not is_missed(fixes, last_hop, bird.track.patience) {
    return :waited(clocked - home)
  }

  if clocked <= fixes[last_hop].time { :clocked_first } else { :unknown }
}
