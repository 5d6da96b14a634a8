// Rests, circles and flocks are all things that stay true for a while, so they share this search.

// The positions from `start` up to `end`, which is left out.
pub data Run { start: Size, end: Size } where start < end

// Returns each unbroken run of true flags, in order and at its full length.
pub fn find_runs(flags: [Bool]) -> List<Run> {
  claim every run in result { run.end <= flags.size }
  claim every run in result {
    every i in run.start..run.end { flags[i] }
  }

  claim every run in result { run.start == 0 or not flags[run.start - 1] }
  claim every run in result { run.end == flags.size or not flags[run.end] }
  claim every i in 0..flags.size {
    if flags[i] {
      any run in result { run.start <= i < run.end }
    }
  }

  claim every later in 0..result.size {
    every earlier in 0..later { result[earlier].end < result[later].start }
  }

  var runs = List<Run>(), start: Size = 0
  for i, flag in flags {
    invariant start <= i and every j in start..i { flags[j] }
    invariant every j in 0..i {
      is_pending = j >= start and i < flags.size and flags[i]
      if flags[j] and not is_pending {
        any run in runs { run.start <= j < run.end }
      }
    }

    if not flag {
      start = i + 1
    } else if i + 1 == flags.size or not flags[i + 1] {
      runs.push(Run { start, end: i + 1 })
    }
  }

  runs
}

expect find_runs([]).is_empty()
expect find_runs([true, false, true, true]) == [Run { start: 0, end: 1 }, Run { start: 2, end: 4 }]
