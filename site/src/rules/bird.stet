import ./fixes { Fix, is_chronological }
import ./shares { is_nearest, share_of }
import ./track { Track }

// The course has a timing mark every so many meters. Each is a ring around the loft, and mark 0
// goes through the release.
pub const mark_meters = 100

// `passes` has the time when the bird first reached each mark, for as far as it got.
pub type Bird { pub readonly name: Text, pub readonly track: Track, pub readonly passes: List<Int> }
  claim not @passes.is_empty() and @passes[0] == 0
  claim never_falls(@passes)

pub fn Bird.new(name: Str, take track: Track, course_meters: F64, finish: Size) -> Bird {
  require track.fixes[0].time == 0 and gain(track.fixes[0], course_meters) < 1000 * mark_meters
  claim identical(result.track, old track)
  claim are_the_passes(result.passes, result.track.fixes, course_meters, finish)

  passes = find_passes(track.fixes, course_meters, finish)
  Bird { name, track, passes }
}

pub fn Bird.last_mark(self) -> Size { @passes.size - 1 }

// Returns the furthest mark that the bird had reached by then.
pub fn Bird.mark_at(self, time: Int) -> Size {
  claim result < @passes.size
  claim every mark in 1..@passes.size { (mark <= result) == (@passes[mark] <= time) }

  max(0, @passes.partition_point(pass => pass <= time) - 1)
}

// Each mark that the bird reached has its time, up to the finish.
spec fn are_the_passes(passes: [Int], fixes: [Fix], course_meters: F64, finish: Int) -> Bool {
  passes.size <= finish + 1
    and (passes.size > finish
      or every fix in fixes { nearer(fix, course_meters) < 100_000 * passes.size })
    and every mark in 1..passes.size {
      any i in 1..fixes.size { is_first_pass(fixes, course_meters, i, mark, passes[mark]) }
    }
}

// Fix `i` is the first at or beyond the mark. At a steady rate from the fix before, the bird got
// there within half a second of `time`.
spec fn is_first_pass(fixes: [Fix], course_meters: F64, i: Int, mark: Int, time: Int) -> Bool {
  if not (1 <= i < fixes.size) { return false }
  (from, to) = (nearer(fixes[i - 1], course_meters), nearer(fixes[i], course_meters))
  (left, arrived) = (fixes[i - 1].time, fixes[i].time)
  100_000 * mark <= to
    and (every j in 0..i { nearer(fixes[j], course_meters) < 100_000 * mark })
    and left <= time <= arrived
    and is_nearest(time - left, (100_000 * mark - from) * (arrived - left), to - from)
}

// How many millimeters nearer the loft a fix is than the release was.
spec fn nearer(fix: Fix, course_meters: F64) -> Int {
  ((course_meters - (fix.at.x * fix.at.x + fix.at.y * fix.at.y).sqrt()) * 1000.0).floor()
    .to_int_clamped()
}

spec fn never_falls(times: [Int]) -> Bool {
  every later in 0..times.size {
    every earlier in 0..later { times[earlier] <= times[later] }
  }
}

fn find_passes(fixes: [Fix], course_meters: F64, finish: Size) -> List<Int> {
  proved require not fixes.is_empty() and is_chronological(fixes) and fixes[0].time == 0
  proved require nearer(fixes[0], course_meters) < 100_000
  claim not result.is_empty() and result[0] == 0 and never_falls(result)
  claim are_the_passes(result, fixes, course_meters, finish)

  var passes: List<Int> = [0]
  for i in 1..fixes.size {
    invariant passes.size <= finish + 1 and passes[passes.size - 1] <= fixes[i - 1].time
    invariant passes.size > finish
      or every j in 0..i { nearer(fixes[j], course_meters) < 100_000 * passes.size }
    invariant every mark in 1..passes.size {
      any j in 1..fixes.size { is_first_pass(fixes, course_meters, j, mark, passes[mark]) }
    }

    (before, after) = (fixes[i - 1], fixes[i])
    (from, to) = (gain(before, course_meters), gain(after, course_meters))
    while passes.size <= finish and 1000 * mark_meters * passes.size <= to {
      invariant not passes.is_empty() and passes[0] == 0 and never_falls(passes)
      invariant passes.size <= finish + 1 and passes[passes.size - 1] <= after.time

      // The last pass was before this hop or a smaller share of it, so the next one is no earlier.
      invariant passes[passes.size - 1] <= before.time
        or is_nearest(
          passes[passes.size - 1] - before.time,
          (100_000 * (passes.size - 1) - from) * (after.time - before.time),
          to - from,
        )

      ahead = 1000 * mark_meters * passes.size - from
      passes.push(before.time + share_of(after.time - before.time, ahead, to - from))
    }
  }

  passes
}

// In whole millimeters, so that the times can be proved right.
fn gain(fix: Fix, course_meters: F64) -> Int {
  claim result == nearer(fix, course_meters)

  ((course_meters - fix.at.length()) * 1000.0).floor().to_int_clamped()
}
