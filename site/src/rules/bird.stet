import ./track { Track }

// The course has a timing mark every so many meters. Each is a ring around the loft, and mark 0
// goes through the release.
pub const mark_meters = 100

// `passes` has the time when the bird first reached each mark, for as far as it got.
pub type Bird { pub readonly name: Text, pub readonly track: Track, pub readonly passes: List<Int> }
  claim not @passes.is_empty() and @passes[0] == 0

pub fn Bird.new(name: Str, take track: Track, course_meters: F64, finish: Size) -> Bird {
  var passes: List<Int> = [0]
  for i in 1..track.fixes.size {
    (before, after) = (track.fixes[i - 1], track.fixes[i])
    (from, to) = (course_meters - before.at.length(), course_meters - after.at.length())
    while passes.size <= finish and F64(passes.size * mark_meters) <= to {
      ahead = F64(passes.size * mark_meters) - from
      share = if ahead > 0.0 { ahead / (to - from) } else { 0.0 }
      passes.push(before.time + (share * F64(after.time - before.time)).round().to_int_clamped())
    }
  }

  Bird { name, track, passes }
}

pub fn Bird.last_mark(self) -> Size { @passes.size - 1 }

// Returns the furthest mark that the bird had reached by then.
pub fn Bird.mark_at(self, time: Int) -> Size {
  max(0, @passes.partition_point(pass => pass <= time) - 1)
}
