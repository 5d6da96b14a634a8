// A tracker that strays, or a hop to the next roof, splits one stop into several rests. This joins
// them up again.
import ./fixes { Fix, Patience, is_missed }
import ./span { Span }

pub const longest_break = 240
pub const break_meters = 300.0

// `pieces` are the rests as they were found.
pub fn join_rests(pieces: [Span], fixes: [Fix], patience: Patience) -> List<Span> {
  var rests = List<Span>()
  for i, piece in pieces {
    if i > 0 and stayed_on(Span { from: pieces[i - 1].to, to: piece.from }, fixes, patience) {
      rests[rests.size - 1].to = piece.to
    } else {
      rests.push(piece)
    }
  }

  rests
}

// The bird goes straight between two fixes, so it's never further off than both of them.
fn stayed_on(between: Span, fixes: [Fix], patience: Patience) -> Bool {
  if between.seconds() > longest_break { return false }
  first = fixes.partition_point(fix => fix.time < between.from)
  last = fixes.partition_point(fix => fix.time < between.to)
  for hop in first..last {
    if is_missed(fixes, hop, patience) { return false }
    is_near = fixes[first].at.distance_to(fixes[hop + 1].at) <= break_meters
    if not is_near { return false }
  }

  true
}
