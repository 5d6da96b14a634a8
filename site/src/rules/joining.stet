// A tracker that strays, or a hop to the next roof, splits one stop into several rests. This joins
// them up again.
import ./fixes { Fix, Patience, is_chronological, is_missed, is_recorded }
import ./span { Span, are_apart }

pub const longest_break = 240
pub const break_meters = 300.0

// `pieces` are the rests as they were found.
pub fn join_rests(pieces: [Span], fixes: [Fix], patience: Patience) -> List<Span> {
  proved require is_chronological(fixes) and are_apart(pieces)
  proved require every piece in pieces { is_seen(piece, fixes, patience) }
  claim are_apart(result) and are_joined(result, pieces, fixes, patience)
  claim every rest in result { is_seen(rest, fixes, patience) }

  var rests = List<Span>()
  for i, piece in pieces {
    invariant are_apart(rests) and are_joined(rests, pieces[..i], fixes, patience)
    invariant every rest in rests { is_seen(rest, fixes, patience) }

    if i > 0 and stayed_on(Span { from: pieces[i - 1].to, to: piece.from }, fixes, patience) {
      rests[rests.size - 1].to = piece.to
    } else {
      rests.push(piece)
    }
  }

  rests
}

// Each rest runs from the start of a piece to the end of one, and each piece is in a rest. Two that
// follow each other are in the same one just if they're one stop.
pub spec fn are_joined(rests: [Span], pieces: [Span], fixes: [Fix], patience: Int) -> Bool {
  (every rest in rests {
    (any piece in pieces { piece.from == rest.from })
      and any piece in pieces { piece.to == rest.to }
  })
    and (every piece in pieces {
      any rest in rests { rest.from <= piece.from and piece.to <= rest.to }
    })
    and every i in 1..pieces.size {
      is_one_stop(pieces[i - 1].to, pieces[i].from, fixes, patience)
        == any rest in rests { rest.from <= pieces[i - 1].from and pieces[i].to <= rest.to }
    }
}

// From the end of one rest to the start of the next is at most 4 minutes, in which the tracker kept
// reporting from within 300 m of where the first ended.
pub spec fn is_one_stop(ended: Int, began: Int, fixes: [Fix], patience: Int) -> Bool {
  began - ended <= 240
    and is_recorded(Span { from: ended, to: began }, fixes, patience)
    and every perch in fixes {
      every fix in fixes {
        if perch.time == ended and ended < fix.time <= began {
          perch.at.distance_to(fix.at) <= 300.0
        }
      }
    }
}

// The span goes from one fix to a later one, with no dropout.
pub spec fn is_seen(span: Span, fixes: [Fix], patience: Int) -> Bool {
  span.from < span.to
    and (any fix in fixes { fix.time == span.from })
    and (any fix in fixes { fix.time == span.to })
    and is_recorded(span, fixes, patience)
}

// The bird goes straight between two fixes, so it's never further off than both of them.
fn stayed_on(between: Span, fixes: [Fix], patience: Patience) -> Bool {
  proved require is_chronological(fixes) and between.from <= between.to
  proved require any fix in fixes { fix.time == between.from }
  proved require any fix in fixes { fix.time == between.to }
  claim result == is_one_stop(between.from, between.to, fixes, patience)

  if between.seconds() > longest_break { return false }
  first = fixes.partition_point(fix => fix.time < between.from)
  last = fixes.partition_point(fix => fix.time < between.to)
  for hop in first..last {
    if is_missed(fixes, hop, patience) { return false }
    is_near = fixes[first].at.distance_to(fixes[hop + 1].at) <= break_meters
    if not is_near { return false }
  }

  true
}
