// Makes a break that was punched in pieces into one.

must only panic explicitly

import ./mistakes { overlap }
import ./records { Break, is_during }

// Uninterrupted breaks of one kind are one break wherever one ends just as the next begins.
pub fn merge(pieces: [Break]) -> List<Break> {
  proved require are_one_at_a_time(pieces)
  proved require every piece in pieces { piece.start <= (piece.end else piece.start) }
  claim are_merged_from(result, pieces)

  // In order of time alone, another kind's break of no length could come between two that touch.
  sorted = pieces.sorted_by(
    piece => (piece.was_interrupted, piece.kind is :rest, piece.start, piece.end != piece.start)
  )
  var merged = List<Break>()
  for at, piece in sorted {
    invariant are_merged_from(merged, sorted[..at])
    invariant (at == 0) == merged.is_empty()
    invariant if merged.last() is some(last) {
      is_part_of(sorted[at - 1], last) and last.end == sorted[at - 1].end
    }

    // Only the last can still grow.
    invariant every w, whole in merged {
      every i in at..sorted.size {
        are_separate(whole, sorted[i]) or (w == merged.size - 1 and runs_into(whole, sorted[i]))
      }
    }

    if edit merged.last() is some(last) and runs_into(last, piece) {
      last.end = piece.end
    } else {
      merged.push(piece)
    }
  }

  merged
}

fn runs_into(earlier: Break, later: Break) -> Bool {
  earlier.kind == later.kind
    and earlier.end == later.start
    and not (earlier.was_interrupted or later.was_interrupted)
}

// So none is listed twice, unless it has no length and can satisfy nothing.
pub spec fn are_one_at_a_time(breaks: [Break]) -> Bool {
  every i, a in breaks {
    every j, b in breaks { i == j or not overlap(a.start, a.end, b.start, b.end) }
  }
}

// No piece is lost, no time is added, and no break is counted as two.
pub spec fn are_merged_from(breaks: [Break], pieces: [Break]) -> Bool {
  (every piece in pieces {
    any whole in breaks { is_part_of(piece, whole) }
  })
    and (every whole in breaks { is_filled_by(whole, pieces) })
    and every i, a in breaks {
      every j, b in breaks { i == j or are_separate(a, b) }
    }
}

spec fn is_part_of(piece: Break, whole: Break) -> Bool {
  piece == whole
    or (are_alike(piece, whole) and whole.start <= piece.start and is_over_by(piece, whole.end))
}

spec fn is_filled_by(whole: Break, pieces: [Break]) -> Bool {
  (any piece in pieces { is_part_of(piece, whole) }) and every moment: Moment {
    if is_during(whole, moment) {
      any piece in pieces { is_part_of(piece, whole) and is_during(piece, moment) }
    }
  }
}

// They share no time, and if they could be one break, some time lies between them.
spec fn are_separate(a: Break, b: Break) -> Bool {
  if are_alike(a, b) {
    (a.end is some(end) and end < b.start) or (b.end is some(end) and end < a.start)
  } else {
    a.end == a.start or b.end == b.start or not overlap(a.start, a.end, b.start, b.end)
  }
}

spec fn are_alike(a: Break, b: Break) -> Bool {
  a.kind == b.kind and not a.was_interrupted and not b.was_interrupted
}

pub spec fn is_over_by(taken: Break, clock_out: Moment?) -> Bool {
  if clock_out is some(limit) { taken.end is some(end) and end <= limit } else { true }
}
