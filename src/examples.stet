// Finds each code's latest and first examples, and the order in which they deserve room.

import ./pieces {
  Piece, is_example, is_latest_example, line_count, lists_latest_examples, max_lines,
  starts_with_newest_error,
}

pub type Examples {
  pub readonly pieces: [Piece],
  // The position of each code's latest example, best first, so it starts with the most recent
  // error.
  pub readonly latest: List<Size>,
  // The positions of the errors that never take the place of other examples.
  spare: read Set<Size>,
}
  claim line_count(@pieces) <= max_lines
  claim lists_latest_examples(@latest, @pieces) and starts_with_newest_error(@latest, @pieces)
  claim every at: Size { @latest.count_of(at) <= 1 }

pub fn Examples.find(pieces: [Piece], spare: Set<Size>) -> Examples {
  proved require line_count(pieces) <= max_lines
  claim result.pieces == pieces

  Examples { pieces, latest: with_spare_last(latest_examples(pieces), spare), spare }
}

// Returns the position of each code's first example, best first.
pub fn Examples.find_first(self) -> List<Size> {
  claim every at in result { at < @pieces.size }

  var seen = Set<Int>(), found = List<Size>()
  for at, piece in @pieces {
    if piece.error_code() is some(code) and not @spare.has(at) and seen.add(code) { found.push(at) }
  }

  from_both_ends(found)
}

// Returns the position of each code's latest example, newest first.
fn latest_examples(pieces: [Piece]) -> List<Size> {
  claim lists_latest_examples(result, pieces) and starts_with_newest_error(result, pieces)
  claim every at: Size { result.count_of(at) <= 1 }

  var seen = Set<Int>(), found = List<Size>()
  for at, piece in reverse pieces {
    invariant every code: Int {
      seen.has(code) == any i in at..pieces.size { is_example(pieces[i], code) }
    }

    invariant every i: Size {
      found.count_of(i) <= if i >= at { 1 } else { 0 }
    }

    invariant every i in at..pieces.size {
      if is_latest_example(pieces, i) { found.has(i) }
    }

    if piece.error_code() is some(code) and seen.add(code) { found.push(at) }
  }

  found
}

// Puts the latest examples in the order that they deserve room. The most recent stays first.
fn with_spare_last(latest: [Size], spare: Set<Size>) -> List<Size> {
  claim every at in result { latest.has(at) }
  claim every at in latest { result.has(at) }
  claim result.first() == latest.first()
  claim every at: Size { result.count_of(at) == latest.count_of(at) }

  var others = List<Size>(), last = List<Size>()
  for done, at in latest {
    invariant others.first() == latest[..done].first() and others.size + last.size == done
    invariant every each: Size {
      others.count_of(each) + last.count_of(each) == latest[..done].count_of(each)
    }

    if done > 0 and spare.has(at) { last.push(at) } else { others.push(at) }
  }

  from_both_ends(others) + last
}

// Takes from the front and the back in turn. In a cascade of errors, the middle says the least
// about how it began and how it ended, so that's what goes first.
fn from_both_ends(positions: [Size]) -> List<Size> {
  claim every at in result { positions.has(at) }
  claim every at in positions { result.has(at) }
  claim result.first() == positions.first()
  claim every at: Size { result.count_of(at) == positions.count_of(at) }

  var order = List<Size>(), front = 0, back = positions.size
  while front < back {
    invariant if order.is_empty() {
      front == 0 and back == positions.size
    } else {
      order.first() == positions.first()
    }

    invariant every at: Size {
      order.count_of(at) + positions[front..back].count_of(at) == positions.count_of(at)
    }

    if order.size % 2 == 0 {
      order.push(positions[front])
      front += 1
    } else {
      back -= 1
      order.push(positions[back])
    }
  }

  order
}
