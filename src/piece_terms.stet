// The terms that claims use to speak of a list of pieces. None of this runs.

part of pieces

pub spec fn lines_in(piece: Piece) -> Int {
  match piece {
    :shown(_) => 1
    :folded(fold) => fold.tally.lines
    :gap(tally) => tally.lines
  }
}

pub spec fn line_count(pieces: [Piece]) -> Int { pieces.sum(piece => lines_in(piece)) }

pub spec fn shown_count(pieces: [Piece]) -> Int { pieces.count(piece => piece is :shown(_)) }

pub spec fn weight_of(piece: Piece) -> Int {
  8 + if piece is :shown(line) { line.text.size } else { 0 }
}

pub spec fn total_weight(pieces: [Piece]) -> Int { pieces.sum(piece => weight_of(piece)) }

pub spec fn shown_weight(pieces: [Piece]) -> Int {
  pieces.sum(piece => if piece is :shown(_) { weight_of(piece) } else { 0 })
}

pub spec fn chosen_weight(pieces: [Piece], is_chosen: [Bool]) -> Int {
  at = is_chosen.size - 1
  if not 0 <= at < pieces.size { return 0 }
  chosen_weight(pieces, is_chosen[..at]) + if is_chosen[at] { weight_of(pieces[at]) } else { 0 }
}

pub spec fn has_no_line_over(pieces: [Piece], max_bytes: Int) -> Bool {
  every piece in pieces {
    if piece is :shown(line) { line.text.size <= max_bytes }
  }
}

pub spec fn is_one_gap_at_most(pieces: [Piece]) -> Bool {
  pieces.size == 0 or (pieces.size == 1 and pieces[0] is :gap(_))
}

// Says that each piece is an error or a gap, and that no gap is empty or follows another.
pub spec fn is_errors_and_gaps(pieces: [Piece]) -> Bool {
  every at, piece in pieces {
    match piece {
      :shown(line) => line.error_code is not none
      :folded(_) => false
      :gap(tally) => tally.lines > 0 and (at == 0 or pieces[at - 1] is :shown(_))
    }
  }
}

pub spec fn is_error(piece: Piece) -> Bool { piece is :shown(line) and line.error_code is not none }

pub spec fn is_example(piece: Piece, code: Int) -> Bool {
  piece is :shown(line) and line.error_code == code
}

pub spec fn example_count(pieces: [Piece], code: Int) -> Int {
  pieces.count(piece => is_example(piece, code))
}

pub spec fn has_no_code_twice(pieces: [Piece]) -> Bool {
  every code: Int { example_count(pieces, code) <= 1 }
}

// Returns the line number of the last error that's shown, or 0 if there's none.
pub spec fn newest_error(pieces: [Piece]) -> Int {
  claim 0 <= result <= line_count(pieces)

  last = pieces.last() else return 0
  if is_error(last) { line_count(pieces) } else { newest_error(pieces[..pieces.size - 1]) }
}

// Returns the line number of the last example of `code`, or 0 if it has none.
pub spec fn latest_shown(pieces: [Piece], code: Int) -> Int {
  claim 0 <= result <= newest_error(pieces)
  claim (result > 0) == (example_count(pieces, code) > 0)

  last = pieces.last() else return 0
  if is_example(last, code) {
    line_count(pieces)
  } else {
    latest_shown(pieces[..pieces.size - 1], code)
  }
}

pub spec fn is_newest_error(pieces: [Piece], at: Int) -> Bool {
  0 <= at < pieces.size
    and is_error(pieces[at])
    and every later in at + 1..pieces.size { not is_error(pieces[later]) }
}

pub spec fn starts_with_newest_error(positions: [Size], pieces: [Piece]) -> Bool {
  every at in 0..pieces.size {
    if is_newest_error(pieces, at) { positions.size > 0 and positions[0] == at }
  }
}

// Says that the piece at `at` is an error, and that no later one has its code.
pub spec fn is_latest_example(pieces: [Piece], at: Int) -> Bool {
  0 <= at < pieces.size
    and pieces[at] is :shown(line)
    and line.error_code is some(code)
    and every later in at + 1..pieces.size { not is_example(pieces[later], code) }
}

pub spec fn is_no_earlier_example(pieces: [Piece], at: Int) -> Bool {
  0 <= at < pieces.size and (not is_error(pieces[at]) or is_latest_example(pieces, at))
}

pub spec fn has_no_earlier_example(positions: [Size], pieces: [Piece]) -> Bool {
  every at in positions { is_no_earlier_example(pieces, at) }
}

pub spec fn lists_latest_examples(positions: [Size], pieces: [Piece]) -> Bool {
  (every at in positions { is_latest_example(pieces, at) }) and every at in 0..pieces.size {
    if is_latest_example(pieces, at) { positions.has(at) }
  }
}

pub spec fn has_every_latest_of(pieces: [Piece], original: [Piece]) -> Bool {
  every code: Int { latest_shown(pieces, code) == latest_shown(original, code) }
}

pub spec fn has_only_latest_of(pieces: [Piece], original: [Piece]) -> Bool {
  has_no_code_twice(pieces) and every code: Int {
    latest_shown(pieces, code) == 0 or latest_shown(pieces, code) == latest_shown(original, code)
  }
}

pub spec fn chooses_only_errors(pieces: [Piece], is_chosen: [Bool]) -> Bool {
  is_chosen.size == pieces.size and every at in 0..pieces.size {
    if is_chosen[at] { is_error(pieces[at]) }
  }
}

pub spec fn chooses_newest_error(pieces: [Piece], is_chosen: [Bool]) -> Bool {
  is_chosen.size == pieces.size and every at in 0..pieces.size {
    if is_newest_error(pieces, at) { is_chosen[at] }
  }
}

pub spec fn chooses_every_latest(pieces: [Piece], is_chosen: [Bool]) -> Bool {
  is_chosen.size == pieces.size and every at in 0..pieces.size {
    if is_latest_example(pieces, at) { is_chosen[at] }
  }
}

pub spec fn chooses_no_earlier_example(pieces: [Piece], is_chosen: [Bool]) -> Bool {
  is_chosen.size == pieces.size and every at in 0..pieces.size {
    if is_chosen[at] and pieces[at].error_code() is not none { is_latest_example(pieces, at) }
  }
}

spec fn is_chosen_line(pieces: [Piece], is_chosen: [Bool], at: Int) -> Bool {
  0 <= at < pieces.size and at < is_chosen.size and is_chosen[at] and pieces[at] is :shown(_)
}

pub spec fn is_shown_between(pieces: [Piece], start: Int, end: Int) -> Bool {
  0 <= start and end <= pieces.size and every at in start..end { pieces[at] is :shown(_) }
}

// Says that a whole round is shown just before each fold, or just after it.
pub spec fn has_rounds_beside_folds(pieces: [Piece]) -> Bool {
  every at, piece in pieces {
    if piece is :folded(fold) {
      is_shown_between(pieces, at - fold.period, at)
        or is_shown_between(pieces, at + 1, at + 1 + fold.period)
    }
  }
}

// Returns where the run of chosen lines that starts at `at` ends.
spec fn run_end(pieces: [Piece], is_chosen: [Bool], at: Int) -> Int {
  decreases pieces.size - at
  claim at <= result and not is_chosen_line(pieces, is_chosen, result)

  if is_chosen_line(pieces, is_chosen, at) { run_end(pieces, is_chosen, at + 1) } else { at }
}
