// Finds the round that a fold is shown with. Without a whole one the fold would become a gap, and
// cut off the context beyond it.

import ./pieces { Piece, are_lines, has_round }

// The positions of the lines on one side of a fold.
pub data Round { start: Size, end: Size }

// If the piece at `at` is a fold, returns its last round, or its first if the last isn't whole.
pub fn round_of(pieces: [Piece], at: Size) -> Round? {
  proved require at < pieces.size
  claim if result is some(round) {
    pieces[at] is :folded(_) and round.start <= round.end <= pieces.size
  }

  :folded(fold) = pieces[at] else return none
  for start in [at + 1, at - fold.period] {
    if are_lines(pieces, start, fold.period) { return Round { start, end: start + fold.period } }
  }

  none
}

// Returns that round, unless a whole one is already chosen, on either side.
pub fn missing_round(pieces: [Piece], is_chosen: [Bool], at: Size) -> Round? {
  proved require at < pieces.size and is_chosen.size == pieces.size
  claim if result is some(round) { round.start <= round.end <= pieces.size }

  :folded(fold) = pieces[at] else return none
  if has_round(pieces, is_chosen, at, fold.period) { none } else { round_of(pieces, at) }
}
