// What's kept of a log is a list of pieces, in order. Each line received is in exactly one piece.

import ./lines { Line }

// A count of lines that aren't shown, and of how many of them were errors.
pub data Tally { lines: Size = 0, errors: Size = 0 }

pub type Piece = shown(Line) | gap(Tally)

pub fn Tally.add(edit self, more: Tally) {
  @lines += more.lines
  @errors += more.errors
}

pub fn Piece.tally(self) -> Tally {
  match self {
    :shown(line) => Tally { lines: 1, errors: if line.error_code is none { 0 } else { 1 } }
    :gap(tally) => tally
  }
}

// Returns the code of the error that this piece is an example of.
pub fn Piece.error_code(self) -> Int? {
  if self is :shown(line) { line.error_code } else { none }
}

// Keeps the chosen pieces, and turns each run of the others into one gap.
pub fn keep_only(pieces: [Piece], is_chosen: [Bool]) -> List<Piece> {
  require is_chosen.size == pieces.size

  var kept = List<Piece>(), gap = Tally {}
  for at, piece in pieces {
    if is_chosen[at] and piece is not :gap(_) {
      if gap.lines > 0 { kept.push(:gap(gap)) }
      gap = Tally {}
      kept.push(piece)
    } else {
      gap.add(piece.tally())
    }
  }

  if gap.lines > 0 { kept.push(:gap(gap)) }
  kept
}
