// Finds the rows that are favored for showing how the server started.

import ./pieces { Piece, line_count, max_lines }
import ./room { weight_at }
import ./sizes { row_size }
import ./wording { body_of }

pub data StartUp {
  // The positions of the favored pieces, earliest first.
  rows: List<Size>,
  // The `first_lines` to use after a trim. It stops short of a row that didn't fit, since that row
  // may be in a gap by then, and shorter ones after it mustn't take its place.
  end: Size,
}

// Says that the piece at `at` begins among the first lines, and that its row ends within an eighth
// of the budget.
spec fn is_start_up_row(pieces: [Piece], at: Int, first_lines: Int, budget: Int) -> Bool {
  0 <= at < pieces.size
    and line_count(pieces[..at]) < first_lines
    and 8 * body_of(pieces[..at + 1]).size <= budget
}

spec fn has_no_gap(pieces: [Piece]) -> Bool {
  every piece in pieces { piece is not :gap(_) }
}

// Takes the rows that begin among the `first_lines`, until one would go over an eighth of the
// budget. It goes on past a gap, which an earlier example leaves there once a code is lost.
pub fn StartUp.find(pieces: [Piece], first_lines: Size, budget: Size) -> StartUp {
  proved require line_count(pieces) <= max_lines
  claim every at in result.rows { at < pieces.size and line_count(pieces[..at]) < first_lines }
  claim every at in 0..pieces.size {
    if has_no_gap(pieces[..at + 1]) {
      result.rows.has(at) == is_start_up_row(pieces, at, first_lines, budget)
    }
  }

  claim if first_lines == 0 { result.rows.is_empty() }
  claim weight_at(pieces, result.rows) <= budget / 4 and result.end <= first_lines

  var rows = List<Size>(), room: Size = budget / 8, lines: Size = 0
  for at, piece in pieces {
    invariant lines == line_count(pieces[..at])
    invariant weight_at(pieces, rows) + 2 * room <= budget / 4
    invariant if has_no_gap(pieces[..at]) { body_of(pieces[..at]).size + room == budget / 8 }
    invariant every row in rows { row < at and line_count(pieces[..row]) < first_lines }
    invariant every row in 0..at {
      if has_no_gap(pieces[..row + 1]) {
        rows.has(row) and is_start_up_row(pieces, row, first_lines, budget)
      }
    }

    if lines >= first_lines { break }
    last_line = lines + piece.tally().lines
    if piece is not :gap(_) {
      size = row_size(piece, last_line)
      if size > room { return StartUp { rows, end: lines } }
      room -= size
      rows.push(at)
    }

    lines = last_line
  }

  StartUp { rows, end: first_lines }
}
