// Finds the rows that are favored for showing how the server started.

import ./pieces { Piece, line_count, max_lines }
import ./sizes { row_size }

pub data StartUp {
  // The positions of the favored pieces, earliest first.
  rows: List<Size>,
  // What to look for after a trim. It stops short of a row that didn't fit, since that row may be
  // in a gap by then, and shorter ones after it mustn't take its place.
  first_lines: Size,
}

// Takes the rows that begin among the `first_lines`, until one would go over an eighth of the
// budget. It goes on past a gap, which an earlier example leaves there once a code is lost.
pub fn StartUp.find(pieces: [Piece], first_lines: Size, budget: Size) -> StartUp {
  proved require line_count(pieces) <= max_lines

  var rows = List<Size>(), room: Size = budget / 8, lines: Size = 0
  for at, piece in pieces {
    invariant lines == line_count(pieces[..at])

    if lines >= first_lines { break }
    last_line = lines + piece.tally().lines
    if piece is not :gap(_) {
      size = row_size(piece, last_line)
      if size > room { return StartUp { rows, first_lines: lines } }
      room -= size
      rows.push(at)
    }

    lines = last_line
  }

  StartUp { rows, first_lines }
}
