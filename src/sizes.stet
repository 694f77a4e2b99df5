// Works out how many bytes the parts of an excerpt take, newlines included, without writing them.

import ./lines { Line }
import ./pieces { Fold, Piece }
import ./wording { errors_phrase, line_row, lines_phrase, row_of }

// `number` is that of the piece's last line.
pub fn row_size(piece: Piece, number: Size) -> Size {
  claim result == row_of(piece, number).size + 1

  match piece {
    :shown(line) => line_size(line, number)
    :folded(Fold { period, tally }) => "[...  folded in a cycle of ]\n".size
      + lines_width(tally.lines)
      + width(period)
      + errors_width(tally.errors)
    :gap(tally) => gap_size(tally.lines, tally.errors)
  }
}

pub fn line_size(line: Line, number: Int) -> Size {
  claim result == line_row(line, number).size + 1

  source_width = if line.source is some(id) { " @".size + width(id) } else { 0 }
  code_width = if line.error_code is some(code) { "! error ".size + width(code) } else { 0 }
  width(number) + source_width + code_width + ": \n".size + line.text.size
}

pub fn gap_size(lines: Int, errors: Int) -> Size {
  "[...  omitted]\n".size + lines_width(lines) + errors_width(errors)
}

// This is for an excerpt with no folds.
pub fn header_size(shown: Size, omitted: Size) -> Size {
  counts_width = lines_width(shown + omitted) + width(shown) + width(omitted)
  "[log of :  shown, 0 folded,  omitted]\n".size + counts_width
}

fn lines_width(count: Int) -> Size {
  claim result == lines_phrase(count).size

  if count == 1 { "1 line".size } else { width(count) + " lines".size }
}

fn errors_width(count: Int) -> Size {
  claim result == errors_phrase(count).size

  match count {
    0 => 0
    1 => ", with 1 error".size
    else => ", with  errors".size + width(count)
  }
}

fn width(number: Int) -> Int {
  claim result == signed_decimal(number).size
  claim 1 <= result <= 20

  var bytes = if number < 0 { 2 } else { 1 }, rest = number
  while not -10 < rest < 10 {
    invariant bytes + decimal(max(rest, -rest)).size == signed_decimal(number).size + 1
    decreases max(rest, -rest)

    rest /= 10
    bytes += 1
  }

  bytes
}
