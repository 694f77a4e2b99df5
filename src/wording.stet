// Says, for proofs, exactly what the text of an excerpt is. report.stet has to write the same
// bytes, and shares no code with this.

import ./lines { Line, has_no_control_byte }
import ./pieces { Piece, line_count, lines_in, shown_count }

pub spec fn text_of(pieces: [Piece], may_lack_codes: Bool) -> [u8] {
  header_of(pieces) + "\n" + warning_of(may_lack_codes) + body_of(pieces)
}

pub spec fn header_of(pieces: [Piece]) -> [u8] {
  "[log of ".bytes
    + lines_phrase(line_count(pieces))
    + ": "
    + signed_decimal(shown_count(pieces))
    + " shown, "
    + signed_decimal(folded_count(pieces))
    + " folded, "
    + signed_decimal(omitted_count(pieces))
    + " omitted]"
}

pub spec fn folded_count(pieces: [Piece]) -> Int {
  pieces.sum(piece => if piece is :folded(_) { lines_in(piece) } else { 0 })
}

pub spec fn omitted_count(pieces: [Piece]) -> Int {
  pieces.sum(piece => if piece is :gap(_) { lines_in(piece) } else { 0 })
}

pub spec fn warning_of(may_lack_codes: Bool) -> [u8] {
  if may_lack_codes { warning() + "\n" } else { [] }
}

pub spec fn warning() -> [u8] { "[too many error codes: some may have no example]".bytes }

pub spec fn body_of(pieces: [Piece]) -> [u8] {
  last = pieces.last() else return []
  body_of(pieces[..pieces.size - 1]) + row_of(last, line_count(pieces)) + "\n"
}

// `number` is that of the piece's last line in the log, which starts at 1.
pub spec fn row_of(piece: Piece, number: Int) -> [u8] {
  match piece {
    :shown(line) => line_row(line, number)
    :folded(fold) => "[... ".bytes
      + lines_phrase(fold.tally.lines)
      + " folded in a cycle of "
      + signed_decimal(fold.period)
      + errors_phrase(fold.tally.errors)
      + "]"
    :gap(tally) =>
      "[... ".bytes + lines_phrase(tally.lines) + " omitted" + errors_phrase(tally.errors) + "]"
  }
}

pub spec fn line_row(line: Line, number: Int) -> [u8] {
  signed_decimal(number)
    + source_phrase(line.source)
    + code_phrase(line.error_code)
    + ": "
    + line.text
}

pub spec fn source_phrase(source: Int?) -> [u8] {
  if source is some(id) { " @".bytes + signed_decimal(id) } else { [] }
}

pub spec fn code_phrase(error_code: Int?) -> [u8] {
  if error_code is some(code) { "! error ".bytes + signed_decimal(code) } else { [] }
}

pub spec fn lines_phrase(count: Int) -> [u8] {
  if count == 1 { "1 line".bytes } else { signed_decimal(count) + " lines" }
}

pub spec fn errors_phrase(count: Int) -> [u8] {
  if count == 0 { return [] }
  if count == 1 {
    ", with 1 error".bytes
  } else {
    ", with ".bytes + signed_decimal(count) + " errors"
  }
}

// The text's lines, if no line of the log can pass for several.
pub spec fn lines_of(pieces: [Piece], may_lack_codes: Bool) -> List<List<u8>> {
  [header_of(pieces)] + (if may_lack_codes { [warning()] } else { [] }) + rows_of(pieces)
}

pub spec fn rows_of(pieces: [Piece]) -> List<List<u8>> {
  last = pieces.last() else return []
  rows_of(pieces[..pieces.size - 1]) + [row_of(last, line_count(pieces))]
}

pub proof fn splits_into_lines(pieces: [Piece], may_lack_codes: Bool) {
  require every piece in pieces {
    if piece is :shown(line) { has_no_control_byte(line.text) }
  }

  claim text_of(pieces, may_lack_codes).parts('\n') == lines_of(pieces, may_lack_codes) + [[]]

  body_splits_into_rows(pieces, [])
  prove not header_of(pieces).has('\n')
  parts_join(header_of(pieces), '\n', warning_of(may_lack_codes) + body_of(pieces))
}

proof fn body_splits_into_rows(pieces: [Piece], rest: [u8]) {
  require every piece in pieces {
    if piece is :shown(line) { has_no_control_byte(line.text) }
  }

  claim (body_of(pieces) + rest).parts('\n') == rows_of(pieces) + rest.parts('\n')

  if pieces.last() is some(last) {
    spec row = row_of(last, line_count(pieces))
    prove not row.has('\n')
    body_splits_into_rows(pieces[..pieces.size - 1], row + "\n" + rest)
  }
}
