// Says, for proofs, exactly what the text of an excerpt is. report.stet has to write the same
// bytes, and shares no code with this.

import ./pieces { Piece, line_count, lines_in }

pub spec fn text_of(pieces: [Piece], may_lack_codes: Bool) -> [u8] {
  header_of(pieces) + "\n" + warning_of(may_lack_codes) + body_of(pieces)
}

pub spec fn header_of(pieces: [Piece]) -> [u8] {
  "[log of ".bytes
    + lines_phrase(line_count(pieces))
    + ": "
    + signed_decimal(shown_count(pieces))
    + " shown, "
    + signed_decimal(folded_count(pieces))
    + " folded, "
    + signed_decimal(omitted_count(pieces))
    + " omitted]"
}

pub spec fn shown_count(pieces: [Piece]) -> Int { pieces.count(piece => piece is :shown(_)) }

pub spec fn folded_count(pieces: [Piece]) -> Int {
  pieces.sum(piece => if piece is :folded(_) { lines_in(piece) } else { 0 })
}

pub spec fn omitted_count(pieces: [Piece]) -> Int {
  pieces.sum(piece => if piece is :gap(_) { lines_in(piece) } else { 0 })
}

pub spec fn warning_of(may_lack_codes: Bool) -> [u8] {
  if may_lack_codes { "[too many error codes: some may have no example]\n".bytes } else { [] }
}

pub spec fn body_of(pieces: [Piece]) -> [u8] {
  last = pieces.last() else return []
  body_of(pieces[..pieces.size - 1]) + row_of(last, line_count(pieces)) + "\n"
}

// `number` is that of the piece's last line in the log, which starts at 1.
pub spec fn row_of(piece: Piece, number: Int) -> [u8] {
  match piece {
    :shown(line) => signed_decimal(number) + code_phrase(line.error_code) + ": " + line.text
    :folded(fold) => "[... ".bytes
      + lines_phrase(fold.tally.lines)
      + " folded in a cycle of "
      + signed_decimal(fold.period)
      + errors_phrase(fold.tally.errors)
      + "]"
    :gap(tally) =>
      "[... ".bytes + lines_phrase(tally.lines) + " omitted" + errors_phrase(tally.errors) + "]"
  }
}

pub spec fn code_phrase(error_code: Int?) -> [u8] {
  if error_code is some(code) { "! error ".bytes + signed_decimal(code) } else { [] }
}

pub spec fn lines_phrase(count: Int) -> [u8] {
  if count == 1 { "1 line".bytes } else { signed_decimal(count) + " lines" }
}

pub spec fn errors_phrase(count: Int) -> [u8] {
  if count == 0 { return [] }
  if count == 1 {
    ", with 1 error".bytes
  } else {
    ", with ".bytes + signed_decimal(count) + " errors"
  }
}
