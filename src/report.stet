// Writes pieces out as the text of a support file.

import ./pieces {
  Fold, Piece, example_count, is_one_gap_at_most, line_count, max_lines, shown_count,
}
import ./wording { body_of, folded_count, header_of, omitted_count, row_of, text_of, warning_of }

// A support file, and what it says about the log.
pub data Excerpt {
  // UTF-8, in lines that each end with a newline. It has no zero byte, in it or after it.
  text: Text,
  // How many of the log's lines are written out.
  shown: Size,
  // How many repeat a cycle that's shown.
  folded: Size,
  // How many are only counted, in gaps.
  omitted: Size,
  // The code of each error line that's shown, in order.
  error_codes: List<Int>,
  // If this is false, every code that was received has an example. If it's true, there were too
  // many codes for the budget, and none has more than one.
  may_lack_codes: Bool,
}

// An excerpt, and for proofs, the pieces that it was written from. C can't be given those.
pub type Report { pub readonly excerpt: Excerpt, pub readonly pieces: ProofOnly<List<Piece>> }
  claim is_written_from(@excerpt, @pieces) and @pieces.size <= 1 << 48

// This leaves room for the header and one gap, however large their counts are.
pub const min_budget = 512

pub spec fn Excerpt.line_count(self) -> Int { @shown + @folded + @omitted }

pub fn Report.into_excerpt(take self) -> Excerpt { take @excerpt }

// Says that the text is `pieces` written out, and that the fields beside it agree.
pub spec fn is_written_from(excerpt: Excerpt, pieces: [Piece]) -> Bool {
  excerpt.text == text_of(pieces, excerpt.may_lack_codes)
    and excerpt.shown == shown_count(pieces)
    and excerpt.folded == folded_count(pieces)
    and excerpt.omitted == omitted_count(pieces)
    and every code: Int {
      excerpt.error_codes.count_of(code) == example_count(pieces, code)
    }
}

const missing_codes_warning = "[too many error codes: some may have no example]\n"

// A line of the log always begins with its number, and a marker with a bracket.
pub fn render(pieces: [Piece], may_lack_codes: Bool) -> Report {
  proved require line_count(pieces) <= max_lines
  claim result.excerpt.line_count() == line_count(pieces)
  claim if is_one_gap_at_most(pieces) { result.excerpt.text.size <= min_budget }
  claim result.pieces == pieces and result.excerpt.may_lack_codes == may_lack_codes

  var body = "", shown: Size = 0, folded: Size = 0, omitted: Size = 0
  var error_codes = List<Int>()
  for at, piece in pieces {
    invariant shown + folded + omitted == line_count(pieces[..at])
    invariant shown == shown_count(pieces[..at])
    invariant folded == folded_count(pieces[..at])
    invariant omitted == omitted_count(pieces[..at])
    invariant body == body_of(pieces[..at])
    invariant if is_one_gap_at_most(pieces) { body.size <= 128 * at }
    invariant every code: Int {
      error_codes.count_of(code) == example_count(pieces[..at], code)
    }

    match piece {
      :shown(line) => {
        shown += 1
        if line.error_code is some(code) { error_codes.push(code) }
      }
      :folded(fold) => folded += fold.tally.lines
      :gap(tally) => omitted += tally.lines
    }

    add_row(edit body, piece, shown + folded + omitted)
  }

  total = counted(shown + folded + omitted, "line")
  header = "[log of {total}: {shown} shown, {folded} folded, {omitted} omitted]\n"
  warning = if may_lack_codes { missing_codes_warning } else { "" }
  prove header == header_of(pieces) + "\n" and warning == warning_of(may_lack_codes)
  text = "{header}{warning}{body}"
  Report {
    excerpt: Excerpt { text, shown, folded, omitted, error_codes, may_lack_codes },
    pieces: proof_only(pieces),
  }
}

fn add_row(edit body: Text, piece: Piece, number: Size) {
  claim body == old body.bytes + row_of(piece, number) + "\n"

  match piece {
    :shown(line) => {
      body.add_int(number)
      if line.source is some(id) { body.add(" @{id}") }
      if line.error_code is some(code) { body.add("! error {code}") }
      body.add(": {line.text}\n")
    }
    :folded(Fold { period, tally }) => {
      body.add("[... {counted(tally.lines, "line")} folded in a cycle of {period}")
      body.add("{error_note(tally.errors)}]\n")
    }
    :gap(tally) =>
      body.add("[... {counted(tally.lines, "line")} omitted{error_note(tally.errors)}]\n")
  }
}

fn error_note(errors: Size) -> Text {
  if errors == 0 { "" } else { ", with {counted(errors, "error")}" }
}

fn counted(count: Size, noun: Str) -> Text {
  if count == 1 { "1 {noun}" } else { "{count} {noun}s" }
}
