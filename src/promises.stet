// Says, for proofs, what the text of an excerpt promises about the whole log.

import ./history { Log, shown_lines_are_printable }
import ./pieces { Piece, has_rounds_beside_folds, latest_shown, line_count, newest_error }
import ./report { Excerpt, is_written_from }
import ./wording { line_row, lines_of, rows_of, splits_into_lines, warning }

pub spec fn is_true_to(excerpt: Excerpt, log: Log) -> Bool {
  any pieces: List<Piece> {
    reads_as(excerpt, pieces) and are_true_to(pieces, log, excerpt.may_lack_codes)
  }
}

// The text has one line for each piece, under a header that adds them up.
pub spec fn reads_as(excerpt: Excerpt, pieces: [Piece]) -> Bool {
  is_written_from(excerpt, pieces)
    and excerpt.text.parts('\n') == lines_of(pieces, excerpt.may_lack_codes) + [[]]
}

// The pieces cover the whole log, and each is true of the place where it stands.
pub spec fn are_true_to(pieces: [Piece], log: Log, may_lack_codes: Bool) -> Bool {
  line_count(pieces) == log.size()
    and log.is_told_by(pieces)
    and has_rounds_beside_folds(pieces)
    and log.has_latest_in(pieces, may_lack_codes)
}

// Says that the text has the log's line at `at`, under its own number.
pub spec fn has_line(text: [u8], log: Log, at: Int) -> Bool {
  0 <= at < log.size() and text.parts('\n').has(line_row(log.entries[at].line, at + 1))
}

pub spec fn has_warning(text: [u8]) -> Bool { text.parts('\n').has(warning()) }

pub spec fn has_every_latest_error(text: [u8], log: Log) -> Bool {
  every at in 0..log.size() {
    if log.is_latest_of_its_code(at) { has_line(text, log, at) }
  }
}

pub spec fn has_last_error(text: [u8], log: Log) -> Bool {
  every at in 0..log.size() {
    if log.is_last_error(at) { has_line(text, log, at) }
  }
}

pub proof fn text_is_true(excerpt: Excerpt, pieces: [Piece], log: Log, max_bytes: Int) {
  require is_written_from(excerpt, pieces), are_true_to(pieces, log, excerpt.may_lack_codes)
  require log.is_printable(max_bytes), pieces.size <= 1 << 48
  claim reads_as(excerpt, pieces) and is_true_to(excerpt, log)
  claim has_last_error(excerpt.text, log)
  claim has_warning(excerpt.text) == excerpt.may_lack_codes
  claim every at in 0..log.size() {
    if log.is_latest_of_its_code(at)
        and log.entries[at].line.error_code is some(code)
        and latest_shown(pieces, code) > 0 {
      has_line(excerpt.text, log, at)
    }
  }

  shown_lines_are_printable(log, pieces, max_bytes)
  newest_error_has_a_row(pieces, log)
  splits_into_lines(pieces, excerpt.may_lack_codes)
  no_row_is_the_warning(pieces)
  prove every at in 0..log.size() {
    if log.is_latest_of_its_code(at)
        and log.entries[at].line.error_code is some(code)
        and latest_shown(pieces, code) > 0 {
      rows_of(pieces).has(line_row(log.entries[at].line, at + 1))
    }
  } by {
    latest_example_has_a_row(pieces, log, log.entries[at].line.error_code else 0)
  }
}

proof fn no_row_is_the_warning(pieces: [Piece]) {
  claim not rows_of(pieces).has(warning())

  if pieces.size > 0 { no_row_is_the_warning(pieces[..pieces.size - 1]) }
}

proof fn latest_example_has_a_row(pieces: [Piece], log: Log, code: Int) {
  require log.is_told_by(pieces)

  spec number = latest_shown(pieces, code)
  claim if number > 0 {
    number <= log.size()
      and log.entries[number - 1].line.error_code == code
      and rows_of(pieces).has(line_row(log.entries[number - 1].line, number))
  }

  if pieces.size > 0 {
    latest_example_has_a_row(pieces[..pieces.size - 1], log, code)
  }
}

proof fn newest_error_has_a_row(pieces: [Piece], log: Log) {
  require log.is_told_by(pieces)

  spec number = newest_error(pieces)
  claim if number > 0 {
    number <= log.size()
      and log.entries[number - 1].line.error_code is not none
      and rows_of(pieces).has(line_row(log.entries[number - 1].line, number))
  }

  if pieces.size > 0 { newest_error_has_a_row(pieces[..pieces.size - 1], log) }
}
