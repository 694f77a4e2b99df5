// Says, for proofs, how pieces relate to the whole log, which the library doesn't store.

import ./lines { Line, has_no_control_byte }
import ./pieces { Piece, Tally, has_no_line_over, latest_shown, line_count, newest_error }

// Every line that was added, in order.
pub spec data Log { entries: List<Entry> }

// A line's shape is what it's compared by.
pub spec data Entry { line: Line, shape: List<u8> }

pub spec fn Log.size(self) -> Int { @entries.size }

pub spec fn Log.has_sources(self) -> Bool {
  any entry in @entries { entry.line.source is not none }
}

pub spec fn Log.is_printable(self, max_bytes: Int) -> Bool {
  every entry in @entries {
    has_no_control_byte(entry.line.text) and entry.line.text.size <= max_bytes
  }
}

pub spec fn Log.is_latest_of_its_code(self, at: Int) -> Bool {
  0 <= at < @size()
    and @entries[at].line.error_code is some(code)
    and every later in at + 1..@size() { @entries[later].line.error_code != code }
}

pub spec fn Log.is_last_error(self, at: Int) -> Bool {
  0 <= at < @size()
    and @entries[at].line.error_code is not none
    and every later in at + 1..@size() { @entries[later].line.error_code is none }
}

// Says that the pieces follow the log from its start, with nothing skipped or out of order.
pub spec fn Log.is_told_by(self, pieces: [Piece]) -> Bool {
  last = pieces.last() else return true
  before = pieces[..pieces.size - 1]
  @is_told_by(before) and @has_piece_at(last, line_count(before))
}

pub spec fn Log.has_piece_at(self, piece: Piece, start: Int) -> Bool {
  match piece {
    :shown(line) => 0 <= start < @size() and @entries[start].line == line
    :folded(fold) => @has_tally_at(fold.tally, start)
      and @repeats(start, start + fold.tally.lines + fold.period, fold.period)
    :gap(tally) => @has_tally_at(tally, start)
  }
}

pub spec fn Log.has_tally_at(self, tally: Tally, start: Int) -> Bool {
  0 <= start
    and start + tally.lines <= @size()
    and tally.errors == error_count(@entries[start..start + tally.lines])
}

pub spec fn error_count(entries: [Entry]) -> Int {
  entries.count(entry => entry.line.error_code is not none)
}

// Says that each line from `start` to `end` has the shape, the code and the source of the one
// `period` earlier.
pub spec fn Log.repeats(self, start: Int, end: Int, period: Int) -> Bool {
  1 <= period <= start and end <= @size() and every at in start..end {
    @entries[at].shape == @entries[at - period].shape
      and @entries[at].line.error_code == @entries[at - period].line.error_code
      and @entries[at].line.source == @entries[at - period].line.source
  }
}

// Says that no error in the part of the log that the pieces cover comes after the last example of
// its code. If codes may be lacking, one may have no example at all, but only if a later error is
// shown.
pub spec fn Log.has_latest_in(self, pieces: [Piece], may_lack_codes: Bool) -> Bool {
  line_count(pieces) <= @size() and every at in 0..line_count(pieces) {
    if @entries[at].line.error_code is some(code) {
      latest_shown(pieces, code) >= at + 1
        or (may_lack_codes and latest_shown(pieces, code) == 0 and newest_error(pieces) >= at + 1)
    }
  }
}

// Says that `after` tells the same log as `before`, in less detail.
pub spec fn is_summary(after: [Piece], before: [Piece]) -> Bool {
  line_count(after) == line_count(before) and every log: Log {
    if log.is_told_by(before) { log.is_told_by(after) }
  }
}

pub proof fn later_lines_change_nothing(log: Log, longer: Log, pieces: [Piece]) {
  require log.entries.is_prefix_of(longer.entries)
  claim if log.is_told_by(pieces) { longer.is_told_by(pieces) }

  if pieces.size > 0 {
    later_lines_change_nothing(log, longer, pieces[..pieces.size - 1])
  }
}

pub proof fn each_piece_is_in_place(log: Log, pieces: [Piece], at: Int) {
  require 0 <= at < pieces.size, log.is_told_by(pieces)
  claim log.has_piece_at(pieces[at], line_count(pieces[..at]))

  if at < pieces.size - 1 { each_piece_is_in_place(log, pieces[..pieces.size - 1], at) }
}

pub proof fn shown_lines_are_printable(log: Log, pieces: [Piece], max_bytes: Int) {
  require log.is_told_by(pieces), log.is_printable(max_bytes)
  claim every piece in pieces {
    if piece is :shown(line) { has_no_control_byte(line.text) }
  }

  claim has_no_line_over(pieces, max_bytes)
}

// A folded line comes again in the round that follows the fold, which starts at `end`.
pub proof fn comes_again(log: Log, start: Int, end: Int, period: Int, at: Int) {
  require log.repeats(start, end + period, period), start <= at < end + period
  decreases end + period - at
  claim any later in end..end + period {
    log.entries[later].line.error_code == log.entries[at].line.error_code
  }

  if at < end { comes_again(log, start, end, period, at + period) }
}
