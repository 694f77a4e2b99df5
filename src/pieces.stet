// What's kept of a log is a list of pieces, in order. Each line received is in exactly one piece.

import ./history { Log, each_piece_is_in_place, is_summary }
import ./lines { Line, line_overhead }

// A count of lines that aren't shown, and of how many of them were errors.
pub data Tally { lines: Size = 0, errors: Size = 0 } where errors <= lines

// Lines that each repeat the one `period` lines earlier.
pub data Fold { period: Size, tally: Tally }

pub type Piece = shown(Line) | folded(Fold) | gap(Tally)

pub spec fn lines_in(piece: Piece) -> Int {
  match piece {
    :shown(_) => 1
    :folded(fold) => fold.tally.lines
    :gap(tally) => tally.lines
  }
}

pub spec fn line_count(pieces: [Piece]) -> Int { pieces.sum(piece => lines_in(piece)) }

pub spec fn shown_count(pieces: [Piece]) -> Int { pieces.count(piece => piece is :shown(_)) }

// A keeper counts its lines in a Size, so the count of any part of its log fits in one.
pub const max_lines = 1 << 56

pub spec fn is_example(piece: Piece, code: Int) -> Bool {
  piece is :shown(line) and line.error_code == code
}

pub spec fn example_count(pieces: [Piece], code: Int) -> Int {
  pieces.count(piece => is_example(piece, code))
}

pub spec fn is_error(piece: Piece) -> Bool { piece is :shown(line) and line.error_code is not none }

// Returns the line number of the last error that's shown, or 0 if there's none.
pub spec fn newest_error(pieces: [Piece]) -> Int {
  claim 0 <= result <= line_count(pieces)

  last = pieces.last() else return 0
  if is_error(last) { line_count(pieces) } else { newest_error(pieces[..pieces.size - 1]) }
}

pub spec fn is_newest_error(pieces: [Piece], at: Int) -> Bool {
  0 <= at < pieces.size
    and is_error(pieces[at])
    and every later in at + 1..pieces.size { not is_error(pieces[later]) }
}

// Returns the line number of the last example of `code`, or 0 if it has none.
pub spec fn latest_shown(pieces: [Piece], code: Int) -> Int {
  claim 0 <= result <= newest_error(pieces)
  claim (result > 0) == (example_count(pieces, code) > 0)

  last = pieces.last() else return 0
  if is_example(last, code) {
    line_count(pieces)
  } else {
    latest_shown(pieces[..pieces.size - 1], code)
  }
}

// Says that the piece at `at` is an error, and that no later one has its code.
pub spec fn is_latest_example(pieces: [Piece], at: Int) -> Bool {
  0 <= at < pieces.size
    and pieces[at] is :shown(line)
    and line.error_code is some(code)
    and every later in at + 1..pieces.size { not is_example(pieces[later], code) }
}

pub spec fn lists_latest_examples(positions: [Size], pieces: [Piece]) -> Bool {
  (every at in positions { is_latest_example(pieces, at) }) and every at in 0..pieces.size {
    if is_latest_example(pieces, at) { positions.has(at) }
  }
}

pub fn Tally.plus(self, more: Tally) -> Tally {
  proved require @lines + more.lines <= max_lines

  Tally { lines: @lines + more.lines, errors: @errors + more.errors }
}

pub fn Piece.tally(self) -> Tally {
  match self {
    :shown(line) => Tally { lines: 1, errors: if line.error_code is none { 0 } else { 1 } }
    :folded(fold) => fold.tally
    :gap(tally) => tally
  }
}

// Returns what a piece is charged while it's stored, which is at most twice its size in an excerpt.
pub fn Piece.weight(self) -> Int {
  claim result == weight_of(self)

  if self is :shown(line) { line.weight() } else { line_overhead }
}

pub spec fn weight_of(piece: Piece) -> Int {
  8 + if piece is :shown(line) { line.text.size } else { 0 }
}

pub spec fn total_weight(pieces: [Piece]) -> Int { pieces.sum(piece => weight_of(piece)) }

pub spec fn shown_weight(pieces: [Piece]) -> Int {
  pieces.sum(piece => if piece is :shown(_) { weight_of(piece) } else { 0 })
}

pub spec fn chosen_weight(pieces: [Piece], is_chosen: [Bool]) -> Int {
  at = is_chosen.size - 1
  if not 0 <= at < pieces.size { return 0 }
  chosen_weight(pieces, is_chosen[..at]) + if is_chosen[at] { weight_of(pieces[at]) } else { 0 }
}

// Says that each piece is an error or a gap, and that no gap is empty or follows another.
pub spec fn is_errors_and_gaps(pieces: [Piece]) -> Bool {
  every at, piece in pieces {
    match piece {
      :shown(line) => line.error_code is not none
      :folded(_) => false
      :gap(tally) => tally.lines > 0 and (at == 0 or pieces[at - 1] is :shown(_))
    }
  }
}

pub spec fn chooses_only_errors(pieces: [Piece], is_chosen: [Bool]) -> Bool {
  is_chosen.size == pieces.size and every at in 0..pieces.size {
    if is_chosen[at] { is_error(pieces[at]) }
  }
}

// Returns the code of the error that this piece is an example of.
pub fn Piece.error_code(self) -> Int? {
  if self is :shown(line) { line.error_code } else { none }
}

pub spec fn has_no_line_over(pieces: [Piece], max_bytes: Int) -> Bool {
  every piece in pieces {
    if piece is :shown(line) { line.text.size <= max_bytes }
  }
}

// Says that a whole round is shown just before each fold, or just after it.
pub spec fn has_rounds_beside_folds(pieces: [Piece]) -> Bool {
  every at, piece in pieces {
    if piece is :folded(fold) {
      is_shown_between(pieces, at - fold.period, at)
        or is_shown_between(pieces, at + 1, at + 1 + fold.period)
    }
  }
}

pub spec fn is_shown_between(pieces: [Piece], start: Int, end: Int) -> Bool {
  0 <= start and end <= pieces.size and every at in start..end { pieces[at] is :shown(_) }
}

spec fn is_chosen_line(pieces: [Piece], is_chosen: [Bool], at: Int) -> Bool {
  0 <= at < pieces.size and at < is_chosen.size and is_chosen[at] and pieces[at] is :shown(_)
}

pub spec fn is_one_gap_at_most(pieces: [Piece]) -> Bool {
  pieces.size == 0 or (pieces.size == 1 and pieces[0] is :gap(_))
}

pub spec fn chooses_every_latest(pieces: [Piece], is_chosen: [Bool]) -> Bool {
  is_chosen.size == pieces.size and every at in 0..pieces.size {
    if is_latest_example(pieces, at) { is_chosen[at] }
  }
}

pub spec fn chooses_newest_error(pieces: [Piece], is_chosen: [Bool]) -> Bool {
  is_chosen.size == pieces.size and every at in 0..pieces.size {
    if is_newest_error(pieces, at) { is_chosen[at] }
  }
}

pub spec fn chooses_no_earlier_example(pieces: [Piece], is_chosen: [Bool]) -> Bool {
  is_chosen.size == pieces.size and every at in 0..pieces.size {
    if is_chosen[at] and pieces[at].error_code() is not none { is_latest_example(pieces, at) }
  }
}

pub spec fn has_no_code_twice(pieces: [Piece]) -> Bool {
  every code: Int { example_count(pieces, code) <= 1 }
}

pub spec fn has_every_latest_of(pieces: [Piece], original: [Piece]) -> Bool {
  every code: Int { latest_shown(pieces, code) == latest_shown(original, code) }
}

pub spec fn has_only_latest_of(pieces: [Piece], original: [Piece]) -> Bool {
  has_no_code_twice(pieces) and every code: Int {
    latest_shown(pieces, code) == 0 or latest_shown(pieces, code) == latest_shown(original, code)
  }
}

// Keeps the chosen pieces, and turns each run of the others into one gap.
pub fn keep_only(pieces: [Piece], is_chosen: [Bool]) -> List<Piece> {
  require is_chosen.size == pieces.size
  proved require line_count(pieces) <= max_lines
  claim is_summary(result, pieces) and has_rounds_beside_folds(result)
  claim if not is_chosen.has(true) { is_one_gap_at_most(result) }
  claim if chooses_every_latest(pieces, is_chosen) { has_every_latest_of(result, pieces) }
  claim if chooses_no_earlier_example(pieces, is_chosen) { has_only_latest_of(result, pieces) }
  claim if chooses_only_errors(pieces, is_chosen) {
    is_errors_and_gaps(result) and shown_weight(result) == chosen_weight(pieces, is_chosen)
  }

  claim if chooses_newest_error(pieces, is_chosen) { newest_error(result) == newest_error(pieces) }
  claim total_weight(result) <= 2 * chosen_weight(pieces, is_chosen) + 8
  claim result.size <= pieces.size
  claim shown_count(result) <= is_chosen.count_of(true)

  var kept = List<Piece>(), gap = Tally {}
  spec var run = 0  // How many lines in a row have just been kept.
  for at, piece in pieces {
    invariant line_count(kept) + gap.lines == line_count(pieces[..at])
    invariant total_weight(kept) <= 2 * chosen_weight(pieces, is_chosen[..at])
    invariant kept.size + min(gap.lines, 1) <= at
    invariant if chooses_only_errors(pieces, is_chosen) {
      is_errors_and_gaps(kept)
        and kept.last() is not some(:gap(_))
        and shown_weight(kept) == chosen_weight(pieces, is_chosen[..at])
    }

    invariant shown_count(kept) <= is_chosen[..at].count_of(true)
    invariant if chooses_newest_error(pieces, is_chosen) {
      (any later in at..pieces.size { is_error(pieces[later]) })
        or newest_error(kept) == newest_error(pieces[..at])
    }

    invariant 0 <= run <= at and not is_chosen_line(pieces, is_chosen, at - run - 1)
    invariant is_shown_between(kept, kept.size - run, kept.size) and (run == 0 or gap.lines == 0)
    invariant every fold_at, each in kept {
      if each is :folded(fold) and not is_shown_between(kept, fold_at - fold.period, fold_at) {
        end = fold_at + 1 + fold.period
        is_shown_between(kept, fold_at + 1, min(end, kept.size))
          and if end > kept.size {
            gap.lines == 0
              and every next in at..at + end - kept.size { is_chosen_line(pieces, is_chosen, next) }
          }
      }
    }

    invariant every log: Log {
      if log.is_told_by(pieces) {
        log.is_told_by(kept) and log.has_tally_at(gap, line_count(kept))
      }
    }

    invariant if chooses_every_latest(pieces, is_chosen) {
      every code: Int {
        example_count(pieces[at..], code) > 0
          or latest_shown(kept, code) == latest_shown(pieces[..at], code)
      }
    }

    invariant if chooses_no_earlier_example(pieces, is_chosen) {
      every code: Int {
        example_count(kept, code) == 0
          or (example_count(kept, code) == 1
            and example_count(pieces[at..], code) == 0
            and latest_shown(kept, code) == latest_shown(pieces[..at], code))
      }
    }

    prove every log: Log {
      if log.is_told_by(pieces) { log.has_piece_at(piece, line_count(pieces[..at])) }
    } by {
      each_piece_is_in_place(log, pieces, at)
    }

    // This step makes the proof much quicker.
    prove every code: Int {
      latest_shown(pieces[..at + 1], code)
        == if is_example(piece, code) {
          line_count(pieces[..at]) + 1
        } else {
          latest_shown(pieces[..at], code)
        }
    }

    spec run = if is_chosen_line(pieces, is_chosen, at) { run + 1 } else { 0 }
    if is_kept(pieces, is_chosen, at) {
      if gap.lines > 0 { kept.push(:gap(gap)) }
      gap = Tally {}
      kept.push(piece)
    } else {
      gap = gap.plus(piece.tally())
    }
  }

  if gap.lines > 0 { kept.push(:gap(gap)) }
  kept
}

// A fold would say nothing without a whole round of its cycle beside it, so then it's omitted too.
fn is_kept(pieces: [Piece], is_chosen: [Bool], at: Size) -> Bool {
  require is_chosen.size == pieces.size, at < pieces.size

  is_chosen[at] and match pieces[at] {
    :shown(_) => true
    :folded(fold) => has_round(pieces, is_chosen, at, fold.period)
    :gap(_) => false
  }
}

// Returns whether a whole round is chosen on one side of the fold at `at`.
pub fn has_round(pieces: [Piece], is_chosen: [Bool], at: Size, period: Size) -> Bool {
  require is_chosen.size == pieces.size

  are_shown(pieces, is_chosen, at - period, at)
    or are_shown(pieces, is_chosen, at + 1, at + 1 + period)
}

fn are_shown(pieces: [Piece], is_chosen: [Bool], start: Int, end: Int) -> Bool {
  require is_chosen.size == pieces.size

  start >= 0
    and end <= pieces.size
    and every at in start..end { is_chosen[at] and pieces[at] is :shown(_) }
}
