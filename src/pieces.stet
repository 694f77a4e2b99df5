// What's kept of a log is a list of pieces, in order. Each line received is in exactly one piece.

part piece_terms

import ./history { Log, each_piece_is_in_place, is_summary }
import ./lines { Line, line_overhead }

// A count of lines, and of how many of them were errors. `ordinary` counts the others as a context
// does, so all those in one fold add just one to the tally of its piece.
pub data Tally { lines: Size = 0, errors: Size = 0, ordinary: Size = 0 }
  where errors <= lines and ordinary <= lines

// Lines that each repeat the one `period` lines earlier.
pub data Fold { period: Size, tally: Tally }

pub type Piece = shown(Line) | folded(Fold) | gap(Tally)

// A keeper counts its lines in a Size, so the count of any part of its log fits in one.
pub const max_lines = 1 << 56

pub fn Tally.plus(self, more: Tally) -> Tally {
  proved require @lines + more.lines <= max_lines

  Tally {
    lines: @lines + more.lines,
    errors: @errors + more.errors,
    ordinary: @ordinary + more.ordinary,
  }
}

pub fn Tally.of_line(line: Line) -> Tally {
  if line.error_code is none {
    Tally { lines: 1, ordinary: 1 }
  } else {
    Tally { lines: 1, errors: 1 }
  }
}

pub fn Piece.tally(self) -> Tally {
  match self {
    :shown(line) => Tally.of_line(line)
    :folded(fold) => Tally { ..fold.tally, ordinary: min(fold.tally.ordinary, 1) }
    :gap(tally) => tally
  }
}

// Returns what a piece is charged while it's stored, which is at most twice its size in an excerpt.
pub fn Piece.weight(self) -> Int {
  claim result == weight_of(self)

  if self is :shown(line) { line.weight() } else { line_overhead }
}

// Returns the code of the error that this piece is an example of.
pub fn Piece.error_code(self) -> Int? {
  if self is :shown(line) { line.error_code } else { none }
}

pub fn Piece.has_source(self) -> Bool { self is :shown(line) and line.source is not none }

// Returns the number of each piece's last line.
pub fn line_numbers(pieces: [Piece]) -> List<Size> {
  proved require line_count(pieces) <= max_lines
  claim result.size == pieces.size

  var numbers = List<Size>(), lines: Size = 0
  for at, piece in pieces {
    invariant lines == line_count(pieces[..at])

    lines += piece.tally().lines
    numbers.push(lines)
  }

  numbers
}

// Returns the position of the piece that has `line`, given the pieces' `line_numbers`.
pub fn position_of(line: Size, numbers: [Size]) -> Size? {
  claim if result is some(at) { at < numbers.size }

  at = numbers.partition_point(number => number < line)
  if at < numbers.size { at } else { none }
}

pub fn marked(positions: [Size], size: Size) -> List<Bool> {
  proved require every at in positions { at < size }
  claim result.size == size and result.count_of(true) <= positions.size
  claim every at in 0..size { result[at] == positions.has(at) }

  var is_marked = List.filled(size, false)
  for at in positions { is_marked[at] = true }
  is_marked
}

pub fn without_errors(positions: [Size], pieces: [Piece]) -> List<Size> {
  proved require every at in positions { at < pieces.size }
  claim every at in result { at < pieces.size and not is_error(pieces[at]) }

  positions.filter(at => pieces[at].error_code() is none)
}

// Keeps the chosen pieces, and turns each run of the others into one gap.
pub fn keep_only(pieces: [Piece], is_chosen: [Bool]) -> List<Piece> {
  require is_chosen.size == pieces.size
  proved require line_count(pieces) <= max_lines
  claim is_summary(result, pieces) and has_rounds_beside_folds(result)
  claim if not is_chosen.has(true) { is_one_gap_at_most(result) }
  claim if chooses_every_latest(pieces, is_chosen) { has_every_latest_of(result, pieces) }
  claim if chooses_no_earlier_example(pieces, is_chosen) { has_only_latest_of(result, pieces) }
  claim if chooses_only_errors(pieces, is_chosen) {
    is_errors_and_gaps(result) and shown_weight(result) == chosen_weight(pieces, is_chosen)
  }

  claim if chooses_newest_error(pieces, is_chosen) { newest_error(result) == newest_error(pieces) }
  claim total_weight(result) <= 2 * chosen_weight(pieces, is_chosen) + 8
  claim result.size <= pieces.size
  claim shown_count(result) <= is_chosen.count_of(true)

  var kept = List<Piece>(), gap = Tally {}
  spec var run = 0  // How many lines in a row have just been kept.
  for at, piece in pieces {
    invariant line_count(kept) + gap.lines == line_count(pieces[..at])
    invariant total_weight(kept) <= 2 * chosen_weight(pieces, is_chosen[..at])
    invariant kept.size + min(gap.lines, 1) <= at
    invariant if chooses_only_errors(pieces, is_chosen) {
      is_errors_and_gaps(kept)
        and kept.last() is not some(:gap(_))
        and shown_weight(kept) == chosen_weight(pieces, is_chosen[..at])
    }

    invariant shown_count(kept) <= is_chosen[..at].count_of(true)
    invariant if chooses_newest_error(pieces, is_chosen) {
      (any later in at..pieces.size { is_error(pieces[later]) })
        or newest_error(kept) == newest_error(pieces[..at])
    }

    invariant 0 <= run <= at and not is_chosen_line(pieces, is_chosen, at - run - 1)
    invariant is_shown_between(kept, kept.size - run, kept.size) and (run == 0 or gap.lines == 0)
    invariant every fold_at, each in kept {
      if each is :folded(fold) and not is_shown_between(kept, fold_at - fold.period, fold_at) {
        // The round after it is shown as far as it has come, and the rest is on its way.
        end = fold_at + 1 + fold.period
        is_shown_between(kept, fold_at + 1, min(end, kept.size))
          and if end > kept.size {
            gap.lines == 0 and at + end - kept.size <= run_end(pieces, is_chosen, at)
          }
      }
    }

    invariant every log: Log {
      if log.is_told_by(pieces) {
        log.is_told_by(kept) and log.has_tally_at(gap, line_count(kept))
      }
    }

    invariant if chooses_every_latest(pieces, is_chosen) {
      every code: Int {
        example_count(pieces[at..], code) > 0
          or latest_shown(kept, code) == latest_shown(pieces[..at], code)
      }
    }

    invariant if chooses_no_earlier_example(pieces, is_chosen) {
      every code: Int {
        example_count(kept, code) == 0
          or (example_count(kept, code) == 1
            and example_count(pieces[at..], code) == 0
            and latest_shown(kept, code) == latest_shown(pieces[..at], code))
      }
    }

    prove every log: Log {
      if log.is_told_by(pieces) { log.has_piece_at(piece, line_count(pieces[..at])) }
    } by {
      each_piece_is_in_place(log, pieces, at)
    }

    // This step and the next two make the proof much quicker.
    prove run_end(pieces, is_chosen, at)
      == if is_chosen_line(pieces, is_chosen, at) { run_end(pieces, is_chosen, at + 1) } else { at }

    // A fold that's kept has a round in the run before it, or in the run after it.
    prove if piece is :folded(fold) and is_kept(pieces, is_chosen, at) {
      fold.period <= run or at + fold.period < run_end(pieces, is_chosen, at + 1)
    }

    // Only this piece can change a code's latest example.
    prove every code: Int {
      latest_shown(pieces[..at + 1], code)
        == if is_example(piece, code) {
          line_count(pieces[..at]) + 1
        } else {
          latest_shown(pieces[..at], code)
        }
    }

    spec run = if is_chosen_line(pieces, is_chosen, at) { run + 1 } else { 0 }
    if is_kept(pieces, is_chosen, at) {
      if gap.lines > 0 { kept.push(:gap(gap)) }
      gap = Tally {}
      kept.push(piece)
    } else {
      gap = gap.plus(piece.tally())
    }
  }

  if gap.lines > 0 { kept.push(:gap(gap)) }
  kept
}

// A fold would say nothing without a whole round of its cycle beside it, so then it's omitted too.
fn is_kept(pieces: [Piece], is_chosen: [Bool], at: Size) -> Bool {
  require is_chosen.size == pieces.size, at < pieces.size

  is_chosen[at] and match pieces[at] {
    :shown(_) => true
    :folded(fold) => has_round(pieces, is_chosen, at, fold.period)
    :gap(_) => false
  }
}

// Returns whether a whole round is chosen on one side of the fold at `at`.
pub fn has_round(pieces: [Piece], is_chosen: [Bool], at: Size, period: Size) -> Bool {
  require is_chosen.size == pieces.size

  are_shown(pieces, is_chosen, at - period, at)
    or are_shown(pieces, is_chosen, at + 1, at + 1 + period)
}

fn are_shown(pieces: [Piece], is_chosen: [Bool], start: Int, end: Int) -> Bool {
  require is_chosen.size == pieces.size

  start >= 0
    and end <= pieces.size
    and every at in start..end { is_chosen[at] and pieces[at] is :shown(_) }
}

pub fn are_lines(pieces: [Piece], start: Int, count: Size) -> Bool {
  0 <= start <= pieces.size - count
    and pieces[start..start + count].all(piece => piece is :shown(_))
}
