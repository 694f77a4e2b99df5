// Says, for proofs, when a log's error codes don't all fit.

import ./history { Log, is_summary, later_lines_change_nothing }
import ./lines { heaviest_line }
import ./pieces {
  Piece, chosen_weight, has_every_latest_of, has_no_code_twice, is_errors_and_gaps, keep_only,
  line_count, lists_latest_examples, max_lines, shown_count, shown_weight, weight_of,
}
import ./wording { body_of, folded_count, omitted_count, text_of }

// Says that at some point in the log, an excerpt of nothing but each code's latest example, with
// one gap between them, would have been over the budget.
pub spec fn has_had_too_many_codes(log: Log, budget: Int) -> Bool {
  any barest: List<Piece> {
    log.is_told_by(barest) and log.has_latest_in(barest, false) and is_bare_and_over(barest, budget)
  }
}

pub spec fn is_bare_and_over(pieces: [Piece], budget: Int) -> Bool {
  is_errors_and_gaps(pieces) and has_no_code_twice(pieces) and text_of(pieces, false).size > budget
}

// Says the same of the point where `pieces` end.
pub spec fn has_too_many_codes(pieces: [Piece], budget: Int) -> Bool {
  any barest: List<Piece> {
    is_summary(barest, pieces)
      and has_every_latest_of(barest, pieces)
      and is_bare_and_over(barest, budget)
  }
}

pub proof fn too_many_for_the_log(log: Log, pieces: [Piece], budget: Int) {
  claim if log.is_told_by(pieces)
      and log.has_latest_in(pieces, false)
      and has_too_many_codes(pieces, budget) {
    has_had_too_many_codes(log, budget)
  }
}

pub proof fn too_many_stays_so(log: Log, longer: Log, budget: Int) {
  require log.entries.is_prefix_of(longer.entries)
  claim if has_had_too_many_codes(log, budget) { has_had_too_many_codes(longer, budget) }

  prove every barest: List<Piece> {
    if log.is_told_by(barest) and log.has_latest_in(barest, false) {
      longer.is_told_by(barest) and longer.has_latest_in(barest, false)
    }
  } by {
    later_lines_change_nothing(log, longer, barest)
  }
}

pub spec fn weight_at(pieces: [Piece], positions: [Size]) -> Int {
  positions.sum(at => if at < pieces.size { weight_of(pieces[at]) } else { 0 })
}

pub spec fn mask_of(positions: [Size], size: Int) -> List<Bool> {
  range_list(0, size).map(at => any position in positions { position == at })
}

// Latest examples that outweigh a budget don't fit in it.
pub proof fn too_heavy_is_too_many(pieces: [Piece], latest: [Size], budget: Int) {
  require lists_latest_examples(latest, pieces), every at: Size { latest.count_of(at) <= 1 }
  require line_count(pieces) <= max_lines, pieces.size <= 1 << 48
  claim if weight_at(pieces, latest) > budget { has_too_many_codes(pieces, budget) }

  spec is_chosen = mask_of(latest, pieces.size)
  spec barest = keep_only(pieces, is_chosen)
  weights_of_positions(pieces, latest)
  errors_outgrow_their_weight(barest)
  prove is_summary(barest, pieces) and has_every_latest_of(barest, pieces)
  prove if weight_at(pieces, latest) > budget { is_bare_and_over(barest, budget) }
}

proof fn errors_outgrow_their_weight(pieces: [Piece]) {
  require every piece in pieces {
    if piece is :shown(line) { line.error_code is not none }
  }

  claim body_of(pieces).size >= shown_weight(pieces)

  if pieces.size > 0 { errors_outgrow_their_weight(pieces[..pieces.size - 1]) }
}

pub proof fn weights_of_positions(pieces: [Piece], positions: [Size]) {
  require every at in positions { at < pieces.size }

  spec weight = chosen_weight(pieces, mask_of(positions, pieces.size))
  claim weight <= weight_at(pieces, positions)
  claim if every at: Size { positions.count_of(at) <= 1 } { weight == weight_at(pieces, positions) }

  if positions.last() is some(last) {
    spec others = positions[..positions.size - 1]
    weights_of_positions(pieces, others)
    prove mask_of(positions, pieces.size) == mask_of(others, pieces.size).with_item_at(last, true)
    one_more_chosen(pieces, mask_of(others, pieces.size), last)
  }
}

proof fn one_more_chosen(pieces: [Piece], is_chosen: [Bool], at: Int) {
  require 0 <= at < is_chosen.size <= pieces.size
  claim chosen_weight(pieces, is_chosen.with_item_at(at, true))
    == chosen_weight(pieces, is_chosen) + if is_chosen[at] { 0 } else { weight_of(pieces[at]) }

  last = is_chosen.size - 1
  if at < last { one_more_chosen(pieces, is_chosen[..last], at) }
}

// What the smallest budget leaves beside its heaviest line, which is 346 bytes. A larger one leaves
// more, since a line is cut at a quarter of the budget.
pub spec fn room_beside_a_line() -> Int { 512 - heaviest_line(512 / 4) }

// One error with a gap on each side fits in any budget, however large their counts are.
pub proof fn one_error_fits(pieces: [Piece], may_lack_codes: Bool) {
  require is_errors_and_gaps(pieces), shown_count(pieces) <= 1, line_count(pieces) <= max_lines
  claim text_of(pieces, may_lack_codes).size <= room_beside_a_line() + shown_weight(pieces)

  size_of_errors_and_gaps(pieces)
  count_has_17_digits(line_count(pieces))
  count_has_17_digits(omitted_count(pieces))
}

proof fn count_has_17_digits(count: Int) {
  require 0 <= count <= max_lines
  claim decimal(count).size <= 17 by { unfold decimal(count) 17 }
}

// With numbers of 20 bytes, an error's row is 65 bytes more than its weight, and a gap's row is 75.
proof fn size_of_errors_and_gaps(pieces: [Piece]) {
  require is_errors_and_gaps(pieces), line_count(pieces) <= max_lines

  spec gaps = shown_count(pieces) + if pieces.last() is some(:gap(_)) { 1 } else { 0 }
  claim body_of(pieces).size <= shown_weight(pieces) + 65 * shown_count(pieces) + 75 * gaps
  claim folded_count(pieces) == 0 and 0 <= omitted_count(pieces) <= line_count(pieces)

  if pieces.size > 0 { size_of_errors_and_gaps(pieces[..pieces.size - 1]) }
}
