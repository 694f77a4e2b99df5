// Finds how much of an order there's room for in an excerpt.

import ./history { is_summary }
import ./lines { longest_text }
import ./pieces {
  Piece, has_every_latest_of, has_no_code_twice, has_no_earlier_example, has_no_line_over,
  has_only_latest_of, has_rounds_beside_folds, is_error, is_errors_and_gaps, is_newest_error,
  is_one_gap_at_most, keep_only, line_count, lists_latest_examples, marked, max_lines, newest_error,
  shown_count, shown_weight, starts_with_newest_error, total_weight,
}
import ./report { Report, min_budget, render }
import ./room {
  has_too_many_codes, is_bare_and_over, mask_of, one_error_fits, room_beside_a_line, weight_at,
  weights_of_positions,
}
import ./sizes { line_size }

pub type Budget = Size where it >= min_budget

// A line is cut at a quarter of the budget, if not sooner.
pub spec fn longest_line(budget: Int) -> Int { longest_text(budget / 4) }

pub data Order {
  // The positions of the pieces that may be kept, best first. What's kept is a prefix of these.
  positions: List<Size>,
  // How many of them it takes to have every code, and so no warning. This is none if there's a
  // warning however many fit.
  codes_end: Size?,
  // The counts that an excerpt mustn't fall short of if they fit, in rising order.
  tier_ends: List<Size>,
  // Which way the search rounds when it halves. Either is right, but they can end at different
  // counts, so changing this changes some excerpts.
  rounds_up: Bool = false,
}

// Says that an order can't put a second example of one code ahead of the last one of another.
pub spec fn Order.is_fair(self, pieces: [Piece]) -> Bool {
  (every at in @positions { at < pieces.size })
    and (every end in @tier_ends { end <= @positions.size })
    and starts_with_newest_error(@positions, pieces)
    and if @codes_end is some(count) {
      count <= @positions.size
        and lists_latest_examples(@positions[..count], pieces)
        and @tier_ends.has(count)
        and every end in @tier_ends { count <= end }
    } else {
      has_no_earlier_example(@positions, pieces)
    }
}

pub fn Order.may_lack_codes(self, count: Size) -> Bool {
  not (@codes_end is some(end) and end <= count)
}

// Says that `pieces` either have the latest example of each code in `before`, or have no examples
// but latest ones.
pub spec fn is_fair_cut(pieces: [Piece], may_lack_codes: Bool, before: [Piece]) -> Bool {
  is_summary(pieces, before)
    and has_rounds_beside_folds(pieces)
    and if may_lack_codes {
      has_only_latest_of(pieces, before)
    } else {
      has_every_latest_of(pieces, before)
    }
}

// Says that `report` is a fair cut of `pieces` that fits, and that has their most recent error.
pub spec fn is_fair_excerpt(report: Report, pieces: [Piece], budget: Int) -> Bool {
  report.excerpt.text.size <= budget
    and report.excerpt.line_count() == line_count(pieces)
    and newest_error(report.pieces) == newest_error(pieces)
    and is_fair_cut(report.pieces, report.excerpt.may_lack_codes, pieces)
}

// An excerpt of the first `count` positions of an order.
pub data Cut { count: Size, report: Report }

fn Cut.fits(self, budget: Budget) -> Bool { @report.excerpt.text.size <= budget }

spec fn Cut.is_of(self, order: Order, pieces: [Piece]) -> Bool {
  @count <= order.positions.size
    and @report.excerpt.may_lack_codes == order.may_lack_codes(@count)
    and @report.excerpt.line_count() == line_count(pieces)
    and is_fair_cut(@report.pieces, @report.excerpt.may_lack_codes, pieces)
    and if @count > 0 or not has_errors(pieces) {
      newest_error(@report.pieces) == newest_error(pieces)
    }
}

spec fn has_errors(pieces: [Piece]) -> Bool {
  any at in 0..pieces.size { is_newest_error(pieces, at) }
}

// Returns a cut that fits, and that wouldn't with the next piece as well.
//
// A short line can take less room than the gap that replaces it, so more may fit where less
// doesn't, and halving could miss it. So the search starts from the last tier end that fits.
pub fn Order.fit(self, pieces: [Piece], budget: Budget) -> Cut {
  proved require line_count(pieces) <= max_lines and has_no_line_over(pieces, longest_line(budget))
  proved require @is_fair(pieces)
  claim is_fair_excerpt(result.report, pieces, budget)
  claim result.report.excerpt.may_lack_codes == @may_lack_codes(result.count)
  claim if @codes_end is some(end) and result.count < end { has_too_many_codes(pieces, budget) }

  var best = @last_tier_that_fits(pieces, budget)
  rounding = if @rounds_up { 1 } else { 0 }
  var too_many = @positions.size + rounding
  while best.count + 1 < too_many {
    decreases too_many - best.count
    invariant best.is_of(self, pieces) and best.fits(budget)
    invariant too_many > 1 or best.count > 0 or not has_errors(pieces)

    candidate = @cut(pieces, best.count + (too_many - best.count + rounding) / 2)
    if candidate.fits(budget) { best = candidate } else { too_many = candidate.count }
  }

  best
}

// The end of the order counts as a tier end, and so does its start.
fn Order.last_tier_that_fits(self, pieces: [Piece], budget: Budget) -> Cut {
  proved require line_count(pieces) <= max_lines and has_no_line_over(pieces, longest_line(budget))
  proved require @is_fair(pieces)
  claim result.is_of(self, pieces) and result.fits(budget)
  claim if @codes_end is some(end) and result.count < end { has_too_many_codes(pieces, budget) }
  claim if has_errors(pieces) { result.count > 0 or @positions.size > 1 }

  if not is_far_too_much(pieces, @positions, budget) {
    whole = @cut(pieces, @positions.size)
    if whole.fits(budget) { return whole }
  }

  for tier, end in reverse @tier_ends {
    invariant if @codes_end is some(count) and @tier_ends[tier..].has(count) {
      has_too_many_codes(pieces, budget)
    }

    candidate = @cut(pieces, end)
    if candidate.fits(budget) { return candidate }

    // If the latest examples alone don't fit, that's what it means to have too many codes.
    prove if @codes_end == end { is_bare_and_over(candidate.report.pieces, budget) }
  }

  @cut(pieces, 0)
}

// Returns whether the lines after the first are over the budget by themselves. Finding that out by
// writing them would take one more copy of all that's stored.
fn is_far_too_much(pieces: [Piece], positions: [Size], budget: Budget) -> Bool {
  proved require every at in positions { at < pieces.size }
  claim if result { positions.size > 1 }

  var room: Int = budget, is_counted = List.filled(pieces.size, false)
  for index in 1..positions.size {
    at = positions[index]
    if pieces[at] is :shown(line) and not is_counted[at] { room -= line_size(line, number: 1) }
    if room < 0 { return true }
    is_counted[at] = true
  }

  false
}

fn Order.cut(self, pieces: [Piece], count: Size) -> Cut {
  proved require line_count(pieces) <= max_lines and @is_fair(pieces) and count <= @positions.size
  claim result.count == count and result.is_of(self, pieces)
  claim if @codes_end == count {
    is_errors_and_gaps(result.report.pieces) and has_no_code_twice(result.report.pieces)
  }

  claim if count == 1 and has_errors(pieces) {
    result.report.excerpt.text.size <= room_beside_a_line() + weight_at(pieces, @positions[..1])
  }

  claim if count == 0 { result.report.excerpt.text.size <= min_budget }

  kept = @first_pieces(pieces, count)
  proof if count == 1 and has_errors(pieces) { one_error_fits(kept, @may_lack_codes(count)) }
  Cut { count, report: render(kept, @may_lack_codes(count)) }
}

fn Order.first_pieces(self, pieces: [Piece], count: Size) -> List<Piece> {
  proved require line_count(pieces) <= max_lines and @is_fair(pieces) and count <= @positions.size
  claim is_fair_cut(result, @may_lack_codes(count), pieces)
  claim if @codes_end == count { is_errors_and_gaps(result) and has_no_code_twice(result) }
  claim if count > 0 or not has_errors(pieces) { newest_error(result) == newest_error(pieces) }
  claim if every at in @positions[..count] { is_error(pieces[at]) } {
    is_errors_and_gaps(result)
      and shown_count(result) <= count
      and shown_weight(result) <= weight_at(pieces, @positions[..count])
  }

  claim total_weight(result) <= 2 * weight_at(pieces, @positions[..count]) + 8
  claim if count == 0 { is_one_gap_at_most(result) }

  positions = @positions[..count]
  is_chosen = marked(positions, pieces.size)
  proof weights_of_positions(pieces, positions)
  prove is_chosen == mask_of(positions, pieces.size)
  keep_only(pieces, is_chosen)
}
