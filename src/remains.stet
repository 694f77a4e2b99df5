// Decides how many of the ranked pieces there's room for.

import ./examples { Examples }
import ./history { is_summary }
import ./holding { hold_lead_ups, hold_start_up }
import ./pieces {
  Piece, has_every_latest_of, has_no_code_twice, has_no_earlier_example, has_no_line_over,
  has_only_latest_of, has_rounds_beside_folds, is_errors_and_gaps, is_one_gap_at_most, keep_only,
  line_count, line_numbers, marked, max_lines, newest_error, position_of, shown_count, shown_weight,
  starts_with_newest_error, total_weight, without_errors,
}
import ./quarter { Quarter }
import ./orders { Ranking, rank }
import ./report { Report, min_budget, render }
import ./reserve { context_to_store }
import ./room {
  has_too_many_codes, is_bare_and_over, mask_of, one_error_fits, too_heavy_is_too_many, weight_at,
  weights_of_positions,
}
import ./sizes { line_size }
import ./start_up { StartUp }
import ./trails { Trails }

pub type Budget = Size where it >= min_budget

// A line is cut at a quarter of the budget, and then has a note of what's missing.
pub spec fn longest_line(budget: Int) -> Int { budget / 4 + 30 }

// What the trims have found of a log's codes. It only ever moves down this list.
//
// An excerpt's `may_lack_codes`, which is the warning, is worked out anew each time. It's true if a
// code is lost, or else if the codes don't fit in that excerpt, whatever the trims have found.
pub type CodeState =
  // The latest examples have fitted in the budget at every trim.
  | fitted
  // They haven't, so context is now stored for older errors too. Every code still has an example.
  | overflowed
  // They've been too much even to store. Which codes went isn't remembered, since there may be any
  // number of them, so from now on only latest examples are kept.
  | lost

// What's left of a log.
pub data Remains {
  pieces: List<Piece> = [],
  codes: CodeState = :fitted,
  // The weight that the last trim kept only for start-up lines, and for sources that may yet fail.
  held_weight: i128 = 0,
  // The positions of the errors that would have gone by now, if they hadn't been held.
  spare_errors: Set<Size> = Set(),
  // The last line at which a favored start-up row may begin. This is `first_lines`, until a trim
  // finds that a row before that is over the eighth.
  start_up_end: Size = 0,
}

pub fn Remains.has_lost_code(self) -> Bool { @codes is :lost }

pub fn Remains.weight(self) -> i128 {
  proved require total_weight(@pieces) <= i128.max_value()
  claim result == total_weight(@pieces)

  var weight: i128 = 0
  for piece in @pieces { weight += piece.weight() }

  weight
}

// Says that `pieces` either have the latest example of each code that `before` ever had, or have
// no examples but latest ones.
pub spec fn is_fair_cut(pieces: [Piece], may_lack_codes: Bool, before: Remains) -> Bool {
  is_summary(pieces, before.pieces)
    and has_rounds_beside_folds(pieces)
    and if may_lack_codes {
      has_only_latest_of(pieces, before.pieces)
    } else {
      not before.has_lost_code() and has_every_latest_of(pieces, before.pieces)
    }
}

// Ranking is done in batches, so that its cost for each line doesn't depend on the budget. A trim
// keeps this many budgets' weight, which covers whatever could fit in an excerpt, and the next one
// comes when as much again has arrived.
pub const budgets_per_trim = 2

// Returns the most that the best pieces weigh after a trim, with the gaps between them.
pub fn usual_weight(budget: Budget) -> Int { 2 * budgets_per_trim * budget + 8 }

// A trim goes through all that's held, so it waits until as much again has arrived.
pub fn Remains.weight_between_trims(self, budget: Budget) -> i128 {
  max(budgets_per_trim * budget, @held_weight)
}

// Returns how much may arrive after the trim that left these. If context has taken what's stored
// past its usual limit, the next trim comes that much sooner.
pub fn Remains.weight_until_trim(self, budget: Budget) -> i128 {
  proved require total_weight(@pieces) <= i128.max_value()
    and 0 <= 4 * @held_weight <= i128.max_value()

  excess = max(@weight() - usual_weight(budget) - 2 * @held_weight, 0)
  @weight_between_trims(budget) - excess
}

// Keeps as many of the best pieces as an excerpt could ever need. The context that would go
// ahead of a flood of codes has up to one more budget, so that storing it never costs a code.
// The sources' lead-ups and the start-up lines have room of their own for the same reason.
pub fn Remains.trimmed(self, trails: Trails, budget: Budget) -> Remains {
  proved require trails.are_among(@pieces)
  proved require line_count(@pieces) <= max_lines
    and has_no_line_over(@pieces, longest_line(budget))
  claim newest_error(result.pieces) == newest_error(@pieces)
  claim total_weight(result.pieces) <= usual_weight(budget) + 2 * result.held_weight + 2 * budget
  claim 0
    <= result.held_weight
    <= 3 * budget * trails.open.size + if @start_up_end > 0 { budget / 4 } else { 0 }
  claim result.start_up_end <= @start_up_end
  claim if result.has_lost_code() { @has_lost_code() or has_too_many_codes(@pieces, budget) }
  claim is_fair_cut(result.pieces, result.has_lost_code(), self)

  examples = Examples.find(@pieces, @spare_errors)
  ranking = rank(examples, trails, @has_lost_code())
  order = ranking.best(ranking.size())
  count = count_within(@pieces, order, budgets_per_trim * budget)

  prove if count < ranking.essential.size { weight_at(@pieces, ranking.essential) > budget } by {
    prove ranking.essential == order[..count + 1] + ranking.essential[count + 1..]
  }

  proof too_heavy_is_too_many(@pieces, ranking.essential, budget)
  codes = if count < ranking.essential.size { CodeState.lost } else { @codes }
  start_up = StartUp.find(@pieces, @start_up_end, budget)
  var kept = copy order[..count]
  quarter = Quarter.new(examples, trails, start_up.rows, budget)
  more = unmarked(
    context_to_store(quarter, has_overflowed: codes is not :fitted),
    marked(kept, @pieces.size),
  )
  kept.extend(more[..count_within(@pieces, more, budget)])

  is_wanted = marked(kept, @pieces.size)
  proof weights_of_positions(@pieces, kept)
  prove is_wanted == mask_of(kept, @pieces.size)

  // Once a code is lost, every excerpt has the warning, so what that hides isn't held.
  can_store = quarter.ruler.is_visible.map(is_visible => is_visible or codes is not :lost)
  var is_kept = copy is_wanted
  var held_weight = hold_lead_ups(quarter.ruler, can_store, budget, edit is_kept)
  held_weight += hold_start_up(@pieces, start_up.rows, can_store, edit is_kept)
  pieces = keep_only(@pieces, is_kept)
  spare_errors = @spare_errors_in(pieces, is_wanted, is_kept)
  Remains { pieces, codes, held_weight, spare_errors, start_up_end: start_up.end }
}

// Returns where the spare errors are in `trimmed`, which has the pieces that `is_kept` marks. Those
// that `is_wanted` doesn't mark were only held.
fn Remains.spare_errors_in(
  self,
  trimmed: [Piece],
  is_wanted: [Bool],
  is_kept: [Bool],
) -> Set<Size> {
  require is_wanted.size == @pieces.size, is_kept.size == @pieces.size
  proved require line_count(@pieces) <= max_lines and line_count(trimmed) <= max_lines

  var spare = Set<Size>()
  if @spare_errors.is_empty() and is_wanted == is_kept { return spare }

  (numbers, trimmed_numbers) = (line_numbers(@pieces), line_numbers(trimmed))
  for at, piece in @pieces {
    if piece.error_code() is none or not is_kept[at] { continue }
    if is_wanted[at] and not @spare_errors.has(at) { continue }
    if position_of(numbers[at], trimmed_numbers) is some(moved_to) { spare.add(moved_to) }
  }

  spare
}

// Returns how many of the pieces at `positions`, from the first, weigh no more than `limit`
// together.
fn count_within(pieces: [Piece], positions: [Size], limit: Int) -> Size {
  proved require limit >= 0 and every at in positions { at < pieces.size }
  claim result <= positions.size and weight_at(pieces, positions[..result]) <= limit
  claim if result < positions.size { weight_at(pieces, positions[..result + 1]) > limit }

  var room = limit
  for done, at in positions {
    if pieces[at].weight() > room { return done }
    room -= pieces[at].weight()
  }

  positions.size
}

// Returns the positions that aren't marked, once each.
fn unmarked(positions: [Size], take is_marked: List<Bool>) -> List<Size> {
  proved require every at in positions { at < is_marked.size }
  claim every at in result { positions.has(at) }

  var found = List<Size>()
  for at in positions {
    if not is_marked[at] { found.push(at) }
    is_marked[at] = true
  }

  found
}

// Returns an excerpt that fits. Context only goes ahead of codes, or of first examples, if they
// don't all fit without it.
pub fn Remains.report(self, trails: Trails, budget: Budget) -> Report {
  proved require trails.are_among(@pieces)
  proved require line_count(@pieces) <= max_lines
    and has_no_line_over(@pieces, longest_line(budget))
  claim newest_error(result.pieces) == newest_error(@pieces)
  claim result.excerpt.text.size <= budget
  claim if result.excerpt.may_lack_codes { @has_lost_code() or has_too_many_codes(@pieces, budget) }
  claim result.excerpt.line_count() == line_count(@pieces)
  claim is_fair_cut(result.pieces, result.excerpt.may_lack_codes, self)

  start_up = StartUp.find(@pieces, @start_up_end, budget)
  examples = Examples.find(@pieces, @spare_errors)
  ranking = rank(examples, trails, @has_lost_code(), start_up.rows)
  examples_first = @report_in_order(ranking, budget)
  quarter = Quarter.new(examples, trails, start_up.rows, budget)
  if examples_first.excerpt.may_lack_codes {
    return report_with_warning(quarter, ranking.extra) else examples_first
  }

  if examples_first.excerpt.error_codes.size >= ranking.favored_examples { return examples_first }

  recent = quarter.for_most_recent_error()
  reordered = rank(examples, trails, @has_lost_code(), start_up.rows, recent)
  context_first = @report_in_order(reordered, budget)

  // The codes may only have fitted with a first example that took less room than it saved in a gap.
  if context_first.excerpt.may_lack_codes { examples_first } else { context_first }
}

// Returns an excerpt of the best pieces that fits, and that wouldn't with the next best as well.
fn Remains.report_in_order(self, ranking: Ranking, budget: Budget) -> Report {
  proved require line_count(@pieces) <= max_lines
    and has_no_line_over(@pieces, longest_line(budget))
  proved require ranking.is_fair(@pieces, @has_lost_code())
  claim newest_error(result.pieces) == newest_error(@pieces)
  claim result.excerpt.text.size <= budget
  claim if result.excerpt.may_lack_codes { @has_lost_code() or has_too_many_codes(@pieces, budget) }
  claim result.excerpt.line_count() == line_count(@pieces)
  claim is_fair_cut(result.pieces, result.excerpt.may_lack_codes, self)

  if not @is_far_too_much(ranking, budget) {
    whole = @report_of_best(ranking, ranking.size())
    if whole.excerpt.text.size <= budget { return whole }
  }

  // A short line can take less room than the gap that replaces it, so more may fit where less
  // doesn't. The counts that matter most are tried first, so that the search can't miss them.
  var best = @report_of_best(ranking, 0), enough: Size = 0, too_many = ranking.size()
  for tried, extra in [0] + ranking.tier_ends {
    invariant if tried > 0 and enough < ranking.essential.size {
      @has_lost_code() or has_too_many_codes(@pieces, budget)
    }

    count = ranking.essential.size + extra
    candidate = @report_of_best(ranking, count)
    prove if tried == 0 and not @has_lost_code() and candidate.excerpt.text.size > budget {
      is_bare_and_over(candidate.pieces, budget)
    }

    if candidate.excerpt.text.size <= budget { (best, enough) = (candidate, count) }
  }

  while enough + 1 < too_many {
    invariant ranking.essential.is_empty() or too_many > 1
    invariant best.excerpt.may_lack_codes == (@has_lost_code() or enough < ranking.essential.size)
    invariant if enough > 0 or ranking.essential.is_empty() {
      newest_error(best.pieces) == newest_error(@pieces)
    }

    count = enough + (too_many - enough) / 2
    candidate = @report_of_best(ranking, count)
    if candidate.excerpt.text.size <= budget {
      (best, enough) = (candidate, count)
    } else {
      too_many = count
    }
  }

  best
}

// Returns whether the extra lines alone are over the budget. Finding that out by writing them would
// take one more copy of all that's stored.
fn Remains.is_far_too_much(self, ranking: Ranking, budget: Budget) -> Bool {
  proved require ranking.is_fair(@pieces, @has_lost_code())
  claim if result { not ranking.extra.is_empty() }

  var room: Int = budget
  for at in ranking.extra {
    if @pieces[at] is :shown(line) { room -= line_size(line, number: 1) }
    if room < 0 { return true }
  }

  false
}

fn Remains.report_of_best(self, ranking: Ranking, count: Size) -> Report {
  proved require line_count(@pieces) <= max_lines
  proved require ranking.is_fair(@pieces, @has_lost_code())
  claim is_fair_cut(result.pieces, result.excerpt.may_lack_codes, self)
  claim result.excerpt.line_count() == line_count(@pieces)
  claim result.excerpt.may_lack_codes == (@has_lost_code() or count < ranking.essential.size)
  claim if count == ranking.essential.size {
    is_errors_and_gaps(result.pieces) and has_no_code_twice(result.pieces)
  }

  claim if count > 0 or ranking.essential.is_empty() {
    newest_error(result.pieces) == newest_error(@pieces)
  }

  claim if 1 == count <= ranking.essential.size {
    result.excerpt.text.size <= 346 + weight_at(@pieces, ranking.essential[..1])
  }

  claim if count == 0 { result.excerpt.text.size <= min_budget }

  kept = @best(ranking, count)
  proof if 1 == count <= ranking.essential.size {
    one_error_fits(kept.pieces, kept.has_lost_code())
  }

  render(kept.pieces, kept.has_lost_code())
}

fn Remains.best(self, ranking: Ranking, count: Size) -> Remains {
  proved require line_count(@pieces) <= max_lines
  proved require ranking.is_fair(@pieces, @has_lost_code())
  claim is_fair_cut(result.pieces, result.has_lost_code(), self)
  claim result.has_lost_code() == (@has_lost_code() or count < ranking.essential.size)
  claim if count == ranking.essential.size {
    is_errors_and_gaps(result.pieces) and has_no_code_twice(result.pieces)
  }

  claim if count > 0 or ranking.essential.is_empty() {
    newest_error(result.pieces) == newest_error(@pieces)
  }

  claim if count <= ranking.essential.size {
    is_errors_and_gaps(result.pieces)
      and shown_count(result.pieces) <= count
      and shown_weight(result.pieces) <= weight_at(@pieces, ranking.essential[..count])
  }

  claim total_weight(result.pieces) <= 2 * weight_at(@pieces, ranking.first(count)) + 8
  claim if count == 0 { is_one_gap_at_most(result.pieces) }

  positions = ranking.best(count)
  is_chosen = marked(positions, @pieces.size)
  proof weights_of_positions(@pieces, positions)
  prove is_chosen == mask_of(positions, @pieces.size)
  Remains {
    pieces: keep_only(@pieces, is_chosen),
    codes: if count < ranking.essential.size { :lost } else { @codes },
  }
}

// Returns an excerpt with the warning, or none if there's no context or start-up row to show. The
// room that those and the codes leave goes to the ordinary lines in `extra`.
fn report_with_warning(quarter: Quarter, extra: [Size]) -> Report? {
  proved require every at in extra { at < quarter.ruler.pieces.size }
  claim if result is some(report) {
    report.excerpt.text.size <= quarter.budget
      and tells_with_warning(report, quarter.ruler.pieces)
      and newest_error(report.pieces) == newest_error(quarter.ruler.pieces)
  }

  (favored, code_count) = quarter.for_errors_that_fit(with_end: true)
  if favored.size <= 1 and quarter.start_up.is_empty() { return none }

  with_context = quarter.latest.first_items(1) + favored
  with_codes = with_context + quarter.start_up + quarter.latest
  order = with_codes + without_errors(extra, quarter.ruler.pieces)

  // The last row of the context or the start-up may close a gap, so the search could miss it.
  var count: Size = 1
  if not quarter.start_up.is_empty() {
    for end in [with_context.size, with_context.size + quarter.start_up.size] {
      if fits(quarter, order[..end]) { count = end }
    }
  }

  count = count_that_fits(quarter, with_codes, count)

  // So may the last of the codes that the context was chosen to fit with.
  planned = with_context.size + quarter.start_up.size + code_count
  if count < planned and fits(quarter, with_codes[..planned]) {
    count = count_that_fits(quarter, with_codes, planned)
  }

  if count == with_codes.size { count = count_that_fits(quarter, order, count) }

  report = report_of(quarter.ruler.pieces, order[..count])
  if report.excerpt.text.size <= quarter.budget { report } else { none }
}

// Says that `report` has the warning, and no examples but latest ones.
spec fn tells_with_warning(report: Report, pieces: [Piece]) -> Bool {
  report.excerpt.may_lack_codes
    and report.excerpt.line_count() == line_count(pieces)
    and is_summary(report.pieces, pieces)
    and has_rounds_beside_folds(report.pieces)
    and has_only_latest_of(report.pieces, pieces)
}

// Returns how many of `order` fit, from the first, given that `at_least` do.
fn count_that_fits(quarter: Quarter, order: [Size], at_least: Size) -> Size {
  proved require at_least <= order.size and every at in order { at < quarter.ruler.pieces.size }
  claim at_least <= result <= order.size

  // A short line can take less room than the gap that replaces it, so the search could miss this.
  if fits(quarter, order) { return order.size }

  at_least
    + (order.size - at_least).partition_point(last => fits(quarter, order[..at_least + last + 1]))
}

fn fits(quarter: Quarter, positions: [Size]) -> Bool {
  proved require every at in positions { at < quarter.ruler.pieces.size }

  report_of(quarter.ruler.pieces, positions).excerpt.text.size <= quarter.budget
}

fn report_of(pieces: [Piece], positions: [Size]) -> Report {
  proved require line_count(pieces) <= max_lines and every at in positions { at < pieces.size }
  claim if has_no_earlier_example(positions, pieces) { tells_with_warning(result, pieces) }
  claim if starts_with_newest_error(positions, pieces) {
    newest_error(result.pieces) == newest_error(pieces)
  }

  render(keep_only(pieces, marked(positions, pieces.size)), true)
}
