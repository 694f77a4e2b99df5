// Stores what's left of a log, and trims it as more arrives.

import ./examples { Examples }
import ./fitting { Budget, is_fair_cut, is_fair_excerpt, longest_line }
import ./holding { hold_lead_ups, hold_start_up }
import ./orders { best_report, first_order }
import ./pieces {
  Piece, chooses_every_latest, chooses_no_earlier_example, has_no_earlier_example, has_no_line_over,
  keep_only, line_count, line_numbers, marked, max_lines, newest_error, position_of, total_weight,
}
import ./quarter { Quarter }
import ./report { Report }
import ./reserve { context_to_store }
import ./room {
  has_too_many_codes, mask_of, too_heavy_is_too_many, weight_at, weights_of_positions,
}
import ./start_up { StartUp }
import ./trails { Trails }

// What the trims have found of a log's codes. It only ever moves down this list.
//
// An excerpt's `may_lack_codes`, which is the warning, is worked out anew each time. It's true if a
// code is lost, or else if the codes don't fit in that excerpt, whatever the trims have found.
pub type CodeState =
  // The latest examples have fitted in the budget at every trim.
  | fitted
  // They haven't, so context is now stored for older errors too. Every code still has an example.
  | overflowed
  // They've been too much even to store. Which codes went isn't remembered, since there may be any
  // number of them, so from now on only latest examples are kept.
  | lost

// What's left of a log.
pub data Remains {
  pieces: List<Piece> = [],
  codes: CodeState = :fitted,
  // The weight that the last trim kept only for start-up lines, and for sources that may yet fail.
  held_weight: i128 = 0,
  // The positions of the errors that would have gone by now, if they hadn't been held.
  spare_errors: Set<Size> = Set(),
  // The last line at which a favored start-up row may begin. This is `first_lines`, until a trim
  // finds that a row before that is over the eighth.
  start_up_end: Size = 0,
}

pub fn Remains.has_lost_code(self) -> Bool { @codes is :lost }

pub fn Remains.weight(self) -> i128 {
  proved require total_weight(@pieces) <= i128.max_value()
  claim result == total_weight(@pieces)

  var weight: i128 = 0
  for piece in @pieces { weight += piece.weight() }

  weight
}

// Lines are put in order in batches, so that the cost for each line doesn't depend on the budget. A
// trim keeps this many budgets' weight, which covers whatever could fit in an excerpt, and the next
// one comes when as much again has arrived.
pub const budgets_per_trim = 2

// Returns the most that the best pieces weigh after a trim, with the gaps between them.
pub fn usual_weight(budget: Budget) -> Int { 2 * budgets_per_trim * budget + 8 }

// A trim goes through all that's held, so it waits until as much again has arrived.
pub fn Remains.weight_between_trims(self, budget: Budget) -> i128 {
  max(budgets_per_trim * budget, @held_weight)
}

// Returns how much may arrive after the trim that left these. If context has taken what's stored
// past its usual limit, the next trim comes that much sooner.
pub fn Remains.weight_until_trim(self, budget: Budget) -> i128 {
  proved require total_weight(@pieces) <= i128.max_value()
    and 0 <= 4 * @held_weight <= i128.max_value()

  excess = max(@weight() - usual_weight(budget) - 2 * @held_weight, 0)
  @weight_between_trims(budget) - excess
}

// Keeps as many of the best pieces as an excerpt could ever need. The context that would go
// ahead of a flood of codes has up to one more budget, so that storing it never costs a code.
// The sources' lead-ups and the start-up lines have room of their own for the same reason.
pub fn Remains.trimmed(self, trails: Trails, budget: Budget) -> Remains {
  proved require trails.are_among(@pieces)
  proved require line_count(@pieces) <= max_lines
    and has_no_line_over(@pieces, longest_line(budget))
  claim newest_error(result.pieces) == newest_error(@pieces)
  claim total_weight(result.pieces) <= usual_weight(budget) + 2 * result.held_weight + 2 * budget
  claim 0
    <= result.held_weight
    <= 3 * budget * trails.open.size + if @start_up_end > 0 { budget / 4 } else { 0 }
  claim result.start_up_end <= @start_up_end
  claim if result.has_lost_code() { @has_lost_code() or has_too_many_codes(@pieces, budget) }
  claim is_fair_cut(result.pieces, result.has_lost_code(), @pieces)
  claim if @has_lost_code() { result.has_lost_code() }

  examples = Examples.find(@pieces, @spare_errors)
  (order, _) = first_order(examples, trails, start_up: [], has_lost_code: @has_lost_code())
  count = count_within(@pieces, order.positions, budgets_per_trim * budget)

  prove if count < examples.latest.size { weight_at(@pieces, examples.latest) > budget } by {
    prove examples.latest == order.positions[..count + 1] + examples.latest[count + 1..]
  }

  proof too_heavy_is_too_many(@pieces, examples.latest, budget)
  codes = if count < examples.latest.size { CodeState.lost } else { @codes }
  start_up = StartUp.find(@pieces, @start_up_end, budget)
  var kept = copy order.positions[..count]
  quarter = Quarter.new(examples, trails, start_up.rows, budget)
  reserve = context_to_store(quarter, has_overflowed: codes is not :fitted)
  more = unmarked(reserve, marked(kept, @pieces.size))
  kept.extend(more[..count_within(@pieces, more, budget)])

  is_wanted = marked(kept, @pieces.size)
  proof weights_of_positions(@pieces, kept)
  prove is_wanted == mask_of(kept, @pieces.size)
  prove if codes is :lost { has_no_earlier_example(kept, @pieces) }
  prove if codes is not :lost {
    every at in examples.latest { kept.has(at) }
  }

  // Once a code is lost, every excerpt has the warning, so what that hides isn't held.
  can_store = quarter.ruler.is_visible.map(is_visible => is_visible or codes is not :lost)
  var is_kept = copy is_wanted
  var held_weight = hold_lead_ups(quarter.ruler, can_store, budget, edit is_kept)
  held_weight += hold_start_up(@pieces, start_up.rows, can_store, edit is_kept)
  prove if codes is :lost { chooses_no_earlier_example(@pieces, is_kept) }
  prove if codes is not :lost { chooses_every_latest(@pieces, is_kept) }
  pieces = keep_only(@pieces, is_kept)
  spare_errors = @spare_errors_in(pieces, is_wanted, is_kept)
  Remains { pieces, codes, held_weight, spare_errors, start_up_end: start_up.end }
}

// Returns where the spare errors are in `trimmed`, which has the pieces that `is_kept` marks. Those
// that `is_wanted` doesn't mark were only held.
fn Remains.spare_errors_in(
  self,
  trimmed: [Piece],
  is_wanted: [Bool],
  is_kept: [Bool],
) -> Set<Size> {
  require is_wanted.size == @pieces.size, is_kept.size == @pieces.size
  proved require line_count(@pieces) <= max_lines and line_count(trimmed) <= max_lines

  var spare = Set<Size>()
  if @spare_errors.is_empty() and is_wanted == is_kept { return spare }

  (numbers, trimmed_numbers) = (line_numbers(@pieces), line_numbers(trimmed))
  for at, piece in @pieces {
    if piece.error_code() is none or not is_kept[at] { continue }
    if is_wanted[at] and not @spare_errors.has(at) { continue }
    if position_of(numbers[at], trimmed_numbers) is some(moved_to) { spare.add(moved_to) }
  }

  spare
}

// Returns how many of the pieces at `positions`, from the first, weigh no more than `limit`
// together.
fn count_within(pieces: [Piece], positions: [Size], limit: Int) -> Size {
  proved require limit >= 0 and every at in positions { at < pieces.size }
  claim result <= positions.size and weight_at(pieces, positions[..result]) <= limit
  claim if result < positions.size { weight_at(pieces, positions[..result + 1]) > limit }

  var room = limit
  for done, at in positions {
    if pieces[at].weight() > room { return done }
    room -= pieces[at].weight()
  }

  positions.size
}

// Returns the positions that aren't marked, once each.
fn unmarked(positions: [Size], take is_marked: List<Bool>) -> List<Size> {
  proved require every at in positions { at < is_marked.size }
  claim every at in result { positions.has(at) }

  var found = List<Size>()
  for at in positions {
    if not is_marked[at] { found.push(at) }
    is_marked[at] = true
  }

  found
}

pub fn Remains.report(self, trails: Trails, budget: Budget) -> Report {
  proved require trails.are_among(@pieces)
  proved require line_count(@pieces) <= max_lines
    and has_no_line_over(@pieces, longest_line(budget))
  claim is_fair_excerpt(result, @pieces, budget)
  claim if @has_lost_code() { result.excerpt.may_lack_codes }
  claim if result.excerpt.may_lack_codes { @has_lost_code() or has_too_many_codes(@pieces, budget) }

  start_up = StartUp.find(@pieces, @start_up_end, budget)
  examples = Examples.find(@pieces, @spare_errors)
  best_report(examples, trails, start_up.rows, @has_lost_code(), budget)
}
