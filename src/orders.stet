// Puts a log's pieces in the three orders that README.md gives under "What gets the room", and
// chooses among them. The numbers in the comments are those of its lists.

import ./examples { Examples }
import ./fitting { Budget, Order, is_fair_excerpt, longest_line }
import ./pieces { has_no_earlier_example, has_no_line_over, without_errors }
import ./quarter { Quarter }
import ./queue { Queue }
import ./report { Report }
import ./room { has_too_many_codes }
import ./trails { Trails }

// Returns an excerpt that fits. It tries the first order, and what that leaves out says whether
// another one applies.
pub fn best_report(
  examples: Examples,
  trails: Trails,
  start_up: [Size],
  has_lost_code: Bool,
  budget: Budget,
) -> Report {
  proved require trails.are_among(examples.pieces)
  proved require every at in start_up { at < examples.pieces.size }
  proved require has_no_line_over(examples.pieces, longest_line(budget))
  claim is_fair_excerpt(result, examples.pieces, budget)
  claim if has_lost_code { result.excerpt.may_lack_codes }
  claim if result.excerpt.may_lack_codes {
    has_lost_code or has_too_many_codes(examples.pieces, budget)
  }

  pieces = examples.pieces
  (order, examples_end) = first_order(examples, trails, start_up, has_lost_code)
  usual = order.fit(pieces, budget)
  if usual.report.excerpt.may_lack_codes {
    quarter = Quarter.new(examples, trails, start_up, budget)
    return report_in_third_order(quarter, order) else usual.report
  }

  // An excerpt is a prefix of its order, so if it reaches the last first example, it has them all.
  if usual.count >= examples_end { return usual.report }

  context = Quarter.new(examples, trails, start_up, budget).for_most_recent_error()
  second = second_order(examples, trails, start_up, context).fit(pieces, budget)

  // The codes may only have fitted with a first example that took less room than it saved in a gap.
  if second.report.excerpt.may_lack_codes { usual.report } else { second.report }
}

// The order for when the latest and the first example of every code all fit. Also returns how many
// of its positions it takes to reach the last of those.
//
// Once a code is lost, no other may have a second example, so this leaves those out. It leaves the
// start-up rows to the third order too, which then always applies.
pub fn first_order(
  examples: Examples,
  trails: Trails,
  start_up: [Size],
  has_lost_code: Bool,
) -> (Order, Size) {
  proved require trails.are_among(examples.pieces)
  proved require every at in start_up { at < examples.pieces.size }
  claim result.0.is_fair(examples.pieces) and examples.latest.is_prefix_of(result.0.positions)
  claim if has_lost_code {
    result.0.codes_end is none
  } else {
    result.0.codes_end == examples.latest.size
  }

  pieces = examples.pieces
  latest = examples.latest
  var queue = Queue.of_latest(examples, trails)  // 1
  if has_lost_code {
    place_the_rest(edit queue, latest)  // 4 to 7
    positions = latest + without_errors(queue.order, pieces)
    return (Order { positions, codes_end: none, tier_ends: [latest.size] }, latest.size)
  }

  queue.place_short_runs()
  first = examples.find_first()
  queue.place_all(first)  // 2
  last_example = queue.order.find_last_where(at => pieces[at].error_code() is not none) else -1
  queue.place_short_runs()
  queue.place_tier(start_up)                  // 3
  place_the_rest(edit queue, latest + first)  // 4 to 7
  (queue.into_order(), last_example + 1)
}

// Places the first order from its fourth item on, given the `favored` examples.
fn place_the_rest(edit queue: Queue, favored: [Size]) {
  proved require every at in favored { at < queue.pieces.size }
  claim queue.pieces == old queue.pieces and queue.latest == old queue.latest

  (contexts, neighbors) = queue.windows_around(favored)
  queue.place_evenly(contexts)         // 4
  queue.place_evenly(neighbors)        // 5
  queue.place_other_examples(favored)  // 6
  queue.place_other_lines()            // 7
}

// The order for when every code fits, but not every first example does.
fn second_order(
  examples: Examples,
  trails: Trails,
  start_up: [Size],
  recent_context: [Size],
) -> Order {
  proved require trails.are_among(examples.pieces)
  proved require every at in start_up { at < examples.pieces.size }
  proved require every at in recent_context { at < examples.pieces.size }
  claim result.is_fair(examples.pieces)

  var queue = Queue.of_latest(examples, trails)  // 1
  queue.place_short_runs()
  queue.place_tier(start_up)        // 2
  queue.place_tier(recent_context)  // 3
  first = examples.find_first()
  queue.place_all(first)  // 4
  queue.place_short_runs()
  place_the_rest(edit queue, examples.latest + first)  // 5
  queue.into_order()
}

// Returns an excerpt in the order for when even the latest examples don't fit. That's none if
// there's no context or start-up row to go ahead of them, since the `first` order then serves.
fn report_in_third_order(quarter: Quarter, first: Order) -> Report? {
  proved require every at in first.positions { at < quarter.ruler.pieces.size }
  proved require has_no_line_over(quarter.ruler.pieces, longest_line(quarter.budget))
  claim if result is some(report) {
    report.excerpt.may_lack_codes and is_fair_excerpt(report, quarter.ruler.pieces, quarter.budget)
  }

  pieces = quarter.ruler.pieces
  (context, code_count) = quarter.for_errors_that_fit(with_end: true)
  if context.size <= 1 and quarter.start_up.is_empty() { return none }

  var order = third_order(quarter, context)
  var cut = order.fit(pieces, quarter.budget)

  // The codes that the context was chosen to fit with are a tier too, if the search missed them.
  planned_end = order.positions.size - quarter.latest.size + code_count
  if cut.count < planned_end {
    order.tier_ends.push(planned_end)
    cut = order.fit(pieces, quarter.budget)
  }

  // Other lines only get a turn if every code fits without them.
  if cut.count == order.positions.size {
    order.tier_ends.push(cut.count)
    order.positions.extend(without_errors(first.positions, pieces))  // 5
    cut = order.fit(pieces, quarter.budget)
  }

  cut.report
}

// The third order, as far as its last code. A piece may be in it twice.
fn third_order(quarter: Quarter, context: [Size]) -> Order {
  proved require has_no_earlier_example(context, quarter.ruler.pieces)
  claim result.is_fair(quarter.ruler.pieces) and result.codes_end is none
  claim result.positions.size >= quarter.latest.size

  var positions = copy quarter.latest.first_items(1)  // 1
  var tier_ends: List<Size> = [positions.size]
  positions.extend(context)  // 2
  if not quarter.start_up.is_empty() {
    tier_ends.push(positions.size)
    positions.extend(quarter.start_up)  // 3
    tier_ends.push(positions.size)
  }

  positions.extend(quarter.latest)  // 4
  Order { positions, codes_end: none, tier_ends, rounds_up: true }
}
