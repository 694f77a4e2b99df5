// Checks that the room in an excerpt goes to lines in the order that README.md gives.

import logkeeper { Options }
import random
import ./helpers/logs { Sent, excerpt_of, quiet_log, random_log, random_options }
import ./helpers/model {
  Step, context_of, favored_context, first_example, hidden_by_warning, lacks_first_example,
  latest_example, other_line, presence_of, priorities_of, priorities_with_company, promote,
  promote_context, promote_rounds, start_up_row, steps_of,
}
import ./helpers/reading { read_back }

fn with_start_up(take priorities: List<Int>, steps: [Step]) -> List<Int> {
  promote(edit priorities, 0, steps.count(step => step.is_start_up), start_up_row)
  priorities
}

// Returns the best priority that ever needed more than the two budgets that a keeper stores. Such
// lines may be gone by the time that there's room for them.
fn crowded_priority(steps: [Step], options: Options) -> Int {
  var crowded = other_line
  for end in 1..=steps.size {
    var weights = [0; 8]
    for at, priority in priorities_with_company(steps[..end], options) {
      weights[priority] += steps[at].weight
    }

    while weights[..crowded].sum() > 2 * options.budget { crowded -= 1 }
  }

  crowded
}

// Returns the steps in the context of the log's end, and of each error that's shown.
fn in_context_with_warning(steps: [Step], is_present: [Bool], options: Options) -> Set<Int> {
  is_hidden = hidden_by_warning(steps, steps.size)
  var in_context = Set<Int>()
  for at in 0..=steps.size {
    if at < steps.size and (steps[at].code is none or not is_present[at]) { continue }
    context = context_of(steps, at, options, is_hidden)
    in_context.extend(context.before + context.after)
  }

  in_context
}

// While a stored code is left out, the only other lines are start-up lines, and context in a
// quarter of the budget.
fn check_only_context_displaces_codes(steps: [Step], is_present: [Bool], options: Options) {
  var priorities = List.filled(steps.size, other_line)
  for at in in_context_with_warning(steps, is_present, options) { priorities[at] = favored_context }

  promote_rounds(edit priorities, steps)
  var context_size = 0
  for at, step in steps {
    if step.code is not none or step.is_start_up or not is_present[at] { continue }
    expect priorities[at] == favored_context
    context_size += step.row_size
  }

  expect context_size <= options.budget / 4
}

// With the warning, a start-up line can only be missing if it's an earlier example, or if no other
// code is left to make way for it.
fn check_start_up_displaces_codes(steps: [Step], is_present: [Bool], options: Options) {
  is_whole = every at, step in steps {
    is_present[at]
      or not step.is_start_up
      or (step.code is not none and steps[at + 1..].any(later => later.code == step.code))
      or (step.period is some(period) and is_present[at - period..at].has(false))
  }

  if is_whole { return }

  var in_context = in_context_with_warning(steps, is_present, options), errors = List<Int>()
  for at, step in steps {
    if not is_present[at] { continue }
    if step.code is not none { errors.push(at) }
    if step.period is some(period) {
      for line in at - period..=at + period { in_context.add(line) }
    }
  }

  expect errors[..errors.size - 1].filter(
    at => not in_context.has(at) and not steps[at].is_start_up
  ) == []
  expect options.budget < 1024
}

// Returns the priorities for an excerpt that lacks a first example. The start-up rows and the most
// recent error's context may then be shown as soon as any of those, and that context has a quarter.
fn with_first_examples_left_out(
  take priorities: List<Int>,
  steps: [Step],
  is_present: [Bool],
  options: Options,
) -> List<Int> {
  newest = steps.find_last_where(step => step.code is not none) else panic("no error")
  context = context_of(steps, newest, options, hidden_by_warning(steps, steps.size))
  var ahead = List.filled(steps.size, other_line)
  promote_context(edit ahead, context, first_example)
  promote_rounds(edit ahead, steps)

  var context_size = 0
  for at, step in steps {
    if priorities[at] <= first_example or not is_present[at] { continue }
    if step.is_start_up {
      priorities[at] = first_example
    } else if ahead[at] == first_example and step.code is none {
      priorities[at] = first_example
      context_size += step.row_size
    }
  }

  // Context goes beyond the quarter if it's ranked like any other, after stand-ins for those.
  expect context_size <= options.budget / 4 or crowded_priority(steps, options) <= first_example
  priorities
}

fn check_order(log: [Sent], options: Options) {
  excerpt = excerpt_of(log, options)
  steps = steps_of(log, options)
  is_present = presence_of(steps, read_back(excerpt, log))
  crowded = crowded_priority(steps, options)
  if excerpt.may_lack_codes {
    check_start_up_displaces_codes(steps, is_present, options)
    if crowded > latest_example {
      check_only_context_displaces_codes(steps, is_present, options)
    }

    return
  }

  var earliest = with_start_up(priorities_with_company(steps, options), steps)
  if lacks_first_example(steps, is_present) {
    earliest = with_first_examples_left_out(earliest, steps, is_present, options)
  }

  var worst_present = latest_example
  for at, priority in earliest {
    if is_present[at] { worst_present = max(worst_present, priority) }
  }

  limit = min(worst_present, crowded)
  var missing_lines = List<Int>()
  for at, priority in priorities_of(steps, options) {
    // Start-up lines are stored however crowded the keeper gets.
    is_owed = priority < limit or (steps[at].is_start_up and start_up_row < worst_present)
    if is_owed and not is_present[at] { missing_lines.push(steps[at].at + 1) }
  }

  expect missing_lines == []
}

test "no line is shown while one that deserves the room more is missing" (seed: u64) {
  (has_sources, has_start_up) = (each(false, true), each(false, true))
  var rng = random.new(seed)
  for _ in 0..3 {
    var options = random_options(edit rng, has_start_up)
    options.budget *= [1, 5][rng.below(2)]
    var log = random_log(edit rng, [10, 60, 250][rng.below(3)], options, has_sources)

    // A quiet spell makes the errors compete with newer lines, through several trims.
    log += quiet_log(edit rng, [0, 100, 200][rng.below(3)], options, has_sources)
    check_order(log, options)
  }
}
