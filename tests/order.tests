// Checks that the room in an excerpt goes to lines in the order that README.md gives.

import logkeeper { Excerpt, Keeper, Options }
import random
import ./logs { Sent, gap_size, openers_of, quiet_log, random_log, random_options }
import ./promises { Contents, read_back }

const latest_example = 1
pub const first_example = 2
const start_up_row = 3
const favored_context = 4
const favored_neighbor = 5
const other_example_or_context = 6
const other_line = 7

// One line, or one fold, which has a period. Only a line has a row size.
pub data Step {
  at: Int,
  period: Int?,
  code: Int?,
  weight: Int,
  row_size: Int = 0,
  is_start_up: Bool = false,
  // The sources of its lines, and of its ordinary lines, by the lines that opened them.
  openers: List<Int?> = [],
  ordinary_openers: List<Int?> = [],
}

// The steps on each side of an error, nearest first.
pub data Context { before: List<Int>, after: List<Int> }

pub fn excerpt_of(log: [Sent], options: Options) -> Excerpt {
  var keeper = Keeper.new(options)
  for sent in log { sent.send_to(edit keeper) }
  keeper.excerpt()
}

// Returns the whole log, folded as it is when there's room for everything.
pub fn steps_of(log: [Sent], options: Options) -> List<Step> {
  max_line_bytes = min(options.max_line_bytes, options.budget / 4)
  excerpt = excerpt_of(log, Options { ..options, budget: 1 << 30, max_line_bytes, first_lines: 0 })
  whole = read_back(excerpt, log)
  var steps = List<Step>()
  for at, sent in log {
    if whole.shown.has(at) {
      row_size = sent.as_shown(at + 1).size + 1
      steps.push(Step { at, period: none, code: sent.code, weight: sent.text.size + 8, row_size })
    } else if whole.folds.first_where(fold => fold.start == at) is some(fold) {
      steps.push(Step { at, period: fold.period, code: none, weight: 8 })
    }
  }

  var size = 0
  for at, row in excerpt.text.lines()[1..] {
    size += row.size + 1
    steps[at].is_start_up = steps[at].at < options.first_lines and 8 * size <= options.budget
  }

  add_openers(edit steps, log, options)
  steps
}

fn add_openers(edit steps: [Step], log: [Sent], options: Options) {
  openers = openers_of(log, options)
  ends = steps[1..].map(step => step.at) + [log.size]
  for at, edit step in steps {
    for line in step.at..ends[at] {
      step.openers.push_unique(openers[line])
      if log[line].code is none { step.ordinary_openers.push_unique(openers[line]) }
    }
  }
}

// Returns the context of the error at `error`, or of the log's end. A hidden step is only a line of
// it if there's more to that than errors.
pub fn context_of(steps: [Step], error: Int, options: Options, is_hidden: [Bool] = []) -> Context {
  opener = if error < steps.size { steps[error].openers[0] } else { none }
  var context = Context { before: [], after: [] }
  for (direction, count) in [(-1, options.lines_before), (1, options.lines_after)] {
    edit side = if direction < 0 { context.before } else { context.after }
    var at = error + direction
    while side.size < count and steps.get(at) is some(step) {
      openers = if is_hidden.get(at) == true { step.ordinary_openers } else { step.openers }
      if openers.any(each => opener is none or each == opener) { side.push(at) }
      at += direction
    }
  }

  context
}

// Returns whether the warning hides each step, if the errors from `end` on are yet to come. It
// hides each error but its code's latest, and each fold that this leaves with no whole round.
pub fn hidden_by_warning(steps: [Step], end: Int) -> List<Bool> {
  var is_hidden = List.filled(steps.size, false), codes = Set<Int>()
  for at, step in reverse steps {
    if step.code is some(code) { is_hidden[at] = at >= end or not codes.add(code) }
    if step.period is some(period) { is_hidden[at] = is_hidden[at + 1..at + 1 + period].has(true) }
  }

  is_hidden
}

pub fn presence_of(steps: [Step], contents: Contents) -> List<Bool> {
  steps.map(
    step => contents.shown.has(step.at) or contents.folds.any(fold => fold.start == step.at)
  )
}

fn promote(edit priorities: [Int], start: Int, end: Int, priority: Int) {
  for at in max(start, 0)..min(end, priorities.size) {
    priorities[at] = min(priorities[at], priority)
  }
}

fn promote_context(edit priorities: [Int], context: Context, priority: Int) {
  for at in context.before { promote(edit priorities, at, at + 1, priority) }
  for at in context.after { promote(edit priorities, at, at + 1, priority) }
}

fn with_start_up(take priorities: List<Int>, steps: [Step]) -> List<Int> {
  promote(edit priorities, 0, steps.count(step => step.is_start_up), start_up_row)
  priorities
}

fn priorities_of(steps: [Step], options: Options) -> List<Int> {
  var first = Map<Int, Int>(), latest = Map<Int, Int>()
  for at, step in steps {
    code = step.code else continue
    if not first.has(code) { first[code] = at }
    latest[code] = at
  }

  var priorities = List.filled(steps.size, other_line)
  promote(edit priorities, steps.size - options.lines_before, steps.size, favored_context)
  for at, step in steps {
    code = step.code else continue
    is_favored = at == first[code] or at == latest[code]
    context = if is_favored { favored_context } else { other_example_or_context }
    promote(edit priorities, at, at + 1, context)
    promote_context(edit priorities, context_of(steps, at, options), context)
    if is_favored {
      start = at - options.lines_before
      promote(edit priorities, start, at + 1 + options.lines_after, favored_neighbor)
    }

    if at == first[code] { promote(edit priorities, at, at + 1, first_example) }
    if at == latest[code] { promote(edit priorities, at, at + 1, latest_example) }
  }

  priorities
}

fn is_short_run(run: [Step]) -> Bool {
  run.all(step => step.period is none)
    and run.sum(step => step.row_size)
      < gap_size(run.size, run.count(step => step.code is not none))
}

// A fold can't be shown without a round, so either of its rounds may come in with it.
fn promote_rounds(edit priorities: [Int], steps: [Step]) {
  for at, step in steps {
    period = step.period else continue
    promote(edit priorities, at - period, at + 1 + period, priorities[at])
  }
}

// A run of lines that's shorter than its gap also comes in with the examples around it.
pub fn priorities_with_company(steps: [Step], options: Options) -> List<Int> {
  var priorities = priorities_of(steps, options)
  promote_rounds(edit priorities, steps)
  for priority in [latest_example, first_example] {
    var start = 0
    for end in 0..=steps.size {
      if end < steps.size and priorities[end] > priority { continue }
      if is_short_run(steps[start..end]) { promote(edit priorities, start, end, priority) }
      start = end + 1
    }
  }

  priorities
}

// Returns the best priority that ever needed more than the two budgets that a keeper stores. Such
// lines may be gone by the time that there's room for them.
fn crowded_priority(steps: [Step], options: Options) -> Int {
  var crowded = other_line
  for end in 1..=steps.size {
    var weights = [0; 8]
    for at, priority in priorities_with_company(steps[..end], options) {
      weights[priority] += steps[at].weight
    }

    while weights[..crowded].sum() > 2 * options.budget { crowded -= 1 }
  }

  crowded
}

// Returns the steps in the context of the log's end, and of each error that's shown.
fn in_context_with_warning(steps: [Step], is_present: [Bool], options: Options) -> Set<Int> {
  is_hidden = hidden_by_warning(steps, steps.size)
  var in_context = Set<Int>()
  for at in 0..=steps.size {
    if at < steps.size and (steps[at].code is none or not is_present[at]) { continue }
    context = context_of(steps, at, options, is_hidden)
    in_context.extend(context.before + context.after)
  }

  in_context
}

// While a stored code is left out, the only other lines are start-up lines, and context in a
// quarter of the budget.
fn check_only_context_displaces_codes(steps: [Step], is_present: [Bool], options: Options) {
  var priorities = List.filled(steps.size, other_line)
  for at in in_context_with_warning(steps, is_present, options) { priorities[at] = favored_context }

  promote_rounds(edit priorities, steps)
  var context_size = 0
  for at, step in steps {
    if step.code is not none or step.is_start_up or not is_present[at] { continue }
    expect priorities[at] == favored_context
    context_size += step.row_size
  }

  expect context_size <= options.budget / 4
}

// With the warning, a start-up line can only be missing if it's an earlier example, or if no other
// code is left to make way for it.
fn check_start_up_displaces_codes(steps: [Step], is_present: [Bool], options: Options) {
  is_whole = every at, step in steps {
    is_present[at]
      or not step.is_start_up
      or (step.code is not none and steps[at + 1..].any(later => later.code == step.code))
      or (step.period is some(period) and is_present[at - period..at].has(false))
  }

  if is_whole { return }

  var in_context = in_context_with_warning(steps, is_present, options), errors = List<Int>()
  for at, step in steps {
    if not is_present[at] { continue }
    if step.code is not none { errors.push(at) }
    if step.period is some(period) {
      for line in at - period..=at + period { in_context.add(line) }
    }
  }

  expect errors[..errors.size - 1].filter(
    at => not in_context.has(at) and not steps[at].is_start_up
  ) == []
  expect options.budget < 1024
}

// Returns the priorities for an excerpt that lacks a first example. The start-up rows and the most
// recent error's context may then be shown as soon as any of those, and that context has a quarter.
fn with_first_examples_left_out(
  take priorities: List<Int>,
  steps: [Step],
  is_present: [Bool],
  options: Options,
) -> List<Int> {
  newest = steps.find_last_where(step => step.code is not none) else panic("no error")
  context = context_of(steps, newest, options, hidden_by_warning(steps, steps.size))
  var ahead = List.filled(steps.size, other_line)
  promote_context(edit ahead, context, first_example)
  promote_rounds(edit ahead, steps)

  var context_size = 0
  for at, step in steps {
    if priorities[at] <= first_example or not is_present[at] { continue }
    if step.is_start_up {
      priorities[at] = first_example
    } else if ahead[at] == first_example and step.code is none {
      priorities[at] = first_example
      context_size += step.row_size
    }
  }

  // Context goes beyond the quarter if it's ranked like any other, after stand-ins for those.
  expect context_size <= options.budget / 4 or crowded_priority(steps, options) <= first_example
  priorities
}

pub fn lacks_first_example(steps: [Step], is_present: [Bool]) -> Bool {
  any at, step in steps {
    step.code is not none
      and not is_present[at]
      and steps[..at].all(other => other.code != step.code)
  }
}

fn check_order(log: [Sent], options: Options) {
  excerpt = excerpt_of(log, options)
  steps = steps_of(log, options)
  is_present = presence_of(steps, read_back(excerpt, log))
  crowded = crowded_priority(steps, options)
  if excerpt.may_lack_codes {
    check_start_up_displaces_codes(steps, is_present, options)
    if crowded > latest_example {
      check_only_context_displaces_codes(steps, is_present, options)
    }

    return
  }

  var earliest = with_start_up(priorities_with_company(steps, options), steps)
  if lacks_first_example(steps, is_present) {
    earliest = with_first_examples_left_out(earliest, steps, is_present, options)
  }

  var worst_present = latest_example
  for at, priority in earliest {
    if is_present[at] { worst_present = max(worst_present, priority) }
  }

  limit = min(worst_present, crowded)
  var missing_lines = List<Int>()
  for at, priority in priorities_of(steps, options) {
    // Start-up lines are stored however crowded the keeper gets.
    is_owed = priority < limit or (steps[at].is_start_up and start_up_row < worst_present)
    if is_owed and not is_present[at] { missing_lines.push(steps[at].at + 1) }
  }

  expect missing_lines == []
}

test "no line is shown while one that deserves the room more is missing" (seed: u64) {
  (has_sources, has_start_up) = (each(false, true), each(false, true))
  var rng = random.new(seed)
  for _ in 0..3 {
    var options = random_options(edit rng, has_start_up)
    options.budget *= [1, 5][rng.below(2)]
    var log = random_log(edit rng, [10, 60, 250][rng.below(3)], options, has_sources)

    // A quiet spell makes the errors compete with newer lines, through several trims.
    log += quiet_log(edit rng, [0, 100, 200][rng.below(3)], options, has_sources)
    check_order(log, options)
  }
}
