// A slow model of what each line of a whole log deserves, by the rules in README.md. It only asks
// the library where the folds are.

import logkeeper { Options }
import ./logs { Sent, excerpt_of, gap_size, openers_of }
import ./reading { Contents, read_back }

// The places in README.md's first order.
pub const latest_example = 1
pub const first_example = 2
pub const start_up_row = 3
pub const favored_context = 4
pub const favored_neighbor = 5
pub const other_example_or_context = 6
pub const other_line = 7

// One line, or one fold, which has a period. Only a line has a row size.
pub data Step {
  at: Int,
  period: Int?,
  code: Int?,
  weight: Int,
  row_size: Int = 0,
  is_start_up: Bool = false,
  // The sources of its lines, and of its ordinary lines, by the lines that opened them.
  openers: List<Int?> = [],
  ordinary_openers: List<Int?> = [],
}

// The steps on each side of an error, nearest first.
pub data Context { before: List<Int>, after: List<Int> }

// Returns the whole log, folded as it is when there's room for everything.
pub fn steps_of(log: [Sent], options: Options) -> List<Step> {
  max_line_bytes = min(options.max_line_bytes, options.budget / 4)
  excerpt = excerpt_of(log, Options { ..options, budget: 1 << 30, max_line_bytes, first_lines: 0 })
  whole = read_back(excerpt, log)
  var steps = List<Step>()
  for at, sent in log {
    if whole.shown.has(at) {
      row_size = sent.as_shown(at + 1).size + 1
      steps.push(Step { at, period: none, code: sent.code, weight: sent.text.size + 8, row_size })
    } else if whole.folds.first_where(fold => fold.start == at) is some(fold) {
      steps.push(Step { at, period: fold.period, code: none, weight: 8 })
    }
  }

  var size = 0
  for at, row in excerpt.text.lines()[1..] {
    size += row.size + 1
    steps[at].is_start_up = steps[at].at < options.first_lines and 8 * size <= options.budget
  }

  add_openers(edit steps, log, options)
  steps
}

fn add_openers(edit steps: [Step], log: [Sent], options: Options) {
  openers = openers_of(log, options)
  ends = steps[1..].map(step => step.at) + [log.size]
  for at, edit step in steps {
    for line in step.at..ends[at] {
      step.openers.push_unique(openers[line])
      if log[line].code is none { step.ordinary_openers.push_unique(openers[line]) }
    }
  }
}

// Returns the context of the error at `error`, or of the log's end. A hidden step is only a line of
// it if there's more to that than errors.
pub fn context_of(steps: [Step], error: Int, options: Options, is_hidden: [Bool] = []) -> Context {
  opener = if error < steps.size { steps[error].openers[0] } else { none }
  var context = Context { before: [], after: [] }
  for (direction, count) in [(-1, options.lines_before), (1, options.lines_after)] {
    edit side = if direction < 0 { context.before } else { context.after }
    var at = error + direction
    while side.size < count and steps.get(at) is some(step) {
      openers = if is_hidden.get(at) == true { step.ordinary_openers } else { step.openers }
      if openers.any(each => opener is none or each == opener) { side.push(at) }
      at += direction
    }
  }

  context
}

// Returns whether the warning hides each step, if the errors from `end` on are yet to come. It
// hides each error but its code's latest, and each fold that this leaves with no whole round.
pub fn hidden_by_warning(steps: [Step], end: Int) -> List<Bool> {
  var is_hidden = List.filled(steps.size, false), codes = Set<Int>()
  for at, step in reverse steps {
    if step.code is some(code) { is_hidden[at] = at >= end or not codes.add(code) }
    if step.period is some(period) { is_hidden[at] = is_hidden[at + 1..at + 1 + period].has(true) }
  }

  is_hidden
}

pub fn presence_of(steps: [Step], contents: Contents) -> List<Bool> {
  steps.map(
    step => contents.shown.has(step.at) or contents.folds.any(fold => fold.start == step.at)
  )
}

pub fn promote(edit priorities: [Int], start: Int, end: Int, priority: Int) {
  for at in max(start, 0)..min(end, priorities.size) {
    priorities[at] = min(priorities[at], priority)
  }
}

pub fn promote_context(edit priorities: [Int], context: Context, priority: Int) {
  for at in context.before { promote(edit priorities, at, at + 1, priority) }
  for at in context.after { promote(edit priorities, at, at + 1, priority) }
}

pub fn priorities_of(steps: [Step], options: Options) -> List<Int> {
  var first = Map<Int, Int>(), latest = Map<Int, Int>()
  for at, step in steps {
    code = step.code else continue
    if not first.has(code) { first[code] = at }
    latest[code] = at
  }

  var priorities = List.filled(steps.size, other_line)
  promote(edit priorities, steps.size - options.lines_before, steps.size, favored_context)
  for at, step in steps {
    code = step.code else continue
    is_favored = at == first[code] or at == latest[code]
    context = if is_favored { favored_context } else { other_example_or_context }
    promote(edit priorities, at, at + 1, context)
    promote_context(edit priorities, context_of(steps, at, options), context)
    if is_favored {
      start = at - options.lines_before
      promote(edit priorities, start, at + 1 + options.lines_after, favored_neighbor)
    }

    if at == first[code] { promote(edit priorities, at, at + 1, first_example) }
    if at == latest[code] { promote(edit priorities, at, at + 1, latest_example) }
  }

  priorities
}

fn is_short_run(run: [Step]) -> Bool {
  run.all(step => step.period is none)
    and run.sum(step => step.row_size)
      < gap_size(run.size, run.count(step => step.code is not none))
}

// A fold can't be shown without a round, so either of its rounds may come in with it.
pub fn promote_rounds(edit priorities: [Int], steps: [Step]) {
  for at, step in steps {
    period = step.period else continue
    promote(edit priorities, at - period, at + 1 + period, priorities[at])
  }
}

// A run of lines that's shorter than its gap also comes in with the examples around it.
pub fn priorities_with_company(steps: [Step], options: Options) -> List<Int> {
  var priorities = priorities_of(steps, options)
  promote_rounds(edit priorities, steps)
  for priority in [latest_example, first_example] {
    var start = 0
    for end in 0..=steps.size {
      if end < steps.size and priorities[end] > priority { continue }
      if is_short_run(steps[start..end]) { promote(edit priorities, start, end, priority) }
      start = end + 1
    }
  }

  priorities
}

pub fn lacks_first_example(steps: [Step], is_present: [Bool]) -> Bool {
  any at, step in steps {
    step.code is not none
      and not is_present[at]
      and steps[..at].all(other => other.code != step.code)
  }
}
