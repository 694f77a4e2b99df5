// Checks that after a flood of codes, context gets its quarter in the order that README.md gives.

import logkeeper { Keeper, Options }
import random
import ./helpers/logs {
  Sent, error_line, excerpt_of, plain_line, quiet_log, random_burst, random_log, random_options,
  random_reload,
}
import ./helpers/model {
  Context, Step, context_of, first_example, hidden_by_warning, lacks_first_example, presence_of,
  priorities_with_company, steps_of,
}
import ./helpers/reading { read_back }

// No fold marker or gap marker is longer than this in these logs.
const marker_size = 62
const header_and_warning_size = 110

// Goes through the whole log's contexts, and lists what's owed until the quarter might have run
// out.
type Ledger {
  steps: List<Step>,
  options: Options,
  is_hidden: List<Bool>,
  room: Int,
  owed: Set<Int> = Set(),
}

// The errors from `end` on are yet to come.
fn Ledger.new(steps: [Step], options: Options, end: Int, room: Int) -> Ledger {
  Ledger { steps, options, is_hidden: hidden_by_warning(steps, end), room }
}

fn Ledger.can_show(self, at: Int) -> Bool { @steps[at].period is none and not @is_hidden[at] }

fn Ledger.owe(edit self, at: Int, markers: Int) {
  if @owed.has(at) { return }
  @room -= @steps[at].row_size + markers * marker_size
  if @room >= 0 { @owed.add(at) }
}

fn Ledger.owe_context(edit self, error: Int) {
  Context { before, after } = context_of(@steps, error, @options, @is_hidden)
  var folds = List<(Int, Int)>()
  for passed in 0..max(before.size, after.size) {
    for side in [before, after] {
      at = side.get(passed) else continue
      if @steps[at].period is some(period) {
        @room -= 2 * marker_size
        folds.push((at, period))
      } else if @can_show(at) {
        nearer = if passed == 0 { error } else { side[passed - 1] }
        is_beside = (at - nearer).abs() == 1 and (nearer == error or @can_show(nearer))
        @owe(at, markers: if is_beside { 0 } else { 1 })
      }
    }
  }

  // A fold needs a whole round. If the first can be shown, so can the last.
  for (at, period) in folds {
    if @is_hidden[at] { continue }
    has_first_round = every line in at - period..at { @owed.has(line) }
    if not has_first_round {
      without_round = copy @owed
      for line in at + 1..=at + period { @owe(line, markers: 0) }

      // Part of a round can't show the fold, and isn't context itself.
      if @room < 0 { @owed = without_round }
    }

    if @room >= 0 { @owed.add(at) }
  }
}

// Returns whether, before the log's last error, the contexts of `error` and those after it ever
// needed more than the half budget that's stored for them. What went then doesn't come back.
fn was_crowded(steps: [Step], error: Int, options: Options) -> Bool {
  errors = List.filled_by(steps.size, at => at)[error..].filter(at => steps[at].code is not none)
  for count in 2..errors.size {
    var ledger = Ledger.new(steps, options, errors[count], options.budget / 2)
    for at in reverse errors[..count] {
      if ledger.can_show(at) { ledger.owe_context(at) }
    }

    if ledger.room < 0 { return true }
  }

  false
}

// Makes errors with codes of their own, which take more than the budget.
fn flood(edit rng: random.Rng, options: Options) -> List<Sent> {
  text = "x".repeat(min(rng.below(100), options.max_line_bytes))
  count = (options.budget * (1 + rng.below(4))).ceil_div(text.size + 16)
  List.filled_by(count, at => plain_line(text, 1000 + at))
}

test "context is shown as far as the quarter allows, however long ago it was logged" (seed: u64) {
  (has_sources, has_start_up) = (each(false, true), each(false, true))
  var rng = random.new(seed), options = random_options(edit rng, has_start_up)
  options.budget *= [1, 4][rng.below(2)]
  var log = quiet_log(edit rng, options.first_lines, options, has_sources)
  log += flood(edit rng, options)
  log += random_log(edit rng, [10, 60, 400][rng.below(3)], options, has_sources)
  if rng.below(2) == 0 { log += random_burst(edit rng, options, has_sources) }
  log += quiet_log(edit rng, [0, 100, 1000][rng.below(3)], options, has_sources)

  excerpt = excerpt_of(log, options)
  steps = steps_of(log, options)
  is_present = presence_of(steps, read_back(excerpt, log))
  expect excerpt.may_lack_codes

  var ledger = Ledger.new(steps, options, steps.size, options.budget / 4)
  latest = List
    .filled_by(steps.size, at => at)
    .filter(at => { steps[at].code is not none and ledger.can_show(at) })

  newest = latest[latest.size - 1]
  ledger.owed.add(newest)
  ledger.owe_context(newest)
  ledger.owe_context(steps.size)

  // The last codes to get in may have no room for context, so this stops at those that might not
  // fit in the other three quarters. Each comes after one more of the oldest.
  var room =
    options.budget * 3 / 4 - header_and_warning_size - steps[newest].row_size - 2 * marker_size
  if has_start_up { room -= options.budget / 8 + marker_size }
  for pair in 0..(latest.size - 1) / 2 {
    error = latest[latest.size - 2 - pair]
    room -= steps[latest[pair]].row_size + steps[error].row_size + marker_size
    if room < 0 { break }
    expect is_present[latest[pair]] and is_present[error]
    for_newer = copy ledger.owed
    ledger.owe_context(error)
    if ledger.owed.any(at => not is_present[at]) and was_crowded(steps, error, options) {
      ledger.owed.retain(at => is_present[at] or for_newer.has(at))
    }
  }

  expect ledger.owed.filter(at => not is_present[at]).map(at => steps[at].at + 1) == []
}

fn check_most_recent_context(steps: [Step], is_present: [Bool], options: Options) {
  newest = steps.find_last_where(step => step.code is not none) else panic("no error")
  var ledger = Ledger.new(steps, options, steps.size, options.budget / 4)
  ledger.owed.add(newest)
  ledger.owe_context(newest)
  expect ledger.owed.filter(at => not is_present[at]).map(at => steps[at].at + 1) == []
}

// Makes a log that has one more code, perhaps in a burst, between two quiet spells.
fn random_failure(
  edit rng: random.Rng,
  code: Int,
  options: Options,
  has_sources: Bool,
) -> List<Sent> {
  var log = quiet_log(edit rng, [0, 30, 150][rng.below(3)], options, has_sources)
  source = log.last()?.source
  if log.last() is some(last) and rng.below(2) == 0 { log += List.filled(400, last) }
  for _ in 0..[1, 1, 30][rng.below(3)] {
    log.push(Sent { ..error_line(code, rng.below(200), options), source })
  }

  log + quiet_log(edit rng, [0, 150][rng.below(2)], options, has_sources)
}

test "the error that overflows the codes has its context, whatever came before it" (seed: u64) {
  (has_sources, has_start_up) = (each(false, true), each(false, true))
  var rng = random.new(seed)
  options = random_options(edit rng, has_start_up)
  var log = random_reload(edit rng, options, has_sources), keeper = Keeper.new(options)
  for sent in log { sent.send_to(edit keeper) }
  for code in 1..=8 {
    failure = random_failure(edit rng, code, options, has_sources)
    for sent in failure { sent.send_to(edit keeper) }
    log += failure
    excerpt = keeper.excerpt()
    if excerpt.may_lack_codes {
      steps = steps_of(log, options)
      check_most_recent_context(steps, presence_of(steps, read_back(excerpt, log)), options)
      return
    }
  }
}

test "if a first example is left out, none takes room from the start-up or the last failure" (
  seed: u64,
) {
  (has_sources, has_start_up) = (each(false, true), each(false, true))
  var rng = random.new(seed), options = random_options(edit rng, has_start_up)
  options.budget *= [1, 3][rng.below(2)]
  var log = quiet_log(edit rng, options.first_lines, options, has_sources)
  log += random_reload(edit rng, options, has_sources)
  log += random_failure(edit rng, 1, options, has_sources)

  excerpt = excerpt_of(log, options)
  steps = steps_of(log, options)
  is_present = presence_of(steps, read_back(excerpt, log))
  if excerpt.may_lack_codes or not lacks_first_example(steps, is_present) { return }

  priorities = priorities_with_company(steps, options)
  has_first_example = any at, step in steps {
    is_present[at]
      and priorities[at] == first_example
      and not step.is_start_up
      and step.code is not none
  }

  if not has_first_example { return }
  expect every at, step in steps { is_present[at] or not step.is_start_up }

  check_most_recent_context(steps, is_present, options)
}
