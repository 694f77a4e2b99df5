// Reads each excerpt's text as a support engineer would, and checks it against the whole log.

import logkeeper { Excerpt, Keeper, Options }
import random
import ./helpers/logs { Sent, random_log, random_options }
import ./helpers/reading { Contents, read_back }

// In a log that's there whole, a cycle may only start inside a round of one that was folded.
fn check_cycles_are_found(contents: Contents, log: [Sent], longest_cycle: Int) {
  for start in contents.shown {
    if contents.folds.any(fold => fold.start - fold.period <= start < fold.end + fold.period) {
      continue
    }

    for period in 1..=min(longest_cycle, log.size) {
      end = start + 2 * period + max(period, 2)
      expect end > log.size or any i in start + period..end { not log[i].repeats(log[i - period]) }
    }
  }
}

fn check_promises(excerpt: Excerpt, log: [Sent], options: Options) {
  budget = options.budget
  expect excerpt.text.size <= budget
  contents = read_back(excerpt, log)
  shown = contents.shown
  expect contents.folds.all(fold => fold.period <= options.longest_cycle)
  if excerpt.omitted == 0 { check_cycles_are_found(contents, log, options.longest_cycle) }

  var first = Map<Int, Int>(), latest = Map<Int, Int>(), examples = List<Int>()
  var whole_size = 60, longest = 0, longest_line = 0
  for at, sent in log {
    size = sent.as_shown(at + 1).size + 1
    whole_size += size
    longest_line = max(longest_line, size)
    code = sent.code else continue
    longest = max(longest, size)
    if not first.has(code) { first[code] = at }
    latest[code] = at
    if shown.has(at) { examples.push(code) }
  }

  expect excerpt.error_codes == examples
  if latest.any((code, _) => not examples.has(code)) { expect excerpt.may_lack_codes }
  if excerpt.may_lack_codes {
    expect Set.of(examples).size == examples.size
    expect latest.count((_, at) => shown.has(at)) == examples.size
  } else {
    expect latest.all((_, at) => shown.has(at))
  }

  // No header is over 70 bytes here, and no gap over 45.
  if 70 + 45 + 2 * latest.size * (longest + 45) <= budget {
    expect not excerpt.may_lack_codes and first.all((_, at) => shown.has(at))
  }

  // A log that fits loses nothing. A fold has at least two lines, and takes at most 60 bytes.
  if whole_size + 30 * log.size <= budget { expect excerpt.omitted == 0 }

  // It doesn't leave much room unused. One more line, and a gap or a fold on each side, wouldn't
  // fit.
  if excerpt.omitted > 0 and not excerpt.may_lack_codes {
    expect excerpt.text.size > budget - longest_line - 120
  }
}

test "the promises hold all the way through a log" (seed: u64) {
  (has_sources, has_start_up) = (each(false, true), each(false, true))
  var rng = random.new(seed)
  options = random_options(edit rng, has_start_up)
  log = random_log(edit rng, [30, 300, 1000][rng.below(3)], options, has_sources)
  var keeper = Keeper.new(options)
  for at, sent in log {
    sent.send_to(edit keeper)
    if rng.below(log.size) < 4 { check_promises(keeper.excerpt(), log[..at + 1], options) }
  }

  check_promises(keeper.excerpt(), log, options)
}

test "the promises hold of a log that has room to spare" (seed: u64) {
  (has_sources, has_start_up) = (each(false, true), each(false, true))
  var rng = random.new(seed)
  options = Options { ..random_options(edit rng, has_start_up), budget: 1_000_000 }
  log = random_log(edit rng, 300, options, has_sources)
  var keeper = Keeper.new(options)
  for sent in log { sent.send_to(edit keeper) }
  check_promises(keeper.excerpt(), log, options)
}

test "the largest options work" (has_sources: Bool) {
  largest = 1 << 56
  options = Options {
    budget: largest,
    lines_before: largest,
    lines_after: largest,
    max_line_bytes: largest,
    longest_cycle: largest,
    max_sources: largest,
    first_lines: each(0, largest),
  }

  var rng = random.new(1), keeper = Keeper.new(options)
  log = random_log(edit rng, 200, options, has_sources)
  for sent in log { sent.send_to(edit keeper) }
  check_promises(keeper.excerpt(), log, options)
}
