// Reads each excerpt's text as a support engineer would, and checks it against the whole log.

import logkeeper { Excerpt, Keeper, Options }
import random

// Lines are repeats of each other if their `words` and codes are the same.
data Sent { stamp: Int, words: Text, code: Int? }

fn Sent.text(self) -> Text { "{@stamp} {@words}" }

fn Sent.as_shown(self, number: Int) -> Text {
  if @code is some(code) { "{number}! error {code}: {@text()}" } else { "{number}: {@text()}" }
}

// Makes a log of chatter, errors and cycles of both, with lines of very different lengths.
fn random_log(edit rng: random.Rng, size: Int) -> List<Sent> {
  code_count = [1, 2, 4, 12, 200][rng.below(5)]
  error_odds = [2, 10, 100][rng.below(3)]
  longest = [2, 20, 110][rng.below(3)]

  var log = List<Sent>()
  while log.size < size {
    var round = List<Sent>()
    for _ in 0..=rng.below(6) {
      words = ["x", "y", "z"][rng.below(3)].repeat(rng.below(longest))
      code: Int? = if rng.below(error_odds) == 0 { rng.below(code_count) } else { none }
      round.push(Sent { stamp: 0, words, code })
    }

    rounds = if rng.below(5) == 0 { 1 + rng.below(15) } else { 1 }
    for sent in round.repeat(rounds) { log.push(Sent { ..sent, stamp: log.size * 7 }) }
  }

  log
}

fn Keeper.send(edit self, sent: Sent) {
  if sent.code is some(code) { @add_error(code, sent.text()) } else { @add(sent.text()) }
}

fn numbers_in(text: Str) -> List<Int> {
  text.split_in(ascii_set(" :,]")).filter_map(word => word.to_int())
}

// Checks every line of the excerpt, and returns the positions in the log of those that it shows.
fn read_back(excerpt: Excerpt, log: [Sent]) -> Set<Int> {
  lines = excerpt.text.lines()
  expect lines.has("[too many error codes: some may have no example]") == excerpt.may_lack_codes

  var shown = Set<Int>(), at = 0, folded = 0, omitted = 0, folds = List<(Int, Int, Int)>()
  for line in lines[if excerpt.may_lack_codes { 2 } else { 1 }..] {
    if not line.starts_with("[") {
      expect line == log[at].as_shown(at + 1)
      shown.add(at)
      at += 1
      continue
    }

    numbers = numbers_in(line)
    count = numbers[0]
    errors = if line.contains("error") { numbers[numbers.size - 1] } else { 0 }
    expect count > 0 and errors == log[at..at + count].count(sent => sent.code is not none)
    if line.contains("folded") {
      folds.push((at, at + count, numbers[1]))
      folded += count
    } else {
      omitted += count
    }

    at += count
  }

  for (start, end, period) in folds {
    for i in start..end + period {
      expect log[i].words == log[i - period].words and log[i].code == log[i - period].code
    }

    is_first_round_shown = every i in start - period..start { shown.has(i) }
    is_last_round_shown = every i in end..end + period { shown.has(i) }
    expect is_first_round_shown or is_last_round_shown
  }

  expect at == log.size
  expect numbers_in(lines[0]) == [log.size, shown.size, folded, omitted]
  expect (excerpt.shown, excerpt.folded, excerpt.omitted) == (shown.size, folded, omitted)
  shown
}

fn check_promises(excerpt: Excerpt, log: [Sent], budget: Int) {
  expect excerpt.text.size <= budget
  shown = read_back(excerpt, log)

  var first = Map<Int, Int>(), latest = Map<Int, Int>(), examples = List<Int>()
  var whole_size = 60, longest = 0
  for at, sent in log {
    size = sent.as_shown(at + 1).size + 1
    whole_size += size
    code = sent.code else continue
    longest = max(longest, size)
    if not first.has(code) { first[code] = at }
    latest[code] = at
    if shown.has(at) { examples.push(code) }
  }

  expect excerpt.error_codes == examples
  if latest.any((code, _) => not examples.has(code)) { expect excerpt.may_lack_codes }
  if excerpt.may_lack_codes {
    expect Set.of(examples).size == examples.size
  } else {
    expect latest.all((_, at) => shown.has(at))
  }

  // No header is over 70 bytes here, and no gap over 45.
  if 70 + 45 + 2 * latest.size * (longest + 45) <= budget {
    expect not excerpt.may_lack_codes and first.all((_, at) => shown.has(at))
  }

  // A log that fits loses nothing. A fold has at least two lines, and takes at most 60 bytes.
  if whole_size + 30 * log.size <= budget { expect excerpt.omitted == 0 }

  // It doesn't leave much room unused. One more line, and a gap or a fold on each side, wouldn't
  // fit.
  if excerpt.omitted > 0 and not excerpt.may_lack_codes { expect excerpt.text.size > budget - 260 }
}

test "the promises hold all the way through a log" (seed: u64) {
  var rng = random.new(seed)
  budget = 512 + rng.below([1, 500, 5000][rng.below(3)])
  log = random_log(edit rng, [30, 300, 1000][rng.below(3)])
  var keeper = Keeper.new(Options {
    budget,
    lines_before: rng.below(25),
    lines_after: rng.below(5),
    longest_cycle: rng.below(8),
  })

  for at, sent in log {
    keeper.send(sent)
    if rng.below(log.size) < 4 { check_promises(keeper.excerpt(), log[..at + 1], budget) }
  }

  check_promises(keeper.excerpt(), log, budget)
}

test "the largest options work" {
  largest = 1 << 56
  var rng = random.new(1)
  log = random_log(edit rng, 200)
  var keeper = Keeper.new(Options {
    budget: largest,
    lines_before: largest,
    lines_after: largest,
    max_line_bytes: largest,
    longest_cycle: largest,
  })

  for sent in log { keeper.send(sent) }
  check_promises(keeper.excerpt(), log, largest)
}
