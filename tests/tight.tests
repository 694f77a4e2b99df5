// Checks that the favored examples are all shown in a budget that has not a byte to spare for them.

import logkeeper { Keeper, Options, min_budget }
import random
import ./helpers/logs { Sent, gap_size, plain_line }
import ./helpers/reading { read_back }

// Makes a log of errors, among lines that are often shorter than a gap marker.
fn terse_log(edit rng: random.Rng) -> List<Sent> {
  code_count = [40, 1000][rng.below(2)]
  List.filled_by(100 + rng.below(400), _ => {
    code: Int? = if rng.below(3) == 0 { rng.below(code_count) } else { none }
    size = if code is none { rng.below([3, 25, 100][rng.below(3)]) } else { 1 + rng.below(30) }
    plain_line("x".repeat(size), code)
  })
}

fn rows_size(log: [Sent], start: Int, end: Int) -> Int {
  var size = 0
  for at in start..end { size += log[at].as_shown(at + 1).size + 1 }
  size
}

// Returns the size of an excerpt that has the lines at `wanted`, and each run of the others either
// written out or omitted, whichever is shorter.
fn room_needed(log: [Sent], wanted: [Int]) -> Int {
  var size = wanted.sum(at => rows_size(log, at, at + 1)), omitted = 0, start = 0
  for end in wanted + [log.size] {
    rows = rows_size(log, start, end)
    gap = gap_size(end - start, log[start..end].count(sent => sent.code is not none))
    size += min(rows, gap)
    if gap <= rows { omitted += end - start }
    start = end + 1
  }

  size + "[log of {log.size} lines: {log.size - omitted} shown, 0 folded, {omitted} omitted]\n".size
}

test "the examples are all shown if there's just room for them" (seed: u64, wants_first: Bool) {
  var rng = random.new(seed), wanted = List<Int>()
  log = terse_log(edit rng)
  for at, sent in log {
    if sent.code is none { continue }
    is_first = log[..at].all(other => other.code != sent.code)
    is_latest = log[at + 1..].all(other => other.code != sent.code)
    if is_latest or (wants_first and is_first) { wanted.push(at) }
  }

  var keeper = Keeper.new(Options {
    budget: max(room_needed(log, wanted), min_budget),
    lines_before: [0, 20][rng.below(2)],
    lines_after: [0, 3][rng.below(2)],
    longest_cycle: 0,
    first_lines: each(0, 10),
  })

  for sent in log { sent.send_to(edit keeper) }
  shown = read_back(keeper.excerpt(), log).shown
  expect wanted.filter(at => not shown.has(at)) == []
}
