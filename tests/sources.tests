// Checks that an excerpt follows a failing source through the lines of the others.

import logkeeper { Keeper, Matching, Options }
import ./helpers/reading { span }
import ./helpers/server { Server, server_with }

test "a row shows its source after its number" {
  var server = server_with(Options { budget: 512 })
  server.say("starting")
  server.say("accepted", source: 7)
  server.say("accepted", source: -2)
  server.keeper.end_source(7)
  server.keeper.end_source(99)
  server.report_error(28, source: 0)
  expect server.rows() == [
    "[log of 4 lines: 4 shown, 0 folded, 0 omitted]",
    "1: starting",
    "2 @7: accepted",
    "3 @-2: accepted",
    "4 @0! error 28: no space left on the journal disk",
  ]
}

test "lines from different sources aren't repeats" (matching: Matching) {
  var server = server_with(Options { budget: 4096, matching })
  for source in 0..100 { server.say("retrying", source: source) }
  expect server.keeper.excerpt().shown == 100
}

test "a line with no source doesn't repeat one from source 0" (matching: Matching) {
  var server = server_with(Options { budget: 4096, matching })
  third: Int? = each(some(0), none)
  for source in [some(0), some(0), third, some(0)] { server.say("retrying", source: source) }
  expect server.keeper.excerpt().folded == if third is none { 0 } else { 2 }
}

test "a limit on sources that's out of range is refused" {
  expect Keeper.new(Options {
    budget: 512,
    max_sources: each(0, -1, (1 << 56) + 1),
  }) fails :max_sources

  var server = server_with(Options { budget: 512, max_sources: each(1, 1 << 56) })
  server.noise(3)
  expect server.shows([1, 2, 3])
}

// Source 7 logs every tenth line up to 160, and those at 40, 90 and 140 are the same error. These
// all wait to be folded, so nothing is trimmed.
fn three_failures(budget: Int) -> Server {
  var server = server_with(Options { budget, lines_before: 3, lines_after: 1, longest_cycle: 50 })
  for line in span(10, 160, step: 10) {
    server.noise(9)
    if line % 50 == 40 { server.report_error(28, source: 7) } else { server.work(1, source: 7) }
  }

  server.noise(10)
  server
}

test "the room goes to a source's context, then to neighbors, and then to other examples" {
  tiers: List<List<Int>> = [
    [140, 40],
    [170, 130, 150, 30, 50, 169, 120, 20, 168, 110, 10],
    [139, 141, 39, 41, 138, 38, 137, 37],
    [90, 80, 70, 60, 100],
    [167, 166],
  ]
  order = tiers.flat_map(tier => tier)
  var counts = Set<Int>()
  for budget in span(512, 2000, step: 4) {
    shown = three_failures(budget).shown_among(span(1, 170))
    expect shown == order[..shown.size].sorted()
    counts.add(shown.size)
    if shown.size == order.size { break }
  }

  expect counts.keys() == span(7, order.size)
}

test "the context of an error with no source, or of the end, goes on past one with a source" {
  var server = server_with(Options { budget: 1024, lines_before: 6, lines_after: 0 })
  server.noise(20)
  server.report_error(1, width: 250, source: 1)
  server.noise(20)
  server.report_error(2, width: 250, source: 2)
  server.noise(20)
  server.report_error(3, source: 3)
  if each(true, false) { server.report_error(4) }
  expect server.shows(span(58, 63)) and not server.shows([36])
}

test "with the warning, a source's context and its markers may take the quarter to the last byte" {
  // Each of these rows takes 32 bytes, and each marker 22.
  (budget, first) = each((4 * 15 * 54, 125), (4 * 15 * 54 - 1, 128))
  var server = server_with(Options { budget })
  server.flood(100)
  for line in span(101, 173, step: 3) {
    if line == 161 { server.report_error(28, source: 7) } else { server.work(1, source: 7) }
    server.noise(2)
  }

  server.work(1, width: 100)
  expect server.keeper.excerpt().may_lack_codes
  expect server.shown_among(span(104, 176)) == span(first, 170, step: 3)
}

test "with the warning, older errors get their own kind of context, and no neighbors for a source" {
  var server = server_with(Options { budget: 4096, lines_before: 2, lines_after: 0 })
  server.flood(100)
  for source in [1, 2, 1, 2, 1, 2, 3, 3, 3] { server.work(1, source: source) }
  server.report_error(10)
  server.noise(3)
  server.report_error(11, source: 1)
  server.report_error(12, source: 2)
  server.noise(3)
  server.report_error(12, source: 2)
  server.noise(3)

  // Line 115 is an earlier example, so it's counted in a gap, and is no line of the lead-up.
  expect server.shown_among(span(101, 122))
    == [103, 104, 105, 106, 108, 109, 110, 114, 119, 121, 122]
}

test "each failure among 64 workers has its own worker's lines" {
  set_time_limit(120s)
  var server = server_with(Options { budget: 16_384 })
  for line in 1..=100_000 {
    source = (line - 1) % 64 + 1
    if line % 10_000 == 0 and line <= 80_000 {
      server.report_error((line / 10_000 - 1) % 4 + 1, source: source)
    } else {
      server.work(1, source: source)
    }
  }

  errors = span(10_000, 80_000, step: 10_000)
  expect server.shows(errors.flat_map(error => span(error - 20 * 64, error + 3 * 64, step: 64)))
  expect server.shows(span(99_981, 100_000)) and server.shows(errors.map(error => error - 1))
  expect not server.shows(errors.flat_map(error => span(error - 20, error + 3)))
}

test "a request that stalls for a million lines keeps its lead-up" {
  set_time_limit(120s)
  source: Int? = each(some(7), none)
  var server = server_with(Options { budget: 8192 })
  for _ in 0..25 {
    server.work(1, source: 7)
    server.noise(999)
  }

  server.noise(1_000_000)
  server.report_error(110, source: source)
  for _ in 0..4 {
    server.noise(999)
    server.work(1, source: 7)
  }

  server.noise(5000)
  context = span(5001, 24_001, step: 1000) + span(1_026_001, 1_028_001, step: 1000)
  from_7 = span(1, 24_001, step: 1000) + span(1_026_001, 1_029_001, step: 1000)
  expect server.shown_among(from_7) == if source is none { [] } else { context }
  expect server.shows(span(1_024_981, 1_025_004))
}

test "a source shares no context with others that had its id" {
  var server = server_with(Options { budget: 4096 })
  server.work(3, source: 7)
  server.keeper.end_source(7)
  server.work(2, source: 7)
  server.noise(5000)
  server.report_error(28, source: 7)
  server.keeper.end_source(7)
  server.noise(5000)
  server.work(1, source: 7)
  server.noise(5000)
  expect server.shown_among([1, 2, 3, 4, 5, 5006, 10_007]) == [4, 5, 5006]
}

test "one source too many ends the one whose last line is oldest" {
  var server = server_with(Options { budget: 4096, max_sources: 3 })
  for source in [1, 2, 3, 1, 4] { server.work(1, source: source) }
  server.work(5000)
  for source in [1, 3, 2] { server.report_error(10 + source, source: source) }
  server.work(each(0, 1000))
  expect server.shown_among(span(1, 5)) == [1, 3, 4]
}

test "sources that are ended don't crowd out one that's open" {
  set_time_limit(120s)
  ends_them = each(true, false)
  var server = server_with(Options { budget: 4096 })
  server.work(5, source: 7)
  for source in 1000..101_000 {
    server.work(2, source: source)
    if ends_them { server.keeper.end_source(source) }
  }

  server.report_error(110, source: 7)
  expect server.shown_among(span(1, 5)) == if ends_them { span(1, 5) } else { [] }
}

fn rows_after_retries(sources: [Int]) -> List<Text> {
  var server = server_with(Options { budget: 4096 })
  for at in 0..100 { server.say("retrying", source: sources[at % sources.size]) }
  server.noise(5000)
  server.report_error(111, source: 7)
  server.rows()
}

test "a fold is held in a lead-up" {
  expect rows_after_retries([7])[1..4]
    == ["1 @7: retrying", "[... 98 lines folded in a cycle of 1]", "100 @7: retrying"]
}

test "a fold is held with a whole round, even if that has another source's lines" {
  expect rows_after_retries([7, 8])[1..6] == [
    "1 @7: retrying",
    "[... 1 line omitted]",
    "[... 96 lines folded in a cycle of 2]",
    "99 @7: retrying",
    "100 @8: retrying",
  ]
}

test "with the warning, a lead-up that's far apart pays for its markers" {
  var server = server_with(Options { budget: 4096 })
  server.flood(100)
  server.noise(5000)
  for _ in 0..20 {
    server.work(1, source: 7)
    server.noise(999)
  }

  server.report_error(28, source: 7)
  server.noise(5000)
  excerpt = server.keeper.excerpt()
  expect excerpt.may_lack_codes and excerpt.error_codes.size >= 35
  expect server.shown_among(span(5101, 25_101, step: 1000)) == span(8101, 25_101, step: 1000)
}

test "a source that fails and ends at once has its lead-up, wherever the trims fall" {
  var server = server_with(Options { budget: 512, lines_before: 3, max_sources: 1 })
  server.work(3, source: 7)
  server.work(each(500..540))
  server.report_error(28, source: 7)
  if each(true, false) { server.keeper.end_source(7) }
  server.noise(500)
  expect server.shows([1, 2, 3])
}

test "earlier examples in a lead-up don't cost it the lines that the warning would show" {
  var server = server_with(Options { budget: 4096, longest_cycle: 0 })
  server.work(5, source: 7)
  for _ in 0..15 { server.report_error(28, width: 400, source: 7) }
  server.noise(1000)
  server.flood(each(100, 1000))
  server.report_error(28, source: 7)
  expect server.shown_among(span(1, 20)) == span(1, 5)
}

test "with the warning, a source's burst has the lines that led up to it" {
  var server = server_with(Options { budget: 65_536 })
  server.flood(3000)
  server.noise(5000)
  for _ in 0..20 {
    server.work(1, source: 7)
    server.noise(99)
  }

  for _ in 0..21 {
    server.burst(1, source: 7)
    server.noise(999)
  }

  server.noise(5000)
  excerpt = server.keeper.excerpt()
  expect excerpt.may_lack_codes and excerpt.error_codes.count(code => code == 28) == 1
  expect server.shows(span(8001, 9901, step: 100) + [30_001])
}

test "an older error's context goes on past errors that are only hidden long afterward" {
  var server = server_with(Options { budget: 4096, lines_before: 3, lines_after: 3 })
  server.flood(300)
  server.work(100)
  for code in 1..=3 { server.report_error(code, source: code) }
  server.report_error(28)
  for code in 4..=6 { server.report_error(code, source: code) }
  server.work(5000)
  for code in 1..=6 { server.report_error(code, source: code) }
  expect server.shown_among(span(304, 500)) == [398, 399, 400, 404, 408, 409, 410]
}

test "a source's lead-up goes on past its errors, even if another source hides them later" {
  var server = server_with(Options { budget: 4096, lines_before: 3, lines_after: 0 })
  server.flood(300)
  server.work(5, source: 7)
  for code in 1..=4 { server.report_error(code, source: 7) }
  server.noise(5000)
  for code in 1..=4 { server.report_error(code, source: 8) }
  server.report_error(28, source: 7)
  expect server.shown_among(span(301, 400)) == [303, 304, 305]
}

test "a hidden fold is no line of a lead-up if its source only has errors in it" {
  noise = each(1, 500)
  var server = server_with(Options { budget: 4096, lines_before: 3, lines_after: 0 })
  server.flood(300)
  server.work(5, source: 7)
  for _ in 0..10 {
    for _ in 0..10 {
      server.report_error(28, source: 7)
      server.say("waiting", source: 8)
    }

    server.noise(noise)
  }

  server.report_error(28, source: 7)
  expect server.shown_among(span(301, 400)) == [303, 304, 305]
}

test "a latest example in a lead-up is held through a flood of codes" {
  var server = server_with(Options { budget: 4096 })
  server.flood(500)
  server.report_error(5, source: 7)
  server.flood(1000)
  server.report_error(28, source: 7)
  expect server.shows([501])
}

// Logs an error as the only line of its source.
fn Server.fail_alone(edit self, code: Int, stays_open: Bool) {
  source = @lines
  @report_error(code, source: source)
  if not stays_open { @keeper.end_source(source) }
}

fn Server.error_rows(self) -> List<Text> { @rows().filter(row => row.contains("! error")) }

test "an example that's only held doesn't push out a first example" {
  shown = [true, false].map(stays_open => {
    // Not all of these first examples can be stored, and held ones could stand in for those that
    // go.
    var server = server_with(Options { budget: 4096, longest_cycle: 0 })
    for code in 1..=24 {
      for width in [400, 0] { server.report_error(code, width) }
    }

    for code in 1..=24 { server.fail_alone(code, stays_open) }
    for code in 1..=24 { server.report_error(code) }
    server.work(1000)
    server.error_rows()
  })

  expect shown[0] == shown[1]
}

test "an error that's only held doesn't push out a code" {
  shown = [true, false].map(holds_some => {
    var server = server_with(Options { budget: 4096, longest_cycle: 0 })
    for code in 1..=600 {
      server.fail_alone(code, stays_open: holds_some and code % 7 == 0)
    }

    // Once these come again, the held errors are among the oldest, and each would need a marker.
    for code in 1..=90 { server.report_error(code) }
    server.work(1000)
    server.error_rows()
  })

  expect shown[0] == shown[1]
}
