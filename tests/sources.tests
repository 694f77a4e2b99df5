// Checks that an excerpt follows a failing source through the lines of the others.

import logkeeper { Excerpt, Keeper, Matching, Options }

// A log that's being written.
type Server { keeper: Keeper, lines: Int = 0 }

fn server_with(options: Options) -> Server { Server { keeper: Keeper.new(options) } }

fn Server.say(edit self, source: Int?, text: Str) {
  @lines += 1
  if source is some(id) { @keeper.add_from(id, text) } else { @keeper.add(text) }
}

fn Server.report_error(edit self, source: Int?, code: Int, width: Int = 0) {
  @lines += 1
  text = "no space left on the journal disk".pad_end(width, 'z')
  if source is some(id) {
    @keeper.add_error_from(id, code, text)
  } else {
    @keeper.add_error(code, text)
  }
}

// Returns six letters from g to p, which are different for each line.
fn Server.word(self) -> Text {
  digits = (@lines % 1_000_000).zero_pad(6)
  Text.from_chars(digits.char_list().map(digit => Char(u8(Int(digit) - '0' + 'g'))))
}

fn Server.work(edit self, source: Int?, count: Int, width: Int = 0) {
  for _ in 0..count {
    @say(source, "handling request {@word()}".pad_end(width, 'z'))
  }
}

fn Server.noise(edit self, count: Int) {
  for at in 0..count { @work(101 + at % 16, 1) }
}

fn Server.flood(edit self, count: Int) {
  for code in 1000..1000 + count {
    @keeper.add_error(code, "config key {@word()} is not valid for this edition of the server")
    @lines += 1
  }
}

// Returns those of `lines` that an excerpt shows.
fn Server.shown_among(self, lines: [Int]) -> List<Int> {
  shown = Set.of(@rows().filter_map(row => row.cut_in(ascii_set(" :!")).0.to_int()))
  lines.filter(line => shown.has(line))
}

fn Server.shows(self, lines: [Int]) -> Bool { @shown_among(lines) == lines }

fn span(first: Int, last: Int, step: Int = 1) -> List<Int> {
  List.filled_by((last - first) / step + 1, at => first + at * step)
}

fn Server.rows(self) -> List<Text> { @keeper.excerpt().text.lines().map(row => "{row}") }

test "a row shows its source after its number" {
  var server = server_with(Options { budget: 512 })
  server.say(none, "starting")
  server.say(7, "accepted")
  server.say(-2, "accepted")
  server.keeper.end_source(7)
  server.keeper.end_source(99)
  server.report_error(0, 28)
  expect server.rows() == [
    "[log of 4 lines: 4 shown, 0 folded, 0 omitted]",
    "1: starting",
    "2 @7: accepted",
    "3 @-2: accepted",
    "4 @0! error 28: no space left on the journal disk",
  ]
}

test "lines from different sources aren't repeats" (matching: Matching) {
  var server = server_with(Options { budget: 4096, matching })
  for source in 0..100 { server.say(source, "retrying") }
  expect server.keeper.excerpt().shown == 100
}

test "a line with no source doesn't repeat one from source 0" (matching: Matching) {
  var server = server_with(Options { budget: 4096, matching })
  third: Int? = each(some(0), none)
  for source in [some(0), some(0), third, some(0)] { server.say(source, "retrying") }
  expect server.keeper.excerpt().folded == if third is none { 0 } else { 2 }
}

test "a limit on sources that's out of range is refused" {
  expect Keeper.new(Options {
    budget: 512,
    max_sources: each(0, -1, (1 << 56) + 1),
  }) fails :max_sources

  var server = server_with(Options { budget: 512, max_sources: each(1, 1 << 56) })
  server.noise(3)
  expect server.shows([1, 2, 3])
}

// Source 7 logs every tenth line up to 160, and those at 40, 90 and 140 are the same error. These
// all wait to be folded, so nothing is trimmed.
fn three_failures(budget: Int) -> Server {
  var server = server_with(Options { budget, lines_before: 3, lines_after: 1, longest_cycle: 50 })
  for line in span(10, 160, step: 10) {
    server.noise(9)
    if line % 50 == 40 { server.report_error(7, 28) } else { server.work(7, 1) }
  }

  server.noise(10)
  server
}

test "the room goes to a source's context, then to neighbors, and then to other examples" {
  tiers: List<List<Int>> = [
    [140, 40],
    [170, 130, 150, 30, 50, 169, 120, 20, 168, 110, 10],
    [139, 141, 39, 41, 138, 38, 137, 37],
    [90, 80, 70, 60, 100],
    [167, 166],
  ]
  order = tiers.flat_map(tier => tier)
  var counts = Set<Int>()
  for budget in span(512, 2000, step: 4) {
    shown = three_failures(budget).shown_among(span(1, 170))
    expect shown == order[..shown.size].sorted()
    counts.add(shown.size)
    if shown.size == order.size { break }
  }

  expect counts.keys() == span(7, order.size)
}

test "the context of an error with no source, or of the end, goes on past one with a source" {
  var server = server_with(Options { budget: 1024, lines_before: 6, lines_after: 0 })
  server.noise(20)
  server.report_error(1, 1, width: 250)
  server.noise(20)
  server.report_error(2, 2, width: 250)
  server.noise(20)
  server.report_error(3, 3)
  if each(true, false) { server.report_error(none, 4) }
  expect server.shows(span(58, 63)) and not server.shows([36])
}

test "with the warning, a source's context and its markers may take the quarter to the last byte" {
  // Each of these rows takes 32 bytes, and each marker 22.
  (budget, first) = each((4 * 15 * 54, 125), (4 * 15 * 54 - 1, 128))
  var server = server_with(Options { budget })
  server.flood(100)
  for line in span(101, 173, step: 3) {
    if line == 161 { server.report_error(7, 28) } else { server.work(7, 1) }
    server.noise(2)
  }

  server.work(none, 1, width: 100)
  expect server.keeper.excerpt().may_lack_codes
  expect server.shown_among(span(104, 176)) == span(first, 170, step: 3)
}

test "with the warning, older errors get their own kind of context, and no neighbors for a source" {
  var server = server_with(Options { budget: 4096, lines_before: 2, lines_after: 0 })
  server.flood(100)
  for source in [1, 2, 1, 2, 1, 2, 3, 3, 3] { server.work(source, 1) }
  server.report_error(none, 10)
  server.noise(3)
  server.report_error(1, 11)
  server.report_error(2, 12)
  server.noise(3)
  server.report_error(2, 12)
  server.noise(3)

  // Line 115 is an earlier example, so it's counted in a gap, and is still one line of the lead-up.
  expect server.shown_among(span(101, 122)) == [103, 105, 106, 108, 109, 110, 114, 119, 121, 122]
}
