import ./tests/helpers/reading { shown_lines, span }
import ./tests/helpers/server { server_with, word }

fn keeper_for(budget: Int) -> Keeper { Keeper.new(default_options(budget)) }

fn keeper_without_folding(budget: Int) -> Keeper {
  Keeper.new(Options { budget, longest_cycle: 0 })
}

fn Keeper.add_chatter(edit self, from: Int, to: Int) {
  for number in from..to { @add("working on item {word(number, size: 4)}") }
}

test "an empty log has only a header" {
  expect keeper_for(512).excerpt().text == "[log of 0 lines: 0 shown, 0 folded, 0 omitted]\n"
}

test "a log that fits is shown whole" {
  var keeper = keeper_for(512)
  keeper.add("starting\n")
  keeper.add_error(-28, "disk full")
  keeper.add("")
  expect keeper.excerpt().text.lines() == [
    "[log of 3 lines: 3 shown, 0 folded, 0 omitted]",
    "1: starting",
    "2! error -28: disk full",
    "3: ",
  ]
}

test "without errors, the newest lines fill the budget" {
  var keeper = keeper_for(512)
  keeper.add_chatter(0, 100)
  excerpt = keeper.excerpt()
  expect excerpt.shown == 17 and excerpt.omitted == 83
  expect excerpt.text.lines()[1..3] == ["[... 83 lines omitted]", "84: working on item ggoj"]
}

test "an excerpt may take its budget to the last byte" {
  var roomy = keeper_for(10_000)
  roomy.add_chatter(0, 30)
  whole = roomy.excerpt().text

  spare = each(0, -1)
  var keeper = keeper_for(whole.size + spare)
  keeper.add_chatter(0, 30)
  expect (keeper.excerpt().text == whole) == (spare == 0)
}

test "a long line is cut at its limit, or at a quarter of the budget" {
  (budget, kept) = each((512, 128), (10_000, 400))
  var keeper = keeper_for(budget)
  keeper.add("x".repeat(1000))
  expect keeper.excerpt().text.lines()[1] == "1: {"x".repeat(kept)} [+{1000 - kept} bytes]"
}

test "options that are out of range are refused" {
  expect Keeper.new(default_options(each(511, 0, -1, Int.max_value()))) fails :budget
  expect Keeper.new(Options { budget: 512, lines_before: -1 }) fails :lines_before
  expect Keeper.new(Options { budget: 512, lines_after: -1 }) fails :lines_after
  expect Keeper.new(Options { budget: 512, longest_cycle: -1 }) fails :longest_cycle
  expect Keeper.new(Options { budget: 512, max_line_bytes: 0 }) fails :max_line_bytes
}

// Adds an error whose line takes about 115 bytes, so that the smallest budget holds just three.
fn Keeper.add_long_error(edit self, code: Int) { @add_error(code, "x".repeat(100)) }

test "the first and the latest example outlast the others" {
  var keeper = keeper_without_folding(522)
  for code in [1, 2, 1, 1, 1, 1, 1, 1] { keeper.add_long_error(code) }
  keeper.add_chatter(0, 100)
  expect shown_lines(keeper.excerpt()) == [1, 2, 8, 108]
}

test "a code's first example makes way for another code's only one" {
  var keeper = keeper_without_folding(522)
  for code in [1, 2, 2, 2, 1, 3] { keeper.add_long_error(code) }
  keeper.add_chatter(0, 100)
  excerpt = keeper.excerpt()
  expect shown_lines(excerpt) == [4, 5, 6]
  expect excerpt.error_codes == [2, 1, 3] and not excerpt.may_lack_codes
}

test "with too many codes, the earliest and the most recent stay, and the excerpt says so" {
  var keeper = keeper_for(512)
  for code in 1..=50 { keeper.add_long_error(code) }
  excerpt = keeper.excerpt()
  expect excerpt.error_codes == [1, 49, 50] and excerpt.may_lack_codes
  expect excerpt.text.lines()[1] == "[too many error codes: some may have no example]"
  expect excerpt.text.lines()[3] == "[... 47 lines omitted, with 47 errors]"
}

test "every code is shown if one example of each fits" {
  // These take less room than the warning and the gap that would replace a few of them.
  var keeper = keeper_for(512)
  keeper.add_chatter(0, 5)
  for code in 10..37 { keeper.add_error(code, "") }
  expect keeper.excerpt().error_codes.size == 27
}

// Logs 1,000 lines, of which every hundredth, up to line 500, is an error with the same code.
fn five_failures(budget: Int) -> Keeper {
  var keeper = Keeper.new(Options { budget, lines_before: 4, lines_after: 1 })
  for number in 1..=1000 {
    if number % 100 == 0 and number <= 500 {
      keeper.add_error(7, "failed")
    } else {
      keeper.add("working on item {word(number, size: 4)}")
    }
  }

  keeper
}

fn spans(runs: [(Int, Int)]) -> List<Int> { runs.flat_map(((first, last)) => span(first, last)) }

test "context shrinks from the outside in, and the oldest shrinks first" {
  shown = shown_lines(five_failures(522).excerpt())
  expect shown == spans([(97, 101), (496, 501), (997, 1000)])
}

test "other examples come back whole, newest first, once the favored ones have their context" {
  shown = shown_lines(five_failures(800).excerpt())
  expect shown == spans([(96, 101), (299, 300), (396, 401), (496, 501), (997, 1000)])
}

test "the room that's left goes to the newest lines" {
  shown = shown_lines(five_failures(1410).excerpt())
  expect shown == spans([(96, 101), (196, 201), (296, 301), (396, 401), (496, 501), (984, 1000)])
}

test "a retry loop keeps its first round and its last" {
  var keeper = keeper_for(512)
  for attempt in 1..=1000 {
    keeper.add("attempt {attempt}")
    keeper.add_error(111, "refused after {attempt * 3} ms")
  }

  keeper.add("giving up")
  expect keeper.excerpt().text.lines() == [
    "[log of 2001 lines: 5 shown, 1996 folded, 0 omitted]",
    "1: attempt 1",
    "2! error 111: refused after 3 ms",
    "[... 1996 lines folded in a cycle of 2, with 998 errors]",
    "1999: attempt 1000",
    "2000! error 111: refused after 3000 ms",
    "2001: giving up",
  ]
}

test "by default, a cycle of up to 32 lines is folded" {
  period = each(1..=33)
  var keeper = keeper_for(10_000)
  for _ in 0..5 { keeper.add_chatter(0, period) }
  expect keeper.excerpt().folded == if period <= 32 { 3 * period } else { 0 }
}

test "exact matching tells numbers apart" {
  var keeper = Keeper.new(Options { budget: 512, matching: :exact })
  for status in [200, 200, 200, 200, 500] { keeper.add("status {status}") }
  expect shown_lines(keeper.excerpt()) == [1, 4, 5]
}

test "an error isn't folded with the same text under another code, or under none" {
  var keeper = keeper_for(512)
  for number in 1..=30 {
    if number % 10 == 0 { keeper.add_error(number, "same") } else { keeper.add("same") }
  }

  expect keeper.excerpt().error_codes == [10, 20, 30]
}

test "a fold counts as omitted once no whole round of it is shown" {
  var keeper = keeper_for(512)
  for _ in 0..100 {
    for letter in ["v", "w", "x", "y", "z"] { keeper.add(letter.repeat(100)) }
  }

  excerpt = keeper.excerpt()
  expect (excerpt.shown, excerpt.folded, excerpt.omitted) == (4, 0, 496)
}

test "a cycle is a single step of an error's lead-up, however long it ran" {
  var keeper = Keeper.new(Options { budget: 512, lines_before: 4 })
  keeper.add("taking the lock")
  for _ in 0..500 { keeper.add("waiting") }
  keeper.add_error(1, "timed out")
  keeper.add_chatter(0, 500)
  expect shown_lines(keeper.excerpt())[..4] == [1, 2, 501, 502]
}

test "what's stored stays in proportion to the budget, and so does not grow with the log" {
  var keeper = keeper_for(512), heaviest = 0
  for number in 0..5000 {
    if number % 3 == 0 { keeper.add_error(number, "") } else { keeper.add(word(number, size: 4)) }
    heaviest = max(heaviest, keeper.remains.pieces.sum(piece => piece.weight()))
  }

  // Four budgets of lines, and a gap for each one that the last trim kept.
  expect heaviest <= 6 * 512 + 32
}

test "the lead-up to an error is there wherever the trims fall" {
  start = each(300..400)
  var keeper = Keeper.new(Options { budget: 512, lines_before: 5, longest_cycle: 0 })
  keeper.add_chatter(0, start)
  keeper.add_error(1, "failed")
  keeper.add_chatter(0, 200)
  expect shown_lines(keeper.excerpt())[..9] == spans([(start - 4, start + 4)])
}

test "once a code is lost, no other gets a second example, even when there's room again" {
  var keeper = keeper_without_folding(512)
  for code in 1..=30 { keeper.add_long_error(code) }
  for _ in 0..200 {
    for code in [1, 2, 3, 4, 5, 26, 27, 28, 29, 30] { keeper.add_error(code, "") }
  }

  excerpt = keeper.excerpt()
  expect excerpt.may_lack_codes
  expect excerpt.error_codes.last_items(10) == [1, 2, 3, 4, 5, 26, 27, 28, 29, 30]
  expect Set.of(excerpt.error_codes).size == excerpt.error_codes.size
}

test "an error in a cycle that's longer than its context keeps its lead-up" {
  var keeper = keeper_for(4000)
  for _ in 0..10 {
    keeper.add_error(1, "failed")
    keeper.add_chatter(0, 29)
  }

  keeper.add_chatter(100, each(300, 2000))
  excerpt = keeper.excerpt()
  expect excerpt.folded == 240

  // The latest example, at 271, comes right after the fold, so its lead-up ends the first round.
  expect shown_lines(excerpt)[..53] == spans([(1, 4), (12, 30), (271, 300)])
}

test "lines that differ in a byte that has to be escaped aren't repeats" {
  var keeper = keeper_for(512)
  for reply in [0x06, 0x06, 0x15, 0x06] { keeper.add(concat(["the device sent ", [u8(reply)]])) }
  expect shown_lines(keeper.excerpt()) == [1, 2, 3, 4]
}

test "long lines repeat each other even if a wider number moves the cut" {
  var keeper = keeper_for(10_000)
  for ms in [7, 45, 310, 45, 1200, 7] {
    keeper.add("took {ms} ms: {"select x from y; ".repeat(30)}")
  }

  expect shown_lines(keeper.excerpt()) == [1, 6]
}

test "an id is ignored even if a part of it happens to have only letters" {
  (usual, unusual) = each(
    ("bc1b9e99-5bbb-4c66-8b7c-fe87fec4a6aa", "af4f3629-4e1e-40fe-abcd-3523fdd1d4f5"),
    ("0x7f", "0xff"),
  )
  var keeper = keeper_for(512)
  for id in [usual, usual, unusual, usual] { keeper.add("retrying request {id}") }
  expect shown_lines(keeper.excerpt()) == [1, 4]
}

test "no code is dropped for the sake of gap markers that are longer than their lines" {
  var keeper = keeper_for(512)
  keeper.add_chatter(0, 80)
  for code in 0..18 {
    keeper.add_error(code, "no")
    keeper.add("")
  }

  excerpt = keeper.excerpt()
  expect excerpt.error_codes.size == 18 and not excerpt.may_lack_codes
}

test "if not every first example fits, those in the middle go" {
  var keeper = keeper_without_folding(850)
  for code in [1, 2, 3, 4, 1, 2, 3, 4] { keeper.add_long_error(code) }
  expect shown_lines(keeper.excerpt()) == [1, 4, 5, 6, 7, 8]
}

test "a trim keeps two budgets, to within a line" {
  var keeper = keeper_without_folding(512)
  keeper.add_chatter(0, each(100..150))
  line_weight = Line { text: "working on item {word(0, size: 4)}" }.weight()
  expect keeper.remains.pieces.sum(piece => piece.weight()) > 2 * 512 - line_weight
}

test "no more of a lead-up is held than an excerpt could show, and none once its source ends" {
  var keeper = Keeper.new(Options { budget: 512, lines_before: 1000 })
  for number in 0..500 { keeper.add_from(7, word(number, size: 4)) }
  keeper.add_chatter(0, 500)

  // Each of these rows takes 13 bytes.
  expect keeper.lines_with_a_source() == 512 / 13
  keeper.end_source(7)
  keeper.add_chatter(0, 500)
  expect keeper.lines_with_a_source() == 0 and keeper.sources.is_empty()
}

fn Keeper.lines_with_a_source(self) -> Int {
  @remains.pieces.count(piece => piece is :shown(line) and line.source is not none)
}

test "asking for excerpts along the way doesn't change the last one" {
  excerpts = [true, false].map(asks_often => {
    var server = server_with(Options { budget: 4096, first_lines: 3 })
    for line in 1..=5000 {
      source = line % 5
      if line % 25 == 0 {
        server.report_error(line, source: source)
      } else {
        server.work(1, source: source)
      }

      if asks_often and line % 10 == 0 { _ = server.keeper.excerpt() }
    }

    server.keeper.excerpt()
  })

  expect excerpts[0] == excerpts[1] and excerpts[0].may_lack_codes
}

test "an error with code 0 doesn't repeat an ordinary line" {
  var server = server_with(Options { budget: 512 })
  for code in [none, some(0), none, none] { server.say("ok", code) }
  expect server.rows()[1..] == ["1: ok", "2! error 0: ok", "3: ok", "4: ok"]
}

test "exact matching compares how much was cut, but not what" {
  third = each("six", "three")
  var server = server_with(Options { budget: 512, max_line_bytes: 5, matching: :exact })
  for end in ["one", "two", third, "ten"] { server.say("saved {end}") }
  if third == "three" {
    expect server.shows(span(1, 4))
  } else {
    expect server.rows() == [
      "[log of 4 lines: 2 shown, 2 folded, 0 omitted]",
      "1: saved [+4 bytes]",
      "[... 2 lines folded in a cycle of 1]",
      "4: saved [+4 bytes]",
    ]
  }
}
