// Checks that recent errors keep their context once there are too many codes.

import logkeeper { Excerpt, Options }
import ./helpers/reading { ordinary_lines, shown_lines, shows, span }
import ./helpers/server { Server, server_with }

fn after_flood(count: Int, options: Options) -> Server {
  var server = server_with(options)
  server.flood(count)
  server
}

// Logs a flood, and then one failure in the middle of 10,000 ordinary lines.
fn disk_full_after(flood: Int, options: Options) -> Excerpt {
  var server = after_flood(flood, options)
  server.work(5000)
  server.report_error(28)
  server.work(5000)
  server.keeper.excerpt()
}

test "context takes no room from codes that all fit" {
  excerpt = disk_full_after(50, Options { budget: 4096 })
  expect not excerpt.may_lack_codes and excerpt.error_codes == span(1000, 1049) + [28]
  expect excerpt.text.size == 4077 and ordinary_lines(excerpt) == [10_051]
}

test "an earlier example in a lead-up is counted in a gap" {
  var server = after_flood(100, Options { budget: 4096 })
  server.work(30)
  server.report_error(7)
  server.work(4)
  server.report_error(7)
  excerpt = server.keeper.excerpt()
  expect shown_lines(excerpt).last_items(20) == span(116, 130) + span(132, 136)
  expect excerpt.text.contains("\n[... 1 line omitted, with 1 error]\n132: ")
}

test "a flood with nothing else loses no code to context" {
  excerpt = after_flood(3000, Options { budget: 65_536 }).keeper.excerpt()
  expect excerpt.error_codes == span(1000, 1410) + span(3588, 3999)
  expect excerpt.error_codes.size == 823
}

test "a lead-up stops at a quarter of the budget" {
  var server = after_flood(100, Options { budget: 4096 })
  server.work(5000, width: 200)
  server.report_error(28)
  excerpt = server.keeper.excerpt()
  expect ordinary_lines(excerpt) == span(5097, 5100) and shows(excerpt, 5101, 5101)
  expect excerpt.error_codes.size >= 35
}

test "a lead-up may take its quarter to the last byte" {
  // Each of these rows takes 256 bytes.
  (budget, first) = each((4096, 127), (4095, 128))
  var server = after_flood(100, Options { budget })
  server.work(30, width: 250)
  server.report_error(28)
  expect ordinary_lines(server.keeper.excerpt()) == span(first, 130)
}

test "the most recent error comes before its context" {
  var server = after_flood(100, Options { budget: 512 })
  server.work(5000, width: 200)
  server.report_error(28, width: 200)
  excerpt = server.keeper.excerpt()
  expect excerpt.text.size <= 512 and excerpt.may_lack_codes and shows(excerpt, 5101, 5101)
}

test "with no context in the options, the codes get all of the room" {
  excerpt = disk_full_after(100, Options { budget: 4096, lines_before: 0, lines_after: 0 })
  expect excerpt.error_codes.size == 50 and ordinary_lines(excerpt) == []
}

test "a line after an error that's too long for the quarter doesn't cost it its lead-up" {
  var server = after_flood(100, Options { budget: 1024 })
  server.work(30)
  server.report_error(28)
  server.work(1, width: 400)
  expect ordinary_lines(server.keeper.excerpt()) == span(123, 130)
}

test "the quarter goes to the most recent error, the end of the log, and then newer errors" {
  (budget, expected) = each(
    (512, [120, 121, 122, 124]),
    (720, [120, 121, 122, 124, 132, 133]),
    (1100, [111, 113, 120, 121, 122, 124, 131, 132, 133]),
  )
  var server = after_flood(100, Options { budget, lines_before: 3, lines_after: 1 })
  server.work(11)
  server.report_error(111)
  server.work(10)
  server.report_error(28)
  server.work(10)
  expect ordinary_lines(server.keeper.excerpt()) == expected
}

test "a fold is one line of a lead-up, and brings a whole round" {
  var server = after_flood(100, Options { budget: 4096, lines_before: 5, lines_after: 0 })
  server.work(10)
  for _ in 0..10 {
    server.keeper.add_error(111, "refused")
    for step in ["sleeping", "waking", "retrying"] { server.keeper.add(step) }
  }

  for step in ["u", "v", "w", "x", "y", "z"] { server.keeper.add(step) }
  excerpt = server.keeper.excerpt()
  expect excerpt.folded == 32
  expect ordinary_lines(excerpt).filter(line => line > 103)
    == [110] + span(112, 114) + span(148, 150) + span(152, 156)
}

test "lines beyond a long gap aren't taken for context" {
  var server = after_flood(100, Options { budget: 4096, lines_before: 0, lines_after: 5 })
  server.work(each(200, 1000, 5000))
  expect ordinary_lines(server.keeper.excerpt()) == span(101, 105)
}

test "a failure long after a flood has its context" {
  excerpt = disk_full_after(100, Options { budget: 4096 })
  expect excerpt.may_lack_codes and shows(excerpt, 5081, 5104) and shows(excerpt, 10_094, 10_101)
  codes = excerpt.error_codes
  expect codes.size >= 35 and codes.has(1000) and codes.has(1099)
}

test "several failures keep their context through a million lines" {
  set_time_limit(120s)
  var server = after_flood(3000, Options { budget: 65_536 })
  for code in [28, 111, 5] {
    server.work(5000)
    server.report_error(code)
  }

  server.work(1_000_000)
  excerpt = server.keeper.excerpt()
  for error in [8001, 13_002, 18_003] { expect shows(excerpt, error - 20, error + 3) }
  expect shows(excerpt, 1_017_984, 1_018_003) and excerpt.error_codes.size >= 750
}

test "a lead-up goes on beyond an earlier example, and a fold of them, after those have gone" {
  var server = after_flood(each(100, 300), Options { budget: 4096 })
  server.work(30)
  for _ in 0..1000 { server.report_error(7) }
  server.work(4)
  server.report_error(7)
  error = server.lines
  server.work(each(0, 5000))

  // The cycle's first line, its fold and its last line are all hidden, so they're none of the 20.
  expect ordinary_lines(server.keeper.excerpt()).filter(line => error - 1030 < line < error)
    == span(error - 1020, error - 1005) + span(error - 4, error - 1)
}

test "the error that overflows the codes has its lead-up, wherever the trims fall" {
  var server = server_with(Options { budget: 2048, lines_before: 15 })
  for code in 1..=22 {
    server.work(20)
    server.report_error(code)
  }

  server.work(each(300..440))
  expect not server.keeper.excerpt().may_lack_codes
  server.report_error(28, width: 400)
  error = server.lines
  server.work(300)
  excerpt = server.keeper.excerpt()
  expect excerpt.may_lack_codes and shows(excerpt, error - 13, error + 3)
}

test "storing context loses no code, so the warning goes if the codes fit again" {
  // These weigh all but 9 bytes of the two budgets that are stored.
  var server = after_flood(118, Options { budget: 4096 })
  server.work(1000)
  server.report_error(28)
  server.work(1000)
  expect shows(server.keeper.excerpt(), 1099, 1122)

  for code in 1000..1118 { server.keeper.add_error(code, "") }
  expect not server.keeper.excerpt().may_lack_codes
}

test "an older error gets back the room of one that comes again with less context" {
  var server = after_flood(300, Options { budget: 4096, lines_before: 4, lines_after: 0 })
  server.work(100)
  server.report_error(111)
  server.work(100, width: 240)
  server.report_error(28)
  server.work(1000)
  server.report_error(28)
  expect shows(server.keeper.excerpt(), 397, 401)
}

test "with little context, every error that's shown has its own, even the oldest" {
  var server = server_with(Options { budget: 4096, lines_before: 1, lines_after: 0 })
  for code in 1..=40 {
    server.work(4)
    server.report_error(code, width: 400)
  }

  server.work(each(1, 5000))
  excerpt = server.keeper.excerpt()
  expect excerpt.error_codes == [1, 2, 3, 4, 37, 38, 39, 40]
  expect ordinary_lines(excerpt) == [4, 9, 14, 19, 184, 189, 194, 199, server.lines]
}

test "a code that there's only room for without its context is shown without it" {
  (budget, lead_ups) = each((1000, [139]), (1100, [119, 139]))
  var server = server_with(Options { budget, lines_before: 1, lines_after: 0 })
  server.report_error(0, width: 240)
  for code in 1..=6 {
    server.work(if code == 1 { 38 } else { 19 }, width: if code == 5 { 200 } else { 0 })
    server.report_error(code, width: if code < 6 { 240 } else { 120 })
  }

  excerpt = server.keeper.excerpt()
  expect excerpt.error_codes == [0, 5, 6] and ordinary_lines(excerpt) == lead_ups
}

test "a gap in a lead-up is charged to the quarter" {
  // Each of these rows takes 246 bytes, and the marker 35.
  (budget, beyond_gap) = each((4 * 1019, span(130, 130)), (4 * 1019 - 1, List<Int>()))
  var server = after_flood(100, Options { budget, lines_after: 0 })
  server.work(30, width: 240)
  server.report_error(7)
  server.work(3, width: 240)
  server.report_error(7)
  expect ordinary_lines(server.keeper.excerpt()) == beyond_gap + span(132, 134)
}

test "a gap after an error is charged to the quarter" {
  (budget, beyond_gap) = each((4 * 281, span(103, 103)), (4 * 281 - 1, List<Int>()))
  var server = after_flood(100, Options { budget, lines_before: 0, lines_after: 2 })
  server.report_error(5)
  server.report_error(7)
  server.work(10, width: 240)
  server.report_error(7)
  expect ordinary_lines(server.keeper.excerpt()) == beyond_gap
}

test "a burst of any length has the lines that led up to it" {
  set_time_limit(120s)
  count = each(21, 100_000)
  var server = after_flood(3000, Options { budget: 65_536 })
  server.work(5000)
  server.burst(count)
  server.work(5000)
  excerpt = server.keeper.excerpt()
  expect excerpt.may_lack_codes and shows(excerpt, 7981, 8000)
  expect shows(excerpt, 8000 + count, 8003 + count)
  expect excerpt.error_codes.count(code => code == 28) == 1 and excerpt.error_codes.size >= 750
}

test "the error that causes the warning has its lead-up from before a retry loop" {
  var server = server_with(Options { budget: 4096 })
  server.work(5000)
  server.reload(38)
  for _ in 0..10_000 { server.say("waiting for the disk") }
  expect not server.keeper.excerpt().may_lack_codes
  server.report_error(28, width: 150)
  server.work(5000)
  excerpt = server.keeper.excerpt()
  expect excerpt.may_lack_codes and excerpt.folded == 9998
  expect shows(excerpt, 8860, 8877) and shows(excerpt, 18_876, 18_880)
}

test "the error that causes the warning has its lead-up with folding off" {
  var server = server_with(Options { budget: 4096, longest_cycle: 0 })
  for code in 1000..1036 {
    text = server.next_bad_key()
    if code < 1020 { server.say(text.pad_end(396, 'z'), code) }
    server.say(text, code)
    server.work(50)
  }

  server.work(1047)
  server.report_error(28)
  expect server.lines == 2904
  server.work(1000)
  excerpt = server.keeper.excerpt()
  expect excerpt.may_lack_codes and shows(excerpt, 2884, 2907)
}

test "the oldest two codes are shown if they only fit together, by closing a gap" {
  // Each count leads the search for what fits along another path.
  count = each(10..50)
  wide = "x".repeat(120)
  rows: List<Text> = [
    "[log of {count + 7} lines: 7 shown, 0 folded, {count} omitted]",
    "[too many error codes: some may have no example]",
    "1! error 1: ",
    "2! error 2: ",
    "3! error 3: {wide}",
    "4: {wide}",
    "[... {count} lines omitted, with {count} errors]",
    "{count + 5}! error 4: ",
    "{count + 6}! error 5: ",
    "{count + 7}! error 6: {wide}",
  ]

  budget = rows.sum(row => row.size + 1)
  var server = server_with(Options { budget, lines_before: 0, lines_after: 1 })
  for code in 1..=3 {
    server.say(if code == 3 { wide } else { "" }, code)
  }

  server.say(wide)

  // With a source each, these have no context, so the quarter lasts until the third error.
  for code in 100..100 + count { server.report_error(code, source: code) }
  for code in 4..=6 {
    server.say(if code == 6 { wide } else { "" }, code)
  }

  expect server.rows() == rows
}
