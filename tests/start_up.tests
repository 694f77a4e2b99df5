// Checks that an excerpt shows the lines that the server started with.

import logkeeper { Keeper, Options }
import ./helpers/reading { ordinary_lines, shown_lines, shows, span }
import ./helpers/server { Server, after_banner, banner, server_with }

const banner_rows: List<Text> = [
  "1: server 4.2.1 starting",
  "2: config read from site.conf",
  "3: listening on port 8080",
]

const usual = Options { budget: 4096, first_lines: 3 }

fn Server.shown_up_to(self, last: Int) -> List<Int> { @shown_among(span(1, last)) }

test "the start-up lines outlast 100,000 others" {
  first_lines = each(3, 2, 0)
  var server = after_banner(Options { ..usual, first_lines })
  server.work(100_000)
  excerpt = server.keeper.excerpt()
  expect server.rows()[1..first_lines + 2]
    == banner_rows[..first_lines] + ["[... {excerpt.omitted} lines omitted]"]
  expect shown_lines(excerpt)[first_lines..] == span(first_lines + excerpt.omitted + 1, 100_003)
}

test "there are no start-up lines by default, and a count that's out of range is refused" {
  expect logkeeper.default_options(4096).first_lines == 0
  expect Keeper.new(Options { ..usual, first_lines: each(-1, (1 << 56) + 1) }) fails :first_lines
}

test "a log may end before its start-up lines do" {
  rows = after_banner(Options { ..usual, first_lines: each(10, 1 << 56) }).rows()
  expect rows[0] == "[log of 3 lines: 3 shown, 0 folded, 0 omitted]" and rows[1..] == banner_rows
}

test "start-up lines may take an eighth of the budget, to the last byte" {
  // The first 18 rows take 495 bytes.
  (budget, last) = each((4096, 18), (8 * 495, 18), (8 * 495 - 1, 17))
  var server = server_with(Options { budget, first_lines: 100 })
  server.work(100_000)
  expect server.shown_up_to(100) == span(1, last)
}

test "start-up lines beyond the eighth are shown if there's room" {
  var server = server_with(Options { ..usual, first_lines: 100 })
  server.work(60)
  expect server.shown_up_to(100) == span(1, 60)
}

test "a short row after one that went over the eighth isn't favored, even once that one has gone" {
  var server = after_banner(Options { budget: 2048, first_lines: 10, lines_before: 1 })
  server.work(1, width: 300)
  server.keeper.add_from(7, "held for a while")
  server.work(5000)
  server.keeper.end_source(7)
  server.work(each(0, 5000))
  expect server.shown_up_to(10) == [1, 2, 3]
  expect not server.keeper.excerpt().text.contains("held for a while")
}

test "start-up lines get room ahead of context" {
  var server = after_banner(Options { ..usual, budget: 2048 })
  server.work(5000)
  for code in 1..=4 {
    server.report_error(code)
    server.work(5000)
  }

  excerpt = server.keeper.excerpt()
  errors = [5004, 10_005, 15_006, 20_007]
  expect shows(excerpt, 1, 3) and errors.all(error => shows(excerpt, error - 1, error))
  expect not errors.all(error => shows(excerpt, error - 20, error + 3))
}

test "start-up lines take no room from a latest example, or from first ones that all fit" {
  (codes, rounds) = each((6, 1), (3, 2))
  budget = each(1000..1200)
  excerpts = [0, 3].map(first_lines => {
    var server = after_banner(Options { budget, first_lines })
    for count in 0..codes * rounds {
      server.work(30)
      server.report_error(count % codes, width: 130)
    }

    server.keeper.excerpt()
  })

  expect excerpts[1].may_lack_codes == excerpts[0].may_lack_codes
  if excerpts[0].error_codes.size == codes * rounds {
    expect excerpts[1].error_codes == excerpts[0].error_codes
  } else if not excerpts[0].may_lack_codes {
    expect Set.of(excerpts[1].error_codes).size == codes and shows(excerpts[1], 1, 3)
  }
}

test "start-up lines outlast their source, and bring no context" {
  var server = server_with(usual)
  for line in banner { server.keeper.add_from(7, line) }
  server.keeper.end_source(7)
  server.noise(100_000)
  rows = server.rows()
  expect rows[1..4] == banner_rows.map(row => row.replace(":", " @7:"))
  expect rows[4].ends_with(" lines omitted]")
}

test "a fold that begins among the start-up lines is one of their rows" {
  (first_lines, row_count) = each((3, 3), (2, 2), (100, 3), (101, 4))
  var server = server_with(Options { ..usual, first_lines })
  server.say("server 4.2.1 starting")
  for _ in 0..100 { server.say("waiting for the disk") }
  server.work(100_000)
  start: List<Text> = [
    "1: server 4.2.1 starting",
    "2: waiting for the disk",
    "[... 98 lines folded in a cycle of 1]",
    "101: waiting for the disk",
  ]

  rows = server.rows()
  expect rows[1..row_count + 1] == start[..row_count]
  expect rows[row_count + 1].ends_with(" lines omitted]")
}

test "a start-up fold may go on through many trims" {
  var server = server_with(usual)
  for _ in 0..10_000 { server.say("waiting") }
  server.work(each(0, 5000))
  expect server.rows()[1..3] == ["1: waiting", "[... 9998 lines folded in a cycle of 1]"]
}

test "a start-up row is measured after it's escaped and cut" {
  var server =
    server_with(Options { budget: 512, first_lines: 5, max_line_bytes: 8, longest_cycle: 0 })
  for start in ["x", "y", "z"] { server.say("{start}\n".pad_end(1000, 'q')) }
  server.work(1000)
  expect server.rows()[1..3] == [`1: x\x0aqqq [+995 bytes]`, `2: y\x0aqqq [+995 bytes]`]
  expect server.shown_up_to(5) == [1, 2]
}

test "a start-up error stays, though it's neither the first example nor the latest" {
  var server = server_with(usual)
  for line in banner { server.say(line, code: 5) }
  for _ in 0..500 {
    server.work(10)
    server.report_error(5)
  }

  expect server.shown_up_to(100) == span(1, 4)
}

test "an excerpt with the warning has the start-up lines" {
  var server = after_banner(usual)
  server.work(5000)
  server.flood(100)
  server.work(5000)
  server.report_error(28)
  server.work(5000)
  excerpt = server.keeper.excerpt()
  expect excerpt.may_lack_codes and shows(excerpt, 1, 3) and shows(excerpt, 10_084, 10_107)
  expect excerpt.error_codes.size >= 33
}

test "start-up lines go ahead of the other codes, even if there's no context" {
  var server = after_banner(Options { ..usual, lines_before: 0, lines_after: 0 })
  server.work(10)
  server.flood(each(100, 3000))
  excerpt = server.keeper.excerpt()
  expect excerpt.may_lack_codes and ordinary_lines(excerpt) == [1, 2, 3]
}

test "start-up lines leave the quarter whole, even if they're in a context" {
  // Each wide row takes 256 bytes, and the banner is the error's lead-up.
  var server = server_with(usual)
  for line in banner { server.keeper.add_from(7, line) }
  server.flood(100)
  server.keeper.add_error_from(7, 28, "no space left")
  server.work(30, width: 250)
  expect server.rows()[2..5] == banner_rows.map(row => row.replace(":", " @7:"))
  expect ordinary_lines(server.keeper.excerpt()) == span(131, 134)
}

test "once no other code is left, start-up lines make way for the quarter" {
  excerpts = [0, 2].map(first_lines => {
    var server = after_banner(Options { budget: 512, first_lines })
    server.flood(100)
    server.work(5000, width: 25)
    server.report_error(Int.min_value(), width: 1000)
    server.work(5000, width: 25)
    server.keeper.excerpt()
  })

  expect shows(excerpts[0], 5102, 5106)
  expect ordinary_lines(excerpts[1]) == [1] + ordinary_lines(excerpts[0])
}

test "with the warning, a start-up error is only shown if it's its code's latest example" {
  var server = server_with(Options { ..usual, first_lines: 4 })
  server.say("server 4.2.1 starting")
  server.say("no license file", code: 28)
  server.say("no site.conf", code: 2)
  server.say("listening on port 8080")
  server.work(100)
  server.report_error(28)
  server.flood(each(100, 3000))
  server.work(100)
  server.report_error(28)
  server.work(each(100, 5000))
  expect server.shown_up_to(100) == [1, 3, 4]
  expect server.rows()[3] == "[... 1 line omitted, with 1 error]"
}

test "an error that's only shown for being a start-up line gets no context" {
  var server = server_with(Options { budget: 4096, first_lines: 20, lines_before: 0 })
  for code in 1..=20 { server.say("bad key", code) }
  server.work(100)
  for code in 100..200 { server.report_error(code, width: 400) }
  expect server.shown_up_to(120) == span(1, 20)
}
