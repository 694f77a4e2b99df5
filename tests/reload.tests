// Checks what goes ahead of the first examples, when every code fits but not all of those do.

import logkeeper { Excerpt, Options }
import ./helpers/reading { ordinary_lines, shows, span }
import ./helpers/server { after_banner }

// Logs a bad configuration twice, and then one failure, in the middle of 10,000 ordinary lines.
fn disk_full_after_reload(count: Int, budget: Int) -> Excerpt {
  var server = after_banner(Options { budget, first_lines: 3 })
  server.work(5000)
  server.reload(count)
  server.report_error(28)
  server.work(5000)
  server.keeper.excerpt()
}

test "first examples make way for the start-up lines and the most recent error's context" {
  (budget, count, error, examples) = each((4096, 25, 7554, 29), (65_536, 320, 37_644, 600))
  excerpt = disk_full_after_reload(count, budget)
  expect not excerpt.may_lack_codes and Set.of(excerpt.error_codes).size == count + 1
  expect shows(excerpt, 1, 3) and shows(excerpt, error - 20, error + 3)
  expect excerpt.error_codes.size >= examples
}

test "no first example makes way while they all fit" {
  excerpt = disk_full_after_reload(18, 4096)
  expect shows(excerpt, 1, 3) and excerpt.error_codes.size == 37
}

test "no code makes way while they all fit" {
  excerpt = disk_full_after_reload(38, 4096)
  expect not excerpt.may_lack_codes and Set.of(excerpt.error_codes).size == 39
}

test "the first examples that make way are those in the middle" {
  codes = disk_full_after_reload(25, 4096).error_codes
  expect codes[..codes.size - 26] == [1000, 1001, 1002, 1023, 1024]
}

test "ahead of first examples, the context may take its quarter to the last byte" {
  // Each of these rows takes 257 bytes.
  (budget, count) = each((4 * 4 * 257, 4), (4 * 4 * 257 - 1, 3))
  var server = after_banner(Options { budget, first_lines: 3 })
  server.reload(22)
  server.work(30, width: 250)
  server.report_error(28)
  excerpt = server.keeper.excerpt()
  expect not excerpt.may_lack_codes
  expect ordinary_lines(excerpt) == [1, 2, 3] + span(server.lines - count, server.lines - 1)
}

test "ahead of first examples, a burst has the lines that led up to it" {
  var server = after_banner(Options { budget: 4096, first_lines: 3 })
  server.reload(25)
  before_burst = server.lines
  server.burst(each(21, 1000))
  server.work(5000)
  excerpt = server.keeper.excerpt()
  expect not excerpt.may_lack_codes and shows(excerpt, before_burst - 19, before_burst + 1)
}

test "a lead-up is stored even if first examples would take all of the storage" {
  var server = after_banner(Options { budget: 4096, first_lines: 3, longest_cycle: 0 })
  for code in 1000..1025 {
    for width in [400, 0] { server.report_error(code, width) }
    server.work(50)
  }

  server.work(1000 + 30 * each(0..10))
  server.report_error(28)
  error = server.lines
  server.work(1000)
  excerpt = server.keeper.excerpt()
  expect not excerpt.may_lack_codes
    and shows(excerpt, 1, 3)
    and shows(excerpt, error - 20, error + 3)
}
