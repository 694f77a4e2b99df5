// Checks what goes ahead of the first examples, when every code fits but not all of those do.

import logkeeper { Excerpt, Options }
import ./flood { shows }
import ./start_up { after_banner }

// Logs a bad configuration twice, and then one failure, in the middle of 10,000 ordinary lines.
fn disk_full_after_reload(count: Int, budget: Int) -> Excerpt {
  var server = after_banner(Options { budget, first_lines: 3 })
  server.work(5000)
  server.reload(count)
  server.report_error(28)
  server.work(5000)
  server.keeper.excerpt()
}

test "first examples make way for the start-up lines and the most recent error's context" {
  (budget, count, error, examples) = each((4096, 25, 7554, 29), (65_536, 320, 37_644, 600))
  excerpt = disk_full_after_reload(count, budget)
  expect not excerpt.may_lack_codes and Set.of(excerpt.error_codes).size == count + 1
  expect shows(excerpt, 1, 3) and shows(excerpt, error - 20, error + 3)
  expect excerpt.error_codes.size >= examples
}

test "no first example makes way while they all fit" {
  excerpt = disk_full_after_reload(18, 4096)
  expect shows(excerpt, 1, 3) and excerpt.error_codes.size == 37
}

test "no code makes way while they all fit" {
  excerpt = disk_full_after_reload(38, 4096)
  expect not excerpt.may_lack_codes and Set.of(excerpt.error_codes).size == 39
}
