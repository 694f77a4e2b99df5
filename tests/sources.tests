// Checks that an excerpt follows a failing source through the lines of the others.

import logkeeper { Excerpt, Keeper, Matching, Options }

// A log that's being written.
type Server { keeper: Keeper, lines: Int = 0 }

fn server_with(options: Options) -> Server { Server { keeper: Keeper.new(options) } }

fn Server.say(edit self, source: Int?, text: Str) {
  @lines += 1
  if source is some(id) { @keeper.add_from(id, text) } else { @keeper.add(text) }
}

fn Server.report_error(edit self, source: Int?, code: Int, width: Int = 0) {
  @lines += 1
  text = "no space left on the journal disk".pad_end(width, 'z')
  if source is some(id) {
    @keeper.add_error_from(id, code, text)
  } else {
    @keeper.add_error(code, text)
  }
}

fn Server.rows(self) -> List<Text> { @keeper.excerpt().text.lines().map(row => "{row}") }

test "a row shows its source after its number" {
  var server = server_with(Options { budget: 512 })
  server.say(none, "starting")
  server.say(7, "accepted")
  server.say(-2, "accepted")
  server.report_error(0, 28)
  expect server.rows() == [
    "[log of 4 lines: 4 shown, 0 folded, 0 omitted]",
    "1: starting",
    "2 @7: accepted",
    "3 @-2: accepted",
    "4 @0! error 28: no space left on the journal disk",
  ]
}

test "lines from different sources aren't repeats" (matching: Matching) {
  var server = server_with(Options { budget: 4096, matching })
  for source in 0..100 { server.say(source, "retrying") }
  expect server.keeper.excerpt().shown == 100
}

test "a line with no source doesn't repeat one from source 0" (matching: Matching) {
  var server = server_with(Options { budget: 4096, matching })
  third: Int? = each(some(0), none)
  for source in [some(0), some(0), third, some(0)] { server.say(source, "retrying") }
  expect server.keeper.excerpt().folded == if third is none { 0 } else { 2 }
}
