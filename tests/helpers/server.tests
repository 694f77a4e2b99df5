// Plays a server that writes a log by hand, for the tests that have exact answers.

import logkeeper { Keeper, Options }
import ./logs { send }
import ./reading { shown_lines }

// Returns letters from g to p. They differ for each number, so lines made from them don't fold.
pub fn word(number: Int, size: Int = 6) -> Text {
  digits = (number % 10.pow(size)).zero_pad(size)
  Text.from_chars(digits.char_list().map(digit => Char(u8(Int(digit) - '0' + 'g'))))
}

pub data Server { keeper: Keeper, lines: Int = 0 }

pub fn server_with(options: Options) -> Server { Server { keeper: Keeper.new(options) } }

pub const banner: List<Text> = [
  "server 4.2.1 starting",
  "config read from site.conf",
  "listening on port 8080",
]

pub fn after_banner(options: Options) -> Server {
  var server = server_with(options)
  for line in banner { server.say(line) }
  server
}

pub fn Server.say(edit self, text: Str, code: Int? = none, source: Int? = none) {
  @lines += 1
  send(edit @keeper, text, code, source)
}

// Returns a word that only the next line has.
pub fn Server.next_word(self) -> Text { word(@lines + 1) }

pub fn Server.work(edit self, count: Int, width: Int = 0, source: Int? = none) {
  for _ in 0..count {
    @say("handling request {@next_word()}".pad_end(width, 'z'), none, source)
  }
}

// Logs ordinary lines from 16 sources in turn.
pub fn Server.noise(edit self, count: Int) {
  for at in 0..count { @work(1, source: 101 + at % 16) }
}

pub fn Server.report_error(edit self, code: Int, width: Int = 0, source: Int? = none) {
  @say("no space left on the journal disk".pad_end(width, 'z'), code, source)
}

// Logs errors that have the same code, but don't fold.
pub fn Server.burst(edit self, count: Int, source: Int? = none) {
  for _ in 0..count { @say("no space left for {@next_word()}", 28, source) }
}

pub fn Server.next_bad_key(self) -> Text {
  "config key {@next_word()} is not valid for this edition of the server"
}

// Logs errors that each have a code of their own.
pub fn Server.flood(edit self, count: Int, lines_after_each: Int = 0) {
  for code in 1000..1000 + count {
    @say(@next_bad_key(), code)
    @work(lines_after_each)
  }
}

// Loads a bad configuration twice.
pub fn Server.reload(edit self, count: Int) {
  for _ in 0..2 { @flood(count, lines_after_each: 50) }
}

pub fn Server.rows(self) -> List<Text> { @keeper.excerpt().text.lines().map(row => "{row}") }

// Returns those of `lines` that an excerpt shows.
pub fn Server.shown_among(self, lines: [Int]) -> List<Int> {
  shown = Set.of(shown_lines(@keeper.excerpt()))
  lines.filter(line => shown.has(line))
}

pub fn Server.shows(self, lines: [Int]) -> Bool { @shown_among(lines) == lines }
