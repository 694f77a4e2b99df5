// Makes random logs, and works out how each line should look without asking the library.

import logkeeper { Excerpt, Keeper, Options }
import random

// Lines are repeats of each other if their shapes, codes and sources are the same.
pub data Sent {
  raw: List<u8>,
  text: Text,
  shape: List<u8>,
  code: Int?,
  source: Int? = none,
  // The id that the server ends after this line, which may not be open.
  then_ends: Int? = none,
}

// Makes a line that has no number in it, and isn't cut or escaped.
pub fn plain_line(text: Str, code: Int?) -> Sent {
  Sent { raw: copy text.bytes, shape: copy text.bytes, text, code }
}

pub fn Sent.as_shown(self, number: Int) -> Text {
  start = if @source is some(id) { "{number} @{id}" } else { "{number}" }
  if @code is some(code) { "{start}! error {code}: {@text}" } else { "{start}: {@text}" }
}

pub fn Sent.repeats(self, other: Sent) -> Bool {
  @shape == other.shape and @code == other.code and @source == other.source
}

// Adds a line by whichever call suits it.
pub fn send(edit keeper: Keeper, line: [u8], code: Int?, source: Int?) {
  match (source, code) {
    (some(id), some(error)) => keeper.add_error_from(id, error, line)
    (some(id), none) => keeper.add_from(id, line)
    (none, some(error)) => keeper.add_error(error, line)
    (none, none) => keeper.add(line)
  }
}

pub fn Sent.send_to(self, edit keeper: Keeper) {
  send(edit keeper, @raw, @code, @source)
  if @then_ends is some(id) { keeper.end_source(id) }
}

pub fn excerpt_of(log: [Sent], options: Options) -> Excerpt {
  var keeper = Keeper.new(options)
  for sent in log { sent.send_to(edit keeper) }
  keeper.excerpt()
}

// Returns, for each line that has a source, the position of the line that opened it.
pub fn openers_of(log: [Sent], options: Options) -> List<Int?> {
  var open = List<Int>()  // The one whose last line is oldest comes first.
  List.filled_by(log.size, at => {
    var opener: Int? = none
    if log[at].source is not none {
      first =
        open.find_where(each => log[each].source == log[at].source).map(i => open.remove(i)) else at
      open.push(first)
      if open.size > options.max_sources { _ = open.remove(0) }
      opener = first
    }

    open.retain(each => log[each].source != log[at].then_ends)
    opener
  })
}

pub fn gap_size(lines: Int, errors: Int) -> Int {
  note = if errors == 0 { "" } else { ", with {errors.with_noun("error", "errors")}" }
  "[... {lines.with_noun("line", "lines")} omitted{note}]\n".size
}

// The least that a cut can take or leave.
data Symbol { raw: List<u8>, text: Text }

fn spelled(text: Str) -> List<Symbol> {
  text.char_list().map(char => Symbol { raw: copy "{char}".bytes, text: "{char}" })
}

fn escaped(byte: u8) -> List<Symbol> { [Symbol { raw: [byte], text: "\\x{byte.hex(2)}" }] }

const unsafe_bytes: List<u8> = [0, 0x1b, 0x7f, 0xff, '\r']

fn odd_symbols(edit rng: random.Rng) -> List<Symbol> {
  match rng.below(4) {
    0 => spelled(["é", "€", "🔥", "\t", "\\", " ", "7", "a3f", "beef"][rng.below(9)])
    1 => escaped(unsafe_bytes[rng.below(unsafe_bytes.size)])
    2 => escaped('\n') + spelled("[... 3 lines omitted]")
    else => escaped('\n') + spelled("1! error 0: forged")
  }
}

fn longest_text(options: Options) -> Int { min(options.max_line_bytes, options.budget / 4) }

// These logs have no UUIDs or 0x numbers. repeats.tests draws those.
fn shape_of(raw: [u8], text: Str, options: Options) -> List<u8> {
  if options.matching is :exact { return copy text.bytes }

  var padded = List<u8>()
  for run in raw.chunks_by(byte => byte.to_digit(16) is none) {
    if run.any(byte => byte.is_digit()) { padded.push('0') } else { padded.extend(run) }
  }

  var shape = List<u8>(), end = 0
  for run in padded.chunks_by(byte => byte == ' ') {
    end += run.size
    is_by_number = shape.last() == '0' or padded[end..] is ['0', ..] | ['-' | '+', '0', ..]
    if run[0] != ' ' or not is_by_number { shape.extend(run) }
  }

  shape.truncate(longest_text(options) + 1)
  shape
}

fn sent_as(symbols: [Symbol], ending: Str, code: Int?, options: Options) -> Sent {
  var raw = List<u8>(), text = "", bytes_cut = 0
  for symbol in symbols {
    raw.extend(symbol.raw)
    room = longest_text(options) - text.size
    if bytes_cut == 0 and symbol.text.size <= room {
      text.add(symbol.text)
    } else {
      bytes_cut += symbol.raw.size
    }
  }

  if bytes_cut > 0 { text.add(" [+{bytes_cut} bytes]") }
  shape = shape_of(raw, text, options)

  // A CR of the line's own would pass for part of a shorter ending.
  raw.extend(if raw.last() == '\r' { "\r\n" } else { ending })
  Sent { raw, shape, text, code }
}

pub fn random_options(edit rng: random.Rng, has_start_up: Bool) -> Options {
  Options {
    budget: 512 + rng.below([1, 500, 5000][rng.below(3)]),
    lines_before: rng.below([6, 25][rng.below(2)]),
    lines_after: rng.below(5),
    max_line_bytes: [400, 400, 1 + rng.below(60)][rng.below(3)],
    longest_cycle: [32, rng.below(8), rng.below(45)][rng.below(3)],
    matching: if rng.below(3) == 0 { :exact } else { :ignoring_numbers },
    max_sources: [256, 1 + rng.below(8)][rng.below(2)],
    first_lines: if has_start_up { 1 + rng.below([5, 200][rng.below(2)]) } else { 0 },
  }
}

const source_ids: List<Int> = [7, 0, -2, 12, 345, Int.min_value(), Int.max_value(), 1, 2, 3]

// The later ids are drawn much less often, so their lines are far apart.
fn random_source(edit rng: random.Rng) -> Int? {
  if rng.below(8) == 0 { return none }
  var at = 0
  while at < source_ids.size - 1 and rng.below(5) < 3 { at += 1 }
  source_ids[at]
}

// Makes a log of chatter, errors and cycles of both, with lines of very different lengths.
pub fn random_log(
  edit rng: random.Rng,
  size: Int,
  options: Options,
  has_sources: Bool,
) -> List<Sent> {
  code_count = [1, 2, 4, 12, 200][rng.below(5)]
  error_odds = [2, 10, 25, 100][rng.below(4)]
  longest_line = [2, 20, 110, 160][rng.below(4)]
  longest_round = [6, 15, 40][rng.below(3)]
  cycle_odds = [1, 2, 5][rng.below(3)]
  has_odd_lines = rng.below(2) == 0
  end_odds = [2, 20, 1000][rng.below(3)]

  var log = List<Sent>()
  while log.size < size {
    var round = List<(List<Symbol>, Int?, Int?)>()
    for _ in 0..=rng.below(longest_round) {
      var symbols = spelled(["x", "y", "z"][rng.below(3)]).repeat(rng.below(longest_line))
      while has_odd_lines and rng.below(3) == 0 { symbols += odd_symbols(edit rng) }
      code: Int? = if rng.below(error_odds) == 0 { rng.below(code_count) } else { none }
      round.push((symbols, code, if has_sources { random_source(edit rng) } else { none }))
    }

    // A cycle may stop partway through a round. A stamp that changes hides it from exact matching.
    repeats = if rng.below(cycle_odds) == 0 { rng.below(15 * min(round.size, 10)) } else { 0 }
    has_stamps = rng.below(3) > 0
    for at in 0..round.size + repeats {
      (symbols, code, source) = round[at % round.size]
      stamp = spelled(if has_stamps { "{log.size * 7} " } else { "" })
      sent = sent_as(stamp + symbols, ["", "\n", "\r\n"][rng.below(3)], code, options)
      then_ends = if rng.below(end_odds) == 0 { random_source(edit rng) } else { none }
      log.push(Sent { ..sent, source, then_ends })
    }
  }

  log
}

// Makes a log in which one source, or every line, only reports errors, and those have few codes.
pub fn random_burst(edit rng: random.Rng, options: Options, has_sources: Bool) -> List<Sent> {
  source = if has_sources { random_source(edit rng) } else { none }
  code_count = [1, 1, 3, 15][rng.below(4)]
  random_log(edit rng, [5, 40, 300][rng.below(3)], options, has_sources).map(sent => {
    is_error = source is none or sent.source == source
    Sent { ..sent, code: if is_error { sent.shape.size % code_count } else { none } }
  })
}

pub fn quiet_log(
  edit rng: random.Rng,
  size: Int,
  options: Options,
  has_sources: Bool,
) -> List<Sent> {
  random_log(edit rng, size, options, has_sources).map(sent => Sent { ..sent, code: none })
}

pub fn error_line(code: Int, size: Int, options: Options) -> Sent {
  sent_as(spelled("x").repeat(size), "", code, options)
}

// Makes a log that has each of its codes twice. One example of each takes much of the budget, and
// the first ones may take more than is stored.
pub fn random_reload(edit rng: random.Rng, options: Options, has_sources: Bool) -> List<Sent> {
  size = min(rng.below(80), longest_text(options))
  code_count = (options.budget - 100) * (5 + rng.below(6)) / 10 / (size + 54)
  between = quiet_log(edit rng, 100, options, has_sources)
  spacing = [1, 6, 30][rng.below(3)]
  var log = List<Sent>()
  for round_size in [[size, 400, 400][rng.below(3)], size] {
    for code in 1000..1000 + code_count {
      log.push(error_line(code, round_size, options))
      log.extend(between[rng.below(70)..][..spacing])
    }
  }

  log
}
