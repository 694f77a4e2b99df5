// Checks which lines count as repeats, by making lines that are known to be alike or to differ.

import logkeeper { Keeper, Matching, Options }
import random

// Returns whether `other` is folded when it comes in the middle of a run of `line`.
fn is_repeat(line: [u8], other: [u8], options: Options) -> Bool {
  var keeper = Keeper.new(options)
  for each_line in [line, line, other, line] { keeper.add(each_line) }
  keeper.excerpt().folded == 2
}

// Returns any byte but a decimal digit.
fn random_byte(edit rng: random.Rng) -> u8 {
  byte = u8(rng.below(246))
  if byte < '0' { byte } else { byte + 10 }
}

fn random_word(edit rng: random.Rng) -> List<u8> {
  List.filled_by(1 + rng.below(12), _ => random_byte(edit rng))
}

// Draws letters alone far more often than a real id has them.
fn random_hex(size: Int, edit rng: random.Rng) -> Text {
  digits = ["0123456789abcdef", "0123456789ABCDEF", "abcdef", "ABCDEF"][rng.below(4)]
  Text.from_chars(List.filled_by(size, _ => Char(digits[rng.below(digits.size)])))
}

fn random_number(edit rng: random.Rng) -> Text {
  match rng.below(4) {
    0 => "{rng.below(10.pow(1 + rng.below(9)))}"
    1 => "{random_hex(rng.below(8), edit rng)}{rng.below(10)}{random_hex(rng.below(8), edit rng)}"
    2 => "{["0x", "0X"][rng.below(2)]}{random_hex(1 + rng.below(16), edit rng)}"
    else => [8, 4, 4, 4, 12].map(size => random_hex(size, edit rng)).join("-")
  }
}

// Puts a new number after each word.
fn line_of(words: [List<u8>], edit rng: random.Rng) -> List<u8> {
  words.flat_map(word => concat([word, " {random_number(edit rng)} "]))
}

test "lines that differ only in their numbers are repeats, wherever they're cut" (seed: u64) {
  var rng = random.new(seed)
  words = List.filled_by(1 + rng.below(6), _ => random_word(edit rng))
  for max_line_bytes in 1..100 {
    options = Options { budget: 10_000, max_line_bytes }
    expect is_repeat(line_of(words, edit rng), line_of(words, edit rng), options)
  }
}

fn random_padding(edit rng: random.Rng) -> Text { " ".repeat(rng.below([1, 4, 150][rng.below(3)])) }

// Puts a new number in brackets after each word, with its sign and any padding.
fn padded_line_of(words: [List<u8>], signs: [Text], edit rng: random.Rng) -> List<u8> {
  var line = List<u8>()
  for at, word in words {
    (left, right) = (random_padding(edit rng), random_padding(edit rng))
    line += concat([word, "[{left}{signs[at]}{random_number(edit rng)}{right}]"])
  }

  line
}

test "padding never matters, wherever a line is cut, but a sign does" (seed: u64) {
  var rng = random.new(seed)
  all_signs: List<Text> = ["", "-", "+"]
  words = List.filled_by(1 + rng.below(4), _ => random_word(edit rng))
  signs = words.map(_ => all_signs[rng.below(3)])
  other_signs = words.map(_ => all_signs[rng.below(3)])
  for max_line_bytes in 1..=70 {
    options = Options { budget: 10_000, max_line_bytes }
    line = padded_line_of(words, signs, edit rng)
    expect is_repeat(line, padded_line_of(words, signs, edit rng), options)
  }

  (line, other) =
    (padded_line_of(words, signs, edit rng), padded_line_of(words, other_signs, edit rng))
  expect is_repeat(line, other, Options { budget: 10_000 }) == (signs == other_signs)
}

test "lines aren't repeats if a byte that's shown differs, outside a number" (
  seed: u64,
  matching: Matching,
) {
  var rng = random.new(seed)
  for _ in 0..50 {
    words = List.filled_by(rng.below(4), _ => random_word(edit rng))
    start = line_of(words, edit rng) + random_word(edit rng)
    end = line_of([random_word(edit rng)], edit rng)
    (byte, other) = (random_byte(edit rng), random_byte(edit rng))

    // An escape takes four bytes, so the cut comes after the difference.
    options = Options { budget: 10_000, max_line_bytes: 4 * (start.size + 1), matching }
    expect is_repeat(start + [byte] + end, start + [other] + end, options) == (byte == other)
  }
}

test "a line that ends at the cut isn't repeated by one that goes on" (matching: Matching) {
  expect not is_repeat("saved", "saved nothing", Options {
    budget: 512,
    max_line_bytes: 5,
    matching,
  })
}

test "padded numbers fold" {
  set_time_limit(120s)
  form = each(0..3)
  var rng = random.new(1), keeper = Keeper.new(Options { budget: 65_536 })
  for _ in 0..100_000 {
    number = 1 + rng.below(200)
    keeper.add(match form {
      0 => "took {"{number}".pad_start(3)} ms"
      1 => "took {"{number}".pad_end(3)} ms"
      else => "offset [{"{-number}".pad_start(4)}]"
    })
  }

  excerpt = keeper.excerpt()
  expect (excerpt.shown, excerpt.folded, excerpt.omitted) == (2, 99_998, 0)
}

test "a sign still counts, and so does padding with exact matching" {
  (usual, unusual, matching) = each(
    ("read returned 512", "read returned -1", Matching.ignoring_numbers),
    ("took 5 ms", "took  5 ms", Matching.exact),
  )
  var keeper = Keeper.new(Options { budget: 65_536, matching })
  for line in 1..=101 {
    keeper.add(if line == 51 { unusual } else { usual })
  }

  expect keeper.excerpt().text.contains("\n51: {unusual}\n")
}
