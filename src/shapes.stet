// Works out a line's shape, which is what it's compared by when looking for repeats.

import ./lines { without_line_ending }

// Which lines count as repeats of each other. They always need the same error code, or none.
pub type Matching = ignoring_numbers | exact

// `text` is how `raw` is shown, when it's cut at `max_bytes`. Numbers are looked for in `raw`,
// since an escape would pass for one, and a wider number moves the cut.
pub fn shape_of(raw: [u8], text: [u8], max_bytes: Size, matching: Matching) -> List<u8> {
  claim if matching is :exact { result == text } else { result.size <= max_bytes + 1 }

  match matching {
    :exact => copy text
    // One more byte tells a line that ends at the cut from one that goes on.
    :ignoring_numbers => without_numbers(without_line_ending(raw), max_bytes + 1)
  }
}

const hex_digits = ascii_set("0123456789abcdefABCDEF")
const decimal_digits = ascii_set("0123456789")

// Replaces each number with a 0, and returns at most `max_bytes` of that. A number is a run of hex
// digits that has a decimal digit in it, which covers times, counters, addresses and ids.
fn without_numbers(text: [u8], max_bytes: Int) -> List<u8> {
  require max_bytes >= 0
  claim result.size <= max_bytes

  var shape = List<u8>(), rest = text
  shape.reserve(min(text.size, max_bytes))
  while rest.find_in(decimal_digits) is some(digit) {
    var start = digit
    while start > 0 and hex_digits.has(rest[start - 1]) { start -= 1 }
    if shape.size + start >= max_bytes { break }
    shape.extend(rest[..start])
    shape.push('0')
    rest = rest[rest.skip(digit + 1, hex_digits)..]
  }

  shape.extend(rest.first_items(max_bytes - shape.size))
  shape
}
