// Works out a line's shape, which is what it's compared by when looking for repeats.

import ./lines { without_line_ending }

// Which lines count as repeats of each other. They always need the same code and source, or none.
pub type Matching = ignoring_numbers | exact

// `text` is how `raw` is shown, when it's cut at `max_bytes`. Numbers are looked for in `raw`,
// since an escape would pass for one, and a wider number moves the cut.
pub fn shape_of(raw: [u8], text: [u8], max_bytes: Size, matching: Matching) -> List<u8> {
  claim if matching is :exact { result == text } else { result.size <= max_bytes + 1 }

  match matching {
    :exact => copy text
    // One more byte tells a line that ends at the cut from one that goes on.
    :ignoring_numbers => without_numbers(without_line_ending(raw), max_bytes + 1)
  }
}

const hex_digits = ascii_set("0123456789abcdefABCDEF")
const hex_letters = ascii_set("abcdefABCDEF")

// Replaces each number with its sign and a 0, drops the spaces on both sides, and returns at most
// `max_bytes` of that.
fn without_numbers(text: [u8], max_bytes: Int) -> List<u8> {
  require max_bytes >= 0
  claim result.size <= max_bytes

  var shape = List<u8>(), rest = text
  shape.reserve(min(text.size, max_bytes))
  while shape.size < max_bytes
      and find_padded_number(rest, max_bytes - shape.size) is some((start, end)) {
    signed_start = if start > 0 and rest[start - 1] is '-' | '+' { start - 1 } else { start }
    shape.extend(without_last_spaces(rest[..signed_start]).first_items(max_bytes - shape.size))
    if signed_start < start { shape.push(rest[signed_start]) }
    shape.push('0')
    rest = rest[rest.skip(end, " ")..]
  }

  shape.extend(rest.first_items(max(max_bytes - shape.size, 0)))
  shape.truncate(max_bytes)
  shape
}

fn without_last_spaces(text: [u8]) -> [u8] {
  var end = text.size
  while end > 0 and text[end - 1] == ' ' { end -= 1 }
  text[..end]
}

// Finds the first number, unless it starts too far beyond `limit` for its padding to come before.
fn find_padded_number(text: [u8], limit: Int) -> (Size, Size)? {
  require limit >= 0
  claim if result is some((start, end)) { start < end <= text.size }

  if find_number(text, limit) is some(found) { return found }
  if limit >= text.size { return none }

  // After the spaces, there may be a sign and then the first digit.
  from = text.skip(limit, " ")
  (start, end) = try find_number(text[from..], 2)
  (from + start, from + end)
}

// Returns where the first number starts and ends, if it starts before `limit`. A number is a UUID,
// or a run of hex digits that follows 0x or has a decimal digit in it. Other runs may be words.
fn find_number(text: [u8], limit: Int) -> (Size, Size)? {
  require limit >= 0
  claim if result is some((start, end)) { start < end <= text.size and start < limit }

  searched = text.first_items(limit)
  var from: Size = 0
  while from < searched.size {
    start = from + (try searched[from..].find_in(hex_digits))
    if starts_with_uuid(text[start..]) { return (start, start + uuid_form.size) }
    if text[start..] is ['0', 'x' | 'X', digit, ..] and hex_digits.has(digit) {
      return (start, text.skip(start + 2, hex_digits))
    }

    end = text.skip(start + 1, hex_digits)
    if text.skip(start, hex_letters) < end { return (start, end) }
    from = end
  }

  none
}

const uuid_form = "xxxxxxxx-xxxx-xxxx-xxxx-xxxxxxxxxxxx"

fn starts_with_uuid(text: [u8]) -> Bool {
  text.size >= uuid_form.size and every at in 0..uuid_form.size {
    if uuid_form[at] == '-' { text[at] == '-' } else { hex_digits.has(text[at]) }
  }
}
