// Turns the bytes that the server logged into one line of text that's safe to show.

// `source` is the server's id for whatever logged the line, such as a worker or a request.
pub data Line { text: Text, error_code: Int? = none, source: Int? = none }

// What a line is charged while it's stored, beyond its text. This keeps empty lines from piling up.
pub const line_overhead = 8

pub fn Line.weight(self) -> Int { @text.size + line_overhead }

// A line that's cut ends with " [+N bytes]", which is 10 bytes and a number of at most 20.
pub spec fn longest_text(max_bytes: Int) -> Int { max_bytes + 10 + 20 }

// A stored line weighs its text and 8 bytes more.
pub spec fn heaviest_line(max_bytes: Int) -> Int { longest_text(max_bytes) + 8 }

pub spec fn has_no_control_byte(text: [u8]) -> Bool {
  every byte in text { byte == '\t' or (byte >= ' ' and byte != 0x7f) }
}

const plain_ascii = ascii_set_where(byte => byte is ' '..='~' | '\t')

// Returns `raw` as UTF-8 with no line break in it, so that a message can't pass for several lines
// or for a marker. What doesn't fit in `max_bytes` is left out, and its size is noted at the end.
pub fn printable(raw: [u8], max_bytes: Size) -> Text {
  claim result.size <= longest_text(max_bytes)
  claim has_no_control_byte(result)

  // Plain text is left as it is, if it fits.
  spec whole = without_line_ending(raw)
  claim if whole.size <= max_bytes and every byte in whole { ' ' <= byte <= '~' } {
    result == whole
  }

  content = without_line_ending(raw)
  var text = "", at: Size = 0
  while at < content.size {
    run = content[at..].first_items(max_bytes - text.size).span(plain_ascii)
    text.add(run.as_str())
    at += run.size
    if at == content.size { break }

    (shown, size) = printable_char(content, at)
    if text.size + shown.size > max_bytes {
      text.add(" [+{content.size - at} bytes]")
      return text
    }

    text.add(shown)
    at += size
  }

  text
}

pub fn without_line_ending(raw: [u8]) -> [u8] {
  claim raw == result + "\r\n" or raw == result + "\n" or (raw == result and raw.last() != '\n')

  raw.strip_suffix("\r\n") else raw.strip_suffix("\n") else raw
}

// Returns how to show the character at `at`, and how many bytes of `content` that covers.
fn printable_char(content: [u8], at: Size) -> (Text, Size) {
  require at < content.size
  claim 1 <= result.1 <= content.size - at
  claim has_no_control_byte(result.0)

  if content.decode_char(at) is some((char, size))
      and (char == '\t' or not char.is_unsafe_to_print()) {
    return ("{char}", size)
  }

  ("\\x{content[at].hex(2)}", 1)
}
