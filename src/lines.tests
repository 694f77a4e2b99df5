test printable {
  "", 10                => ""
  "disk full\n", 10     => "disk full"
  "disk full\r\n", 10   => "disk full"
  "a\tb é", 10          => "a\tb é"
  "a\n[forged]\n\n", 40 => `a\x0a[forged]\x0a`
  "0123456789", 10      => "0123456789"
  "0123456789ab\n", 10  => "0123456789 [+2 bytes]"
  "012345678é", 10      => "012345678 [+2 bytes]"
  "01234567\rx", 10     => "01234567 [+2 bytes]"
}

test "bytes that aren't text, and characters that would control a terminal, are escaped" {
  expect printable([0, 0x1b, 0xff, 'a', 0xc3], 40) == `\x00\x1b\xffa\xc3`

  // This one reverses the text after it.
  expect printable([0xe2, 0x80, 0xae], 40) == `\xe2\x80\xae`
}

test "any bytes become one short line that's safe to print" (raw: List<u8>, max_bytes: u8) {
  text = printable(raw, max_bytes)
  expect text.char_list().all(char => char == '\t' or not char.is_unsafe_to_print())
  expect text.size <= Int(max_bytes) + " [+{raw.size} bytes]".size
}
