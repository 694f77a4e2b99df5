import ./lines { Line }

// Returns the line numbers that follow the latest examples, for a log in which each ! is an error.
fn extra_lines(log: Str, has_lost_code: Bool) -> List<Int> {
  pieces = log.char_list().map(char => {
    Piece.shown(Line { text: "{char}", error_code: if char == '!' { 1 } else { none } })
  })

  rank(pieces, Context { before: 2, after: 0 }, has_lost_code).extra.map(at => at + 1)
}

test "the first example's lead-up shares the room with the latest one's" {
  expect extra_lines("ab!cde!", false) == [3, 6, 2, 5, 1, 4]
}

test "once a code is lost, a first example that can't be shown takes no room from a lead-up" {
  expect extra_lines("ab!cde!", true) == [6, 5, 2, 1, 4]
}
