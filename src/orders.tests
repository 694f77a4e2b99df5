import ./lines { Line }
import ./pieces { Fold, Piece, Tally }
import ./windows { Context }

// Returns the places, from 1, of what comes after the latest examples. In `log`, a ! is an
// error, a * is a fold of a cycle of three, a ? is a gap, and a _ is a blank line.
fn extra_lines(log: Str, has_lost_code: Bool) -> List<Int> {
  pieces = log.char_list().map(char => match char {
    '!' => Piece.shown(Line { text: "failed", error_code: 1 })
    '*' => Piece.folded(Fold { period: 3, tally: Tally { lines: 3 } })
    '?' => Piece.gap(Tally { lines: 2 })
    '_' => Piece.shown(Line { text: "" })
    else => Piece.shown(Line { text: "{char}".repeat(30) })
  })

  spare = Set<Size>()
  examples = Examples.find(pieces, spare)
  trails = Trails.new(pieces, Context { before: 2, after: 0 })
  (order, _) = first_order(examples, trails, [], has_lost_code)
  order.positions[examples.latest.size..].map(at => at + 1)
}

test "the first example's lead-up shares the room with the latest one's" {
  expect extra_lines("ab!cde!", false) == [3, 6, 2, 5, 1, 4]
}

test "once a code is lost, a first example that can't be shown takes no room from a lead-up" {
  expect extra_lines("ab!cde!", true) == [6, 5, 2, 1, 4]
}

test "a fold in a lead-up brings its last round, or its first if the last is no longer whole" {
  expect extra_lines("abc*!dexyz", false) == [10, 4, 9, 3, 6, 7, 8, 2, 1]
  expect extra_lines("abc*!?xyz", false) == [9, 4, 8, 3, 1, 2, 7]
}

test "lines that are shorter than their gap come with the examples, and bring no context" {
  expect extra_lines("_!abcd!_", false) == [8, 2, 1, 6, 5, 4, 3]
}

test "a short line beside a gap saves no marker, so it waits for its turn" {
  expect extra_lines("!_?abc", false) == [6, 5, 4, 2]
}
