import ./pieces { Tally }
import ./report { render }

test "a row's size is that of its text" {
  count = each(1, 2, 9, 10, 99, 100, 1 << 55)
  tally = Tally { lines: count, errors: each(0, 1, count) }
  piece = each(
    Piece.shown(Line { text: "é" }),
    Piece.shown(Line { text: "", error_code: each(0, -9, -10, Int.min_value(), Int.max_value()) }),
    Piece.shown(Line { text: "", error_code: 1, source: each(0, -9, 10, Int.min_value()) }),
    Piece.folded(Fold { period: count, tally }),
    Piece.gap(tally),
  )
  rows = render([:gap(tally), piece], false).excerpt.text.lines()
  expect row_size(piece, count + piece.tally().lines) == rows[2].size + 1
}
