// Decides which pieces an excerpt with the warning may show. Those are visible, and the others are
// hidden.

import ./pieces { Piece, chooses_no_earlier_example, has_no_earlier_example }
import ./rounds { round_of }

// Marks the ordinary lines, the `latest` examples, and each fold that has a whole round of those.
pub fn visible_pieces(pieces: [Piece], latest: [Size]) -> List<Bool> {
  proved require has_no_earlier_example(latest, pieces)
  claim chooses_no_earlier_example(pieces, result)
  claim every at in latest { result[at] }

  var is_visible = pieces.map(piece => piece is :shown(line) and line.error_code is none)
  for at in latest { is_visible[at] = true }

  // If a fold's last round has any error, its first has an earlier example, so that's no help.
  for at in 0..pieces.size {
    round = round_of(pieces, at) else continue
    if not is_visible[round.start..round.end].has(false) { is_visible[at] = true }
  }

  is_visible
}
