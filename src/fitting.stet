// Decides how many of the ranked pieces there's room for.

import ./pieces { Piece, keep_only }
import ./report { Excerpt, render }

// This leaves room for the header and one gap, however large their counts are.
pub const min_budget = 512

pub type Budget = Size where it >= min_budget

// Returns an excerpt that fits, and that wouldn't with the next piece in `order` as well.
pub fn fit(pieces: [Piece], order: [Size], budget: Budget) -> Excerpt {
  // A short line can take less room than the gap that replaces it, so everything may fit even
  // though less doesn't.
  whole = excerpt_of(pieces, order)
  if whole.text.size <= budget { return whole }

  var best = excerpt_of(pieces, order[..0]), enough = 0, too_many = order.size
  while enough + 1 < too_many {
    count = enough + (too_many - enough) / 2
    candidate = excerpt_of(pieces, order[..count])
    if candidate.text.size <= budget {
      (best, enough) = (candidate, count)
    } else {
      too_many = count
    }
  }

  best
}

fn excerpt_of(pieces: [Piece], positions: [Size]) -> Excerpt {
  var is_chosen = List.filled(pieces.size, false)
  for at in positions { is_chosen[at] = true }
  render(keep_only(pieces, is_chosen))
}
