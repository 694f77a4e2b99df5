// Decides how many of the ranked pieces there's room for.

import ./pieces { Piece, keep_only }
import ./ranking { Ranking }
import ./report { Excerpt, render }

// This leaves room for the header and one gap, however large their counts are.
pub const min_budget = 512

pub type Budget = Size where it >= min_budget

// Returns an excerpt of the best pieces that fits, and that wouldn't with the next best as well.
pub fn fit(pieces: [Piece], ranking: Ranking, budget: Budget) -> Excerpt {
  whole = excerpt_of(pieces, ranking, ranking.size())
  if whole.text.size <= budget { return whole }

  // A short line can take less room than the gap that replaces it, so more may fit where less
  // doesn't. The counts that matter most are tried first, so that the search can't miss them.
  var best = excerpt_of(pieces, ranking, 0), enough: Size = 0, too_many = ranking.size()
  for count in [ranking.essential.size, ranking.essential.size + ranking.first_examples] {
    candidate = excerpt_of(pieces, ranking, count)
    if candidate.text.size <= budget { (best, enough) = (candidate, count) }
  }

  while enough + 1 < too_many {
    count = enough + (too_many - enough) / 2
    candidate = excerpt_of(pieces, ranking, count)
    if candidate.text.size <= budget {
      (best, enough) = (candidate, count)
    } else {
      too_many = count
    }
  }

  best
}

fn excerpt_of(pieces: [Piece], ranking: Ranking, count: Size) -> Excerpt {
  var is_chosen = List.filled(pieces.size, false)
  for at in ranking.best(count) { is_chosen[at] = true }
  render(keep_only(pieces, is_chosen), count < ranking.essential.size)
}
