// Decides how many of the ranked pieces there's room for.

import ./pieces { Piece, is_one_gap_at_most, keep_only, line_count }
import ./ranking { Context, Ranking, rank }
import ./report { Excerpt, min_budget, render }

pub type Budget = Size where it >= min_budget

// What's left of a log.
pub data Remains {
  pieces: List<Piece> = [],
  // Whether some code has ever lost its last example. Which one isn't remembered, since there may
  // be any number of them, so this stays true.
  has_lost_code: Bool = false,
}

// Keeps as many of the best pieces as weigh `max_weight` together.
pub fn Remains.trimmed(self, context: Context, max_weight: Int) -> Remains {
  claim line_count(result.pieces) == line_count(@pieces)

  ranking = rank(@pieces, context, @has_lost_code)
  var count: Size = 0, room = max_weight
  for at in ranking.best(ranking.size()) {
    if @pieces[at].weight() > room { break }
    room -= @pieces[at].weight()
    count += 1
  }

  @best(ranking, count)
}

// Returns an excerpt of the best pieces that fits, and that wouldn't with the next best as well.
pub fn Remains.excerpt(self, context: Context, budget: Budget) -> Excerpt {
  claim result.text.size <= budget
  claim result.line_count() == line_count(@pieces)

  ranking = rank(@pieces, context, @has_lost_code)
  whole = @excerpt_of_best(ranking, ranking.size())
  if whole.text.size <= budget { return whole }

  // A short line can take less room than the gap that replaces it, so more may fit where less
  // doesn't. The counts that matter most are tried first, so that the search can't miss them.
  var best = @excerpt_of_best(ranking, 0), enough: Size = 0, too_many = ranking.size()
  for count in [ranking.essential.size, ranking.essential.size + ranking.first_examples] {
    candidate = @excerpt_of_best(ranking, count)
    if candidate.text.size <= budget { (best, enough) = (candidate, count) }
  }

  while enough + 1 < too_many {
    count = enough + (too_many - enough) / 2
    candidate = @excerpt_of_best(ranking, count)
    if candidate.text.size <= budget {
      (best, enough) = (candidate, count)
    } else {
      too_many = count
    }
  }

  best
}

fn Remains.excerpt_of_best(self, ranking: Ranking, count: Size) -> Excerpt {
  claim result.line_count() == line_count(@pieces)
  claim if count == 0 { result.text.size <= min_budget }

  kept = @best(ranking, count)
  render(kept.pieces, kept.has_lost_code)
}

fn Remains.best(self, ranking: Ranking, count: Size) -> Remains {
  claim line_count(result.pieces) == line_count(@pieces)
  claim if count == 0 { is_one_gap_at_most(result.pieces) }

  var is_chosen = List.filled(@pieces.size, false)
  for at in ranking.best(count) { is_chosen[at] = true }
  Remains {
    pieces: keep_only(@pieces, is_chosen),
    has_lost_code: @has_lost_code or count < ranking.essential.size,
  }
}
