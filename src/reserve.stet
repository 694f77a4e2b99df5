// Chooses the context that a trim stores in case a later excerpt gives it the quarter.

import ./pieces { has_no_earlier_example, without_errors }
import ./quarter { Quarter }
import ./ruler { Ruler }
import ./share { Share }
import ./windows { Covered }

// Returns that context, best first. Until the codes overflow, it's only for the most recent error
// and the next.
pub fn context_to_store(quarter: Quarter, has_overflowed: Bool) -> List<Size> {
  claim has_no_earlier_example(result, quarter.ruler.pieces)

  // The next line may be an error. How much of its lead-up will fit isn't known, nor how far back
  // it will go, since the examples there may be hidden by then.
  ruler = quarter.ruler
  var lead_up = Share.new(ruler, room: none)
  _ = lead_up.take_context(ruler.widest(ruler.trails.around(ruler.pieces.size)))
  if not has_overflowed {
    return quarter.for_most_recent_error() + without_errors(lead_up.order, ruler.pieces)
  }

  // The end of the log will be other lines by then, which may leave more room for the errors.
  (for_errors, _) = quarter.for_errors_that_fit(with_end: false)

  // If a code comes again, the room that its context had goes to older errors, and any context that
  // it was in reaches further.
  for_older = quarter.share_out(quarter.budget / 2, quarter.latest, with_end: false)
  in_reserve =
    lead_up.order + for_older + widest_contexts(ruler, for_older.min() else ruler.pieces.size)

  // An error that's stored competes with the other codes for good, so none is kept just in case.
  for_errors + without_errors(in_reserve, ruler.pieces)
}

// Returns all that could become context for the latest examples from `start` on, newest first.
fn widest_contexts(ruler: Ruler, start: Size) -> List<Size> {
  claim has_no_earlier_example(result, ruler.pieces)

  var share = Share.new(ruler, room: none), covered = Covered {}
  for at in reverse start..ruler.pieces.size {
    if ruler.pieces[at].error_code() is none or not ruler.is_visible[at] { continue }
    _ = share.take_context(covered.rest_of(ruler.widest(ruler.trails.around(at))))
  }

  share.order
}
