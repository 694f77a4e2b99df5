// Shares out the quarter of the budget in which context goes ahead of examples that don't all fit.

import ./examples { Examples }
import ./fitting { Budget }
import ./pieces { has_no_earlier_example, keep_only, marked, starts_with_newest_error }
import ./report { render }
import ./ruler { Ruler }
import ./share { Share }
import ./windows { Covered, Window }
import ./trails { Trails }

pub type Quarter {
  pub readonly ruler: Ruler,
  // The latest example of each code, best first, so it starts with the most recent error.
  pub readonly latest: [Size],
  // The start-up rows that aren't hidden errors, earliest first.
  pub readonly start_up: List<Size>,
  pub readonly budget: Budget,
}
  claim has_no_earlier_example(@latest, @ruler.pieces)
  claim starts_with_newest_error(@latest, @ruler.pieces)
  claim has_no_earlier_example(@start_up, @ruler.pieces)

pub fn Quarter.new(
  examples: Examples,
  trails: Trails,
  start_up_rows: [Size],
  budget: Budget,
) -> Quarter {
  proved require trails.are_among(examples.pieces)
  proved require every at in start_up_rows { at < examples.pieces.size }
  claim result.ruler.pieces == examples.pieces and result.ruler.trails.open == trails.open
  claim result.budget == budget

  pieces = examples.pieces
  latest = examples.latest[..]
  ruler = Ruler.new(pieces, trails, latest)
  start_up = start_up_rows.filter(at => ruler.is_visible[at] or pieces[at] is :folded(_))
  Quarter { ruler, latest, start_up, budget }
}

// Returns the most recent error, and then as much of its context as the quarter allows.
pub fn Quarter.for_most_recent_error(self) -> List<Size> {
  claim has_no_earlier_example(result, @ruler.pieces)

  newest = @latest.first() else return []
  var share = Share.new(@ruler, @budget / 4, @start_up)
  share.add(newest)
  _ = share.take_context(@ruler.window(newest))
  share.order
}

// Shares the quarter among the errors that an excerpt with the warning has room for. Also returns
// how many of the latest examples that context was chosen to fit with.
pub fn Quarter.for_errors_that_fit(self, with_end: Bool) -> (List<Size>, Size) {
  claim has_no_earlier_example(result.0, @ruler.pieces) and result.1 <= @latest.size

  room = @budget / 4

  // Only an error that's shown gets context, and that context decides how many are shown. Most
  // often, the quarter runs out among errors that fit along with it, and there's no need to search.
  context = @share_out(room, @latest, with_end)
  is_used = marked(context, @ruler.pieces.size)
  last_used = @latest.find_last_where(at => is_used[at]) else return (context, 0)
  if @fits(@latest[..last_used + 1], context) { return (context, last_used + 1) }

  others = last_used.partition_point(last => {
    errors = @latest[..last + 2]
    @fits(errors, @share_out(room, errors, with_end))
  })

  (@share_out(room, @latest[..others + 1], with_end), others + 1)
}

// Returns whether an excerpt with the warning has room for these, and the start-up rows.
fn Quarter.fits(self, errors: [Size], context: [Size]) -> Bool {
  proved require has_no_earlier_example(errors, @ruler.pieces)
  proved require has_no_earlier_example(context, @ruler.pieces)

  is_chosen = marked(errors + @start_up + context, @ruler.pieces.size)
  render(keep_only(@ruler.pieces, is_chosen), true).excerpt.text.size <= @budget
}

// Shares out `room` bytes, for an excerpt that shows `errors`. Returns the most recent error, its
// context, perhaps the end of the log, and then each older error that has context, with that.
pub fn Quarter.share_out(self, room: Size, errors: [Size], with_end: Bool) -> List<Size> {
  proved require has_no_earlier_example(errors, @ruler.pieces)
  claim has_no_earlier_example(result, @ruler.pieces)

  pieces = @ruler.pieces
  newest = errors.first() else return []
  var share = Share.new(@ruler, room, @start_up)
  share.add(newest)
  newest_window = @ruler.window(newest)
  _ = share.take_context(newest_window)
  if with_end { _ = share.take_context(@ruler.window(pieces.size)) }

  // The most recent error's lead-up may have been cut short, so it doesn't count as covered.
  var covered = Covered {}
  _ = covered.rest_of(Window { ..newest_window, start: newest_window.resume })

  is_shown = marked(errors, pieces.size)
  for at in reverse 0..newest {
    if pieces[at].error_code() is none or not (is_shown[at] or share.is_taken[at]) { continue }
    if not share.take_error_and_context(at, covered.rest_of(@ruler.window(at))) { break }
  }

  share.order
}
