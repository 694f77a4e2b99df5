// Chooses the context that goes ahead of the other codes, once there are too many of those to fit.
// The start-up rows go between the two. The most recent error's context also goes ahead of first
// examples that don't all fit.

import ./history { is_summary }
import ./pieces {
  Piece, has_only_latest_of, has_no_earlier_example, has_rounds_beside_folds, is_no_earlier_example,
  keep_only, line_count, marked, max_lines, newest_error,
}
import ./ranking { starts_with_newest_error }
import ./report { Report, render }
import ./rounds { missing_round }
import ./ruler { Ruler }
import ./sizes { gap_size, row_size }
import ./windows { Covered, Window }

// A log as it would be if its codes didn't all fit.
pub type Flood {
  pub readonly pieces: [Piece],
  // The latest example of each code, best first, so it starts with the most recent error.
  latest: [Size],
  // The start-up rows that may be shown, earliest first.
  start_up: List<Size>,
  ruler: read Ruler,
  pub readonly budget: Size,
}
  claim @pieces == @ruler.pieces
  claim has_no_earlier_example(@latest, @pieces) and starts_with_newest_error(@latest, @pieces)
  claim has_no_earlier_example(@start_up, @pieces)

pub fn Flood.new(ruler: Ruler, latest: [Size], start_up_rows: [Size], budget: Size) -> Flood {
  proved require has_no_earlier_example(latest, ruler.pieces)
    and starts_with_newest_error(latest, ruler.pieces)
  proved require every at in start_up_rows { at < ruler.pieces.size }
  claim result.pieces == ruler.pieces and result.budget == budget

  start_up = start_up_rows.filter(at => ruler.is_visible[at] or ruler.pieces[at] is :folded(_))
  Flood { pieces: ruler.pieces, latest, start_up, ruler, budget }
}

// Returns an excerpt with the warning, or none if there's no context or start-up row to show. The
// room that those and the codes leave goes to the ordinary lines in `extra`.
pub fn Flood.report(self, extra: [Size]) -> Report? {
  proved require every at in extra { at < @pieces.size }
  claim if result is some(report) {
    report.excerpt.text.size <= @budget
      and @is_told_by(report)
      and newest_error(report.pieces) == newest_error(@pieces)
  }

  (favored, code_count) = @favored(with_end: true)
  if favored.size <= 1 and @start_up.is_empty() { return none }

  with_context = @latest.first_items(1) + favored
  with_codes = with_context + @start_up + @latest
  order = with_codes + @without_errors(extra)

  // The last row of the context or the start-up may close a gap, so the search could miss it.
  var count: Size = 1
  if not @start_up.is_empty() {
    for end in [with_context.size, with_context.size + @start_up.size] {
      if @fits(order[..end]) { count = end }
    }
  }

  count = @count_that_fits(with_codes, count)

  // So may the last of the codes that the context was chosen to fit with.
  planned = with_context.size + @start_up.size + code_count
  if count < planned and @fits(with_codes[..planned]) {
    count = @count_that_fits(with_codes, planned)
  }

  if count == with_codes.size { count = @count_that_fits(order, count) }

  report = @report_of(order[..count])
  if report.excerpt.text.size <= @budget { report } else { none }
}

// Says that `report` has the warning, and no examples but latest ones.
pub spec fn Flood.is_told_by(self, report: Report) -> Bool {
  report.excerpt.may_lack_codes
    and report.excerpt.line_count() == line_count(@pieces)
    and is_summary(report.pieces, @pieces)
    and has_rounds_beside_folds(report.pieces)
    and has_only_latest_of(report.pieces, @pieces)
}

// Returns the context that a later excerpt could need, best first. Until the codes overflow, that's
// only for the most recent error and the next.
pub fn Flood.to_store(self, has_overflowed: Bool) -> List<Size> {
  claim has_no_earlier_example(result, @pieces)

  // The next line may be an error. How much of its lead-up will fit isn't known, nor how far back
  // it will go, since the examples there may be hidden by then.
  var lead_up = Share.new(self, room: none)
  _ = lead_up.take_context(@ruler.widest(@ruler.trails.around(@pieces.size)))
  if not has_overflowed {
    return @most_recent_context() + @without_errors(lead_up.order)
  }

  // The end of the log will be other lines by then, which may leave more room for the errors.
  (for_errors, _) = @favored(with_end: false)

  // If a code comes again, the room that its context had goes to older errors, and any context that
  // it was in reaches further.
  for_older = @context_of(@latest, @budget / 2, with_end: false)
  in_reserve = lead_up.order + for_older + @widest_contexts(for_older.min() else @pieces.size)

  // An error that's stored competes with the other codes for good, so none is kept just in case.
  for_errors + @without_errors(in_reserve)
}

// Returns the most recent error, and then as much of its context as the quarter allows.
pub fn Flood.most_recent_context(self) -> List<Size> {
  claim has_no_earlier_example(result, @pieces)

  newest = @latest.first() else return []
  var share = Share.new(self, @budget / 4)
  share.add(newest)
  _ = share.take_context(@ruler.window(newest))
  share.order
}

// Returns all that could become context for the latest examples from `start` on, newest first.
fn Flood.widest_contexts(self, start: Size) -> List<Size> {
  claim has_no_earlier_example(result, @pieces)

  var share = Share.new(self, room: none), covered = Covered {}
  for at in reverse start..@pieces.size {
    if @pieces[at].error_code() is none or not @ruler.is_visible[at] { continue }
    _ = share.take_context(covered.rest_of(@ruler.widest(@ruler.trails.around(at))))
  }

  share.order
}

fn Flood.without_errors(self, positions: [Size]) -> List<Size> {
  proved require every at in positions { at < @pieces.size }
  claim has_no_earlier_example(result, @pieces)

  positions.filter(at => @pieces[at].error_code() is none)
}

// Returns how many of `order` fit, from the first, given that `at_least` do.
fn Flood.count_that_fits(self, order: [Size], at_least: Size) -> Size {
  proved require at_least <= order.size and every at in order { at < @pieces.size }
  claim at_least <= result <= order.size

  // A short line can take less room than the gap that replaces it, so the search could miss this.
  if @fits(order) { return order.size }

  at_least + (order.size - at_least).partition_point(last => @fits(order[..at_least + last + 1]))
}

fn Flood.fits(self, positions: [Size]) -> Bool {
  proved require every at in positions { at < @pieces.size }

  @report_of(positions).excerpt.text.size <= @budget
}

fn Flood.report_of(self, positions: [Size]) -> Report {
  proved require every at in positions { at < @pieces.size }
  claim if has_no_earlier_example(positions, @pieces) { @is_told_by(result) }
  claim if starts_with_newest_error(positions, @pieces) {
    newest_error(result.pieces) == newest_error(@pieces)
  }

  render(keep_only(@pieces, marked(positions, @pieces.size)), true)
}

// Returns the most recent error and then the context that comes before the other codes, best first.
// Each other error that has context is listed just before it. Also returns how many of the latest
// examples that was chosen to fit with.
fn Flood.favored(self, with_end: Bool) -> (List<Size>, Size) {
  claim has_no_earlier_example(result.0, @pieces) and result.1 <= @latest.size

  quarter = @budget / 4

  // Only an error that's shown gets context, and that context decides how many are shown. Most
  // often, the quarter runs out among errors that fit along with it, and there's no need to search.
  order = @context_of(@latest, quarter, with_end)
  is_used = marked(order, @pieces.size)
  last_used = @latest.find_last_where(at => is_used[at]) else return (order, 0)
  if @fits(@latest[..last_used + 1] + @start_up + order) { return (order, last_used + 1) }

  others = last_used.partition_point(last => {
    errors = @latest[..last + 2]
    @fits(errors + @start_up[..] + @context_of(errors, quarter, with_end))
  })

  (@context_of(@latest[..others + 1], quarter, with_end), others + 1)
}

// Shares out `room` bytes, for an excerpt that shows `errors`. The end of the log may be left out.
fn Flood.context_of(self, errors: [Size], room: Size, with_end: Bool) -> List<Size> {
  proved require has_no_earlier_example(errors, @pieces)
  claim has_no_earlier_example(result, @pieces)

  newest = errors.first() else return []
  var share = Share.new(self, room)
  share.add(newest)
  newest_window = @ruler.window(newest)
  _ = share.take_context(newest_window)
  if with_end { _ = share.take_context(@ruler.window(@pieces.size)) }

  // The most recent error's lead-up may have been cut short, so it doesn't count as covered.
  var covered = Covered {}
  _ = covered.rest_of(Window { ..newest_window, start: newest_window.resume })

  is_shown = marked(errors, @pieces.size)
  for at in reverse 0..newest {
    if @pieces[at].error_code() is none or not (is_shown[at] or share.is_taken[at]) { continue }
    window = covered.rest_of(@ruler.window(at))

    // The error is listed so that its context is never shown without it, unless it has none. Its
    // row is only charged if it's in another error's context.
    share.order.push(at)
    size_before = share.order.size
    if not share.take_context(window) { break }
    if share.order.size == size_before { _ = share.order.pop() }
  }

  share.order
}

// Returns whether the piece at `at` has room outside the quarter.
fn Flood.is_start_up(self, at: Int) -> Bool {
  @start_up.get(@start_up.partition_point(row => row < at)) is some(row) and row == at
}

// The pieces that have been given room, in order, and the bytes that are left, if they're limited.
type Share { flood: read Flood, room: Size?, order: List<Size> = [], is_taken: List<Bool> }
  claim @is_taken.size == @flood.pieces.size and has_no_earlier_example(@order, @flood.pieces)
  claim every at in 0..@is_taken.size {
    if @is_taken[at] { is_no_earlier_example(@flood.pieces, at) }
  }
  claim every method {
    @flood.pieces == old @flood.pieces
      and @flood.ruler.trails.steps == old @flood.ruler.trails.steps
      and @order.size >= old @order.size
  }

fn Share.new(flood: Flood, room: Size?) -> Share {
  Share { flood, room, is_taken: List.filled(flood.pieces.size, false) }
}

fn Share.add(edit self, at: Size) {
  proved require is_no_earlier_example(@flood.pieces, at)

  @is_taken[at] = true
  @order.push(at)
}

// Takes the context of an error, or of the log's end, nearest first. A row that doesn't fit only
// ends its own side, so that a long line after an error can't cost it its lead-up. Returns whether
// they all fit.
fn Share.take_context(edit self, window: Window) -> Bool {
  proved require @flood.ruler.trails.has(window)

  order_start = @order.size
  ruler = @flood.ruler
  trails = ruler.trails
  error = trails.position(window, window.error)
  var start = window.resume, end = window.after_error(), is_cut_before = false, is_cut_after = false
  loop {
    decreases start + window.end - end

    has_before = start > window.start and not is_cut_before
    has_after = end < window.end and not is_cut_after
    if has_before
        and not (has_after and ruler.distance(window, end) < ruler.distance(window, start - 1)) {
      start -= 1
      is_cut_before = not @take_piece(trails.position(window, start), error)
    } else if has_after {
      is_cut_after = not @take_piece(trails.position(window, end), error)
      end += 1
    } else {
      break
    }
  }

  @take_rounds(order_start, error) and not is_cut_before and not is_cut_after
}

// Takes a whole round for each fold from `start` in the order. Returns whether they all fit.
fn Share.take_rounds(edit self, start: Size, error: Size) -> Bool {
  proved require start <= @order.size and error <= @is_taken.size

  for position in start..@order.size {
    fold_at = @order[position]
    round = missing_round(@flood.pieces, @is_taken, fold_at) else continue

    // Going outward from the fold makes no new gap to pay for.
    for passed in 0..round.end - round.start {
      at = if fold_at < round.start { round.start + passed } else { round.end - 1 - passed }
      if not @take_piece(at, error) { return false }
    }
  }

  true
}

// Takes a piece of the context of `error`, or passes over it if it can't be shown. Returns false if
// there's no room for it.
fn Share.take_piece(edit self, at: Size, error: Size) -> Bool {
  proved require at < @is_taken.size and error <= @is_taken.size

  if at == error or @is_taken[at] or not @flood.ruler.is_visible[at] { return true }

  if @room is some(room) and not @flood.is_start_up(at) {
    cost = row_size(@flood.pieces[at], @flood.ruler.totals[at + 1].lines) + @new_gap_size(at, error)
    if cost > room { return false }
    @room = room - cost
  }

  @add(at)
  true
}

// Returns the size of the marker for what was passed over on the way from `error` to `at`. That's
// only a new marker if there's also a gap beyond `at`.
fn Share.new_gap_size(self, at: Size, error: Size) -> Size {
  proved require at < @is_taken.size and error <= @is_taken.size and at != error

  (start, end, beyond) = if at < error {
    passed = @is_taken[at + 1..error]
    (at + 1, at + 1 + (passed.find(true) else passed.size), at - 1)
  } else {
    (error + 2 + (@is_taken[error + 1..at].find_last(true) else -1), at, at + 1)
  }

  if start == end or @is_taken.get(beyond) != false or @flood.is_start_up(beyond) { return 0 }
  (before, after) = (@flood.ruler.totals[start], @flood.ruler.totals[end])
  gap_size(after.lines - before.lines, after.errors - before.errors)
}
