// Chooses the context that goes ahead of the other codes, once there are too many of those to fit.

import ./pieces { Piece, Tally, has_round, keep_only, line_count, marked, max_lines }
import ./ranking { Context }
import ./report { Report, render }
import ./sizes { gap_size, row_size }

// A log whose codes don't all fit.
pub type Flood {
  pieces: [Piece],
  // The latest example of each code, best first. That's the most recent error.
  latest: [Size],
  context: Context,
  budget: Size,
  // What comes before each piece, and before the end.
  totals: List<Tally>,
  // Whether each piece is a line that may be shown: an ordinary one, or a latest example.
  is_allowed: List<Bool>,
}

pub fn Flood.new(pieces: [Piece], latest: [Size], context: Context, budget: Size) -> Flood {
  proved require line_count(pieces) <= max_lines

  var totals = [Tally {}].list(), total = Tally {}
  for piece in pieces {
    total = total.plus(piece.tally())
    totals.push(total)
  }

  var is_allowed = pieces.map(piece => piece is :shown(line) and line.error_code is none)
  for at in latest { is_allowed[at] = true }
  Flood { pieces, latest, context, budget, totals, is_allowed }
}

// Returns an excerpt with the warning, or none if there's no context to show. The room that the
// context and the codes leave goes to the ordinary lines in `extra`.
pub fn Flood.report(self, extra: [Size]) -> Report? {
  favored = @favored(with_end: true)
  if favored.size <= 1 { return none }

  var kept = @filled(favored[..1], favored[1..] + @latest)
  if kept.size == favored.size + @latest.size { kept = @filled(kept, @without_errors(extra)) }

  report = @report_of(kept)
  if report.excerpt.text.size <= @budget { report } else { none }
}

// Returns the context that a later excerpt could need, best first.
pub fn Flood.to_store(self) -> List<Size> {
  // The end of the log will be other lines by then, which may leave more room for the errors.
  for_errors = @favored(with_end: false)

  // The next line may be an error. How much of its lead-up will fit isn't known, since it may take
  // the place of an example there.
  var lead_up = Share.new(self, Size.largest())
  _ = lead_up.take_context(self, @pieces.size, @window(@pieces.size))

  // If a code comes again, the room that its context had goes to older errors.
  in_reserve = lead_up.order + @context_of(@latest, @budget / 2, with_end: false)

  // An error that's stored competes with the other codes for good, so none is kept just in case.
  for_errors + @without_errors(in_reserve)
}

fn Flood.without_errors(self, positions: [Size]) -> List<Size> {
  positions.filter(at => @pieces[at].error_code() is none)
}

// Returns `kept`, and after it as many of `wanted` as fit.
fn Flood.filled(self, kept: [Size], wanted: [Size]) -> List<Size> {
  // A short line can take less room than the gap that replaces it, so the search could miss this.
  if @fits(kept + wanted) { return kept + wanted }

  kept + wanted[..wanted.size.partition_point(last => @fits(kept + wanted[..last + 1]))]
}

fn Flood.fits(self, positions: [Size]) -> Bool {
  @report_of(positions).excerpt.text.size <= @budget
}

fn Flood.report_of(self, positions: [Size]) -> Report {
  render(keep_only(@pieces, marked(positions, @pieces.size)), true)
}

// Returns the most recent error and then the context that comes before the other codes, best first.
// Each other error that has context is listed just before it.
fn Flood.favored(self, with_end: Bool) -> List<Size> {
  quarter = @budget / 4

  // Only an error that's shown gets context, and that context decides how many are shown. Most
  // often, the quarter runs out among errors that fit along with it, and there's no need to search.
  order = @context_of(@latest, quarter, with_end)
  is_used = marked(order, @pieces.size)
  last_used = @latest.find_last_where(at => is_used[at]) else return order
  if @fits(@latest[..last_used + 1] + order) { return order }

  others = last_used.partition_point(last => {
    errors = @latest[..last + 2]
    @fits(errors + @context_of(errors, quarter, with_end))
  })

  @context_of(@latest[..others + 1], quarter, with_end)
}

// Shares out `room` bytes, for an excerpt that shows `errors`. The end of the log may be left out.
fn Flood.context_of(self, errors: [Size], room: Size, with_end: Bool) -> List<Size> {
  newest = errors.first() else return []
  var share = Share.new(self, room)
  share.add(newest)
  _ = share.take_context(self, newest, @window(newest))
  if with_end {
    _ = share.take_context(self, @pieces.size, @window(@pieces.size))
  }

  // Each window leaves out what the newer ones have covered, so that no piece is visited many
  // times.
  is_shown = marked(errors, @pieces.size)
  var newer = newest, covered_from = newest
  for at in reverse 0..newest {
    if @pieces[at].error_code() is none or not (is_shown[at] or share.is_taken[at]) { continue }
    whole = @window(at)
    window = Window { ..whole, resume: min(at, covered_from), end: min(whole.end, newer + 1) }

    share.order.push(at)
    size_before = share.order.size
    if not share.take_context(self, at, window) { break }
    if share.order.size == size_before { _ = share.order.pop() }
    (newer, covered_from) = (at, whole.start)
  }

  share.order
}

// The context of an error is from `start` to `end`. The part from `resume` to the error is done.
data Window { start: Size, resume: Size, end: Size }

// The end of the log has a window too, as if an error came next.
fn Flood.window(self, error: Size) -> Window {
  next = min(error + 1, @pieces.size)
  start = error.partition_point(at => @distance(at, error) > @context.before)
  after = (@pieces.size - next).partition_point(
    last => @distance(next, next + last + 1) <= @context.after
  )
  Window { start, resume: error, end: next + after }
}

// Returns how many lines of context the pieces from `start` to `end` count as.
fn Flood.distance(self, start: Size, end: Size) -> Int { @totals[end].steps - @totals[start].steps }

// Returns 1 if the fold at `at` has a round that may be shown after it, or else -1 if it has one
// before it.
fn Flood.side_of_round(self, at: Size) -> Int? {
  :folded(fold) = @pieces[at] else return none
  if @are_allowed(at + 1, fold.period) { return 1 }
  if @are_allowed(at - fold.period, fold.period) { -1 } else { none }
}

fn Flood.are_allowed(self, start: Int, count: Size) -> Bool {
  0 <= start <= @pieces.size - count and not @is_allowed[start..start + count].has(false)
}

// The pieces that have been given room, in order, and the bytes that are left.
type Share { room: Size, order: List<Size> = [], is_taken: List<Bool> }

fn Share.new(flood: Flood, room: Size) -> Share {
  Share { room, is_taken: List.filled(flood.pieces.size, false) }
}

fn Share.add(edit self, at: Size) {
  @is_taken[at] = true
  @order.push(at)
}

// Takes the context of an error, or of the log's end, nearest first. A row that doesn't fit only
// ends its own side, so that a long line after an error can't cost it its lead-up. Returns whether
// they all fit.
fn Share.take_context(edit self, flood: Flood, error: Size, window: Window) -> Bool {
  order_start = @order.size
  var start = window.resume, end = error + 1, is_cut_before = false, is_cut_after = false
  loop {
    has_before = start > window.start and not is_cut_before
    has_after = end < window.end and not is_cut_after
    if has_before
        and not (has_after and flood.distance(error + 1, end) < flood.distance(start, error)) {
      start -= 1
      is_cut_before = not @take_piece(flood, start, error)
    } else if has_after {
      is_cut_after = not @take_piece(flood, end, error)
      end += 1
    } else {
      break
    }
  }

  @take_rounds(flood, order_start, error) and not is_cut_before and not is_cut_after
}

// Takes a whole round for each fold from `start` in the order. Returns whether they all fit.
fn Share.take_rounds(edit self, flood: Flood, start: Size, error: Size) -> Bool {
  for position in start..@order.size {
    fold_at = @order[position]
    :folded(fold) = flood.pieces[fold_at] else continue
    if has_round(flood.pieces, @is_taken, fold_at, fold.period) { continue }
    side = flood.side_of_round(fold_at) else continue
    for step in 1..=fold.period {
      if not @take_piece(flood, fold_at + side * step, error) { return false }
    }
  }

  true
}

// Takes a piece of the context of `error`, or passes over it if it can't be shown. Returns false if
// there's no room for it.
fn Share.take_piece(edit self, flood: Flood, at: Size, error: Size) -> Bool {
  if at == error or @is_taken[at] { return true }
  if not flood.is_allowed[at] and flood.side_of_round(at) is none { return true }

  cost = row_size(flood.pieces[at], flood.totals[at + 1].lines) + @new_gap_size(flood, at, error)
  if cost > @room { return false }
  @room -= cost
  @add(at)
  true
}

// Returns the size of the marker for what was passed over on the way from `error` to `at`. That's
// only a new marker if there's also a gap beyond `at`.
fn Share.new_gap_size(self, flood: Flood, at: Size, error: Size) -> Size {
  (start, end, beyond) = if at < error {
    passed = @is_taken[at + 1..error]
    (at + 1, at + 1 + (passed.find(true) else passed.size), at - 1)
  } else {
    (error + 2 + (@is_taken[error + 1..at].find_last(true) else -1), at, at + 1)
  }

  if start == end or @is_taken.get(beyond) != false { return 0 }
  (before, after) = (flood.totals[start], flood.totals[end])
  gap_size(after.lines - before.lines, after.errors - before.errors)
}
