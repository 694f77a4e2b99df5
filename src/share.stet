// Takes the pieces of one context after another, and charges them to a share of the budget.

import ./pieces { has_no_earlier_example, is_no_earlier_example }
import ./rounds { missing_round }
import ./ruler { Ruler }
import ./sizes { gap_size, row_size }
import ./windows { Window }

pub type Share {
  pub readonly ruler: read Ruler,
  // The bytes that are left, if they're limited.
  room: Size?,
  // The start-up rows, earliest first. They cost nothing, since they have room of their own.
  start_up: [Size],
  // The pieces that have been given room, best first.
  pub readonly order: List<Size> = [],
  pub readonly is_taken: List<Bool>,
}
  claim @is_taken.size == @ruler.pieces.size and has_no_earlier_example(@order, @ruler.pieces)
  claim every at in 0..@is_taken.size {
    if @is_taken[at] { is_no_earlier_example(@ruler.pieces, at) }
  }
  claim every method {
    @ruler.pieces == old @ruler.pieces
      and @ruler.trails.steps == old @ruler.trails.steps
      and @order.size >= old @order.size
  }

pub fn Share.new(ruler: Ruler, room: Size?, start_up: [Size] = []) -> Share {
  Share { ruler, room, start_up, is_taken: List.filled(ruler.pieces.size, false) }
}

// Takes a piece without charging for it.
pub fn Share.add(edit self, at: Size) {
  proved require is_no_earlier_example(@ruler.pieces, at)

  @is_taken[at] = true
  @order.push(at)
}

// Takes the context of an error, or of the log's end, nearest first. A row that doesn't fit only
// ends its own side, so that a long line after an error can't cost it its lead-up. Returns whether
// they all fit.
pub fn Share.take_context(edit self, window: Window) -> Bool {
  proved require @ruler.trails.has(window)

  order_start = @order.size
  trails = @ruler.trails
  error = trails.position(window, window.error)
  var start = window.resume, end = window.after_error(), is_cut_before = false, is_cut_after = false
  loop {
    decreases start + window.end - end

    has_before = start > window.start and not is_cut_before
    has_after = end < window.end and not is_cut_after
    if has_before
        and not (has_after and @ruler.distance(window, end) < @ruler.distance(window, start - 1)) {
      start -= 1
      is_cut_before = not @take_piece(trails.position(window, start), error)
    } else if has_after {
      is_cut_after = not @take_piece(trails.position(window, end), error)
      end += 1
    } else {
      break
    }
  }

  @take_rounds(order_start, error) and not is_cut_before and not is_cut_after
}

// Does the same for the error at `at`, and lists that first, so that its context is never shown
// without it. Its row is only charged if it's in another error's context.
pub fn Share.take_error_and_context(edit self, at: Size, window: Window) -> Bool {
  proved require is_no_earlier_example(@ruler.pieces, at) and @ruler.trails.has(window)

  @order.push(at)
  size_before = @order.size
  if not @take_context(window) { return false }

  // With no context, it waits its turn among the other codes.
  if @order.size == size_before { _ = @order.pop() }
  true
}

// Takes a whole round for each fold from `start` in the order. Returns whether they all fit.
fn Share.take_rounds(edit self, start: Size, error: Size) -> Bool {
  proved require start <= @order.size and error <= @is_taken.size

  for position in start..@order.size {
    fold_at = @order[position]
    round = missing_round(@ruler.pieces, @is_taken, fold_at) else continue

    // Going outward from the fold makes no new gap to pay for.
    for passed in 0..round.end - round.start {
      at = if fold_at < round.start { round.start + passed } else { round.end - 1 - passed }
      if not @take_piece(at, error) { return false }
    }
  }

  true
}

// Takes a piece of the context of `error`, or passes over it if it can't be shown. Returns false if
// there's no room for it.
fn Share.take_piece(edit self, at: Size, error: Size) -> Bool {
  proved require at < @is_taken.size and error <= @is_taken.size

  if at == error or @is_taken[at] or not @ruler.is_visible[at] { return true }

  if @room is some(room) and not @is_start_up(at) {
    cost = row_size(@ruler.pieces[at], @ruler.totals[at + 1].lines) + @new_gap_size(at, error)
    if cost > room { return false }
    @room = room - cost
  }

  @add(at)
  true
}

// Returns the size of the marker for what was passed over on the way from `error` to `at`. That's
// only a new marker if there's also a gap beyond `at`.
fn Share.new_gap_size(self, at: Size, error: Size) -> Size {
  proved require at < @is_taken.size and error <= @is_taken.size and at != error

  (start, end, beyond) = if at < error {
    passed = @is_taken[at + 1..error]
    (at + 1, at + 1 + (passed.find(true) else passed.size), at - 1)
  } else {
    (error + 2 + (@is_taken[error + 1..at].find_last(true) else -1), at, at + 1)
  }

  if start == end or @is_taken.get(beyond) != false or @is_start_up(beyond) { return 0 }
  (before, after) = (@ruler.totals[start], @ruler.totals[end])
  gap_size(after.lines - before.lines, after.errors - before.errors)
}

fn Share.is_start_up(self, at: Int) -> Bool {
  @start_up.get(@start_up.partition_point(row => row < at)) is some(row) and row == at
}
