// Builds an order, by giving each piece the first place that it's offered.

import ./examples { Examples }
import ./fitting { Order }
import ./pieces {
  Piece, Tally, are_lines, line_count, lists_latest_examples, marked, max_lines,
  starts_with_newest_error,
}
import ./rounds { missing_round }
import ./sizes { row_size }
import ./trails { Trails }
import ./windows { Covered, Window }

pub type Queue {
  pub readonly pieces: [Piece],
  pub readonly trails: read Trails,
  pub readonly latest: [Size],
  // The positions of the pieces that have been placed, best first.
  pub readonly order: List<Size>,
  tier_ends: List<Size>,
  is_placed: List<Bool>,
}
  claim line_count(@pieces) <= max_lines and @trails.are_among(@pieces)
  claim @is_placed.size == @pieces.size and every at in @order { at < @pieces.size }
  claim lists_latest_examples(@latest, @pieces) and starts_with_newest_error(@latest, @pieces)
  claim @latest.is_prefix_of(@order) and @tier_ends.has(@latest.size)
  claim every end in @tier_ends { @latest.size <= end <= @order.size }
  claim every method {
    @pieces == old @pieces
      and @trails.steps == old @trails.steps
      and @latest == old @latest
      and @order.size >= old @order.size
  }

pub fn Queue.of_latest(examples: Examples, trails: Trails) -> Queue {
  proved require trails.are_among(examples.pieces)
  claim result.pieces == examples.pieces and result.latest == examples.latest

  (pieces, latest) = (examples.pieces, examples.latest[..])
  var is_placed = pieces.map(piece => piece is :gap(_))
  for at in latest { is_placed[at] = true }
  Queue { pieces, trails, latest, order: latest, tier_ends: [latest.size], is_placed }
}

pub fn Queue.into_order(take self) -> Order {
  claim result.is_fair(old @pieces) and (old @latest).is_prefix_of(result.positions)
  claim result.codes_end == old @latest.size

  Order { positions: take @order, codes_end: @latest.size, tier_ends: take @tier_ends }
}

fn Queue.end_tier(edit self) { @tier_ends.push(@order.size) }

fn Queue.place(edit self, at: Size) {
  require at < @is_placed.size

  if @is_placed[at] { return }
  @is_placed[at] = true
  @order.push(at)
}

pub fn Queue.place_all(edit self, positions: [Size]) {
  proved require every at in positions { at < @pieces.size }

  for at in positions { @place(at) }
}

pub fn Queue.place_tier(edit self, positions: [Size]) {
  proved require every at in positions { at < @pieces.size }

  @place_all(positions)
  @end_tier()
}

// Ends a tier with each run of lines, between those that have been placed, that takes less room
// than the gap that would replace it.
pub fn Queue.place_short_runs(edit self) {
  pieces = @pieces
  var start: Size = 0, lines_before: Size = 0, run = Tally {}
  for end in 0..=pieces.size {
    invariant if end <= pieces.size { lines_before + run.lines == line_count(pieces[..end]) }

    if end < pieces.size and not (@is_placed[end] and pieces[end] is :shown(_)) {
      run = run.plus(pieces[end].tally())
      continue
    }

    if is_shorter_than_gap(pieces[start..end], run, lines_before) {
      for at in start..end { @place(at) }
    }

    if end < pieces.size {
      (start, lines_before, run) = (end + 1, lines_before + run.lines + 1, Tally {})
    }
  }

  @end_tier()
}

fn is_shorter_than_gap(run: [Piece], tally: Tally, lines_before: Size) -> Bool {
  proved require lines_before + tally.lines <= max_lines

  if run.is_empty() or not are_lines(run, 0, tally.lines) { return false }
  var room: Int = row_size(:gap(tally), lines_before + tally.lines)
  for at in 0..tally.lines {
    room -= row_size(run[at], lines_before + at + 1)
    if room <= 0 { return false }
  }

  true
}

// Returns the contexts of the log's end and of `examples`, newest first. Also returns the neighbors
// of those examples that have a source.
pub fn Queue.windows_around(self, examples: [Size]) -> (List<Window>, List<Window>) {
  proved require every at in examples { at < @pieces.size }
  claim every window in result.0 { @trails.has(window) }
  claim every window in result.1 { @trails.has(window) }

  pieces = @pieces
  trails = @trails

  // What's beyond a gap isn't context. A window also stops at an example that has one of its own,
  // so that no piece is visited many times.
  var stops = pieces.map(piece => piece is :gap(_)), context_stops = copy stops
  for at in examples {
    stops[at] = true

    // If it has a source, its neighbors have to wait, so another's context has to go on past it.
    context_stops[at] = not pieces[at].has_source()
  }

  // The end of the log gets a lead-up too. It shows what the server is doing now, and the next line
  // may be an error.
  var contexts: List<Window> = [trails.log_window(pieces.size, context_stops)]
  var neighbors = List<Window>()
  for at, piece in reverse pieces {
    if not (stops[at] and piece is :shown(_)) { continue }
    if trails.source_window(at) is some(window) {
      contexts.push(trails.up_to(window, stops))
      neighbors.push(trails.log_window(at, stops))
    } else {
      contexts.push(trails.log_window(at, context_stops))
    }
  }

  (contexts, neighbors)
}

// Takes a step on each side of each window in turn, so that they all lose their outermost line
// before any loses a second, and the last windows lose it first.
pub fn Queue.place_evenly(edit self, take windows: List<Window>) {
  proved require every window in windows { @trails.has(window) }

  context_start = @order.size
  for distance in 1..=max(@trails.context.before, @trails.context.after) {
    if windows.is_empty() { break }
    for window in windows {
      (before, after) = (window.error - distance, window.error + distance)
      if before >= window.start { @place(@trails.position(window, before)) }
      if after < window.end { @place(@trails.position(window, after)) }
    }

    windows.retain(window => window.reach() > distance)
  }

  @place_rounds(context_start)
}

// Places each error together with its context, newest first. The `favored` ones already have
// theirs.
pub fn Queue.place_other_examples(edit self, favored: [Size]) {
  proved require every at in favored { at < @pieces.size }

  // In the log, a lead-up stops at the error before it, which carries it on. A source's doesn't.
  stops = @pieces.map(piece => match piece {
    :shown(line) => line.error_code is not none and line.source is none
    :folded(_) => false
    :gap(_) => true
  })

  is_favored = marked(favored, @pieces.size)
  var covered = Covered {}
  for at, piece in reverse @pieces {
    if piece.error_code() is none or is_favored[at] { continue }
    @place(at)
    context_start = @order.size
    window = if @trails.source_window(at) is some(whole) {
      covered.rest_of(whole)
    } else {
      @trails.log_window(at, stops)
    }

    for step in reverse window.start..window.resume { @place(@trails.position(window, step)) }
    for step in window.after_error()..window.end { @place(@trails.position(window, step)) }
    @place_rounds(context_start)
  }
}

// Places all that's left, newest first.
pub fn Queue.place_other_lines(edit self) {
  for at in reverse 0..@pieces.size { @place(at) }
}

// Gives a whole round to each fold from `start` in the order.
fn Queue.place_rounds(edit self, start: Size) {
  require start <= @order.size

  for position in start..@order.size {
    round = missing_round(@pieces, @is_placed, @order[position]) else continue
    for at in round.start..round.end { @place(at) }
  }
}
