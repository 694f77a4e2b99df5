// Puts a log's pieces in the order that they deserve room. Whatever is kept is a prefix of that
// order.

import ./examples { Examples }
import ./pieces {
  Piece, Tally, are_lines, line_count, lists_latest_examples, max_lines, starts_with_newest_error,
}
import ./rounds { missing_round }
import ./sizes { row_size }
import ./trails { Trails }
import ./windows { Covered, Window }

// Each list holds positions of pieces, best first.
pub data Ranking {
  // The latest example of each error code, and nothing else.
  essential: List<Size>,
  // The other pieces that may be kept.
  extra: List<Size>,
  // Where each tier ends in `extra`, as far as the first examples and the start-up rows. The first
  // tier is the short runs among the latest examples.
  tier_ends: List<Size> = [],
  // How many errors are shown once every first example is.
  favored_examples: Int = 0,
}

// Says that a ranking can't put a second example of one code ahead of the last one of another.
pub spec fn Ranking.is_fair(self, pieces: [Piece], has_lost_code: Bool) -> Bool {
  lists_latest_examples(@essential, pieces)
    and (every at: Size { @essential.count_of(at) <= 1 })
    and starts_with_newest_error(@essential, pieces)
    and (every end in @tier_ends { end <= @extra.size })
    and every at in @extra {
      at < pieces.size and if has_lost_code { pieces[at].error_code() is none }
    }
}

pub fn Ranking.size(self) -> Int { @essential.size + @extra.size }

pub spec fn Ranking.first(self, count: Size) -> List<Size> {
  (@essential + @extra)[..min(count, @essential.size + @extra.size)]
}

// Returns the positions of the `count` best pieces.
pub fn Ranking.best(self, count: Size) -> List<Size> {
  claim result == @first(count)

  @essential.first_items(count) + @extra.first_items(max(count - @essential.size, 0))
}

// If a code has already lost its last example, no other code's second one is ranked.
// The `start_up` rows come between
// the first examples and the context, unless a code is lost, when it's a Flood that favors them.
// A `recent_context` is the most recent error and its context. If one is given, the start-up rows
// and then that context go ahead of the first examples.
pub fn rank(
  examples: Examples,
  trails: Trails,
  has_lost_code: Bool,
  start_up: [Size] = [],
  recent_context: [Size] = [],
) -> Ranking {
  proved require trails.are_among(examples.pieces)
  proved require every at in start_up { at < examples.pieces.size }
  proved require every at in recent_context { at < examples.pieces.size }
  claim result.is_fair(examples.pieces, has_lost_code)

  pieces = examples.pieces
  essential = examples.latest
  var queue = Queue.new(pieces)
  for at in essential { queue.is_placed[at] = true }

  if has_lost_code {
    queue.place_the_rest(pieces, trails, essential)
    extra = queue.order.filter(at => pieces[at].error_code() is none)
    return Ranking { essential, extra }
  }

  queue.place_short_runs(pieces)
  var tier_ends: List<Size> = [queue.order.size]
  if not recent_context.is_empty() {
    tier_ends.push(queue.place_all(start_up))
    tier_ends.push(queue.place_all(recent_context))
  }

  first = examples.find_first()
  _ = queue.place_all(first)
  favored_examples = essential.size + queue.order.count(at => pieces[at].error_code() is not none)
  queue.place_short_runs(pieces)
  tier_ends.push(queue.order.size)
  tier_ends.push(queue.place_all(start_up))

  queue.place_the_rest(pieces, trails, essential + first)
  Ranking { essential, extra: queue.order, tier_ends, favored_examples }
}

// Gives each piece the first place that it's offered.
type Queue { order: List<Size> = [], is_placed: List<Bool> }
  claim every at in @order { at < @is_placed.size }
  claim every method {
    @is_placed.size == old @is_placed.size and @order.size >= old @order.size
  }

fn Queue.new(pieces: [Piece]) -> Queue {
  Queue { is_placed: pieces.map(piece => piece is :gap(_)) }
}

fn Queue.place(edit self, at: Size) {
  require at < @is_placed.size

  if @is_placed[at] { return }
  @is_placed[at] = true
  @order.push(at)
}

// Returns how many pieces are then in the order.
fn Queue.place_all(edit self, positions: [Size]) -> Size {
  proved require every at in positions { at < @is_placed.size }
  claim result == @order.size

  for at in positions { @place(at) }
  @order.size
}

// Places each run of lines, between those that have been placed, that takes less room than the gap
// that would replace it.
fn Queue.place_short_runs(edit self, pieces: [Piece]) {
  require @is_placed.size == pieces.size
  proved require line_count(pieces) <= max_lines

  var start: Size = 0, lines_before: Size = 0, run = Tally {}
  for end in 0..=pieces.size {
    invariant if end <= pieces.size { lines_before + run.lines == line_count(pieces[..end]) }

    if end < pieces.size and not (@is_placed[end] and pieces[end] is :shown(_)) {
      run = run.plus(pieces[end].tally())
      continue
    }

    if is_shorter_than_gap(pieces[start..end], run, lines_before) {
      for at in start..end { @place(at) }
    }

    if end < pieces.size {
      (start, lines_before, run) = (end + 1, lines_before + run.lines + 1, Tally {})
    }
  }
}

fn is_shorter_than_gap(run: [Piece], tally: Tally, lines_before: Size) -> Bool {
  proved require lines_before + tally.lines <= max_lines

  if run.is_empty() or not are_lines(run, 0, tally.lines) { return false }
  var room: Int = row_size(:gap(tally), lines_before + tally.lines)
  for at in 0..tally.lines {
    room -= row_size(run[at], lines_before + at + 1)
    if room <= 0 { return false }
  }

  true
}

// Places everything that comes after the favored `examples`.
fn Queue.place_the_rest(edit self, pieces: [Piece], trails: Trails, examples: [Size]) {
  require @is_placed.size == pieces.size
  proved require trails.are_among(pieces) and every at in examples { at < pieces.size }

  @place_favored_context(pieces, trails, examples)
  @place_other_examples(pieces, trails)
  for at in reverse 0..pieces.size { @place(at) }
}

// Places the context of `examples`, and then the neighbors of those that have a source.
fn Queue.place_favored_context(edit self, pieces: [Piece], trails: Trails, examples: [Size]) {
  require @is_placed.size == pieces.size
  proved require trails.are_among(pieces) and every at in examples { at < pieces.size }

  // What's beyond a gap isn't context. A window also stops at an example that has one of its own,
  // so that no piece is visited many times.
  var stops = pieces.map(piece => piece is :gap(_)), context_stops = copy stops
  for at in examples {
    stops[at] = true

    // If it has a source, its neighbors have to wait, so another's context has to go on past it.
    context_stops[at] = not pieces[at].has_source()
  }

  // The end of the log gets a lead-up too. It shows what the server is doing now, and the next line
  // may be an error.
  var contexts: List<Window> = [trails.log_window(pieces.size, context_stops)]
  var neighbors = List<Window>()
  for at, piece in reverse pieces {
    if not (stops[at] and piece is :shown(_)) { continue }
    if trails.source_window(at) is some(window) {
      contexts.push(trails.up_to(window, stops))
      neighbors.push(trails.log_window(at, stops))
    } else {
      contexts.push(trails.log_window(at, context_stops))
    }
  }

  @place_evenly(pieces, trails, contexts)
  @place_evenly(pieces, trails, neighbors)
}

// Takes a step on each side of each window in turn, so that they all lose their outermost line
// before any loses a second, and the last windows lose it first.
fn Queue.place_evenly(edit self, pieces: [Piece], trails: Trails, take windows: List<Window>) {
  require @is_placed.size == pieces.size
  proved require trails.are_among(pieces) and every window in windows { trails.has(window) }

  context_start = @order.size
  for distance in 1..=max(trails.context.before, trails.context.after) {
    if windows.is_empty() { break }
    for window in windows {
      (before, after) = (window.error - distance, window.error + distance)
      if before >= window.start { @place(trails.position(window, before)) }
      if after < window.end { @place(trails.position(window, after)) }
    }

    windows.retain(window => window.reach() > distance)
  }

  @place_rounds(pieces, context_start)
}

// Places each remaining error together with its context, newest first.
fn Queue.place_other_examples(edit self, pieces: [Piece], trails: Trails) {
  require @is_placed.size == pieces.size
  proved require trails.are_among(pieces)

  // In the log, a lead-up stops at the error before it, which carries it on. A source's doesn't.
  stops = pieces.map(piece => match piece {
    :shown(line) => line.error_code is not none and line.source is none
    :folded(_) => false
    :gap(_) => true
  })

  var covered = Covered {}
  for at, piece in reverse pieces {
    if piece.error_code() is none { continue }
    @place(at)
    context_start = @order.size
    window = if trails.source_window(at) is some(whole) {
      covered.rest_of(whole)
    } else {
      trails.log_window(at, stops)
    }

    for step in reverse window.start..window.resume { @place(trails.position(window, step)) }
    for step in window.after_error()..window.end { @place(trails.position(window, step)) }
    @place_rounds(pieces, context_start)
  }
}

// Gives a whole round to each fold from `start` in the order.
fn Queue.place_rounds(edit self, pieces: [Piece], start: Size) {
  require @is_placed.size == pieces.size, start <= @order.size

  for position in start..@order.size {
    round = missing_round(pieces, @is_placed, @order[position]) else continue
    for at in round.start..round.end { @place(at) }
  }
}
