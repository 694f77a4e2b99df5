// Measures context as it's counted with the warning, when a hidden error is no line of it.

import ./pieces {
  Piece, Tally, chooses_no_earlier_example, has_no_earlier_example, line_count, max_lines,
}
import ./trails { Trails }
import ./visibility { visible_pieces }
import ./windows { Window }

pub type Ruler {
  pub readonly pieces: [Piece],
  pub readonly trails: read Trails,
  pub readonly is_visible: List<Bool>,
  // What comes before each piece, and before the end.
  pub readonly totals: List<Tally>,
  // How many errors are visible before each piece and the end, and as far as each of the sources'
  // steps. A fold of them counts as one.
  errors_in_log: List<Size>,
  errors_in_sources: List<Size>,
}
  claim line_count(@pieces) <= max_lines and @trails.are_among(@pieces)
  claim chooses_no_earlier_example(@pieces, @is_visible)
  claim @totals.size == @pieces.size + 1 and @errors_in_log.size == @pieces.size + 1
  claim @errors_in_sources.size == @trails.steps.size

pub fn Ruler.new(pieces: [Piece], trails: Trails, latest: [Size]) -> Ruler {
  proved require line_count(pieces) <= max_lines and trails.are_among(pieces)
  proved require has_no_earlier_example(latest, pieces)
  claim result.pieces == pieces and result.trails.open == trails.open

  is_visible = visible_pieces(pieces, latest)
  errors_in_log = count_errors_in_log(pieces, is_visible)
  errors_in_sources = count_errors_in_sources(trails, is_visible)
  Ruler { pieces, trails, is_visible, totals: totals_of(pieces), errors_in_log, errors_in_sources }
}

fn totals_of(pieces: [Piece]) -> List<Tally> {
  proved require line_count(pieces) <= max_lines
  claim result.size == pieces.size + 1

  var totals = List.filled(pieces.size + 1, Tally {}), total = Tally {}
  for at, piece in pieces {
    invariant total.lines == line_count(pieces[..at])

    total = total.plus(piece.tally())
    totals[at + 1] = total
  }

  totals
}

fn count_errors_in_log(pieces: [Piece], is_visible: [Bool]) -> List<Size> {
  proved require is_visible.size == pieces.size
  claim result.size == pieces.size + 1

  var counts = List.filled(pieces.size + 1, Size(0)), count: Size = 0
  for at, piece in pieces {
    if is_visible[at] and piece.tally().ordinary == 0 { count += 1 }
    counts[at + 1] = count
  }

  counts
}

fn count_errors_in_sources(trails: Trails, is_visible: [Bool]) -> List<Size> {
  proved require is_visible.size == trails.piece_count
  claim result.size == trails.steps.size

  var counts = List<Size>(), count: Size = 0
  for step in trails.steps {
    if is_visible[step.at] and not step.is_ordinary { count += 1 }
    counts.push(count)
  }

  counts
}

// Returns the context of the visible error at `at`. The end of the log has one too, as if an error
// came next.
pub fn Ruler.window(self, at: Size) -> Window {
  proved require at <= @pieces.size
  claim @trails.has(result)

  whole = @trails.around(at)
  whole.within(@trails.context, step => @distance(whole, step))
}

// Returns how many lines of context it is from a window's error to a visible step. A hidden step
// comes out somewhere between its neighbors.
pub fn Ruler.distance(self, window: Window, step: Size) -> Int {
  proved require @trails.has(window) and step < window.end

  (@number(window, step) - @number(window, window.error)).abs()
}

// Returns a number that goes up by one for each ordinary step, and each visible error.
fn Ruler.number(self, window: Window, step: Size) -> Int {
  proved require if window.trail is none { step <= @pieces.size } else { step < @trails.steps.size }

  if window.trail is none {
    @totals[step].ordinary + @errors_in_log[step]
  } else {
    @trails.steps[step].ordinary_number + @errors_in_sources[step]
  }
}

// Returns as much of a `whole` trail as would be context if every other error were hidden.
pub fn Ruler.widest(self, whole: Window) -> Window {
  proved require @trails.has_steps_of(whole)
  claim result.is_part_of(whole)

  whole.within(@trails.context, step => @ordinary_distance(whole, step))
}

// Returns how many lines of context it is from a window's error to a step, if no error counts. An
// error just before the window's first ordinary step comes out inside it in the log, but not in a
// source's trail.
fn Ruler.ordinary_distance(self, window: Window, step: Size) -> Int {
  proved require @trails.has_steps_of(window) and step < window.end

  (error, next) = (window.error, window.after_error())
  if window.trail is none {
    (start, end) = if step < error { (step, error) } else { (next, step + 1) }
    return @totals[end].ordinary - @totals[start].ordinary
  }

  ahead = @trails.steps[step].ordinary_number - @trails.steps[next - 1].ordinary_number
  if step < error { 1 - ahead } else { ahead }
}
