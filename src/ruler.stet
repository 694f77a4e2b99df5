// Measures context as it's counted with the warning, when a hidden error is no line of it.

import ./pieces {
  Piece, Tally, chooses_no_earlier_example, has_no_earlier_example, line_count, max_lines,
}
import ./trails { Trails }
import ./visibility { visible_pieces }
import ./windows { Window }

// A count of ordinary steps plus a count of errors.
type Number = Int where 0 <= it <= 2 * max_lines

pub type Ruler {
  pub readonly pieces: [Piece],
  pub readonly trails: read Trails,
  pub readonly is_visible: List<Bool>,
  // What comes before each piece, and before the end.
  pub readonly totals: List<Tally>,
  // These go up by one for each line of a context, which is an ordinary step or a visible error.
  // There's one for each piece and the log's end, and one for each of the sources' steps.
  numbers_in_log: List<Number>,
  numbers_in_sources: List<Number>,
}
  claim line_count(@pieces) <= max_lines and @trails.are_among(@pieces)
  claim chooses_no_earlier_example(@pieces, @is_visible)
  claim @totals.size == @pieces.size + 1 and @numbers_in_log.size == @pieces.size + 1
  claim @numbers_in_sources.size == @trails.steps.size

pub fn Ruler.new(pieces: [Piece], trails: Trails, latest: [Size]) -> Ruler {
  proved require line_count(pieces) <= max_lines and trails.are_among(pieces)
  proved require has_no_earlier_example(latest, pieces)
  claim result.pieces == pieces and result.trails.open == trails.open

  is_visible = visible_pieces(pieces, latest)
  totals = totals_of(pieces)
  numbers_in_log = number_log(pieces, totals, is_visible)
  numbers_in_sources = number_sources(trails, is_visible)
  Ruler { pieces, trails, is_visible, totals, numbers_in_log, numbers_in_sources }
}

fn totals_of(pieces: [Piece]) -> List<Tally> {
  proved require line_count(pieces) <= max_lines
  claim result.size == pieces.size + 1

  var totals = List.filled(pieces.size + 1, Tally {}), total = Tally {}
  for at, piece in pieces {
    invariant total.lines == line_count(pieces[..at])

    total = total.plus(piece.tally())
    totals[at + 1] = total
  }

  totals
}

fn number_log(pieces: [Piece], totals: [Tally], is_visible: [Bool]) -> List<Number> {
  proved require is_visible.size == pieces.size and totals.size == pieces.size + 1
  claim result.size == pieces.size + 1

  var numbers: List<Number> = [0], errors: Size = 0
  numbers.reserve(pieces.size + 1)
  for at, piece in pieces {
    if is_visible[at] and piece.tally().ordinary == 0 { errors += 1 }
    numbers.push(totals[at + 1].ordinary + errors)
  }

  numbers
}

fn number_sources(trails: Trails, is_visible: [Bool]) -> List<Number> {
  proved require is_visible.size == trails.piece_count
  claim result.size == trails.steps.size

  var numbers = List<Number>(), errors: Size = 0
  for step in trails.steps {
    if is_visible[step.at] and not step.is_ordinary { errors += 1 }
    numbers.push(step.ordinary_number + errors)
  }

  numbers
}

// Returns the context of the visible error at `at`. The end of the log has one too, as if an error
// came next.
pub fn Ruler.window(self, at: Size) -> Window {
  proved require at <= @pieces.size
  claim @trails.has(result)

  whole = @trails.around(at)
  whole.within(@trails.context, step => @distance(whole, step))
}

// Returns how many lines of context it is from a window's error to a visible step. A hidden step
// comes out somewhere between its neighbors.
pub fn Ruler.distance(self, window: Window, step: Size) -> Int {
  proved require @trails.has(window) and step < window.end

  numbers = if window.trail is none { @numbers_in_log[..] } else { @numbers_in_sources[..] }
  (numbers[step] - numbers[window.error]).abs()
}

// Returns as much of a `whole` trail as would be context if every other error were hidden.
pub fn Ruler.widest(self, whole: Window) -> Window {
  proved require @trails.has_steps_of(whole)
  claim result.is_part_of(whole)

  whole.within(@trails.context, step => @ordinary_distance(whole, step))
}

// Returns how many lines of context it is from a window's error to a step, if no error counts. An
// error just before the window's first ordinary step comes out inside it in the log, but not in a
// source's trail.
fn Ruler.ordinary_distance(self, window: Window, step: Size) -> Int {
  proved require @trails.has_steps_of(window) and step < window.end

  (error, next) = (window.error, window.after_error())
  if window.trail is none {
    (start, end) = if step < error { (step, error) } else { (next, step + 1) }
    return @totals[end].ordinary - @totals[start].ordinary
  }

  ahead = @trails.steps[step].ordinary_number - @trails.steps[next - 1].ordinary_number
  if step < error { 1 - ahead } else { ahead }
}
