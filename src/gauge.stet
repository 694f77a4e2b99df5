// Works out whether a log's codes fit, without making an excerpt of it.

import ./lines { Line }
import ./pieces { Piece, Tally, line_count }
import ./sizes { gap_size, header_size, line_size }

// No gap marker is longer than this, however large its counts are.
const longest_marker = 80

// Measures each code's latest example, and each run of other lines either shown or replaced by a
// gap marker, whichever is shorter. It's given the log from the last line back to the first.
pub type Gauge {
  lines: Size,
  // How many lines it hasn't been given yet.
  pub readonly lines_left: Size,
  // What's left of the budget, until that's overdrawn.
  room: Int,
  omitted: Size = 0,
  codes: Set<Int> = Set(),
  // The lines since the last example. Their rows are only added up while they could beat a marker.
  run: Tally = Tally {},
  run_size: Size = 0,
}
  claim @lines_left + @run.lines + @omitted <= @lines

pub fn Gauge.new(lines: Size, budget: Size) -> Gauge {
  Gauge { lines, lines_left: lines, room: budget }
}

pub fn Gauge.add_line(edit self, line: Line) {
  proved require @lines_left > 0
  claim @lines_left == old @lines_left - 1

  if line.error_code is some(code) and @codes.add(code) {
    @end_run()
    @charge(line_size(line, @lines_left))
  } else {
    if @run_size < longest_marker { @run_size += line_size(line, @lines_left) }
    @run = @run.plus(Tally.of_line(line))
  }

  @lines_left -= 1
}

// Adds lines that can't be shown one by one.
pub fn Gauge.add_tally(edit self, tally: Tally) {
  proved require tally.lines <= @lines_left
  claim @lines_left == old @lines_left - tally.lines

  @run = @run.plus(tally)
  @run_size = longest_marker
  @lines_left -= tally.lines
}

// Adds the rest of the log, and returns whether its codes fit.
pub fn Gauge.fits_with(take self, pieces: [Piece]) -> Bool {
  proved require line_count(pieces) == @lines_left

  for at, piece in reverse pieces {
    invariant @lines_left == line_count(pieces[..at])

    if piece is :shown(line) { @add_line(line) } else { @add_tally(piece.tally()) }
  }

  @end_run()
  header_size(@lines - @omitted, @omitted) <= @room
}

fn Gauge.end_run(edit self) {
  marker_size = gap_size(@run.lines, @run.errors)
  @charge(min(@run_size, marker_size))
  if marker_size <= @run_size { @omitted += @run.lines }
  (@run, @run_size) = (Tally {}, 0)
}

fn Gauge.charge(edit self, size: Size) {
  if @room >= 0 { @room -= size }
}
