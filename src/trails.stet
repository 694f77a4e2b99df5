// Says where each source's lines are among the pieces, so that context can follow a source.

import ./pieces { Piece }
import ./windows { Context, Window }

// One of a source's lines, or a fold that has some. `at` is its position among the pieces. `number`
// counts the source's steps, including those that are no longer stored. A step is ordinary if the
// source has a line in it that isn't an error, and `ordinary_number` only counts those.
pub data Step { at: Size, number: Size, ordinary_number: Size, is_ordinary: Bool }

pub type Trails {
  pub readonly piece_count: Size,
  pub readonly context: Context,
  // All the steps of one source, and then those of the next.
  pub readonly steps: List<Step> = [],
  // The whole trail around each error that has a source, by the error's position among the pieces.
  errors: Map<Size, Window> = Map(),
  // The whole trail of each source whose next step may be an error.
  pub readonly open: List<Window> = [],
}
  claim every step in @steps { step.at < @piece_count }
  claim every _, whole in @errors { whole.trail is not none and @has(whole) }
  claim every whole in @open { whole.trail is not none and @has_steps_of(whole) }
  claim every method { @piece_count == old @piece_count }

pub spec fn Trails.are_among(self, pieces: [Piece]) -> Bool { @piece_count == pieces.size }

pub spec fn Trails.has_steps_of(self, window: Window) -> Bool {
  window.end <= if window.trail is none { @piece_count } else { @steps.size }
}

// Says that `window` is for an error that has been logged, or for the end of the log.
pub spec fn Trails.has(self, window: Window) -> Bool {
  @has_steps_of(window) and (window.trail is none or window.error < @steps.size)
}

pub fn Trails.new(pieces: [Piece], context: Context) -> Trails {
  Trails { piece_count: pieces.size, context }
}

// Adds the steps of a source that can't fail again, if it has an error among them. Returns whether
// it has.
pub fn Trails.add_ended(edit self, steps: [Step], pieces: [Piece]) -> Bool {
  proved require @are_among(pieces) and every step in steps { step.at < pieces.size }
  claim @open == old @open

  has_failed = steps.any(step => pieces[step.at].error_code() is not none)
  if has_failed { @add(steps, pieces) }
  has_failed
}

// Adds the steps of a source that may yet fail.
pub fn Trails.add_open(edit self, steps: [Step], pieces: [Piece]) {
  proved require @are_among(pieces) and every step in steps { step.at < pieces.size }
  claim @open.size == old @open.size + 1

  start = @steps.size
  @add(steps, pieces)
  end = @steps.size
  @open.push(Window { trail: start, start, resume: end, error: end, end })
}

fn Trails.add(edit self, steps: [Step], pieces: [Piece]) {
  proved require @are_among(pieces) and every step in steps { step.at < pieces.size }
  claim @open == old @open and @steps.size >= old @steps.size

  start = @steps.size
  @steps.extend(steps)
  for index, step in steps {
    if pieces[step.at].error_code() is none { continue }
    error = start + index
    @errors[step.at] = Window { trail: start, start, resume: error, error, end: @steps.size }
  }
}

// Returns the position among the pieces of a step of `window`.
pub fn Trails.position(self, window: Window, step: Size) -> Size {
  proved require window.trail is none or step < @steps.size
  claim if window.trail is none { result == step } else { result < @piece_count }

  if window.trail is none { step } else { @steps[step].at }
}

// Returns the whole trail that has the context of the error at `at`, or of the log's end.
pub fn Trails.around(self, at: Size) -> Window {
  proved require at <= @piece_count
  claim @has(result)

  @errors.get(at) else Window { trail: none, start: 0, resume: at, error: at, end: @piece_count }
}

// Returns the context of the piece at `at`, if that's an error with a source.
pub fn Trails.source_window(self, at: Size) -> Window? {
  claim if result is some(window) { @has(window) }

  whole = try @errors.get(at)
  whole.within(@context, step => @distance(whole.error, step))
}

// Returns how far apart two of a source's steps are, counting any that are no longer stored.
fn Trails.distance(self, one: Size, other: Size) -> Int {
  proved require one < @steps.size and other < @steps.size

  (@steps[one].number - @steps[other].number).abs()
}

// Returns the neighbors of the piece at `at`, or of the log's end, as far as any of the `stops`.
pub fn Trails.log_window(self, at: Size, stops: [Bool]) -> Window {
  proved require at <= @piece_count and stops.size == @piece_count
  claim @has(result)

  (start, end) = (max(at - @context.before, 0), min(at + 1 + @context.after, @piece_count))
  @up_to(Window { trail: none, start, resume: at, error: at, end }, stops)
}

// Ends each side of a window short of the first piece that `stops` marks.
pub fn Trails.up_to(self, window: Window, stops: [Bool]) -> Window {
  proved require @has(window) and stops.size == @piece_count
  claim result.is_part_of(window)

  var start = window.resume, end = window.after_error()
  while start > window.start and not stops[@position(window, start - 1)] { start -= 1 }
  while end < window.end and not stops[@position(window, end)] { end += 1 }
  Window { ..window, start, end }
}
