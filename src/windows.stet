// An error's context is always a window on a trail. A trail is the whole log, or the pieces that
// have one source's lines, and a step is one piece of a trail.
//
// Windows differ in which steps count towards `lines_before` and `lines_after`:
// - Every step counts in those that Trails gives. They're for context that comes after examples.
// - Hidden errors don't count in `Ruler.window`. That's for context that goes ahead of examples.
// - No error counts in `Ruler.widest`. That's for what's stored, as any error may be hidden later.

// How many lines on each side of an error are its context. A fold counts as one.
pub data Context { before: Size, after: Size }

// The steps from `start` to `end`, around the one at `error`. For the end of the log or an open
// source, the error is yet to come, so it's at `end`.
pub data Window {
  // This is none for the whole log, whose steps go by the positions of their pieces. Otherwise it
  // tells one source from the others, and the steps go by their positions in `Trails.steps`.
  trail: Size?,
  start: Size,
  // The steps from here to the error are passed over, since another window has covered them.
  resume: Size,
  error: Size,
  end: Size,
} where start <= resume <= error <= end

pub spec fn Window.is_part_of(self, whole: Window) -> Bool {
  @trail == whole.trail and @error == whole.error and whole.start <= @start and @end <= whole.end
}

// Returns where the steps after the error start.
pub fn Window.after_error(self) -> Size { min(@error + 1, @end) }

// Returns how many steps there are on the longer side.
pub fn Window.reach(self) -> Size { max(@error - @start, @end - @after_error()) }

// Keeps the steps that are near enough to be context, given each one's `distance` from the error.
pub inline fn Window.within(self, context: Context, distance: fn(Size) -> Int) -> Window {
  next = @after_error()
  too_far = (@error - @start).partition_point(index => distance(@start + index) > context.before)
  near = (@end - next).partition_point(index => distance(next + index) <= context.after)
  Window { ..self, start: @start + too_far, resume: @error, end: next + near }
}

// The last window that was taken on each trail, while errors get their context newest first.
pub data Covered { newer: Map<Size?, Window> = Map() }

// Leaves out what newer windows have covered, so that no piece is visited many times.
pub fn Covered.rest_of(edit self, whole: Window) -> Window {
  claim result.is_part_of(whole)

  newer = @newer.put(whole.trail, whole) else return whole
  Window {
    ..whole,
    resume: newer.start.clamp(whole.start, whole.resume),
    end: newer.after_error().clamp(whole.error, whole.end),
  }
}
