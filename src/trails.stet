// Says where each source's lines are among the pieces, so that context can follow a source.

import ./pieces { Piece }
import ./ranking { Context }

// One of a source's lines, or a fold that has some. `at` is its position among the pieces. `number`
// counts the source's steps, including those that are no longer stored. A step is ordinary if the
// source has a line in it that isn't an error, and `ordinary_number` only counts those.
pub data Step { at: Size, number: Size, ordinary_number: Size, is_ordinary: Bool }

// The pieces that lead up to a source's next step, nearest first. They go back as far as its
// context would if every error were hidden. `ordinary` has just those of them that are ordinary
// steps.
pub data LeadUp { all: List<Size>, ordinary: List<Size> }

// The context of the error at `error` is from `start` to `end`. The part from `resume` to the error
// is done. These are positions in `Trails.steps` if the error has a source, and then `trail` tells
// that source from the others. Otherwise they're positions of pieces.
pub data Window { trail: Size? = none, start: Size, resume: Size, error: Size, end: Size }
  where start <= error

// The last window that was taken on each trail, while errors get their context newest first.
pub data Covered { newer: Map<Size?, Window> = Map() }

// Leaves out what newer windows have covered, so that no piece is visited many times.
pub fn Covered.rest_of(edit self, whole: Window) -> Window {
  claim result.trail == whole.trail and result.error == whole.error
  claim result.start == whole.start and result.resume <= whole.resume and result.end <= whole.end

  newer = @newer.put(whole.trail, whole) else return whole
  Window { ..whole, resume: min(whole.resume, newer.start), end: min(whole.end, newer.error + 1) }
}

pub type Trails {
  // All the steps of one source, and then those of the next.
  pub readonly steps: List<Step> = [],
  // The context of each error that has a source, by the error's position among the pieces.
  windows: Map<Size, Windows> = Map(),
  // There's one for each source whose next step may be an error.
  pub readonly lead_ups: List<LeadUp> = [],
}
  claim every _, each in @windows {
    each.usual.is_on_trail(@steps) and each.widest.is_on_trail(@steps)
  }

// Every step counts as a line of the usual window, and only the ordinary ones in the widest.
data Windows { usual: Window, widest: Window }

pub spec fn Window.is_on_trail(self, steps: [Step]) -> Bool {
  @trail is not none and @start <= @resume and @resume == @error and @error < @end <= steps.size
}

pub spec fn Trails.are_among(self, pieces: [Piece]) -> Bool {
  (every step in @steps { step.at < pieces.size })
    and every lead_up in @lead_ups { lead_up.is_among(pieces) }
}

pub spec fn LeadUp.is_among(self, pieces: [Piece]) -> Bool {
  (every at in @all { at < pieces.size }) and every at in @ordinary { at < pieces.size }
}

pub fn Trails.new() -> Trails { Trails {} }

// Adds the steps of a source, if it has an error among them. Returns whether it has.
pub fn Trails.add(edit self, steps: [Step], pieces: [Piece], context: Context) -> Bool {
  proved require @are_among(pieces) and every step in steps { step.at < pieces.size }
  claim @are_among(pieces) and @lead_ups == old @lead_ups

  if steps.all(step => pieces[step.at].error_code() is none) { return false }

  trail = @steps.size
  @steps.extend(steps)
  for index, step in steps {
    if pieces[step.at].error_code() is none { continue }
    (earlier, later, error) = (steps[..index], steps[index + 1..], trail + index)
    usual = Window {
      trail,
      start: trail + earlier.partition_point(each => step.number - each.number > context.before),
      resume: error,
      error,
      end: error + 1 + later.partition_point(each => each.number - step.number <= context.after),
    }

    after =
      later.partition_point(each => each.ordinary_number - step.ordinary_number <= context.after)
    start = trail + start_of_lead_up(earlier, step.ordinary_number, context)
    @windows[step.at] = Windows { usual, widest: Window { ..usual, start, end: error + 1 + after } }
  }

  true
}

// Returns where the widest lead-up starts, for an error that comes after `ordinary_count` ordinary
// steps.
fn start_of_lead_up(steps: [Step], ordinary_count: Size, context: Context) -> Size {
  claim result <= steps.size

  steps.partition_point(step => ordinary_count - step.ordinary_number >= context.before)
}

// Adds the steps of a source that may yet fail.
pub fn Trails.add_with_lead_up(edit self, steps: [Step], pieces: [Piece], context: Context) {
  proved require @are_among(pieces) and every step in steps { step.at < pieces.size }
  claim @are_among(pieces) and @lead_ups.size == old @lead_ups.size + 1

  _ = @add(steps, pieces, context)
  start = start_of_lead_up(steps, steps.last()?.ordinary_number else 0, context)
  var lead_up = LeadUp { all: [], ordinary: [] }
  for step in reverse steps[start..] {
    lead_up.all.push(step.at)
    if step.is_ordinary { lead_up.ordinary.push(step.at) }
  }

  @lead_ups.push(lead_up)
}

// Returns the context of the piece at `at`, if that's an error with a source.
pub fn Trails.window(self, at: Size) -> Window? {
  claim if result is some(window) { window.is_on_trail(@steps) }

  @windows.get(at)?.usual
}

// Returns what that context would be if every other error were hidden.
pub fn Trails.widest_window(self, at: Size) -> Window? {
  claim if result is some(window) { window.is_on_trail(@steps) }

  @windows.get(at)?.widest
}
