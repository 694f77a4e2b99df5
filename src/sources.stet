// Keeps track of which sources are open, and of which lines are each one's. An id can't say that,
// since a later source may have the same one.

import lru { Lru }
import ./pieces { Piece, line_count, line_numbers, max_lines, position_of }
import ./trails { Step, Trails }
import ./windows { Context }

pub type SourceLimit = Size where it >= 1

pub type Sources {
  pub readonly limit: SourceLimit,
  // By id.
  open: Lru<Int, Source>,
  // By the number of their last line. One is forgotten once it can have no error to show.
  ended: Map<Int, Source> = Map(),
}
  claim @open.entries.size <= @limit
  claim every method { @limit == old @limit }

type Source {
  id: Int,
  last_line: Size,
  // The numbers of the lines that haven't been counted as steps, since they may yet be folded.
  new_lines: List<Size> = [],
  // The steps that were still stored when they were last looked for.
  marks: List<Mark> = [],
  // The latest step, whether or not it's stored.
  last_mark: Mark = Mark {},
}

// A step, by the number of its piece's last line, which a trim doesn't change.
data Mark { line: Size = 0, number: Size = 0, ordinary_number: Size = 0, is_ordinary: Bool = false }
  where ordinary_number <= number <= line

fn Mark.step_at(self, at: Size) -> Step {
  Step { at, number: @number, ordinary_number: @ordinary_number, is_ordinary: @is_ordinary }
}

pub fn Sources.new(limit: SourceLimit) -> Sources {
  Sources { limit, open: Lru<Int, Source>.new(limit, max_weight: 0) }
}

pub fn Sources.is_empty(self) -> Bool { @open.size() == 0 and @ended.is_empty() }

// Notes that the line with this number came from `id`, which opens it if it isn't open.
pub fn Sources.add_line(edit self, id: Int, number: Size) {
  if edit @open.lookup(id) is some(source) {
    source.last_line = number
    source.new_lines.push(number)
    return
  }

  if @open.size() == @limit and @open.pop_oldest() is some((_, idlest)) {
    @ended[idlest.last_line] = idlest
  }

  _ = @open.put(id, Source { id, last_line: number, new_lines: [number] }, weight: 0)
}

pub fn Sources.end(edit self, id: Int) {
  edit source = @open.lookup(id) else return
  last_line = source.last_line
  @ended[last_line] = replace(edit source, Source { id, last_line })
  @open.remove(id)
}

// Finds the sources' lines among `pieces`, and forgets those that have gone. This has to come
// before each trim, since a gap doesn't say which of its lines were folded. Of the log's `lines`,
// the last `waiting` may still be folded, and any others that follow the pieces are in one
// unfinished fold.
pub fn Sources.follow(
  edit self,
  pieces: [Piece],
  context: Context,
  lines: Size,
  waiting: Size,
) -> Trails {
  proved require line_count(pieces) <= max_lines
  claim result.are_among(pieces) and result.open.size <= @limit + waiting
  claim if (old self).is_empty() { @is_empty() and result.open.is_empty() }

  var trails = Trails.new(pieces, context)
  if @is_empty() { return trails }

  numbers = line_numbers(pieces)
  settled = lines - waiting
  for index in 0..@open.size() {
    steps = @open.value(index).find_steps(pieces, numbers, settled)
    trails.add_open(steps, pieces)
  }

  // A source that has ended may still fail, in a line that's waiting.
  var ended = replace(edit @ended, Map())
  for line in settled..lines {
    invariant trails.open.size <= @limit + line - settled

    var source = ended.swap_remove(line + 1) else continue
    trails.add_open(source.find_steps(pieces, numbers, settled), pieces)
    @ended[line + 1] = source
  }

  for entry in take ended.into_list() {
    var source = take entry.1
    has_failed = trails.add_ended(source.find_steps(pieces, numbers, settled), pieces)
    if has_failed { @ended[entry.0] = source }
  }

  trails
}

// Returns the steps that are stored. The lists are made anew, so that a burst of lines doesn't
// leave a quiet source with the memory for them.
fn Source.find_steps(edit self, pieces: [Piece], numbers: [Size], settled: Int) -> List<Step> {
  proved require numbers.size == pieces.size
  claim every step in result { step.at < pieces.size }

  var steps = List<Step>()
  for mark in replace(edit @marks, []) {
    at = position_of(mark.line, numbers) else continue
    if pieces[at] is :gap(_) { continue }
    @marks.push(mark)
    steps.push(mark.step_at(at))
  }

  // However many lines it has in a fold, the first stands for them all.
  for line in replace(edit @new_lines, []) {
    if position_of(line, numbers) is some(at) {
      if numbers[at] <= @last_mark.line { continue }
      is_ordinary = has_ordinary_line(pieces, at, @id)
      @last_mark = Mark {
        line: numbers[at],
        number: @last_mark.number + 1,
        ordinary_number: @last_mark.ordinary_number + if is_ordinary { 1 } else { 0 },
        is_ordinary,
      }

      @marks.push(@last_mark)
      steps.push(@last_mark.step_at(at))
    } else if line > settled or @new_lines.is_empty() {
      @new_lines.push(line)
    }
  }

  steps
}

// Returns whether the piece at `at` has a line from `id` that isn't an error. A fold that's new
// since the last trim still has its last round after it.
fn has_ordinary_line(pieces: [Piece], at: Size, id: Int) -> Bool {
  proved require at < pieces.size

  :folded(fold) = pieces[at] else return pieces[at].error_code() is none
  pieces[at + 1..].first_items(fold.period).any(piece => {
    piece is :shown(line) and line.source == id and line.error_code is none
  })
}
