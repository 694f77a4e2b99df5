// Finds groups of lines that repeat. It passes on a cycle's first round and its last, and between
// them a count of the rest, so that no code loses its first or its latest example.

import crc
import ./gauge { Gauge }
import ./history { Entry, Log, comes_again, later_lines_change_nothing }
import ./lines { Line }
import ./pieces {
  Fold, Piece, Tally, latest_shown, line_count, max_lines, newest_error, total_weight,
}

pub type Folder {
  // The most lines that one round of a cycle may have.
  pub readonly longest_cycle: Size,
  // The newest lines, which wait here until it's known whether they repeat.
  waiting: Deque<Waiting> = Deque(),
  // The cycle that the oldest waiting line continues, if any.
  fold: Fold? = none,
  // This exists only in proofs, and takes no memory.
  pub readonly log: ProofOnly<Log> = proof_only(Log { entries: [] }),
}
  claim are_newest(@waiting, @log)
  // A cycle's last round is still waiting.
  claim if @fold is some(fold) { 1 <= fold.period <= @waiting.size }
  claim if @fold is some(fold) {
    @log.has_piece_at(:folded(fold), @log.size() - @waiting.size - fold.tally.lines)
  }
  // A fold that has no lines yet is about to get one.
  claim if @fold is some(fold) and fold.tally.lines == 0 { is_repeated(@waiting, 0, fold.period) }

spec fn are_newest(waiting: Deque<Waiting>, log: Log) -> Bool {
  waiting.size <= log.size() and every at in 0..waiting.size {
    entry = log.entries[log.size() - waiting.size + at]
    entry.line == waiting[at].line and entry.shape == waiting[at].shape
  }
}

// Says that `pieces` tell the log as far as it's settled.
pub spec fn Folder.follows(self, pieces: [Piece]) -> Bool {
  line_count(pieces) + @unsettled() == @log.size() and @log.is_told_by(pieces)
}

// Returns how many lines have been pushed and aren't in any piece yet.
pub spec fn Folder.unsettled(self) -> Int {
  @waiting.size + if @fold is some(fold) { fold.tally.lines } else { 0 }
}

// Returns the weight of what isn't in any piece yet.
pub spec fn Folder.weight(self) -> Int {
  waiting_weight(@waiting) + if @fold is some(fold) and fold.tally.lines > 0 { 8 } else { 0 }
}

spec fn waiting_weight(waiting: Deque<Waiting>) -> Int {
  waiting.items().sum(each => each.line.text.size + 8)
}

pub fn Folder.waiting_lines(self) -> Size { @waiting.size }

pub proof fn weight_is_limited(folder: Folder, max_lines_waiting: Int, max_bytes: Int) {
  require folder.waiting_lines() <= max_lines_waiting,
    folder.log.is_printable(max_bytes),
    max_bytes >= 0
  claim 0 <= folder.weight() <= max_lines_waiting * (max_bytes + 8) + 8
}

// Says that folding has hidden no code's latest example.
pub spec fn keeps_latest(log: Log, pieces: [Piece], earlier_log: Log, earlier: [Piece]) -> Bool {
  every may_lack_codes: Bool {
    if earlier_log.has_latest_in(earlier, may_lack_codes) {
      log.has_latest_in(pieces, may_lack_codes)
    }
  }
}

// Two lines are repeats if they have the same source id, code and shape. The shape's checksum only
// serves to tell most lines apart quickly.
type Waiting { line: Line, shape: List<u8>, checksum: u32 }

// A cycle needs three rounds before it folds anything. A fourth lets it outlast a shorter one.
const rounds_to_look_ahead = 4

pub fn Folder.new(longest_cycle: Size) -> Folder {
  claim result.follows([]) and result.log.size() == 0
  claim result.longest_cycle == longest_cycle and result.weight() == 0

  Folder { longest_cycle }
}

// Takes a line, and adds to `pieces` whatever that settles.
pub fn Folder.push(edit self, take line: Line, take shape: List<u8>, edit pieces: List<Piece>) {
  proved require @follows(pieces) and @log.size() < max_lines
  claim @follows(pieces) and @longest_cycle == old @longest_cycle
  claim @waiting_lines() <= 4 * @longest_cycle
  claim total_weight(pieces) + @weight()
    <= old (total_weight(pieces) + @weight() + line.text.size + 8)
  claim @log.entries == old @log.entries + [Entry { line: old line, shape: old shape }]
  claim keeps_latest(@log, pieces, old @log, old pieces)

  checksum = crc.crc32c(0, shape)
  spec log = Log { entries: @log.entries + [Entry { line, shape }] }
  proof later_lines_change_nothing(@log, log, pieces)
  @log = proof_only(log)
  @waiting.push_back(Waiting { line, shape, checksum })
  while @waiting.size > rounds_to_look_ahead * @longest_cycle { @settle_oldest(edit pieces) }
}

// Adds everything that's waiting to `pieces`, as at the end of the log.
pub fn Folder.flush(edit self, edit pieces: List<Piece>) {
  proved require @follows(pieces) and @log.size() <= max_lines
  claim @log == old @log and @log.is_told_by(pieces) and line_count(pieces) == @log.size()
  claim keeps_latest(@log, pieces, old @log, old pieces)

  while not @waiting.is_empty() {
    decreases @waiting.size

    @settle_oldest(edit pieces)
  }
}

// Returns whether the codes of the whole log fit, with those in the lines that are still waiting.
pub fn Folder.codes_fit(self, pieces: [Piece], lines: Size, budget: Size) -> Bool {
  proved require @follows(pieces) and @log.size() == lines

  var gauge = Gauge.new(lines, budget)
  for at in reverse 0..@waiting.size { gauge.add_line(@waiting[at].line) }
  if @fold is some(fold) and fold.tally.lines > 0 { gauge.add_tally(fold.tally) }
  gauge.fits_with(pieces)
}

fn Folder.settle_oldest(edit self, edit pieces: List<Piece>) {
  require @waiting.size > 0
  proved require @follows(pieces) and @log.size() <= max_lines
  claim @follows(pieces) and @log == old @log
  claim @waiting.size < old @waiting.size
  claim total_weight(pieces) + @weight() <= old (total_weight(pieces) + @weight())
  claim keeps_latest(@log, pieces, old @log, old pieces)

  if @fold is some(fold) {
    if is_repeated(@waiting, 0, fold.period) {
      tally = fold.tally.plus(Piece.shown(pop_oldest(edit @waiting)).tally())
      @fold = Fold { period: fold.period, tally }
    } else {
      spec start = line_count(pieces)
      spec end = start + fold.tally.lines
      pieces.push(:folded(fold))
      release(edit @waiting, fold.period, edit pieces, @log)
      prove every at in start..end {
        if @log.entries[at].line.error_code is some(code) { latest_shown(pieces, code) > at }
      } by {
        comes_again(@log, start, end, fold.period, at)
      }

      @fold = none
    }
  } else if best_period(@waiting, @longest_cycle) is some(period) {
    release(edit @waiting, period, edit pieces, @log)
    @fold = Fold { period, tally: Tally {} }
  } else {
    release(edit @waiting, 1, edit pieces, @log)
  }
}

fn release(
  edit waiting: Deque<Waiting>,
  count: Size,
  edit pieces: List<Piece>,
  log: ProofOnly<Log>,
) {
  require count <= waiting.size
  proved require are_newest(waiting, log) and log.is_told_by(pieces)
  proved require line_count(pieces) + waiting.size == log.size()
  claim are_newest(waiting, log) and log.is_told_by(pieces)
  claim waiting.items() == (old waiting.items())[count..]
  claim total_weight(pieces) + waiting_weight(waiting)
    == old (total_weight(pieces) + waiting_weight(waiting))
  claim line_count(pieces) == old line_count(pieces) + count
  claim newest_error(pieces) >= newest_error(old pieces)
  claim every code: Int {
    latest_shown(pieces, code) == latest_shown(old pieces, code)
      or latest_shown(pieces, code) > line_count(old pieces)
  }

  claim every at in line_count(old pieces)..line_count(pieces) {
    if log.entries[at].line.error_code is some(code) { latest_shown(pieces, code) > at }
  }

  for done in 0..count {
    invariant waiting.items() == (old waiting.items())[done..]
    invariant line_count(pieces) + waiting.size == log.size()
    invariant every code: Int {
      latest_shown(pieces, code) == latest_shown(old pieces, code)
        or latest_shown(pieces, code) > line_count(old pieces)
    }

    pieces.push(:shown(pop_oldest(edit waiting)))
  }
}

fn pop_oldest(edit waiting: Deque<Waiting>) -> Line {
  require waiting.size > 0

  oldest = waiting.pop_front() else never
  take oldest.line
}

// Returns the period of the cycle that starts at the oldest line and runs the longest, or the
// shortest such period. It has to fold a whole round, and more lines than its marker takes.
fn best_period(waiting: Deque<Waiting>, longest_cycle: Size) -> Size? {
  claim if result is some(period) { 1 <= period <= waiting.size / 3 }
  claim if result is some(period) {
    every at in 0..=period { is_repeated(waiting, at, period) }
  }

  var best: Size? = none, longest_run = 0
  for period in 1..=min(longest_cycle, waiting.size / 3) {
    var repeats: Size = 0
    while is_repeated(waiting, repeats, period) {
      invariant every at in 0..repeats { is_repeated(waiting, at, period) }

      repeats += 1
    }

    if repeats - period >= max(period, 2) and repeats + period > longest_run {
      (best, longest_run) = (period, repeats + period)
    }

    if longest_run == waiting.size { break }
  }

  best
}

// Returns whether the line at `at` comes again `period` lines later.
inline fn is_repeated(waiting: Deque<Waiting>, at: Size, period: Size) -> Bool {
  at + period < waiting.size
    and waiting[at].checksum == waiting[at + period].checksum
    and waiting[at].line.source == waiting[at + period].line.source
    and waiting[at].shape == waiting[at + period].shape
    and waiting[at].line.error_code == waiting[at + period].line.error_code
}
