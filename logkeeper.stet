// Reduces a log of any length to an excerpt that fits in a fixed number of bytes.

pub module

// A panic would take the customer's server down with it.
must only panic explicitly

import ./src/fitting { Budget }
import ./src/folding { Folder, weight_is_limited }
import ./src/history { shown_lines_are_printable }
import ./src/lines { Line, heaviest_line, longest_text, printable }
import ./src/pieces { total_weight }
import ./src/promises {
  has_every_latest_error, has_last_error, has_warning, is_true_to, text_is_true,
}
import ./src/remains { Remains, budgets_per_trim }
import ./src/report
import ./src/room { has_had_too_many_codes, too_many_for_the_log, too_many_stays_so }
import ./src/shapes { shape_of }
import ./src/sources { SourceLimit, Sources }
import ./src/windows { Context }

pub type Excerpt = report.Excerpt
pub type Matching = shapes.Matching

// The smallest budget that a keeper accepts.
export const min_budget = report.min_budget

// Start from `default_options`, and change what you need.
pub data Options {
  // The most bytes that an excerpt may take.
  budget: Int,
  // How many lines before an error, and after it, are its context.
  lines_before: Int = 20,
  lines_after: Int = 3,
  // A line is cut after this many bytes, or after a quarter of the budget if that's less.
  max_line_bytes: Int = 400,
  // The most lines that a repeating group may have. 0 turns folding off.
  longest_cycle: Int = 32,
  matching: Matching = :ignoring_numbers,
  // The most sources that may be open. One more ends the source whose last line is oldest.
  max_sources: Int = 256,
  // How many lines at the start of the log are favored, in up to an eighth of the budget.
  first_lines: Int = 0,
}

spec fn Options.are_in_range(self) -> Bool {
  512 <= @budget <= 1 << 56
    and 0 <= @lines_before <= 1 << 56
    and 0 <= @lines_after <= 1 << 56
    and 1 <= @max_line_bytes
    and 0 <= @longest_cycle <= 1 << 56
    and 1 <= @max_sources <= 1 << 56
    and 0 <= @first_lines <= 1 << 56
}

// A lead-up is held for each open source, and each ended one with a line that waits to be folded.
// Its rows take up to a budget and a quarter, so it weighs less than 3 budgets.
spec fn Options.most_held(self) -> Int { 3 * @budget * (@max_sources + 4 * @longest_cycle) }

// The start-up rows take an eighth of the budget, and a piece weighs at most twice its row.
spec fn Options.start_up_weight(self) -> Int {
  if @first_lines > 0 { @budget / 4 } else { 0 }
}

// Names the option that's out of range.
pub type BadOption =
  | budget
  | lines_before
  | lines_after
  | max_line_bytes
  | longest_cycle
  | max_sources
  | first_lines

export fn default_options(budget: Int) -> Options { Options { budget } }

// Takes in one log. A call that adds a line or ends a source mustn't overlap any other call on the
// same keeper.
pub type Keeper {
  budget: Budget,
  context: Context,
  max_line_bytes: Size,
  matching: Matching,
  folder: Folder,
  sources: Sources,
  remains: Remains = Remains {},
  // How much more may arrive without a trim.
  weight_until_trim: i128,
  lines_received: Size = 0,
  // This exists only in proofs, and takes no memory.
  options: ProofOnly<Options>,
}
  claim @budget == @options.budget and @matching == @options.matching
  claim @max_line_bytes == min(@options.max_line_bytes, @budget / 4)
  claim @folder.follows(@remains.pieces) and @folder.log.size() == @lines_received
  claim @folder.log.has_latest_in(@remains.pieces, @remains.has_lost_code())
  claim if @remains.has_lost_code() { has_had_too_many_codes(@folder.log, @budget) }
  claim @folder.log.is_printable(longest_text(@max_line_bytes))
  claim 0 <= @weight_until_trim <= @remains.weight_between_trims(@budget)
  claim @folder.longest_cycle == @options.longest_cycle and @sources.limit == @options.max_sources
  // This limits what will be stored by the next trim. `is_small` explains its terms.
  claim total_weight(@remains.pieces) + @folder.weight() + @weight_until_trim
    <= @remains.weight_between_trims(@budget)
      + 4 * @budget
      + 4 * @folder.longest_cycle * heaviest_line(@max_line_bytes)
      + 16
      + 2 * @remains.held_weight
  claim 0 <= @remains.held_weight <= @options.most_held() + @options.start_up_weight()
  claim @folder.log.has_sources()
    or (@sources.is_empty() and @remains.held_weight <= @options.start_up_weight())
  claim @remains.start_up_end <= @options.first_lines

export fn Keeper.new(options: Options) -> Keeper fails BadOption {
  claim succeeds == options.are_in_range()
  claim if succeeds { result.options == options and result.lines_received == 0 }
  claim never panics

  budget = Budget.of(options.budget) else fail :budget
  before = Size.of(options.lines_before) else fail :lines_before
  after = Size.of(options.lines_after) else fail :lines_after
  if options.max_line_bytes < 1 { fail :max_line_bytes }
  longest_cycle = Size.of(options.longest_cycle) else fail :longest_cycle
  max_sources = SourceLimit.of(options.max_sources) else fail :max_sources
  first_lines = Size.of(options.first_lines) else fail :first_lines
  Keeper {
    budget,
    context: Context { before, after },
    max_line_bytes: min(options.max_line_bytes, budget / 4),
    matching: options.matching,
    folder: Folder.new(longest_cycle),
    sources: Sources.new(max_sources),
    remains: Remains { start_up_end: first_lines },
    weight_until_trim: budgets_per_trim * budget,
    options: proof_only(options),
  }
}

// Adds one ordinary line, which may be any bytes, with or without its line ending.
export fn Keeper.add(edit self, line: [u8]) {
  claim @options == old @options
  claim @lines_received == old @lines_received + 1
  claim @is_one_line_after(old self, line, none, none)
  claim @is_small()
  claim terminates
  claim never panics except [too_many_lines]

  @receive(line, error_code: none, source: none)
}

// Adds one line that reports an error. Lines with the same code are examples of the same error.
export fn Keeper.add_error(edit self, code: Int, line: [u8]) {
  claim @options == old @options
  claim @lines_received == old @lines_received + 1
  claim @is_one_line_after(old self, line, code, none)
  claim @is_small()
  claim terminates
  claim never panics except [too_many_lines]

  @receive(line, code, source: none)
}

// Adds one ordinary line from a source, such as a worker, a connection or a request. The first
// line with an id opens that source.
export fn Keeper.add_from(edit self, source: Int, line: [u8]) {
  claim @options == old @options
  claim @lines_received == old @lines_received + 1
  claim @is_one_line_after(old self, line, none, source)
  claim @is_small()
  claim terminates
  claim never panics except [too_many_lines]

  @receive(line, error_code: none, source: source)
}

// Adds one line from a source that reports an error.
export fn Keeper.add_error_from(edit self, source: Int, code: Int, line: [u8]) {
  claim @options == old @options
  claim @lines_received == old @lines_received + 1
  claim @is_one_line_after(old self, line, code, source)
  claim @is_small()
  claim terminates
  claim never panics except [too_many_lines]

  @receive(line, code, source)
}

// Says that a source will log no more, so a later line with its id is from a new source. This adds
// no line, and does nothing if the source isn't open.
export fn Keeper.end_source(edit self, source: Int) {
  claim @options == old @options and @folder.log == old @folder.log
  claim @is_small()
  claim terminates
  claim never panics

  @sources.end(source)
}

fn Keeper.receive(edit self, raw: [u8], error_code: Int?, source: Int?) {
  claim @options == old @options
  claim @lines_received == old @lines_received + 1
  claim @is_one_line_after(old self, raw, error_code, source)

  @lines_received = Size.of(@lines_received + 1) else too_many_lines(@lines_received)
  line = Line { text: printable(raw, @max_line_bytes), error_code, source }
  shape = shape_of(raw, line.text, @max_line_bytes, @matching)
  @weight_until_trim -= line.weight()
  @folder.push(line, shape, edit @remains.pieces)
  if source is some(id) { @sources.add_line(id, @lines_received) }
  proof too_many_stays_so(old @folder.log, @folder.log, @budget)

  if @weight_until_trim < 0 {
    proof too_many_for_the_log(@folder.log, @remains.pieces, @budget)
    proof shown_lines_are_printable(@folder.log, @remains.pieces, longest_text(@max_line_bytes))
    proof weight_is_limited(@folder, 4 * @folder.longest_cycle, longest_text(@max_line_bytes))
    if @remains.codes is :fitted
        and not @folder.codes_fit(@remains.pieces, @lines_received, @budget) {
      @remains.codes = :overflowed
    }

    trails = @sources.follow(@remains.pieces, @context, @lines_received, @folder.waiting_lines())
    @remains = @remains.trimmed(trails, @budget)
    @weight_until_trim = @remains.weight_until_trim(@budget)
  }
}

fn too_many_lines(count: Size) -> never {
  proved require count == 1 << 56

  panic("a keeper can't count more than 2^56 lines")
}

// Returns an excerpt of all the lines so far. Asking for one has no effect on later ones.
export fn Keeper.excerpt(self) -> Excerpt {
  claim result.text.size <= @options.budget
  claim result.shown + result.folded + result.omitted == @lines_received
  claim is_true_to(result, @folder.log)
  claim terminates
  claim never panics

  // Whoever has only the text finds the latest example of every error in it, or else the warning.
  claim has_warning(result.text) == result.may_lack_codes
  claim has_warning(result.text) or has_every_latest_error(result.text, @folder.log)

  // A code only goes if the latest examples, by themselves, have been too much for the budget.
  claim if has_warning(result.text) { has_had_too_many_codes(@folder.log, @options.budget) }

  // Even then, the most recent error is there, and no code takes room for a second example.
  claim has_last_error(result.text, @folder.log)
  claim if has_warning(result.text) {
    every code: Int { result.error_codes.count_of(code) <= 1 }
  }

  // If any error has no example, the excerpt says so, and no error has several.
  claim every entry in @folder.log.entries {
    if entry.line.error_code is some(missing) and not result.error_codes.has(missing) {
      result.may_lack_codes and every code: Int { result.error_codes.count_of(code) <= 1 }
    }
  }

  var folder = copy @folder, remains = copy @remains, sources = copy @sources
  folder.flush(edit remains.pieces)
  trails = sources.follow(remains.pieces, @context, @lines_received, waiting: 0)
  proof too_many_for_the_log(@folder.log, remains.pieces, @budget)
  proof shown_lines_are_printable(@folder.log, remains.pieces, longest_text(@max_line_bytes))
  written = remains.report(trails, @budget)
  proof text_is_true(written.excerpt, written.pieces, @folder.log, longest_text(@max_line_bytes))
  written.into_excerpt()
}

spec fn Keeper.is_one_line_after(
  self,
  before: Keeper,
  raw: [u8],
  error_code: Int?,
  source: Int?,
) -> Bool {
  entries = @folder.log.entries
  entries.last() is some(last)
    and entries[..entries.size - 1] == before.folder.log.entries
    and last.line.text == printable(raw, @max_line_bytes)
    and last.line.error_code == error_code
    and last.line.source == source
    and last.shape == shape_of(raw, last.line.text, @max_line_bytes, @options.matching)
}

// Says that what's stored is limited by the options alone. Each line counts as its text and 8 bytes
// more, and each fold or gap as 8 bytes.
// - A trim keeps 2 budgets, the gaps among those weigh up to 2 more, and 2 arrive before the next.
// - Four rounds of the longest cycle wait to be folded.
// - The 16 is for the gap at the end, and a fold that's unfinished.
// - What's held counts 3 times: for itself, its gaps, and what arrives before the next trim.
spec fn Keeper.is_small(self) -> Bool {
  total_weight(@remains.pieces) + @folder.weight()
    <= 6 * @options.budget
      + 4 * @options.longest_cycle * heaviest_line(@max_line_bytes)
      + 16
      + 3 * @options.start_up_weight()
      + if @folder.log.has_sources() { 3 * @options.most_held() } else { 0 }
}
