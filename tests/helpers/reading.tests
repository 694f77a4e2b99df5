// Reads an excerpt's text, as a support engineer would.

import logkeeper { Excerpt }
import ./logs { Sent }

// Returns the numbers of the lines that an excerpt shows.
pub fn shown_lines(excerpt: Excerpt) -> List<Int> {
  excerpt.text.lines().filter_map(row => row.cut_in(ascii_set(" :!")).0.to_int())
}

// Returns just those that have no code and no source.
pub fn ordinary_lines(excerpt: Excerpt) -> List<Int> {
  excerpt.text.lines().filter_map(row => row.cut(':').0.to_int())
}

pub fn span(first: Int, last: Int, step: Int = 1) -> List<Int> {
  List.filled_by((last - first) / step + 1, at => first + at * step)
}

pub fn shows(excerpt: Excerpt, first: Int, last: Int) -> Bool {
  Set.of(shown_lines(excerpt)).has_all(Set.of(span(first, last)))
}

// Returns the counts in a header or a marker.
fn counts_in(text: Str) -> List<Int> {
  text.split_in(ascii_set(" :,]")).filter_map(word => word.to_int())
}

pub data Cycle { start: Int, end: Int, period: Int }

// The positions in the log of the lines that an excerpt shows, and of those that it folds.
pub data Contents { shown: Set<Int>, folds: List<Cycle> }

// Checks every line of the excerpt against the log.
pub fn read_back(excerpt: Excerpt, log: [Sent]) -> Contents {
  lines = excerpt.text.lines()
  expect lines.has("[too many error codes: some may have no example]") == excerpt.may_lack_codes

  var shown = Set<Int>(), at = 0, folded = 0, omitted = 0, folds = List<Cycle>()
  for line in lines[if excerpt.may_lack_codes { 2 } else { 1 }..] {
    if not line.starts_with("[") {
      expect line == log[at].as_shown(at + 1)
      shown.add(at)
      at += 1
      continue
    }

    counts = counts_in(line)
    count = counts[0]
    errors = if line.contains("error") { counts[counts.size - 1] } else { 0 }
    expect count > 0 and errors == log[at..at + count].count(sent => sent.code is not none)
    if line.contains("folded") {
      folds.push(Cycle { start: at, end: at + count, period: counts[1] })
      folded += count
    } else {
      omitted += count
    }

    at += count
  }

  for fold in folds {
    Cycle { start, end, period } = fold
    for i in start..end + period { expect log[i].repeats(log[i - period]) }

    is_first_round_shown = every i in start - period..start { shown.has(i) }
    is_last_round_shown = every i in end..end + period { shown.has(i) }
    expect is_first_round_shown or is_last_round_shown
  }

  expect at == log.size
  expect counts_in(lines[0]) == [log.size, shown.size, folded, omitted]
  expect (excerpt.shown, excerpt.folded, excerpt.omitted) == (shown.size, folded, omitted)
  Contents { shown, folds }
}
