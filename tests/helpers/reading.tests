// Reads an excerpt's text, as a support engineer would.

import logkeeper { Excerpt }

// Returns the numbers of the lines that an excerpt shows.
pub fn shown_lines(excerpt: Excerpt) -> List<Int> {
  excerpt.text.lines().filter_map(row => row.cut_in(ascii_set(" :!")).0.to_int())
}

// Returns just those that have no code and no source.
pub fn ordinary_lines(excerpt: Excerpt) -> List<Int> {
  excerpt.text.lines().filter_map(row => row.cut(':').0.to_int())
}

pub fn span(first: Int, last: Int, step: Int = 1) -> List<Int> {
  List.filled_by((last - first) / step + 1, at => first + at * step)
}

pub fn shows(excerpt: Excerpt, first: Int, last: Int) -> Bool {
  Set.of(shown_lines(excerpt)).has_all(Set.of(span(first, last)))
}
