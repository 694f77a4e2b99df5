import ./folding { Folder }
import ./lines { Line }
import ./pieces { keep_only }

// Returns the line numbers in the context of the last error, two lines each way. A fold goes by its
// last line. In `log`, a letter is a line from that source, a capital is an error from it, and a
// dot ends the source of the line before. A ~ drops every piece so far.
fn context_in(log: Str, longest_cycle: Size) -> List<Int> {
  context = Context { before: 2, after: 2 }
  var sources = Sources.new(3), folder = Folder.new(longest_cycle), pieces = List<Piece>()
  var lines: Size = 0, id = 0
  follows_each_line = each(true, false)
  for byte in log.bytes {
    if byte == '.' {
      sources.end(id)
    } else if byte != '~' {
      (lines, id) = (lines + 1, byte.lower_ascii())
      error_code: Int? = if byte == id { none } else { 1 }
      folder.push(Line { text: "", error_code, source: id }, [], edit pieces)
      sources.add_line(id, lines)
    }

    if follows_each_line or byte == '~' {
      _ = sources.follow(pieces, context, lines, folder.waiting_lines())
    }

    if byte == '~' { pieces = keep_only(pieces, List.filled(pieces.size, false)) }
  }

  folder.flush(edit pieces)
  trails = sources.follow(pieces, context, lines, 0)
  error = pieces.find_last_where(piece => piece.error_code() is not none) else panic("no error")
  window = trails.source_window(error) else panic("no window")
  trails.steps[window.start..window.end].map(step => Int(line_numbers(pieces)[step.at]))
}

test "an error's context is its own source's lines" {
  expect context_in("abababAbbabaa", 0) == [3, 5, 7, 10, 12]
}

test "sources with the same id share no context, and one that has ended keeps its own" {
  expect context_in("aa.aAa.aa", each(0, 1)) == [3, 4, 5]
}

test "one source too many ends the one whose last line is oldest" {
  expect context_in("abcadA", 0) == [1, 4, 6]
  expect context_in("abcadB", 0) == [6]
  expect context_in("abc.adB", 0) == [2, 6]
}

test "a fold is one step for each source that has lines in it, and none for the others" {
  expect context_in("{"ab".repeat(50)}A", 2) == [98, 99, 101]
  expect context_in("cc{"ab".repeat(50)}C", 2) == [1, 2, 103]
}

test "a fold is only a step for the sources that had its id at the time" {
  expect context_in("{"a.".repeat(50)}aaA", 1) == [51, 52, 53]
  expect context_in("{"a.".repeat(50)}aA", 1) == [51, 52]
  expect context_in("Aaa.{"a.".repeat(50)}", 1) == [1, 2, 52]
  expect context_in("Aa.{"a.".repeat(50)}", 1) == [1, 2]
}

test "lines that have been dropped are in no context" { expect context_in("aa~aA", 0) == [3, 4] }
