// Folds a log that has one letter for each line. A fold is written as (period:lines).
fn folded(log: Str, longest_cycle: Size) -> Text {
  var folder = Folder.new(longest_cycle), pieces = List<Piece>()
  for letter in log.chars {
    folder.push(Line { text: "{letter}" }, copy "{letter}".bytes, edit pieces)
  }

  folder.flush(edit pieces)
  pieces
    .map(piece => match piece {
      :shown(line) => line.text
      :folded(fold) => "({fold.period}:{fold.tally.lines})"
      :gap(_) => "?"
    })
    .join("")
}

test folded {
  "aaa", 4             => "aaa"
  "aaaa", 4            => "a(1:2)a"
  "aaaa", 1            => "a(1:2)a"
  "aaaa", 0            => "aaaa"
  "ababa", 4           => "ababa"
  "xabababy", 4        => "xab(2:2)aby"
  "abcabcabcabcay", 4  => "abc(3:7)bcay"
  "abcabcabcabc", 2    => "abcabcabcabc"
  "aaaabaaaabaaaab", 5 => "aaaab(5:5)aaaab"
  "aaaabaaaabaaaab", 4 => "a(1:2)aba(1:2)aba(1:2)ab"
  "aaaaabbbbb", 4      => "a(1:3)ab(1:3)b"
  "abababbbbbb", 4     => "ab(2:2)abb(1:3)b"
}

type Word = red | green | blue
data Run { words: List<Word>, rounds: Int } where words.size <= 5 and 1 <= rounds <= 20

test "unfolding gives the log back" (runs: List<Run>) {
  log = runs.flat_map(run => run.words.repeat(run.rounds)).map(word => Line { text: word.name })
  var folder = Folder.new(4), pieces = List<Piece>()
  for line in log { folder.push(line, copy line.text.bytes, edit pieces) }
  folder.flush(edit pieces)

  var unfolded = List<Line>()
  for piece in pieces {
    match piece {
      :shown(line) => unfolded.push(line)
      :folded(fold) => for _ in 0..fold.tally.lines {
        unfolded.push(unfolded[unfolded.size - fold.period])
      }
      :gap(_) => panic("folding omits nothing")
    }
  }

  expect unfolded == log
}
