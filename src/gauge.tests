import random
import ./examples { Examples }
import ./folding { Folder }
import ./orders { first_order }
import ./pieces { keep_only, marked }
import ./remains { Remains }
import ./report { render }
import ./trails { Trails }
import ./windows { Context }

// Makes a log of errors, among lines that are often shorter than a gap marker.
fn terse_log(edit rng: random.Rng) -> List<Line> {
  List.filled_by(200 + rng.below(200), _ => {
    error_code: Int? = if rng.below(3) == 0 { rng.below(60) - 9 } else { none }
    Line { text: "x".repeat(rng.below([3, 25, 100][rng.below(3)])), error_code }
  })
}

test "the codes need just the room of their latest examples and the short runs among them" (
  seed: u64,
) {
  var rng = random.new(seed), folder = Folder.new(rng.below(40)), pieces = List<Piece>()
  log = terse_log(edit rng)

  // No two of these lines have the same shape, so none is folded.
  for at, line in log { folder.push(line, copy "{at}".bytes, edit pieces) }
  least = 100_000.partition_point(budget => not folder.codes_fit(pieces, log.size, budget))

  folder.flush(edit pieces)
  trails = Trails.new(pieces, Context { before: 20, after: 3 })
  (order, _) = first_order(Examples.find(pieces, Set()), trails, [], false)

  // The second tier is the short runs.
  barest = marked(order.positions[..order.tier_ends[1]], pieces.size)
  expect least == render(keep_only(pieces, barest), false).excerpt.text.size
  expect not Remains { pieces }.report(trails, least).excerpt.may_lack_codes
}

test "a cycle that's still running counts as a gap" {
  var folder = Folder.new(1), pieces = List<Piece>()
  for _ in 0..100 {
    folder.push(Line { text: "refused", error_code: 111 }, [], edit pieces)
  }

  barest = """
    [log of 100 lines: 1 shown, 0 folded, 99 omitted]
    [... 99 lines omitted, with 99 errors]
    100! error 111: refused

    """
  expect folder.codes_fit(pieces, 100, barest.size)
  expect not folder.codes_fit(pieces, 100, barest.size - 1)
}
