// Puts a log's pieces in the order that they deserve room. Whatever is kept is a prefix of that
// order.

import ./pieces { Piece }

// Each list holds positions of pieces, best first.
pub data Ranking {
  // The latest example of each error code, and nothing else.
  essential: List<Size>,
  // All the other pieces that aren't gaps.
  extra: List<Size>,
  // How many of `extra`, at its start, are the first example of their code.
  first_examples: Size,
}

pub fn Ranking.size(self) -> Int { @essential.size + @extra.size }

// Returns the positions of the `count` best pieces.
pub fn Ranking.best(self, count: Size) -> List<Size> {
  @essential.first_items(count) + @extra.first_items(max(count - @essential.size, 0))
}

pub fn rank(pieces: [Piece]) -> Ranking {
  essential = from_both_ends(latest_examples(pieces))
  var queue = Queue.new(pieces)
  for at in essential { queue.is_placed[at] = true }

  for at in from_both_ends(first_examples(pieces)) { queue.place(at) }
  first_count = queue.order.size

  for at, piece in reverse pieces {
    if piece.error_code() is not none { queue.place(at) }
  }

  for at in reverse 0..pieces.size { queue.place(at) }
  Ranking { essential, extra: queue.order, first_examples: first_count }
}

// Returns the position of each code's latest example, newest first.
fn latest_examples(pieces: [Piece]) -> List<Size> {
  var seen = Set<Int>(), found = List<Size>()
  for at, piece in reverse pieces {
    if piece.error_code() is some(code) and seen.add(code) { found.push(at) }
  }

  found
}

// Returns the position of each code's first example, oldest first.
fn first_examples(pieces: [Piece]) -> List<Size> {
  var seen = Set<Int>(), found = List<Size>()
  for at, piece in pieces {
    if piece.error_code() is some(code) and seen.add(code) { found.push(at) }
  }

  found
}

// Takes from the front and the back in turn. In a cascade of errors, the middle says the least
// about how it began and how it ended, so that's what goes first.
fn from_both_ends(positions: [Size]) -> List<Size> {
  List.filled_by(positions.size, turn => {
    positions[if turn % 2 == 0 { turn / 2 } else { positions.size - 1 - turn / 2 }]
  })
}

// Gives each piece the first place that it's offered.
type Queue { order: List<Size> = [], is_placed: List<Bool> }

fn Queue.new(pieces: [Piece]) -> Queue {
  Queue { is_placed: pieces.map(piece => piece is :gap(_)) }
}

fn Queue.place(edit self, at: Size) {
  require at < @is_placed.size

  if @is_placed[at] { return }
  @is_placed[at] = true
  @order.push(at)
}
