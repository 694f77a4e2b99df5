// Puts a log's pieces in the order that they deserve room. Whatever is kept is a prefix of that
// order.

import ./examples { Examples }
import ./pieces { Piece, lists_latest_examples, starts_with_newest_error, without_errors }
import ./queue { Queue }
import ./trails { Trails }

// Each list holds positions of pieces, best first.
pub data Ranking {
  // The latest example of each error code, and nothing else.
  essential: List<Size>,
  // The other pieces that may be kept.
  extra: List<Size>,
  // Where each tier ends in `extra`, as far as the first examples and the start-up rows. The first
  // tier is the short runs among the latest examples.
  tier_ends: List<Size> = [],
  // How many errors are shown once every first example is.
  favored_examples: Int = 0,
}

// Says that a ranking can't put a second example of one code ahead of the last one of another.
pub spec fn Ranking.is_fair(self, pieces: [Piece], has_lost_code: Bool) -> Bool {
  lists_latest_examples(@essential, pieces)
    and (every at: Size { @essential.count_of(at) <= 1 })
    and starts_with_newest_error(@essential, pieces)
    and (every end in @tier_ends { end <= @extra.size })
    and every at in @extra {
      at < pieces.size and if has_lost_code { pieces[at].error_code() is none }
    }
}

pub fn Ranking.size(self) -> Int { @essential.size + @extra.size }

pub spec fn Ranking.first(self, count: Size) -> List<Size> {
  (@essential + @extra)[..min(count, @essential.size + @extra.size)]
}

// Returns the positions of the `count` best pieces.
pub fn Ranking.best(self, count: Size) -> List<Size> {
  claim result == @first(count)

  @essential.first_items(count) + @extra.first_items(max(count - @essential.size, 0))
}

// If a code has already lost its last example, no other code's second one is ranked.
// The `start_up` rows come between
// the first examples and the context, unless a code is lost, when it's a Flood that favors them.
// A `recent_context` is the most recent error and its context. If one is given, the start-up rows
// and then that context go ahead of the first examples.
pub fn rank(
  examples: Examples,
  trails: Trails,
  has_lost_code: Bool,
  start_up: [Size] = [],
  recent_context: [Size] = [],
) -> Ranking {
  proved require trails.are_among(examples.pieces)
  proved require every at in start_up { at < examples.pieces.size }
  proved require every at in recent_context { at < examples.pieces.size }
  claim result.is_fair(examples.pieces, has_lost_code)

  pieces = examples.pieces
  essential = examples.latest
  var queue = Queue.of_latest(examples, trails)
  if has_lost_code {
    place_the_rest(edit queue, essential)
    return Ranking { essential, extra: without_errors(queue.order, pieces) }
  }

  queue.place_short_runs()
  if not recent_context.is_empty() {
    queue.place_tier(start_up)
    queue.place_tier(recent_context)
  }

  first = examples.find_first()
  queue.place_all(first)
  favored_examples = queue.order.count(at => pieces[at].error_code() is not none)
  queue.place_short_runs()
  queue.place_tier(start_up)
  place_the_rest(edit queue, essential + first)
  tier_ends = queue.tier_ends[1..].map(end => Size(end - essential.size))
  Ranking { essential, extra: queue.order[essential.size..], tier_ends, favored_examples }
}

fn place_the_rest(edit queue: Queue, favored: [Size]) {
  proved require every at in favored { at < queue.pieces.size }
  claim queue.pieces == old queue.pieces and queue.latest == old queue.latest

  (contexts, neighbors) = queue.windows_around(favored)
  queue.place_evenly(contexts)
  queue.place_evenly(neighbors)
  queue.place_other_examples()
  queue.place_other_lines()
}
