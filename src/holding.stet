// Holds the lead-up of each source that may yet fail, beside what a trim keeps anyway.

import ./lines { line_overhead }
import ./pieces { Piece, line_numbers, round_beside }
import ./sizes { row_size }

// Marks as much of each lead-up as an excerpt could show. Once a code is lost, the only errors that
// it marks are the `latest` examples. Returns the weight that this adds. Each source adds a little,
// even if it has nothing to hold.
pub fn hold_lead_ups(
  pieces: [Piece],
  lead_ups: [List<Size>],
  latest: [Size],
  has_lost_code: Bool,
  budget: Size,
  edit is_kept: List<Bool>,
) -> i128 {
  if lead_ups.is_empty() { return 0 }

  var hold = Hold { pieces, numbers: line_numbers(pieces), is_kept: replace(edit is_kept, []) }
  is_ordinary = pieces.map(piece => piece.error_code() is none)
  var can_store = is_ordinary.map(each => each or not has_lost_code)
  for at in latest { can_store[at] = true }

  for lead_up in lead_ups {
    hold.weight += line_overhead

    // An excerpt with the warning passes over earlier examples, so its quarter may reach further.
    if not hold.add_lead_up(lead_up, can_store, budget) {
      _ = hold.add_lead_up(lead_up, is_ordinary, budget / 4)
    }
  }

  is_kept = take hold.is_kept
  hold.weight
}

// `room` is what's left for the rows of the current lead-up.
type Hold {
  pieces: [Piece],
  numbers: List<Size>,
  is_kept: List<Bool>,
  weight: i128 = 0,
  room: Size = 0,
}

// Takes the steps, nearest first, and then a round for each fold. Returns whether they all fit.
fn Hold.add_lead_up(edit self, lead_up: [Size], is_allowed: [Bool], room: Size) -> Bool {
  @room = room
  var count: Size = 0
  for at in lead_up {
    if is_allowed[at] and not @add(at) { break }
    count += 1
  }

  for fold_at in lead_up[..count] {
    :folded(fold) = @pieces[fold_at] else continue
    round = round_beside(@pieces, fold_at, fold.period) else continue
    if is_allowed[round..round + fold.period].has(false) { continue }
    for at in round..round + fold.period {
      if not @is_kept[at] and not @add(at) { return false }
    }
  }

  count == lead_up.size
}

fn Hold.add(edit self, at: Size) -> Bool {
  size = row_size(@pieces[at], @numbers[at])
  if size > @room { return false }
  @room -= size
  if not @is_kept[at] { @weight += @pieces[at].weight() }
  @is_kept[at] = true
  true
}
