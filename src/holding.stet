// Holds the start-up lines, and the lead-up of each source that may yet fail, beside what a trim
// keeps anyway.

import ./lines { line_overhead }
import ./pieces { Piece, chosen_weight, is_error, line_numbers }
import ./room { weight_at }
import ./rounds { round_of }
import ./ruler { Ruler }
import ./sizes { row_size }
import ./trails { Step }

// Marks the start-up `rows`, apart from any error that `can_store` doesn't mark. Returns the weight
// that this adds.
pub fn hold_start_up(
  pieces: [Piece],
  rows: [Size],
  can_store: [Bool],
  edit is_kept: List<Bool>,
) -> i128 {
  proved require is_kept.size == pieces.size and can_store.size == pieces.size
  proved require every at in rows { at < pieces.size }
  claim is_kept.size == pieces.size and 0 <= result <= weight_at(pieces, rows)
  claim chosen_weight(pieces, is_kept) == chosen_weight(pieces, old is_kept) + result
  claim every at in 0..pieces.size {
    is_kept[at]
      == ((old is_kept)[at] or (rows.has(at) and (not is_error(pieces[at]) or can_store[at])))
  }

  var weight: i128 = 0
  for at in rows {
    if is_kept[at] or (pieces[at].error_code() is not none and not can_store[at]) { continue }
    is_kept[at] = true
    weight += pieces[at].weight()
  }

  weight
}

// Marks as much of each lead-up as an excerpt could show, with no error that `can_store` doesn't
// mark. Returns the weight that this adds. Each source adds a little, even if it has nothing to
// hold.
pub fn hold_lead_ups(
  ruler: Ruler,
  can_store: [Bool],
  budget: Size,
  edit is_kept: List<Bool>,
) -> i128 {
  proved require is_kept.size == ruler.pieces.size
    and can_store.size == is_kept.size
    and budget >= 16
  claim is_kept.size == ruler.pieces.size and 0 <= result <= 3 * budget * ruler.trails.open.size
  claim chosen_weight(ruler.pieces, is_kept) <= chosen_weight(ruler.pieces, old is_kept) + result
  claim every at in 0..ruler.pieces.size {
    is_kept[at] == (old is_kept)[at]
      or (is_kept[at] and (not is_error(ruler.pieces[at]) or can_store[at]))
  }

  pieces = ruler.pieces
  trails = ruler.trails
  if trails.open.is_empty() { return 0 }

  is_ordinary = pieces.map(piece => piece.error_code() is none)
  var hold = Hold { pieces, numbers: line_numbers(pieces), is_kept }
  var weight: i128 = 0
  for done, whole in trails.open {
    invariant 0 <= weight <= 3 * budget * done

    window = ruler.widest(whole)
    steps = trails.steps[window.start..window.end]
    nearest = nearest_of(steps, trails.context.before, ruler.is_visible)
    is_whole = hold.add_lead_up(nearest, can_store, budget)
    weight += hold.weight + line_overhead
    if is_whole and nearest.size == steps.size { continue }

    // Any of its errors may be hidden by the time that it fails, so the quarter may reach further.
    _ = hold.add_lead_up(ordinary_of(steps), is_ordinary, budget / 4)
    weight += hold.weight
  }

  is_kept = take hold.is_kept
  weight
}

// Returns the positions of the last `count` steps, nearest first, and then as many more as the
// warning would show in place of those that it hides.
fn nearest_of(steps: [Step], count: Size, is_visible: [Bool]) -> List<Size> {
  proved require every step in steps { step.at < is_visible.size }
  claim every at in result { at < is_visible.size }

  var nearest = List<Size>(), visible: Size = 0
  for index, step in reverse steps {
    if visible == count { break }
    if is_visible[step.at] { visible += 1 }
    if is_visible[step.at] or steps.size - index <= count { nearest.push(step.at) }
  }

  nearest
}

// Returns the positions of the ordinary steps, nearest first.
fn ordinary_of(steps: [Step]) -> List<Size> {
  claim every at in result {
    any step in steps { step.at == at }
  }

  var ordinary = List<Size>()
  for step in reverse steps {
    if step.is_ordinary { ordinary.push(step.at) }
  }

  ordinary
}

spec fn adds_only(marks: [Bool], earlier: [Bool], can_store: [Bool]) -> Bool {
  marks.size == earlier.size
    and marks.size == can_store.size
    and every at in 0..marks.size { marks[at] == earlier[at] or (marks[at] and can_store[at]) }
}

type Hold {
  pieces: [Piece],
  numbers: List<Size>,
  is_kept: List<Bool>,
  // The bytes that are left for the rows of the current lead-up, and the weight that it has added.
  room: Size = 0,
  weight: Int = 0,
}
  claim @numbers.size == @pieces.size and @is_kept.size == @pieces.size
  claim 0 <= @weight and @weight + 2 * @room <= 2 * Size.largest()

// Says that only allowed pieces have been added since `earlier`, and that they've been paid for.
spec fn Hold.follows(self, earlier: Hold, can_store: [Bool]) -> Bool {
  @pieces == earlier.pieces
    and adds_only(@is_kept, earlier.is_kept, can_store)
    and @weight + 2 * @room <= earlier.weight + 2 * earlier.room
    and chosen_weight(@pieces, @is_kept) - @weight
      == chosen_weight(@pieces, earlier.is_kept) - earlier.weight
}

// Takes the steps, nearest first, and then a round for each fold. Returns whether they all fit.
fn Hold.add_lead_up(edit self, lead_up: [Size], can_store: [Bool], room: Size) -> Bool {
  proved require can_store.size == @pieces.size and every at in lead_up { at < @pieces.size }
  claim @follows(Hold { ..old self, room, weight: 0 }, can_store)

  (@room, @weight) = (room, 0)
  spec start = self
  var count: Size = 0
  for at in lead_up {
    invariant @follows(start, can_store)

    if can_store[at] and not @add(at) { break }
    count += 1
  }

  // This holds the last round even if the first is kept, since a later trim may drop that.
  for fold_at in lead_up[..count] {
    round = round_of(@pieces, fold_at) else continue
    if can_store[round.start..round.end].has(false) { continue }
    for at in round.start..round.end {
      if not @is_kept[at] and not @add(at) { return false }
    }
  }

  count == lead_up.size
}

fn Hold.add(edit self, at: Size) -> Bool {
  proved require at < @pieces.size
  claim @pieces == old @pieces and @weight + 2 * @room <= old (@weight + 2 * @room)
  claim @is_kept == if result { (old @is_kept).with_item_at(at, true) } else { old @is_kept }
  claim chosen_weight(@pieces, @is_kept) - @weight
    == old (chosen_weight(@pieces, @is_kept) - @weight)

  size = row_size(@pieces[at], @numbers[at])
  if size > @room { return false }
  @room -= size
  if not @is_kept[at] { @weight += @pieces[at].weight() }
  @is_kept[at] = true
  true
}
