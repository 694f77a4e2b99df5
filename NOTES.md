# Notes

## Rules that always hold
1. The excerpt is never larger than my byte budget.
2. The lines shown, folded and omitted add up exactly to the lines that I sent.
3. I never lose the only example of one error while another error still has several.
4. The excerpt is in the order of my log, and each gap is counted where it happened.
5. A line is only called folded if it repeats lines that I can see next to it.
6. A shown line has the source that I sent it with.
7. The room goes to my lines in the three orders that README.md gives. So however long my server has run, I see
   how it started and what led up to my most recent error, as far as their shares of my budget allow.
8. However much the others log, an open source that fails gets its own lead-up, as far as my budget allows.
9. Context and start-up lines never cause the warning. They cost me no code while all my codes have fitted, and
   no first example while all of those fit. Holding a source's lead-up never does any of those things.
10. However long my server runs, whatever it logs, and however many sources come and go, ended or not, the
    library doesn't crash it, and what's stored is limited by my options alone.

## Other rules
- One call is one line. A final LF or CR LF is dropped. Other control characters apart from tab, and
  bytes that aren't UTF-8, are written as `\xNN`. A backslash is left as it is.
- Exact matching compares lines as they'd be shown. Otherwise the numbers and their padding are taken out
  of the bytes that were sent, and the rest is compared for one byte more than a shown line may have.
  So lines that differ only after the cut may fold, even with exact matching. And by default `status 200`
  folds with `status 500`, unless the server reports the second as an error.
- A number is a UUID, or a run of hex digits that follows `0x` or has a decimal digit in it. So by default
  `sda1` and `sdb2` match, and the `ff` in a MAC address is taken for a word.
- Padding is the spaces just after a number, and just before it or its sign. A tab isn't padding, and a
  `-` or `+` is only a sign if the number comes straight after it.
- Errors fold too, but only with errors of the same code.
- A cycle is folded if it has three rounds and that saves two lines or more, even if there's room to
  spare, or its marker is longer than its lines. So a log with many runs of four blank lines can lose
  lines, though it would fit unfolded. A cycle's first and last rounds aren't folded, and nor are cycles
  inside a round.
- A fold counts as omitted once neither its first round nor its last is shown whole, even if it's a start-up
  row. So after the context of an error, a whole round is kept for each fold in it.
- The keeper stores about two budgets of the best lines. What went while better lines needed that
  room doesn't come back, so an excerpt can have newer lines and yet lack part of a lead-up.
- An example isn't shortened to save another code, and nor does a shorter, earlier one take its place.
  A smaller `max_line_bytes` makes room, by cutting every line.
- If a code's first example has been dropped, the earliest that's still stored takes its place, also in
  deciding whether every first example fits.
- Codes "don't fit" when their latest examples are over the budget, with each run of other lines either
  shown or replaced by a gap marker, whichever is shorter.
- Once the keeper has had to forget a code altogether, every later excerpt has the warning and at most
  one example of each code, even if the forgotten code comes back.
- With the warning, a fold of nothing but errors is one line of a context if it can be shown, and otherwise
  none. For an error with a source, that goes by the source's own lines in the fold. An error that the keeper
  has had to forget is no line of a context, even if it was its code's latest.
- The quarter is charged for each row in a context but the most recent error's, and for each gap marker
  that those rows add. A marker that they do away with isn't paid back.
- In the quarter, a row that doesn't fit ends that side of its context. If that's the context of an error
  other than the most recent, older errors get none.
- A code that there's only room for without its context is shown without it.
- The keeper also stores up to a budget of context for the quarter, however many ordinary lines follow. Until
  the codes overflow, that's only for the most recent error and the next, so an older error's may have gone by then.
- Folding goes by a source's id, so a fold can cover several sources that had that id in turn.
- A lead-up is held for up to a budget of rows: the source's own lines, nearest first, and then a round for
  each fold among them. Once a code has been forgotten, only latest examples are held among its errors.
  However many errors it has, its last `lines_before` ordinary lines are also held, in up to a quarter.
- An error that was only stored because it's in a held lead-up never takes the place of a dropped first
  example. With the warning, it comes after the other codes, unless it's in a context.
- In the quarter, a source's row pays for the marker between it and the context nearer its error, even if
  other codes' examples then fill that gap.
- Which start-up rows are within the eighth depends only on how the log began. A row that the warning hides
  still uses its part of the eighth, and gap markers use none.
- In logcut, a code or a source is in decimal or `0x` hex, and has to fit in an int64_t. `ERROR 0` is the
  same kind of error as an `ERROR` with no code.
- logcut ends no source itself, so a source lasts until 256 others have logged since its last line.
