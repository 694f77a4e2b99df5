# Notes

## Open questions
- **How is an error recognized?** SPEC.md doesn't say. The server tells the library, with an integer
  code, since it knows its own errors and guessing from the text would miss some.
- **When are two lines a repeat?** Real lines carry times and ids, so by default numbers are ignored.
  That also folds `status 200` with `status 500`, unless the server reports the second as an error.
  An option asks for exact matches.
- **Should long lines fold if they differ only in the part that's cut off?** They may, even with exact
  matching. Comparing all of a line would make folds strictly true, but fill lead-ups with rows that
  look the same.
- **Should a cycle fold if its marker is longer than its lines?** It does. So a log with many runs of
  four blank lines can lose lines, though it would fit unfolded.
- **If only one of the first and the latest example fits, which stays?** The latest, since the
  customer is most likely calling about that one.
- **What if there are more codes than fit, even at one line each?** The earliest and the most recent
  stay, the ones in between go, and the excerpt says that codes may be missing.
- **Should an example be shortened to save another code?** It isn't, and nor does a shorter, earlier one
  take its place. So four codes with 500-byte lines don't fit in 1,700 bytes. A smaller `max_line_bytes`
  makes room, by cutting every line.
- **Should a keeper recover from a flood of codes?** It doesn't, since any code's only example comes
  before any lead-up. After 3,000 codes in 64 KB, later errors get no lead-up until the server makes a
  new keeper. Part of the budget could be set aside for that, at the cost of more codes.

## Rules that always hold
1. The excerpt is never larger than my byte budget.
2. The lines shown, folded and omitted add up exactly to the lines that I sent.
3. I never lose the only example of one error while another error still has several.
4. The excerpt is in the order of my log, and each gap is counted where it happened.
5. A line is only called folded if it repeats lines that I can see next to it.
6. I get the first and the latest example of each error before anything else, and then what led up
   to them.
7. However long my server runs and whatever it logs, the library doesn't crash it or keep growing.

## Other rules
- One call is one line. A final LF or CR LF is dropped. Other control characters apart from tab, and
  bytes that aren't UTF-8, are written as `\xNN`. A backslash is left as it is.
- Exact matching compares lines as they'd be shown. Otherwise the numbers are taken out of the bytes
  that were sent, and the rest is compared for one byte more than a shown line may have.
- A number is a UUID, or a run of hex digits that follows `0x` or has a decimal digit in it. So by default
  `sda1` and `sdb2` match, and the `ff` in a MAC address is taken for a word.
- Errors fold too, but only with errors of the same code. An example is an error line that's shown.
- A cycle is folded if it has three rounds and that saves two lines or more, even if there's room to
  spare. Its first and last rounds are ordinary lines. Cycles inside a round aren't folded.
- A fold counts as omitted once neither its first round nor its last is shown whole. So
  after the context of an error, a whole round is kept for each fold in it.
- The keeper stores about two budgets of the best lines. What went while better lines needed that
  room doesn't come back, so an excerpt can have newer lines and yet lack part of a lead-up.
- If not every first example fits, those in the middle of the log go.
- If a code's first example has been dropped, the earliest that's still stored takes its place.
- Codes "don't fit" when their latest examples are over the budget, with each run of other lines either
  shown or replaced by a gap marker, whichever is shorter.
- Once the keeper has had to forget a code altogether, every later excerpt has the warning and at most
  one example of each code, even if the forgotten code comes back.
- A log with no errors gives its newest lines.
- logcut takes a line's code from the first `ERROR ` that's followed by a number, in decimal or `0x` hex,
  that fits in an int64_t.
