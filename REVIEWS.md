# Reviews

## 2027-01-08, of d87b1e0

No bug found. The gaps below are all named in README.md or NOTES.md, and are for the owner to decide.

### What was tried

All of it went through the C interface of a release.

- 37,000 random logs with cycles, sources, floods of codes and start-up lines, at budgets of 512 to 20,000.
  Examples, start-up rows and context were shown wherever a separate model found ample room for them.
- About 20,000 more draws, each compared with a keeper that trims nothing, if the two folded alike. About 1% differed.
  In the three that lacked most lead-up, the excerpt still kept to the order in README.md.
- 100,000 pairs of lines with numbers, hex ids and UUIDs, against a separate model of which lines match.
- Lines that look like markers, control bytes, bad UTF-8, lines of 200 MB, the lowest code and id, an excerpt
  piped back into logcut, a full disk, and four threads that ask for excerpts at once.
- 576 mixes of options, from 0 to 2^56, with a million lines each and budgets of up to 4 MB. The slowest took
  8.5 µs a line. With a budget of 4 MB, a flood of codes and thousands of sources, one `add` took up to 3 s.

### Gaps that could hurt a user, worst first

Options are the defaults unless given. The banner, the ordinary lines and the `config key` errors are those of
TICKET.md's cases.

1. **With a middling number of codes, the version and every lead-up are missing, and there's no warning.**
   Budget 4,096, `first_lines` 3. The banner and 5,000 ordinary lines. Then N `config key` codes, twice over, with
   50 ordinary lines after each error. Then error 28 and 5,000 more lines. With N from 20 to 38, the excerpt has
   neither the version nor any line before error 28, since first examples take the room. With N of 39, it has the
   warning, the version and all 20 lines. At 64 KB, N of 320 or 600 loses both, and 700 has both.
   Should start-up rows and the most recent error's lead-up go ahead of first examples?
2. **By default, a number that matters is folded away, however much room there is.** Budget 65,536. 50 lines of
   `GET /pay status 200`, one of `GET /pay status 500`, 50 more of the first, and an error. The excerpt is 156 bytes,
   and calls the 500 a repeat. Settings go the same way: with `first_lines` 6, a version and then
   `listen 10.0.0.0:8080` to `listen 10.0.0.4:8084` show only the first address and the last.
   Should start-up lines, at least, be matched exactly?
3. **One long start-up line loses all those after it.** Budget 2,048, `first_lines` 3. The banner, with a first line of
   264 bytes, and 5,000 ordinary lines. None of the three is shown, as the ticket asks. Should that line be cut instead?
4. **A log that would fit can lose lines to folding.** Budget 1,024. 20 different lines of 11 bytes, each followed by
   four blank ones. The first 25 lines are omitted. With `longest_cycle` 0, all 100 are shown in 763 bytes.
5. **One flood costs every later first example.** Budget 4,096. 40 codes with lines of 306 bytes, 1,000 ordinary lines,
   the same 40 codes with lines of 10 bytes, and then error 28 twice, 30 lines apart. All 41 codes are shown, yet the
   excerpt has the warning, and lacks the first error 28.
6. **A request that stalls loses its lead-up if others aren't ended.** Two lines from source 7, one line from each of
   5,000 other sources, and an error from 7. Neither of its lines is shown, and nothing says that it was pushed out.
   logcut ends no source, so this is what it does with a new id for each request.
7. **logcut takes a date or a time for a code.** `ERROR 2027-01-08 10:15:03 net failed` has code 2027, so all the errors
   in such a log count as one. `ERROR: no space` isn't an error. With the tag `req=`, `req=7fa3` and `req=7b00` are
   both source 7.
8. **With folding off, the error that causes the warning can have no lead-up,** despite rule 8 in NOTES.md. Budget 4,096,
   `longest_cycle` 0. 36 `config key` errors, each followed by 50 ordinary lines, and the first 20 each just after a
   396-byte error with the same code. Then 1,047 ordinary lines, error 28, and 1,000 more. No line before error 28 is
   shown. With 1,067 in place of 1,047, 19 are, and with the default `longest_cycle`, all 20.
