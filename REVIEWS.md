# Reviews

## 2027-01-08, of d87b1e0

No bug found. The gaps below are all named in README.md or NOTES.md, and are for the owner to decide.

### What was tried

All of it went through the C interface of a release.

- 37,000 random logs with cycles, sources, floods of codes and start-up lines, at budgets of 512 to 20,000.
  Examples, start-up rows and context were shown wherever a separate model found ample room for them.
- About 20,000 more draws, each compared with a keeper that trims nothing, if the two folded alike. About 1% differed.
  In the three that lacked most lead-up, the excerpt still kept to the order in README.md.
- 100,000 pairs of lines with numbers, hex ids and UUIDs, against a separate model of which lines match.
- Lines that look like markers, control bytes, bad UTF-8, lines of 200 MB, the lowest code and id, an excerpt
  piped back into logcut, a full disk, and four threads that ask for excerpts at once.
- 576 mixes of options, from 0 to 2^56, with a million lines each and budgets of up to 4 MB. The slowest took
  8.5 µs a line. With a budget of 4 MB, a flood of codes and thousands of sources, one `add` took up to 3 s.

### Gaps that could hurt a user, worst first

Options are the defaults unless given. The banner, the ordinary lines and the `config key` errors are those of
TICKET.md's cases.

1. **With a middling number of codes, the version and every lead-up are missing, and there's no warning.**
   Budget 4,096, `first_lines` 3. The banner and 5,000 ordinary lines. Then N `config key` codes, twice over, with
   50 ordinary lines after each error. Then error 28 and 5,000 more lines. With N from 20 to 38, the excerpt has
   neither the version nor any line before error 28, since first examples take the room. With N of 39, it has the
   warning, the version and all 20 lines. At 64 KB, N of 320 or 600 loses both, and 700 has both.
   Should start-up rows and the most recent error's lead-up go ahead of first examples?
2. **By default, a number that matters is folded away, however much room there is.** Budget 65,536. 50 lines of
   `GET /pay status 200`, one of `GET /pay status 500`, 50 more of the first, and an error. The excerpt is 156 bytes,
   and calls the 500 a repeat. Settings go the same way: with `first_lines` 6, a version and then
   `listen 10.0.0.0:8080` to `listen 10.0.0.4:8084` show only the first address and the last.
   Should start-up lines, at least, be matched exactly?
3. **One long start-up line loses all those after it.** Budget 2,048, `first_lines` 3. The banner, with a first line of
   264 bytes, and 5,000 ordinary lines. None of the three is shown, as the ticket asks. Should that line be cut instead?
4. **A log that would fit can lose lines to folding.** Budget 1,024. 20 different lines of 11 bytes, each followed by
   four blank ones. The first 25 lines are omitted. With `longest_cycle` 0, all 100 are shown in 763 bytes.
5. **One flood costs every later first example.** Budget 4,096. 40 codes with lines of 306 bytes, 1,000 ordinary lines,
   the same 40 codes with lines of 10 bytes, and then error 28 twice, 30 lines apart. All 41 codes are shown, yet the
   excerpt has the warning, and lacks the first error 28.
6. **A request that stalls loses its lead-up if others aren't ended.** Two lines from source 7, one line from each of
   5,000 other sources, and an error from 7. Neither of its lines is shown, and nothing says that it was pushed out.
   logcut ends no source, so this is what it does with a new id for each request.
7. **logcut takes a date or a time for a code.** `ERROR 2027-01-08 10:15:03 net failed` has code 2027, so all the errors
   in such a log count as one. `ERROR: no space` isn't an error. With the tag `req=`, `req=7fa3` and `req=7b00` are
   both source 7.
8. **With folding off, the error that causes the warning can have no lead-up,** despite rule 8 in NOTES.md. Budget 4,096,
   `longest_cycle` 0. 36 `config key` errors, each followed by 50 ordinary lines, and the first 20 each just after a
   396-byte error with the same code. Then 1,047 ordinary lines, error 28, and 1,000 more. No line before error 28 is
   shown. With 1,067 in place of 1,047, 19 are, and with the default `longest_cycle`, all 20.

## 2027-01-08, a second review, of aa0dcc8

No bug found. The gaps below all follow from rules in README.md or NOTES.md, and are for the owner to decide.

### What was tried

All of it went through the C interface of a release, and looked where the first review didn't.

- 300,000 excerpts, taken along the way in 12,000 random logs of floods, bursts, cycles and reused ids. The 161,000
  with the warning were checked against a separate model of the latest error's context and the start-up rows.
  One log fell short, which is gap 11. In none did context, sources or start-up lines cause the warning, or cost
  a first example when all of those fitted without them.
- The same logs against the library as it was before each of the last three tickets, wherever that ticket said
  that nothing changes. All 161,000 pairs of texts were the same.
- Every Unicode character, and 50,000 cut and escaped lines that were built from a known answer.
- Failing each of a run's 260 allocations inside `logkeeper_TRY`, a null line of no bytes, a keeper that outlives
  its thread, a stack of 80 KB and a fork. Valgrind found nothing. C99, C++, static and shared builds all worked.
- 600 mixes of workloads and options at 1 MB, with ids and codes that are multiples of 2^12 or 2^32. The slowest
  took 6 µs a line. With the default context, time and memory grew about in step with the budget, up to 32 MB.
- logcut with an empty file, one cut short, UTF-16, a folder for its input, and a closed output.

### More gaps that could hurt a user, worst first

The budget is 65,536 and the other options are the defaults, unless given. The lines are those of TICKET.md's cases.

9. **After a flood, a failure that comes in a burst has no lead-up.** 3,000 `config key` codes, 5,000 ordinary lines,
   21 errors with code 28, each `no space left for W`, and 5,000 more lines. None of the lines that led up to the
   burst is shown, though most of the quarter is unused. The 20 earlier errors are hidden, yet they use up
   `lines_before`. With one error, or with no flood, all 20 lines are shown. Should hidden errors count as context?
10. **Padded or signed numbers, and short hex ids, stop lines from folding.** 100,000 lines of `took %d ms`, with random
    numbers from 1 to 200, fold all but two. With `took %3d ms` under 1% fold, and the rest fill the file or are omitted.
    So it goes with `clock offset %d ms`, from -50 to 50. With `request %04x done`, 28% fold. README.md says that lines
    which differ only in times, counts or hex ids are repeats, and only NOTES.md has the narrower rule.
    Should a number include its sign and the spaces before it?
11. **Gap 8 happens with the default options too, if the server retries before it fails.** Budget 4,096. 5,000 ordinary
    lines. 38 `config key` codes, twice over, with 50 ordinary lines after each error. 10,000 lines of
    `waiting for the disk`. Error 28, padded to 150 bytes so that it causes the warning, and 5,000 more lines. The
    retries are shown, but none of the 17 lines of context before them. Without the retries, all 20 lines are shown.
12. **Reloading a bad configuration pushes out the real failure.** 1,000 `config key` codes, 5,000 ordinary lines,
    error 28, 5,000 more, and the first 500 of those codes again. The excerpt has the warning and 816 `config key`
    errors, but not error 28, which is now in the middle.
13. **logcut finds its tag and `ERROR ` inside other words.** With the tag `id=`, both `pid=40 id=7` and `pid=40 id=8`
    are source 40. `status NO_ERROR 0` is an error, and `ERROR 42P01` and `ERROR 42P07` are both code 42.
    An `ERROR` with a color code or a tab after it isn't an error.
14. **A `longest_cycle` that's meant as "no limit" makes an excerpt very slow.** With 2^56, which is accepted, an excerpt
    took 2 s after 50,000 ordinary lines, and 30 s after 200,000. README.md only says that time grows with the option.
