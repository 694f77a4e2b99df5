# logkeeper

logkeeper is a library for a C server that runs where only a small support file may leave the building. The
server passes it every line of its log, however long that gets. On request, it returns an *excerpt* that fits in
a fixed number of bytes, the *budget*. The excerpt shows each distinct error and what led up to it, folds groups
of lines that repeat, and counts what it leaves out. The library opens no files, and doesn't remove secrets.

## Call it from C

Make a *keeper*, add each line to it, and ask for the excerpt. The library doesn't search the text for errors.
You say which lines are errors, and give each an integer *code*, which is the same for errors of the same kind.

Save this as example.c, in this folder.

```c
#include <stdio.h>
#include <string.h>

#include "logkeeper.h"

static logkeeper_Bytes bytes(const char *text) {
  return (logkeeper_Bytes){(const uint8_t *)text, strlen(text)};
}

int main(void) {
  logkeeper_Options options = logkeeper_default_options(64 * 1024);
  logkeeper_KeeperOrBadOption made = logkeeper_Keeper_new(&options);
  if (made.kind == logkeeper_KeeperOrBadOption_failed) return 1;  // made.failed names the option.
  logkeeper_Keeper *keeper = &made.ok;

  logkeeper_Keeper_add(keeper, bytes("opening the journal"));
  for (int i = 0; i < 1000; i++) logkeeper_Keeper_add(keeper, bytes("waiting for the disk"));
  logkeeper_Keeper_add_error(keeper, 28, bytes("no space left"));

  logkeeper_Excerpt excerpt = logkeeper_Keeper_excerpt(keeper);
  fwrite(excerpt.text.data, 1, excerpt.text.size, stdout);  // The text has no zero byte after it.
  logkeeper_drop_Excerpt(&excerpt);
  logkeeper_drop_Keeper(keeper);
}
```

Then build the library, and compile and run the program. For a library that you ship, use `stet release` in place
of `stet build`. That takes a few minutes, since it also runs the proofs and the tests.

    stet build logkeeper.stet --lib c -o dist/c
    cc -O2 -iquote dist/c example.c dist/c/liblogkeeper.a -pthread -o dist/example
    dist/example

It prints this excerpt.

```text
[log of 1002 lines: 4 shown, 998 folded, 0 omitted]
1: opening the journal
2: waiting for the disk
[... 998 lines folded in a cycle of 1]
1001: waiting for the disk
1002! error 28: no space left
```

A keeper has no lock of its own. If threads share one, hold a lock around each call, as
hosts/c/test_api.c does. Running out of memory aborts the process, unless the calls are inside
`logkeeper_TRY`, which logkeeper_rt.h describes, and so does a `matching` that isn't one of its two
constants.

## Read an excerpt

The first line is a header, which accounts for every line of the log. This page uses these words for the rest.

- A *row* is one line of the excerpt that stands for a part of the log. It's either a line of the log, with its
  number, or a *marker* in brackets for a fold or a gap.
- A *fold* stands for lines that repeat the ones shown beside it. A group of lines that repeats is a *cycle*, and
  each time through it is a *round*.
- A *gap* stands for lines that were omitted for lack of room.
- An *example* of a code is an error line with that code. Each code's first and latest examples are favored.
  A line that isn't an error is *ordinary*.
- An error's *lead-up* is the lines just before it. Its *context* is its lead-up and the lines just after it.
- The *warning* is the line `[too many error codes: some may have no example]`. It follows the header when the
  log has had more codes than the budget could hold.

## Options

Change these in the `logkeeper_Options` before you make the keeper.

| Option | Default | Meaning |
|-|-|-|
| `budget` | | The most bytes that an excerpt may take, markers included. At least 512. |
| `lines_before`, `lines_after` | 20, 3 | The context of an error. A fold counts as one line. |
| `max_line_bytes` | 400 | A longer line is cut, and ends with `[+N bytes]`. It's also cut at a quarter of the budget. |
| `longest_cycle` | 32 | The most lines in a repeating group, or 0 to fold nothing. Time and memory grow with it. |
| `matching` | `logkeeper_Matching_ignoring_numbers` | Lines that differ only in times, counts or hex ids, or in the spaces around those, are repeats. A sign still counts, since -1 often means a failure, and so does a hex id that has only letters and no `0x`. `logkeeper_Matching_exact` compares numbers and spaces too. Neither looks at all of a line that's cut. |
| `max_sources` | 256 | The most sources that may be open, and at least 1. One more ends the source whose last line is oldest. |
| `first_lines` | 0 | Lines 1 to this are the start-up lines, such as the version and the settings. They're favored however many lines follow, in up to an eighth of the budget. |

## Follow a request

If workers interleave their lines, give each line a source: any `int64_t`, such as a worker, connection or
request id. An error's context is then its own source's lines, however far apart they are.

```c
logkeeper_Keeper_add_from(keeper, 7, bytes("accepted"));
logkeeper_Keeper_add_from(keeper, 8, bytes("accepted"));
logkeeper_Keeper_add_error_from(keeper, 7, 28, bytes("no space left"));
logkeeper_Keeper_end_source(keeper, 7);
```

On a new keeper, those calls give this excerpt.

    [log of 3 lines: 3 shown, 0 folded, 0 omitted]
    1 @7: accepted
    2 @8: accepted
    3 @7! error 28: no space left

A source is open from its first line until it's ended, and all that time its lead-up is held, up to what one
excerpt could show. After that its errors keep their context, and a line with the same id opens a new source.
End the sources that you're done with, or they'll count towards `max_sources`, and push out one that has stalled.
The context of an error with no source, and of the log's end, is the neighboring lines, whatever their sources.

**The ids decide what folds,** since lines are only repeats if they have the same id, or none. With a new id for
each request, a thousand alike requests don't fold at all. A worker's or a slot's id, ended after each request,
gives the same context and lets them fold. A cycle is still one of the whole log, so a source's retries don't
fold if other lines come irregularly between them.

## Cut a log file with logcut

hosts/c/logcut.c is a small program that reads a log and writes its excerpt. Once the library is built, these
commands run it on a made-up day in the life of a server.

    cc -O2 -iquote dist/c hosts/c/logcut.c dist/c/liblogkeeper.a -pthread -o dist/logcut
    hosts/c/sample_log.sh | dist/logcut 512

That cuts 148,005 lines down to 512 bytes. With a budget of 2000, the whole day fits.

    [log of 148005 lines: 7 shown, 9996 folded, 138002 omitted]
    [... 80002 lines omitted]
    80003! error 28: 11:06:41 ERROR 28 no space left for journal.2
    [... 18001 lines omitted]
    98005: 13:36:42 reconnecting, attempt 1
    98006! error 111: 13:36:43 ERROR 111 connection refused
    [... 9996 lines folded in a cycle of 2, with 4998 errors]
    108003: 15:00:01 reconnecting, attempt 5000
    108004! error 111: 15:00:02 ERROR 111 connection refused
    108005: 15:00:02 connected
    [... 39999 lines omitted]
    148005: 20:33:22 200 in 2 ms

logcut has to find the errors in the text. A line's code is the first number after `ERROR `. A line with no code is
an error with code 0 if it has `ERROR` with no ASCII letter, digit or underscore on either side. **All such lines
count as one kind of error,** so only the first and the latest of them are favored.

`logcut BYTES TAG` also gives a line a source, from the first TAG that has a number after it. With
`worker=`, the line `worker=12 accepted` has source 12.

A number isn't a code or a source if an ASCII letter follows it, or one of `-`, `:`, `.` or `/` and then a digit,
as in `7fa3` or `2027-01-08`. The search then goes on along the line.

## Limits

- **With the warning, reloading a bad configuration can push out a real failure that came before it.** The codes
  in the middle of the log go first. So if hundreds of codes are logged before a failure, and hundreds again after
  it, the excerpt may be full of those and lack the failure.
- **logcut finds its tag, and `ERROR ` with a code, inside longer words.** It takes `status NO_ERROR 0` for an
  error. With the tag `id=`, the line `pid=40 id=7` has source 40. With a space at the start of the tag, it has 7.
- **With a huge `longest_cycle`, an excerpt's time grows with the square of the log's length.** Don't use one to
  mean "no limit". With 2^56, an excerpt took 2 s after 50,000 lines, and 20 to 30 s after 200,000.

NOTES.md has the finer rules.

## What gets the room

An excerpt takes rows in one of three orders, until its budget is full. A log with no errors gives its newest lines.

While the latest and the first example of every code all fit, the order is:

1. The latest example of each error code.
2. The first example of each.
3. The start-up rows, earliest first.
4. The context of those examples, and the last `lines_before` lines of the log. These all shrink from the
   outside in, the oldest first. Then a whole round for each fold among them.
5. The neighboring lines of those examples that have a source, in the same way.
6. The other examples, each with its context, newest first.
7. The other lines, newest first.

A run of lines among the first two is shown if it's shorter than the gap marker that would replace it.

The start-up rows are those of lines 1 to `first_lines`, whichever call added them, and of any fold that begins
among them. With their line endings, they're favored for up to an eighth of the budget, rounded down. The first
that would go over that, and those after it, are treated like any other rows. Being one gives a line no context.

If every code fits but not every first example does, the order is:

1. The latest example of each error code.
2. The start-up rows, earliest first.
3. The most recent error's context, nearest lines first, in up to a quarter of the budget. Its lines and
   its bytes are counted as they are with the warning, below, so it passes over earlier examples.
4. The first examples. Those in the middle of the log go first.
5. The rest, in the order of the first list.

If even the latest examples don't fit, the excerpt has the warning, and the order is:

1. The most recent error.
2. Context, in up to a quarter of the budget, counting its rows and the markers that they add. First comes
   that of the most recent error, nearest lines first. Then the last `lines_before` lines of the log, newest
   first. Then that of each other error that's shown, newest first. An error in a context is only shown if
   it's the latest example of its code. Any other is counted in a gap, and isn't one of `lines_before` or
   `lines_after`, so a burst of any length has the lines that led up to it.
3. The start-up rows, earliest first, which take nothing from the quarter even if they're in a context. An
   error among them is also only shown if it's the latest example of its code.
4. The latest example of each other code. Those in the middle of the log go first.
5. Other ordinary lines, in the order of the first list. The neighbors of an error with a source are among these.

That context stays however many ordinary lines follow it. It never causes the warning, and the error that does
cause it gets its context like any later one.

## Cost

Plan on about 1 µs for each line. Memory and an excerpt's time grow with the budget and the open sources, and not
with the length of the log. hosts/c/load.c measured these figures, for the whole process, with lines of 77 bytes.

| Budget | Open sources | Memory | An excerpt takes |
|-|-|-|-|
| 64 KB | 0 | 3 MB | 2 ms |
| 64 KB | 256 | 8 MB | 8 ms |
| 1 MB | 0 to 256 | 20 to 35 MB | 30 to 80 ms |

Very short lines cost the most: if each is one letter, a budget of 1 MB takes 90 MB and 300 ms. Now and then, a call
that adds a line takes longer, because it trims what's stored. That happens about once for each two budgets of text.

## What's proved

These hold for any sequence of calls, and any bytes. They're claims on the exports in logkeeper.stet, and
compare the excerpt's text with the whole log. The header of a release lists them as proved.
That of a `stet build` doesn't, since a build runs no proofs.

- **The budget.** The text is never larger than the budget in the options.
- **The options.** They're refused only if one is below its minimum, or the budget or a count is above 2^56.
- **The counts.** The text is a header, perhaps the warning, and then one row for each shown line, fold
  and gap, in the log's order. The rows cover every line once, and the header has their totals. Each gap
  and fold has the right counts of lines and errors for where it stands. The fields beside the text
  agree with it, though the order of `error_codes` is only tested.
- **The lines.** A shown line has the number, the source and the code that it was added with. It has no ASCII
  control character but tab, so it can't pass for two rows. If it's all printable ASCII and short enough not to
  be cut, its text is unchanged. What's shown of any other line's text is only tested.
- **The folds.** Each folded line has the same code and source id as the line one round earlier, and a whole round
  is shown just before the fold or just after. With exact matching, the two lines would be shown with the same
  text. Which lines match when numbers are ignored is only tested.
- **The examples.** Without the warning, the text has the latest example of every code in the log. With it,
  the most recent error is still shown, no code has two examples, and each example is its code's latest.
- **A code only goes when there are too many.** The warning only appears if, at some point in the log,
  an excerpt of nothing but each code's latest example and the gap markers between them would have been over
  the budget. Until then, no context, held lead-up or start-up line costs a code.
- **What's stored** is limited by the options alone. A line counts as its text and 8 bytes, and a fold or a gap as 8.
  - The limit is 6 budgets, plus 4 × `longest_cycle` lines of the greatest length, plus 16 bytes.
  - If `first_lines` isn't 0, add three quarters of a budget.
  - If any line has had a source, add 9 × (`max_sources` + 4 × `longest_cycle`) budgets. With the default
    options that's 3,456 budgets, far more than was measured under Cost.

  This isn't a limit on real memory, which is several times what's stored, and is only tested. It leaves out the
  record of each source, and the copies of the newest lines that are kept to find repeats.
- **No crash or hang.** Adding a line, ending a source and asking for an excerpt always end. No call with valid arguments
  panics, until the line count passes 2^56.

The proofs are about the Stet source. They assume Stet's standard library, that memory doesn't run out,
and that the C caller keeps the rules at the top of the header.

## What's only tested

`stet test --scripts` runs the tests. They check the following, which no proof covers.

- First examples and lead-ups get the room in the orders above, and context costs no first example while
  they all fit. tests/reload.tests has exact cases, and tests/order.tests, tests/quarter.tests and tests/tight.tests
  check random logs.
- A source's lead-up is held and shown, a source ends when it should, and a held error pushes out no other example.
  tests/sources.tests has exact cases, and the random logs of the order, the quarter and the promises have sources too.
- The start-up rows which `first_lines` asks for are kept and shown, in their place in each order, and cost none
  of the quarter, and no first example while those all fit. The step that picks the rows within the eighth is
  proved by itself, but the proofs would allow a keeper that ignored the option.
  tests/start_up.tests has exact cases, and the random logs run both with start-up lines and without.
- An excerpt with the warning has its context, past any hidden errors and whenever the codes overflowed, and
  this keeps to a quarter of the budget.
  tests/flood.tests has exact cases, and tests/quarter.tests and tests/order.tests check random logs.
- No code or first example goes if writing out short lines in place of gap markers would make room.
  tests/tight.tests checks that with no byte to spare.
- The room is used, by other lines or by as many codes as fit. The proofs would allow an excerpt
  with no lines but the errors that they name.
- Cycles are found, and a line is escaped and cut as NOTES.md says.
  tests/promises.tests reads random logs' excerpts back, with both kinds of matching, cut and escaped
  lines, and cycles of up to 40. tests/repeats.tests checks which lines match.
- Real memory stays small.
  hosts/c/test_memory.c counts every allocated byte, and checks that the total levels off, however
  many sources come and go, and that an excerpt and a dropped keeper leave nothing behind.
  hosts/c/load.c checks the process's peak.
- The C programs work, including the example above. The scripts in test/ run them.
  slow/header.sh, which `stet test` doesn't run, checks the header of a release.

Times are measured, and not checked.
