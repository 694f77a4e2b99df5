# logkeeper

A library for a C server that reduces a log of any length to a support file of a fixed size. It folds
repeating groups of lines, keeps the lead-up to each distinct error, and counts what it leaves out.
It opens no files: the server pushes lines in, and asks for the excerpt when it wants one.

## Try it

    stet release logkeeper.stet --lib c -o dist/c
    cc -O2 -iquote dist/c hosts/c/logcut.c dist/c/liblogkeeper.a -pthread -o dist/logcut
    hosts/c/sample_log.sh | dist/logcut 512

That cuts 148,005 lines down to 512 bytes. With 2000, the whole day fits.

    [log of 148005 lines: 7 shown, 9996 folded, 138002 omitted]
    [... 80002 lines omitted]
    80003! error 28: 11:06:41 ERROR 28 no space left for journal.2
    [... 18001 lines omitted]
    98005: 13:36:42 reconnecting, attempt 1
    98006! error 111: 13:36:43 ERROR 111 connection refused
    [... 9996 lines folded in a cycle of 2, with 4998 errors]
    108003: 15:00:01 reconnecting, attempt 5000
    108004! error 111: 15:00:02 ERROR 111 connection refused
    108005: 15:00:02 connected
    [... 39999 lines omitted]
    148005: 20:33:22 200 in 2 ms

## Call it

Compile this in the same way as logcut.c.

```c
#include <stdio.h>
#include <string.h>

#include "logkeeper.h"

static logkeeper_Bytes bytes(const char *text) {
  return (logkeeper_Bytes){(const uint8_t *)text, strlen(text)};
}

int main(void) {
  logkeeper_Options options = logkeeper_default_options(64 * 1024);
  logkeeper_KeeperOrBadOption made = logkeeper_Keeper_new(&options);
  if (made.kind == logkeeper_KeeperOrBadOption_failed) return 1;  // made.failed names the option.
  logkeeper_Keeper *keeper = &made.ok;

  logkeeper_Keeper_add(keeper, bytes("opening the journal"));
  logkeeper_Keeper_add_error(keeper, 28, bytes("no space left"));

  logkeeper_Excerpt excerpt = logkeeper_Keeper_excerpt(keeper);
  fwrite(excerpt.text.data, 1, excerpt.text.size, stdout);  // The text has no zero byte after it.
  logkeeper_drop_Excerpt(&excerpt);
  logkeeper_drop_Keeper(keeper);
}
```

A keeper has no lock of its own. If threads share one, hold a lock around each call, as
hosts/c/test_api.c does. Running out of memory aborts the process, unless the calls are inside
`logkeeper_TRY`, which logkeeper_rt.h describes, and so does a `matching` that isn't one of its two
constants. The library doesn't remove secrets from lines.

| Option | Default | Meaning |
|-|-|-|
| `budget` | | The most bytes that an excerpt may take, markers included. At least 512. |
| `lines_before`, `lines_after` | 20, 3 | The context of an error. A fold counts as one line. |
| `max_line_bytes` | 400 | A longer line is cut, and ends with `[+N bytes]`. It's also cut at a quarter of the budget. |
| `longest_cycle` | 32 | The most lines in a repeating group, or 0 to fold nothing. Time and memory grow with it. |
| `matching` | `logkeeper_Matching_ignoring_numbers` | Lines that differ only in times, counts or hex ids are repeats. `logkeeper_Matching_exact` compares all the text. |

## What gets the room

1. The latest example of each error code.
2. The first example of each.
3. The context of those, and the last `lines_before` lines of the log. These all shrink from the
   outside in, the oldest first.
4. The other examples, each with its context, newest first.
5. The other lines, newest first.

If even the first item doesn't fit, the codes in the middle of the log go, and the excerpt says
`[too many error codes: some may have no example]`.

## Cost

hosts/c/load.c measures these. With a budget of 64 KB and lines of 77 bytes, a line takes about
0.5 µs, an excerpt 2 to 4 ms, and the whole process under 4 MB, even after 100 million lines. Memory and an
excerpt's time grow with the budget: at 1 MB they're about 30 MB and 50 ms, or 100 MB and 300 ms if
each line is one letter. Each time that two budgets of text have arrived, one call takes longer,
to trim what's stored.

## What's proved

For any sequence of calls, and any bytes:

- An excerpt's text is never larger than the budget. Each candidate is measured, and the one to fall
  back on is proved to fit.
- Its `shown`, `folded` and `omitted` add up to the number of lines that were added.
- If a code that was received is missing from its `error_codes`, then `may_lack_codes` is set, and no
  code is there twice.
- No index, sum or conversion in the library's own code can fail, until the line count passes 2^56.

## What's only tested

- That the text agrees with those counts and codes, has the log's own lines in order, and counts each
  gap and fold where it happened. tests/promises.tests reads it back for random logs.
- That the room is used, and in the order above, so that a code is only dropped when it has to be.
- That cycles are found, and that folded lines repeat a round that's shown beside them.
- The escaping and cutting of lines, the bound on memory, that each call ends, and the C programs.
