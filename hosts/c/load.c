// Pushes a long log of one kind through a keeper, checks the excerpt and the memory, and prints the time.
#include <stdio.h>
#include <stdlib.h>
#include <string.h>
#include <sys/resource.h>
#include <time.h>

#include "log_kinds.h"

// An example and a gap take less than this, unless the line is cut.
enum { EXAMPLE_BYTES = 200, CUT_EXAMPLE_BYTES = 550 };

// What the process may grow by however small the budget is, for code, stack and malloc's spare room.
enum { FIXED_BYTES = 1 << 20 };

static double seconds_now(void) {
  struct timespec now;
  clock_gettime(CLOCK_MONOTONIC, &now);
  return (double)now.tv_sec + (double)now.tv_nsec / 1e9;
}

static int64_t peak_bytes(void) {
  struct rusage usage;
  getrusage(RUSAGE_SELF, &usage);
#ifdef __APPLE__
  return usage.ru_maxrss;
#else
  return (int64_t)usage.ru_maxrss * 1024;
#endif
}

static bool shows_line_1(logkeeper_Text text) {
  for (size_t at = 0; at + 2 < text.size; at++) {
    if (memcmp(text.data + at, "\n1", 2) == 0 && strchr(":! ", text.data[at + 2]) != NULL) return true;
  }
  return false;
}

int main(int argc, char **argv) {
  bool has_arguments = argc == 4 || argc == 5;
  Kind kind = 0;
  while (has_arguments && kind < KIND_COUNT && strcmp(argv[1], kind_names[kind]) != 0) kind++;
  if (!has_arguments || kind == KIND_COUNT) {
    fputs("usage: load chatter|cycles|errors|codes|tiny|binary|workers|requests|unended|reused LINES BYTES"
          " [FIRST_LINES]\n", stderr);
    return 2;
  }

  int64_t lines = atoll(argv[2]);
  logkeeper_Options options = logkeeper_default_options(atoll(argv[3]));
  if (argc == 5) options.first_lines = atoll(argv[4]);
  logkeeper_KeeperOrBadOption made = logkeeper_Keeper_new(&options);
  if (made.kind == logkeeper_KeeperOrBadOption_failed) {
    fputs("load: the budget or the count of first lines is out of range\n", stderr);
    return 2;
  }

  int64_t peak_before = peak_bytes();
  double start = seconds_now();
  for (int64_t number = 0; number < lines; number++) add_line(&made.ok, kind, number);
  double added = seconds_now();
  logkeeper_Excerpt excerpt = logkeeper_Keeper_excerpt(&made.ok);
  double finished = seconds_now();

  int64_t peak = peak_bytes();
  printf("%-8s %.0f ns a line, an excerpt of %zu bytes in %.1f ms, a peak of %ld KB\n", kind_names[kind],
         (added - start) * 1e9 / (double)lines, excerpt.text.size, (finished - added) * 1e3, (long)(peak / 1024));

  int64_t codes = kind == CODES ? lines : COMMON_CODES;
  bool must_have_every_code = (codes + 1) * (kind == BINARY ? CUT_EXAMPLE_BYTES : EXAMPLE_BYTES) <= options.budget;
  bool must_lack_codes = kind == CODES && (int64_t)excerpt.error_codes.size < lines;
  bool has_room_for_start = 8 * CUT_EXAMPLE_BYTES <= options.budget &&
                            (excerpt.may_lack_codes || 2 * (codes + 1) * CUT_EXAMPLE_BYTES <= options.budget);
  bool must_show_start = options.first_lines > 0 && lines > 0 && has_room_for_start;
  bool is_right = (int64_t)excerpt.text.size <= options.budget &&
                  excerpt.shown + excerpt.folded + excerpt.omitted == lines &&
                  (!must_show_start || shows_line_1(excerpt.text)) &&
                  (excerpt.may_lack_codes ? !must_have_every_code : !must_lack_codes);
  logkeeper_drop_Excerpt(&excerpt);
  logkeeper_drop_Keeper(&made.ok);
  if (!is_right) fputs("load: the excerpt is wrong\n", stderr);

  int64_t growth = peak - peak_before - FIXED_BYTES - held_bytes(kind, &options);
  bool is_small = growth / budgets_of_memory(kind) <= options.budget;
  if (!is_small) fputs("load: it took too much memory\n", stderr);
  return is_right && is_small ? 0 : 1;
}
