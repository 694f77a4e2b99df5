// Pushes a long log of one kind through a keeper, checks the excerpt, and prints the time and memory.
#include <stdio.h>
#include <stdlib.h>
#include <string.h>
#include <sys/resource.h>
#include <time.h>

#include "logkeeper.h"

typedef enum { CHATTER, CYCLES, ERRORS, CODES, TINY, KIND_COUNT } Kind;
static const char *const kind_names[KIND_COUNT] = {"chatter", "cycles", "errors", "codes", "tiny"};

// Every kind but CODES draws from this many codes. An example and a gap take less than EXAMPLE_BYTES.
enum { COMMON_CODES = 50, EXAMPLE_BYTES = 200 };

static double seconds_now(void) {
  struct timespec now;
  clock_gettime(CLOCK_MONOTONIC, &now);
  return (double)now.tv_sec + (double)now.tv_nsec / 1e9;
}

static uint64_t next_random(void) {
  static uint64_t state = 1;
  state = state * 6364136223846793005u + 1442695040888963407u;
  return state >> 33;
}

static void add_line(logkeeper_Keeper *keeper, Kind kind, int64_t number) {
  static char text[] = "2027-01-07T10:00:00.000 worker 3 finished request 12345 for user ... in 31 ms";
  char *user = text + strlen("2027-01-07T10:00:00.000 worker 3 finished request 12345 for user ");
  for (int i = 0; i < 3; i++) user[i] = (char)('g' + (kind == CYCLES ? (uint64_t)number : next_random()) % 20);

  logkeeper_Bytes line = {(const uint8_t *)text, sizeof text - 1};
  if (kind == TINY) line = (logkeeper_Bytes){(const uint8_t *)user, 1};

  if (kind == CODES) {
    logkeeper_Keeper_add_error(keeper, number, line);
  } else if (kind == ERRORS || next_random() % 1000 == 0) {
    logkeeper_Keeper_add_error(keeper, (int64_t)(next_random() % COMMON_CODES), line);
  } else {
    logkeeper_Keeper_add(keeper, line);
  }
}

int main(int argc, char **argv) {
  Kind kind = 0;
  while (argc == 4 && kind < KIND_COUNT && strcmp(argv[1], kind_names[kind]) != 0) kind++;
  if (argc != 4 || kind == KIND_COUNT) {
    fputs("usage: load chatter|cycles|errors|codes|tiny LINES BYTES\n", stderr);
    return 2;
  }

  int64_t lines = atoll(argv[2]);
  logkeeper_Options options = logkeeper_default_options(atoll(argv[3]));
  logkeeper_KeeperOrBadOption made = logkeeper_Keeper_new(&options);
  if (made.kind == logkeeper_KeeperOrBadOption_failed) {
    fputs("load: the budget is out of range\n", stderr);
    return 2;
  }

  double start = seconds_now();
  for (int64_t number = 0; number < lines; number++) add_line(&made.ok, kind, number);
  double added = seconds_now();
  logkeeper_Excerpt excerpt = logkeeper_Keeper_excerpt(&made.ok);
  double finished = seconds_now();

  struct rusage usage;
  getrusage(RUSAGE_SELF, &usage);
  printf("%-8s %.0f ns a line, an excerpt of %zu bytes in %.1f ms, a peak of %ld KB\n", kind_names[kind],
         (added - start) * 1e9 / (double)lines, excerpt.text.size, (finished - added) * 1e3, usage.ru_maxrss);

  int64_t codes = kind == CODES ? lines : COMMON_CODES;
  bool must_have_every_code = (codes + 1) * EXAMPLE_BYTES <= options.budget;
  bool must_lack_codes = kind == CODES && (int64_t)excerpt.error_codes.size < lines;
  bool is_right = (int64_t)excerpt.text.size <= options.budget &&
                  excerpt.shown + excerpt.folded + excerpt.omitted == lines &&
                  (excerpt.may_lack_codes ? !must_have_every_code : !must_lack_codes);
  logkeeper_drop_Excerpt(&excerpt);
  logkeeper_drop_Keeper(&made.ok);
  if (!is_right) fputs("load: the excerpt is wrong\n", stderr);
  return is_right ? 0 : 1;
}
