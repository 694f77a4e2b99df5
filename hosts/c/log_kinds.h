// Makes endless logs of several kinds, for load.c and test_memory.c.
#pragma once
#include <string.h>

#include "logkeeper.h"

// The kinds from WORKERS on have sources.
typedef enum { CHATTER, CYCLES, ERRORS, CODES, TINY, BINARY, WORKERS, REQUESTS, UNENDED, REUSED, KIND_COUNT } Kind;
static const char *const kind_names[KIND_COUNT] = {"chatter", "cycles",  "errors",   "codes",   "tiny",
                                                   "binary",  "workers", "requests", "unended", "reused"};

// This many workers or requests log at once, and a request logs this many lines.
enum { BUSY_SOURCES = 64, LINES_PER_REQUEST = 25 };

// Every kind but CODES draws from this many codes.
enum { COMMON_CODES = 50 };

// The most memory that a keeper may use, as a multiple of its budget. README.md gives typical figures.
static int64_t budgets_of_memory(Kind kind) { return kind == TINY ? 120 : 40; }

// What the sources may add to that: 2 KB for each line of a lead-up that's held.
static int64_t held_bytes(Kind kind, const logkeeper_Options *options) {
  int64_t open = kind == UNENDED ? options->max_sources : kind == REUSED ? 1 : kind >= WORKERS ? BUSY_SOURCES : 0;
  return open * options->lines_before * 2048;
}

static uint64_t next_random(void) {
  static uint64_t state = 1;
  state = state * 6364136223846793005u + 1442695040888963407u;
  return state >> 33;
}

// WORKERS last for ever. REQUESTS each have a new id, and so do UNENDED, which the server never ends.
// REUSED ends its one id after every line, and its lines all fold.
static void add_from_source(logkeeper_Keeper *keeper, Kind kind, int64_t number, logkeeper_Bytes line) {
  int64_t round = number / BUSY_SOURCES;
  int64_t source = round / LINES_PER_REQUEST * BUSY_SOURCES + number % BUSY_SOURCES;
  if (kind == WORKERS) source = (int64_t)(next_random() % BUSY_SOURCES);
  if (kind == REUSED) source = 7;

  if (kind != REUSED && next_random() % 1000 == 0) {
    logkeeper_Keeper_add_error_from(keeper, source, (int64_t)(next_random() % COMMON_CODES), line);
  } else {
    logkeeper_Keeper_add_from(keeper, source, line);
  }

  bool is_last = kind == REUSED || (kind == REQUESTS && (round + 1) % LINES_PER_REQUEST == 0);
  if (is_last) logkeeper_Keeper_end_source(keeper, source);
}

static void add_line(logkeeper_Keeper *keeper, Kind kind, int64_t number) {
  static char text[] = "2027-01-07T10:00:00.000 worker 3 finished request 12345 for user ... in 31 ms";
  char *user = text + strlen("2027-01-07T10:00:00.000 worker 3 finished request 12345 for user ");
  for (int i = 0; i < 3; i++) user[i] = (char)('g' + (kind == CYCLES ? (uint64_t)number : next_random()) % 20);
  if (kind == REUSED) memset(user, 'g', 3);

  logkeeper_Bytes line = {(const uint8_t *)text, sizeof text - 1};
  if (kind == TINY) line = (logkeeper_Bytes){(const uint8_t *)user, 1};
  if (kind == BINARY) {
    // Nearly all of this line has to be escaped, and most of it cut.
    static uint8_t bytes[600];
    memcpy(bytes, user, 3);
    line = (logkeeper_Bytes){bytes, sizeof bytes};
  }

  if (kind >= WORKERS) {
    add_from_source(keeper, kind, number, line);
  } else if (kind == CODES) {
    logkeeper_Keeper_add_error(keeper, number, line);
  } else if (kind == ERRORS || next_random() % 1000 == 0) {
    logkeeper_Keeper_add_error(keeper, (int64_t)(next_random() % COMMON_CODES), line);
  } else {
    logkeeper_Keeper_add(keeper, line);
  }
}
