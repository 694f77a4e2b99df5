// Makes endless logs of several kinds, for load.c and test_memory.c.
#pragma once
#include <string.h>

#include "logkeeper.h"

typedef enum { CHATTER, CYCLES, ERRORS, CODES, TINY, BINARY, KIND_COUNT } Kind;
static const char *const kind_names[KIND_COUNT] = {"chatter", "cycles", "errors", "codes", "tiny", "binary"};

// Every kind but CODES draws from this many codes.
enum { COMMON_CODES = 50 };

// The most memory that a keeper may use, as a multiple of its budget. README.md gives typical figures.
static int64_t budgets_of_memory(Kind kind) { return kind == TINY ? 120 : 40; }

static uint64_t next_random(void) {
  static uint64_t state = 1;
  state = state * 6364136223846793005u + 1442695040888963407u;
  return state >> 33;
}

static void add_line(logkeeper_Keeper *keeper, Kind kind, int64_t number) {
  static char text[] = "2027-01-07T10:00:00.000 worker 3 finished request 12345 for user ... in 31 ms";
  char *user = text + strlen("2027-01-07T10:00:00.000 worker 3 finished request 12345 for user ");
  for (int i = 0; i < 3; i++) user[i] = (char)('g' + (kind == CYCLES ? (uint64_t)number : next_random()) % 20);

  logkeeper_Bytes line = {(const uint8_t *)text, sizeof text - 1};
  if (kind == TINY) line = (logkeeper_Bytes){(const uint8_t *)user, 1};
  if (kind == BINARY) {
    // Nearly all of this line has to be escaped, and most of it cut.
    static uint8_t bytes[600];
    memcpy(bytes, user, 3);
    line = (logkeeper_Bytes){bytes, sizeof bytes};
  }

  if (kind == CODES) {
    logkeeper_Keeper_add_error(keeper, number, line);
  } else if (kind == ERRORS || next_random() % 1000 == 0) {
    logkeeper_Keeper_add_error(keeper, (int64_t)(next_random() % COMMON_CODES), line);
  } else {
    logkeeper_Keeper_add(keeper, line);
  }
}
