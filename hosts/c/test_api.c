// Tests the library through its C header.
#include <stdio.h>
#include <stdlib.h>
#include <string.h>

#include "logkeeper.h"

#define EXPECT(condition)                                           \
  do {                                                              \
    if (!(condition)) {                                             \
      fprintf(stderr, "line %d failed: %s\n", __LINE__, #condition); \
      exit(1);                                                      \
    }                                                               \
  } while (0)

static logkeeper_Bytes bytes_of(const char *text) {
  return (logkeeper_Bytes){(const uint8_t *)text, strlen(text)};
}

static logkeeper_Keeper keeper_for(int64_t budget) {
  logkeeper_Options options = logkeeper_default_options(budget);
  logkeeper_KeeperOrBadOption made = logkeeper_Keeper_new(&options);
  EXPECT(made.kind == logkeeper_KeeperOrBadOption_ok);
  return made.ok;
}

static bool ends_with(logkeeper_Text text, const char *end) {
  size_t size = strlen(end);
  return text.size >= size && memcmp(text.data + text.size - size, end, size) == 0;
}

static void test_bad_budget_is_refused(void) {
  logkeeper_Options options = logkeeper_default_options(logkeeper_min_budget - 1);
  logkeeper_KeeperOrBadOption made = logkeeper_Keeper_new(&options);
  EXPECT(made.kind == logkeeper_KeeperOrBadOption_failed);
  EXPECT(made.failed == logkeeper_BadOption_budget);
}

static void test_any_bytes_are_accepted_and_copied(void) {
  logkeeper_Keeper keeper = keeper_for(logkeeper_min_budget);
  uint8_t buffer[] = {'a', 0, 0xff, '\n'};
  logkeeper_Keeper_add(&keeper, (logkeeper_Bytes){buffer, sizeof buffer});
  memset(buffer, 'x', sizeof buffer);
  logkeeper_Keeper_add(&keeper, (logkeeper_Bytes){NULL, 0});
  logkeeper_Keeper_add_error(&keeper, INT64_MIN, bytes_of("failed"));

  logkeeper_Excerpt excerpt = logkeeper_Keeper_excerpt(&keeper);
  logkeeper_drop_Keeper(&keeper);  // An excerpt outlives its keeper.
  EXPECT(excerpt.shown == 3 && excerpt.omitted == 0);
  EXPECT(ends_with(excerpt.text, "1: a\\x00\\xff\n2: \n3! error -9223372036854775808: failed\n"));
  logkeeper_drop_Excerpt(&excerpt);
}

int main(void) {
  test_bad_budget_is_refused();
  test_any_bytes_are_accepted_and_copied();
}
