// Tests the library through its C header.
#include <pthread.h>
#include <stdio.h>
#include <stdlib.h>
#include <string.h>

#include "logkeeper.h"

#define EXPECT(condition)                                           \
  do {                                                              \
    if (!(condition)) {                                             \
      fprintf(stderr, "line %d failed: %s\n", __LINE__, #condition); \
      exit(1);                                                      \
    }                                                               \
  } while (0)

static logkeeper_Bytes bytes_of(const char *text) {
  return (logkeeper_Bytes){(const uint8_t *)text, strlen(text)};
}

static logkeeper_Keeper keeper_for(int64_t budget) {
  logkeeper_Options options = logkeeper_default_options(budget);
  logkeeper_KeeperOrBadOption made = logkeeper_Keeper_new(&options);
  EXPECT(made.kind == logkeeper_KeeperOrBadOption_ok);
  return made.ok;
}

static bool ends_with(logkeeper_Text text, const char *end) {
  size_t size = strlen(end);
  return text.size >= size && memcmp(text.data + text.size - size, end, size) == 0;
}

static void test_bad_budget_is_refused(void) {
  logkeeper_Options options = logkeeper_default_options(logkeeper_min_budget - 1);
  logkeeper_KeeperOrBadOption made = logkeeper_Keeper_new(&options);
  EXPECT(made.kind == logkeeper_KeeperOrBadOption_failed);
  EXPECT(made.failed == logkeeper_BadOption_budget);
}

static void test_bad_source_limit_is_refused(void) {
  logkeeper_Options options = logkeeper_default_options(logkeeper_min_budget);
  EXPECT(options.max_sources == 256);
  options.max_sources = 0;
  logkeeper_KeeperOrBadOption made = logkeeper_Keeper_new(&options);
  EXPECT(made.kind == logkeeper_KeeperOrBadOption_failed);
  EXPECT(made.failed == logkeeper_BadOption_max_sources);
}

static void test_bad_count_of_first_lines_is_refused(void) {
  logkeeper_Options options = logkeeper_default_options(logkeeper_min_budget);
  EXPECT(options.first_lines == 0);
  options.first_lines = -1;
  logkeeper_KeeperOrBadOption made = logkeeper_Keeper_new(&options);
  EXPECT(made.kind == logkeeper_KeeperOrBadOption_failed);
  EXPECT(made.failed == logkeeper_BadOption_first_lines);
}

static void test_any_integer_is_a_source(void) {
  logkeeper_Keeper keeper = keeper_for(logkeeper_min_budget);
  logkeeper_Keeper_add_from(&keeper, INT64_MIN, bytes_of("a"));
  logkeeper_Keeper_end_source(&keeper, INT64_MIN);
  logkeeper_Keeper_add_error_from(&keeper, INT64_MAX, 28, bytes_of("b"));

  logkeeper_Excerpt excerpt = logkeeper_Keeper_excerpt(&keeper);
  EXPECT(ends_with(excerpt.text, "]\n1 @-9223372036854775808: a\n2 @9223372036854775807! error 28: b\n"));
  logkeeper_drop_Excerpt(&excerpt);
  logkeeper_drop_Keeper(&keeper);
}

static void test_any_bytes_are_accepted_and_copied(void) {
  logkeeper_Keeper keeper = keeper_for(logkeeper_min_budget);
  uint8_t buffer[] = {'a', 0, 0xff, '\n'};
  logkeeper_Keeper_add(&keeper, (logkeeper_Bytes){buffer, sizeof buffer});
  memset(buffer, 'x', sizeof buffer);
  logkeeper_Keeper_add(&keeper, (logkeeper_Bytes){NULL, 0});
  logkeeper_Keeper_add_error(&keeper, INT64_MIN, bytes_of("failed"));

  logkeeper_Excerpt excerpt = logkeeper_Keeper_excerpt(&keeper);
  logkeeper_drop_Keeper(&keeper);  // An excerpt outlives its keeper.
  EXPECT(excerpt.shown == 3 && excerpt.omitted == 0);
  EXPECT(ends_with(excerpt.text, "1: a\\x00\\xff\n2: \n3! error -9223372036854775808: failed\n"));
  logkeeper_drop_Excerpt(&excerpt);
}

enum { THREADS = 4, LINES_PER_THREAD = 50000, SHARED_BUDGET = 4096 };

typedef struct {
  logkeeper_Keeper keeper;
  pthread_rwlock_t lock;
  int64_t lines;
} SharedLog;

// Logs under the write lock, and now and then takes an excerpt under the read lock.
static void *log_and_read(void *argument) {
  SharedLog *log = argument;
  for (int i = 0; i < LINES_PER_THREAD; i++) {
    char line[] = {'g' + i % 19, 'g' + i % 17, '\0'};
    pthread_rwlock_wrlock(&log->lock);
    if (i % 100 == 0) {
      logkeeper_Keeper_add_error(&log->keeper, i % 7, bytes_of(line));
    } else if (i % 100 == 50) {
      logkeeper_Keeper_add_error_from(&log->keeper, i % 3, i % 7, bytes_of(line));
      logkeeper_Keeper_end_source(&log->keeper, i % 3);
    } else if (i % 2 == 0) {
      logkeeper_Keeper_add_from(&log->keeper, i % 3, bytes_of(line));
    } else {
      logkeeper_Keeper_add(&log->keeper, bytes_of(line));
    }
    log->lines++;
    pthread_rwlock_unlock(&log->lock);

    if (i % 500 != 0) continue;
    pthread_rwlock_rdlock(&log->lock);
    logkeeper_Excerpt excerpt = logkeeper_Keeper_excerpt(&log->keeper);
    EXPECT(excerpt.shown + excerpt.folded + excerpt.omitted == log->lines);
    pthread_rwlock_unlock(&log->lock);
    EXPECT(excerpt.text.size <= SHARED_BUDGET && !excerpt.may_lack_codes);
    logkeeper_drop_Excerpt(&excerpt);
  }
  return NULL;
}

static void test_threads_share_a_keeper_under_a_lock(void) {
  static SharedLog log = {.lock = PTHREAD_RWLOCK_INITIALIZER};
  log.keeper = keeper_for(SHARED_BUDGET);

  pthread_t threads[THREADS];
  for (int i = 0; i < THREADS; i++) EXPECT(pthread_create(&threads[i], NULL, log_and_read, &log) == 0);
  for (int i = 0; i < THREADS; i++) EXPECT(pthread_join(threads[i], NULL) == 0);
  logkeeper_drop_Keeper(&log.keeper);
}

int main(void) {
  test_bad_budget_is_refused();
  test_bad_source_limit_is_refused();
  test_bad_count_of_first_lines_is_refused();
  test_any_integer_is_a_source();
  test_any_bytes_are_accepted_and_copied();
  test_threads_share_a_keeper_under_a_lock();
}
