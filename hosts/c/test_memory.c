// Counts every byte that the library allocates, to show that it levels off and that nothing leaks.
#include <stdio.h>
#include <stdlib.h>

#include "log_kinds.h"

// Each block has its size in front of it.
typedef union {
  size_t size;
  max_align_t alignment;
} Header;

static int64_t live_bytes, peak_bytes;

static void *resize(void *block, size_t size) {
  Header *header = block == NULL ? NULL : (Header *)block - 1;
  live_bytes += (int64_t)size - (header == NULL ? 0 : (int64_t)header->size);
  if (live_bytes > peak_bytes) peak_bytes = live_bytes;

  header = realloc(header, sizeof(Header) + size);
  if (header == NULL) abort();
  header->size = size;
  return header + 1;
}

static void *allocate(size_t size) { return resize(NULL, size); }

static void *allocate_zeros(size_t size) { return memset(allocate(size), 0, size); }

static void release(void *block) {
  if (block == NULL) return;
  Header *header = (Header *)block - 1;
  live_bytes -= (int64_t)header->size;
  free(header);
}

typedef struct {
  Kind kind;
  logkeeper_Options options;
  logkeeper_Keeper keeper;
  int64_t lines;
} Run;

static void expect_at_most(const Run *run, const char *what, int64_t bytes, int64_t limit) {
  if (bytes <= limit) return;
  fprintf(stderr, "%s, budget %lld, after %lld lines: %s is %lld bytes, over %lld\n", kind_names[run->kind],
          (long long)run->options.budget, (long long)run->lines, what, (long long)bytes, (long long)limit);
  exit(1);
}

// Adds lines, with an excerpt now and then. Returns the most that was allocated at once.
static int64_t peak_of_more_lines(Run *run, int64_t count, int64_t lines_per_excerpt) {
  peak_bytes = live_bytes;
  for (int64_t end = run->lines + count; run->lines < end; run->lines++) {
    add_line(&run->keeper, run->kind, run->lines);
    if (run->lines % lines_per_excerpt != 0) continue;

    int64_t before = live_bytes;
    logkeeper_Excerpt excerpt = logkeeper_Keeper_excerpt(&run->keeper);
    logkeeper_drop_Excerpt(&excerpt);
    expect_at_most(run, "what an excerpt left behind", live_bytes - before, 0);
  }
  return peak_bytes;
}

// Four times the longest cycle's lines wait to be folded, whatever the budget is.
static int64_t waiting_bytes(const Run *run) {
  return 4 * run->options.longest_cycle * (run->kind == BINARY ? 3072 : 1024);
}

static void test_memory_levels_off(Kind kind, int64_t budget, logkeeper_Matching matching) {
  Run run = {.kind = kind, .options = logkeeper_default_options(budget)};
  run.options.matching = matching;
  run.keeper = logkeeper_Keeper_new(&run.options).ok;

  // This is enough to fill the keeper several times, and for each code to come up.
  int64_t warm_up = kind == BINARY ? 2000 : 10000 + budget / 2;
  int64_t early = peak_of_more_lines(&run, warm_up, warm_up / 30);
  int64_t late = peak_of_more_lines(&run, 6 * warm_up, warm_up / 30);
  expect_at_most(&run, "the later peak", late, early + early / 2);
  int64_t limit = waiting_bytes(&run) + held_bytes(kind, &run.options) + budgets_of_memory(kind) * budget;
  expect_at_most(&run, "the peak", late, limit);

  logkeeper_drop_Keeper(&run.keeper);
  expect_at_most(&run, "what the keeper left behind", live_bytes, 0);
}

int main(void) {
  static const logkeeper_Allocator allocator = {allocate, allocate_zeros, resize, release};
  logkeeper_use_allocator(&allocator);

  for (Kind kind = 0; kind < KIND_COUNT; kind++) {
    test_memory_levels_off(kind, logkeeper_min_budget, logkeeper_Matching_ignoring_numbers);
    test_memory_levels_off(kind, 4096, logkeeper_Matching_exact);
    test_memory_levels_off(kind, 65536, logkeeper_Matching_ignoring_numbers);
  }

  if (peak_bytes > 0) return 0;
  fputs("the library didn't use the counting allocator\n", stderr);
  return 1;
}
