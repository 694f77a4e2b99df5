// Reads a log from standard input, and writes its excerpt to standard output. A line's code is the
// number after "ERROR ", or 0 if it only has that word, and its source is the number after TAG. A real
// server already knows which of its lines are errors, and where they came from.
#define _GNU_SOURCE
#include <ctype.h>
#include <errno.h>
#include <stdio.h>
#include <stdlib.h>
#include <string.h>

#include "logkeeper.h"

// Reads the integer at the start of `text`, in decimal or after 0x in hex. Returns where it ends, or
// NULL if there's none that fits.
static const char *read_integer(const char *text, int64_t *number) {
  char *end;
  errno = 0;
  *number = strtoll(text, &end, 10);
  if (*number == 0 && (*end == 'x' || *end == 'X')) *number = strtoll(text, &end, 16);
  return end == text || errno != 0 ? NULL : end;
}

// Returns whether the number that ends at `end` only starts something longer, such as a date or a hex id.
static bool goes_on(const char *end) {
  if (isalpha((unsigned char)end[0])) return true;
  return end[0] != '\0' && strchr("-:./", end[0]) != NULL && isdigit((unsigned char)end[1]);
}

// Finds the first `tag` that has a whole number after it. One may overlap another, as "==" does in "===5".
static bool find_number_after(const char *tag, const char *line, size_t size, int64_t *number) {
  const char *end = line + size;
  for (const char *at = line; (at = memmem(at, (size_t)(end - at), tag, strlen(tag))) != NULL; at++) {
    const char *number_end = read_integer(at + strlen(tag), number);
    if (number_end != NULL && !goes_on(number_end)) return true;
  }
  return false;
}

static bool is_in_word(char byte) { return isalnum((unsigned char)byte) || byte == '_'; }

// Finds the code of a line that reports an error. The line has a zero byte after it.
static bool find_code(const char *line, size_t size, int64_t *code) {
  if (find_number_after("ERROR ", line, size, code)) return true;

  *code = 0;
  const char *end = line + size;
  for (const char *at = line; (at = memmem(at, (size_t)(end - at), "ERROR", strlen("ERROR"))) != NULL; at++) {
    if ((at == line || !is_in_word(at[-1])) && !is_in_word(at[strlen("ERROR")])) return true;
  }
  return false;
}

static int usage(void) {
  fprintf(stderr,
          "usage: logcut BYTES [TAG] < log > excerpt\n"
          "BYTES is at least %d.\n"
          "A line's source is the number after TAG, such as worker=.\n",
          logkeeper_min_budget);
  return 2;
}

int main(int argc, char **argv) {
  int64_t budget;
  const char *end = argc == 2 || argc == 3 ? read_integer(argv[1], &budget) : NULL;
  if (end == NULL || *end != '\0') return usage();

  const char *tag = argc == 3 ? argv[2] : NULL;
  if (tag != NULL && *tag == '\0') return usage();

  logkeeper_Options options = logkeeper_default_options(budget);
  logkeeper_KeeperOrBadOption made = logkeeper_Keeper_new(&options);
  if (made.kind == logkeeper_KeeperOrBadOption_failed) return usage();
  logkeeper_Keeper *keeper = &made.ok;

  char *line = NULL;
  size_t capacity = 0;
  for (ssize_t size; (size = getline(&line, &capacity, stdin)) >= 0;) {
    logkeeper_Bytes bytes = {(const uint8_t *)line, (size_t)size};
    int64_t code, source;
    bool is_error = find_code(line, bytes.size, &code);
    bool has_source = tag != NULL && find_number_after(tag, line, bytes.size, &source);
    if (is_error && has_source) {
      logkeeper_Keeper_add_error_from(keeper, source, code, bytes);
    } else if (is_error) {
      logkeeper_Keeper_add_error(keeper, code, bytes);
    } else if (has_source) {
      logkeeper_Keeper_add_from(keeper, source, bytes);
    } else {
      logkeeper_Keeper_add(keeper, bytes);
    }
  }

  bool is_ok = feof(stdin);
  if (is_ok) {
    logkeeper_Excerpt excerpt = logkeeper_Keeper_excerpt(keeper);
    is_ok = fwrite(excerpt.text.data, 1, excerpt.text.size, stdout) == excerpt.text.size && fflush(stdout) == 0;
    logkeeper_drop_Excerpt(&excerpt);
  }

  if (!is_ok) perror("logcut");
  free(line);
  logkeeper_drop_Keeper(keeper);
  return is_ok ? 0 : 1;
}
