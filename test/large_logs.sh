#!/bin/sh
# Runs very large logs through logcut.
. test/helpers/common.sh

compile logcut

# Prints how many rows of the last excerpt match a pattern.
rows_like() { grep -cE "$1" "$work/excerpt.txt"; }

head -c 100000000 /dev/zero | run logcut 512 > "$work/excerpt.txt"
check 'a line of 100 MB, with no newline, is cut' "$(rows_like ' \[\+99999968 bytes\]')" 1

awk 'BEGIN {
  for (line = 1; line <= 2000000; line++) {
    if (line <= 100000) print "ERROR " line + 1000 " bad key"
    else if (line == 200000) print "ERROR 28 no space"
    else printf "request %c%c\n", 103 + line % 20, 103 + line % 19
  }
}' | run logcut 1000000 > "$work/excerpt.txt"
check 'a flood of codes causes the warning' "$(rows_like '^\[too many error codes')" 1
check "a failure keeps its context between that flood and two million lines that don't fold" \
  "$(rows_like '^(1999[89][0-9]|20000[0-3])[:!]')" 24

for worker in '' 'worker=7 '; do
  awk -v worker="$worker" 'BEGIN {
    for (line = 1; line <= 2200000; line++) {
      if (line <= 100000) print "ERROR " line + 1000 " bad key"
      else printf "%s%s %c%c\n", worker, line <= 200000 ? "request" : "ERROR 28", 103 + line % 20, 103 + line % 19
    }
  }' | run logcut 1000000 worker= > "$work/excerpt.txt"
  check "a burst of two million errors from ${worker:-no source }keeps its lead-up" \
    "$(rows_like '^(19998[1-9]|19999[0-9]|200000|2200000)[ :!]')" 21
done

awk 'BEGIN {
  for (line = 1; line <= 2000000; line++) {
    worker = line <= 2000 && line % 100 == 0 ? 0 : 1 + line % 255
    printf "worker=%d request %c%c\n", worker, 103 + line % 20, 103 + line % 19
  }
  print "worker=0 ERROR 110 timed out"
}' | run logcut 1000000 worker= > "$work/excerpt.txt"
check 'a worker keeps its lead-up while 255 others log two million lines' "$(rows_like '^[0-9]* @0[:!]')" 21
