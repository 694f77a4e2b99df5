#!/bin/sh
# Checks that the first program in README.md prints what's shown there.
. test/helpers/common.sh

# Prints the first block that's marked as being in the language $1.
block() { awk -v start="\`\`\`$1" 'is_inside && /^```/ { exit } is_inside; $0 == start { is_inside = 1 }' README.md; }

block c > "$work/example.c"
compile example "$work"
run example > "$work/excerpt.txt"
check "the README's example" "$(cat "$work/excerpt.txt")" "$(block text)"
