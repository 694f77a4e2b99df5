#!/bin/sh
# Checks the excerpt and the process's peak memory after a long log of each kind.
. test/helpers/common.sh

compile load
for kind in chatter cycles errors codes tiny workers requests unended reused; do
  run load "$kind" 2000000 65536
done
run load binary 100000 65536

# Even if every line is a start-up line, the first is shown, and memory keeps to the same limits.
for kind in chatter codes tiny requests; do
  run load "$kind" 1000000 65536 $((1 << 56))
done
