#!/bin/sh
# Checks that the header of a release calls every claim proved. A release repeats all of the proofs
# and tests, so the gate leaves this out. Run it in the package's folder.
set -eu

stet release logkeeper.stet --lib c -o dist/release
grep -q 'Claims proved' dist/release/logkeeper.h
if grep -A5 'not proved' dist/release/logkeeper.h; then exit 1; fi
