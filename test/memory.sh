#!/bin/sh
# Checks that the library's memory levels off, and that nothing leaks.
. test/helpers/common.sh

compile test_memory
run test_memory
