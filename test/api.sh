#!/bin/sh
# Tests the library through its C header.
. test/helpers/common.sh

compile test_api
run test_api
