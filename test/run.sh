#!/bin/sh
# Tests the built program, $PROGRAM, with no servers to call. It runs in an empty folder.
set -eu

"$PROGRAM" --help | grep -q SEASON

unset RESULTS_URL
code=0
"$PROGRAM" 2026-27 2> err || code=$?
test "$code" = 2
grep -q "RESULTS_URL isn't set" err
