#!/bin/sh
# The warning comes once, and after the report, even where that's buffered.
set -eu
. "$(dirname "$0")/helpers.sh"

expect_exit 0 "$PROGRAM" build blank '   '
expect_exit 0 "$PROGRAM" read blank --seed 1
expect_text err 'one colour won the vote'
test "$(wc -l < err)" -eq 1
"$PROGRAM" read blank --seed 1 > both 2>&1
cat out err | cmp - both
