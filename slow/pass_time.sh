#!/bin/sh
# Times the slowest pass at 7 lines, which is at the lowest degree with nothing left to find.
# README.md says that a pass takes a few seconds at most, which is taken here to mean five. This
# isn't in test/, whose scripts may get an unoptimized build.
#
# Run it in an empty folder, with PROGRAM set to what `stet build` makes.
set -eu

"$PROGRAM" build wall a --degree 0 > out
"$PROGRAM" repaint wall --percent 100 --seed 1 > out
code=0
timeout 5 "$PROGRAM" restore wall --seed 1 > out || code=$?
test "$code" = 1
grep -qF 'Pass 1: changed 0 tiles, and 24,649 had no majority.' out
