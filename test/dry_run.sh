#!/bin/sh
# However the cores share the votes, a dry run reports what the same seed really does.
set -eu
. "$(dirname "$0")/helpers.sh"

expect_exit 0 "$PROGRAM" build wall 'Carpe diem'
cp wall built
expect_exit 0 "$PROGRAM" repaint wall --percent 45 --seed 1
expect_exit 0 "$PROGRAM" restore wall --lines 3 --dry-run --seed 1
sed 's/^Would change /Changed /' out > foretold
expect_exit 0 "$PROGRAM" restore wall --lines 3 --seed 1
expect_text out 'Pass 2: '
cmp out foretold
cmp wall built
