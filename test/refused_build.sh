#!/bin/sh
# A refused build leaves a real folder as it was.
set -eu
. "$(dirname "$0")/helpers.sh"

expect_exit 0 "$PROGRAM" build wall 'Carpe diem'
mkdir kept
printf 'MOSAIC1\nLesson plan\n' > kept/notes
{ cat wall; echo; } > kept/added
cp -R kept before
for name in notes added; do
  expect_exit 2 "$PROGRAM" build "kept/$name" 'Carpe diem'
  expect_text err "won't replace"
  test ! -s out
  diff -r before kept
done
