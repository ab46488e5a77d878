#!/bin/sh
# The built program takes real arguments, and gives its answers, messages and exit codes.
set -eu
. "$(dirname "$0")/helpers.sh"

expect_exit 0 "$PROGRAM" build wall 'Carpe diem'
expect_exit 0 "$PROGRAM" ask wall 7
expect_text out "Answer: 'd', by 7 of 7 lines."

expect_exit 2 "$PROGRAM" build wall "$(printf 'a\377')"
expect_text err "isn't UTF-8"

expect_exit 2 "$PROGRAM" ask missing 1
expect_text err 'no such file or folder'

expect_exit 0 "$PROGRAM" --help
expect_text out usage
