#!/bin/sh
# Tests the output and exit codes of the built program, $PROGRAM. It runs in an empty folder.
set -eu

# Runs a command, saves what it prints in the files out and err, and checks its exit code.
expect_exit() {
  expected_code=$1
  shift
  code=0
  "$@" > out 2> err || code=$?
  if [ "$code" != "$expected_code" ]; then
    echo "$*: expected exit code $expected_code, but got $code: $(cat err)"
    exit 1
  fi
}

expect_text() {
  grep -qF -- "$2" "$1" || { echo "expected '$2' in $1, but got: $(cat "$1")"; exit 1; }
}

expect_exit 0 "$PROGRAM" build wall 'Carpe diem'
expect_exit 0 "$PROGRAM" ask wall 7
expect_text out "Answer: 'd', by 7 of 7 lines."

expect_exit 2 "$PROGRAM" build wall "$(printf 'a\377')"
expect_text err "isn't UTF-8"

# A refused build leaves a real folder as it was.
mkdir kept
printf 'MOSAIC1\nLesson plan\n' > kept/notes
{ cat wall; echo; } > kept/added
cp -R kept before
for name in notes added; do
  expect_exit 2 "$PROGRAM" build "kept/$name" 'Carpe diem'
  expect_text err "won't replace"
  test ! -s out
  diff -r before kept
done

# However the cores share the votes, a dry run reports what the same seed really does.
cp wall built
expect_exit 0 "$PROGRAM" repaint wall --percent 45 --seed 1
expect_exit 0 "$PROGRAM" restore wall --lines 3 --dry-run --seed 1
sed 's/^Would change /Changed /' out > foretold
expect_exit 0 "$PROGRAM" restore wall --lines 3 --seed 1
expect_text out 'Pass 2: '
cmp out foretold
cmp wall built

# An output that leads to the file itself works in place, and a symbolic link stays one.
expect_exit 0 "$PROGRAM" scratch wall --seed 1
mv wall scratched
ln -s wall soft
ln -s . here
for source in wall soft; do
  for name in wall ./wall kept/../wall "$PWD/wall" here/wall soft; do
    cp built wall
    expect_exit 0 "$PROGRAM" scratch "$source" --seed 1 --output "$name"
    cmp wall scratched
    test -L soft
  done
done

# Any other name leaves the file as it is, even a hard link to it.
cp built wall
ln wall hard
ln -s kept/target pointer
for name in hard kept/wall pointer; do
  expect_exit 0 "$PROGRAM" scratch --output "$name" wall --seed 1
  cmp "$name" scratched
  cmp wall built
done
cmp kept/target scratched

expect_exit 2 "$PROGRAM" scratch wall --output missing/copy
test ! -e missing

# The warning comes once, and after the report, even where that's buffered.
expect_exit 0 "$PROGRAM" build blank '   '
expect_exit 0 "$PROGRAM" read blank --seed 1
expect_text err 'one colour won the vote'
test "$(wc -l < err)" -eq 1
"$PROGRAM" read blank --seed 1 > both 2>&1
cat out err | cmp - both

# A pipe is refused at once, whether or not anybody writes to it.
cat wall | expect_exit 2 "$PROGRAM" restore /dev/stdin --dry-run
expect_text err "it's a pipe"
mkfifo fifo
expect_exit 2 timeout 10 "$PROGRAM" restore fifo --dry-run
expect_exit 2 timeout 10 "$PROGRAM" scratch fifo --output z

expect_exit 2 "$PROGRAM" ask missing 1
expect_text err 'no such file or folder'

expect_exit 0 "$PROGRAM" --help
expect_text out usage
