#!/bin/sh
# Which file --output saves to, when its name is spelled in other ways or is a real link.
set -eu
. "$(dirname "$0")/helpers.sh"

expect_exit 0 "$PROGRAM" build wall 'Carpe diem'
cp wall built
mkdir folder

# An output that leads to the file itself works in place, and a symbolic link stays one.
expect_exit 0 "$PROGRAM" scratch wall --seed 1
mv wall scratched
ln -s wall soft
ln -s . here
for source in wall soft; do
  for name in wall ./wall folder/../wall "$PWD/wall" here/wall soft; do
    cp built wall
    expect_exit 0 "$PROGRAM" scratch "$source" --seed 1 --output "$name"
    cmp wall scratched
    test -L soft
  done
done

# Any other name leaves the file as it is, even a hard link to it.
cp built wall
ln wall hard
ln -s folder/target pointer
for name in hard folder/wall pointer; do
  expect_exit 0 "$PROGRAM" scratch --output "$name" wall --seed 1
  cmp "$name" scratched
  cmp wall built
done
cmp folder/target scratched

expect_exit 2 "$PROGRAM" scratch wall --output missing/copy
test ! -e missing
