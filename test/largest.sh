#!/bin/sh
# Takes the longest inscription, with as many different letters as can be, through each command at
# its largest settings.
set -eu

python3 -c '
import sys
sys.stdout.buffer.write("".join(chr(0x1f600 + i * 7 % 157) for i in range(3160)).encode())
' > text
echo >> text

# The spec allows seconds.
timeout 10 "$PROGRAM" build wall < text > out
grep -qF 'Hid 3,160 letters in 24,649 tiles.' out

"$PROGRAM" read wall --lines 15 > out
head -n 1 out | cmp - text

"$PROGRAM" repaint wall --percent 15 --seed 1 > out
"$PROGRAM" read wall --lines 15 --seed 1 > out
head -n 1 out | cmp - text

"$PROGRAM" ask wall 3160 --lines 15 --detail list --seed 1 > out
test "$(grep -c '^  (' out)" = 2340
grep -qF "Answer: '$(tail -c 5 text)', by 15 of 15 lines." out

# Every line that's drawn is close to its limit, so this takes more than one pass.
"$PROGRAM" repaint wall --percent 10 --seed 2 > out
"$PROGRAM" restore wall --lines 15 --passes 20 --seed 1 --output mended > elsewhere
"$PROGRAM" restore wall --lines 15 --passes 20 --seed 1 > out
cmp wall mended
cmp out elsewhere
grep -q '^Pass 2: ' out
tail -n 4 out | head -n 1 | cmp - text

"$PROGRAM" scratch wall --count 1000 > out
"$PROGRAM" splash wall --count 1000 --radius 157 --letter 3160 > out
"$PROGRAM" show wall > out
"$PROGRAM" repaint wall --percent 100 > out

# Forging every tile with the true text is a perfect restoration.
"$PROGRAM" forge wall "$(cat text)" --percent 100 > out
"$PROGRAM" build fresh < text > out
cmp wall fresh
