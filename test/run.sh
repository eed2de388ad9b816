#!/bin/sh
# Runs the built program, $PROGRAM, in an empty folder.
set -eu

# Every size gives two whole pages, and the same ones each time.
for tanks in 6 7 8 9 10 11 12; do
  for number in 0 1 2 3 4 9223372036854775807; do
    "$PROGRAM" --number "$number" --tanks "$tanks" --out puzzle.svg --key key.svg
    "$PROGRAM" --number "$number" --tanks "$tanks" --key again.svg > printed.svg
    cmp puzzle.svg printed.svg
    cmp key.svg again.svg
    test "$(grep -c 'class="tank"' puzzle.svg)" = "$tanks"
    grep -q 'Key: tank [A-M] overflows first' key.svg
    test "$(tail -n 1 puzzle.svg)" = '</svg>'
    test "$(tail -n 1 key.svg)" = '</svg>'
  done
done

# Without a number, the puzzles vary.
for _ in 1 2 3; do "$PROGRAM" | cksum; done > sums
test "$(sort -u sums | wc -l)" -gt 1

code=0
"$PROGRAM" --tanks 13 > out 2> err || code=$?
test "$code" = 2
test ! -s out
grep -q 'must be 6 to 12' err

# This limit on a file's size, in blocks of 512 bytes, lets the new puzzle through but not its key.
"$PROGRAM" --number 1 --out p.svg --key k.svg
blocks=$(($("$PROGRAM" --number 2 | wc -c) / 512 + 1))
code=0
(ulimit -f "$blocks" && "$PROGRAM" --number 2 --out p.svg --key k.svg) 2> err || code=$?
test "$code" = 1
"$PROGRAM" --number 2 | cmp - p.svg
diff err - << END
barrels: "k.svg": it's too large
barrels: the key to puzzle 2, 9 tanks, wasn't saved, so any key already there may be an older puzzle's
END
