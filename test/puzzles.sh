#!/bin/sh
# Makes single puzzles, of every size and at random.
set -eu

# Every size gives two whole pages, and the same ones each time.
for tanks in 6 7 8 9 10 11 12; do
  for number in 0 1 2 3 4 9223372036854775807; do
    "$PROGRAM" --number "$number" --tanks "$tanks" --out puzzle.svg --key key.svg
    "$PROGRAM" --number "$number" --tanks "$tanks" --key again.svg > printed.svg
    cmp puzzle.svg printed.svg
    cmp key.svg again.svg
    test "$(grep -c 'class="tank"' puzzle.svg)" = "$tanks"
    grep -q 'Key: tank [A-M] overflows first' key.svg
    test "$(tail -n 1 puzzle.svg)" = '</svg>'
    test "$(tail -n 1 key.svg)" = '</svg>'
  done
done

# Without a number, the puzzles vary.
for _ in 1 2 3; do "$PROGRAM" | cksum; done > sums
test "$(sort -u sums | wc -l)" -gt 1
