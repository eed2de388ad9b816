#!/bin/sh
# If nobody is reading the puzzle, the run ends quietly as other tools do, and saves no key.
set -eu

# This leaves descriptor 4 as a pipe whose only reader has gone.
mkfifo pipe
exec 3<> pipe 4> pipe 3<&-

for options in '' '--key key.svg' '--out /dev/stdout --key key.svg'; do
  code=0
  "$PROGRAM" -n 1 $options >&4 2> err || code=$?
  test "$code" = 141
  test ! -s err
  test ! -e key.svg
done

# But if it's the key that nobody reads, the puzzle has been saved without it, and the run says so.
code=0
"$PROGRAM" -n 1 --out puzzle.svg --key /dev/stdout >&4 2> err || code=$?
test "$code" = 1
test -s puzzle.svg
grep -q "it's closed" err
grep -q "the key to puzzle 1, 9 tanks, wasn't saved" err
