#!/bin/sh
# Prints a puzzle, a key and a plan's list where nobody is reading.
set -eu
. "$(dirname "$0")/helpers.sh"

# This leaves descriptor 4 as a pipe whose only reader has gone. Descriptor 3 is that reader, and
# without it the pipe couldn't be opened for writing.
mkfifo pipe
exec 3<> pipe 4> pipe 3<&-

# If it's the puzzle that nobody reads, the run ends quietly as other tools do, and saves no key.
for options in '' '--key key.svg' '--out /dev/stdout --key key.svg'; do
  exits_with 141 "$PROGRAM" -n 1 $options >&4 2> err
  test ! -s err
  test ! -e key.svg
done

# But if it's the key, the puzzle has been saved without it, and the run says so.
exits_with 1 "$PROGRAM" -n 1 --out puzzle.svg --key /dev/stdout >&4 2> err
test -s puzzle.svg
grep -q "it's closed" err
grep -q "the key to puzzle 1, 9 tanks, wasn't saved" err

# If a plan's list can't be printed, to that pipe or to a closed descriptor, its sheets stay.
"$PROGRAM" --plan any -n 9 --folder listed > list
exits_with 141 "$PROGRAM" --plan any -n 9 --folder unread >&4
diff -r listed unread
exits_with 1 "$PROGRAM" --plan any -n 9 --folder unlisted >&- 2> err
diff -r listed unlisted
