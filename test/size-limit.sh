#!/bin/sh
# Runs the program under a limit on a file's size, which lets a puzzle through but not its key.
set -eu
. "$(dirname "$0")/helpers.sh"

# Runs the command after the first word, which is the number of the puzzle that should just fit.
# The limit is in blocks of 512 bytes.
with_room_for() {
  blocks=$(($("$PROGRAM" --number "$1" | wc -c) / 512 + 1))
  shift
  (ulimit -f "$blocks" && "$@")
}

# A new puzzle is left beside the old key, and the run says so.
"$PROGRAM" --number 1 --out p.svg --key k.svg
exits_with 1 with_room_for 2 "$PROGRAM" --number 2 --out p.svg --key k.svg 2> err
"$PROGRAM" --number 2 | cmp - p.svg
diff err - << END
barrels: "k.svg": it's too large
barrels: the key to puzzle 2, 9 tanks, wasn't saved, so any key already there may be an older puzzle's
END

# A plan leaves nothing, so it can be run again.
exits_with 1 with_room_for 9 "$PROGRAM" --plan any -n 9 --folder small > out 2> err
grep -q small/key-01.svg err
test ! -s out
test -z "$(ls -A small)"
"$PROGRAM" --plan any -n 9 --folder small > out
