#!/bin/sh
# If the puzzle and the key go to one terminal, only the puzzle is printed, and the run fails.
set -eu

"$PROGRAM" -n 1 --out puzzle.svg --key key.svg

# Runs the command at a new terminal, and leaves what that showed in the file `screen`.
at_terminal() {
  echo "trying $1"
  code=0
  SHELL=/bin/sh script -qec "$1" /dev/null < /dev/null > raw || code=$?
  tr -d '\r' < raw > screen
}

# Runs the program with these words after it, which send both sheets to its terminal.
check_refused() {
  at_terminal "\"\$PROGRAM\" -n 1 $1 2> err"
  test "$code" = 1
  cmp screen puzzle.svg
  test "$(cat err)" = "barrels: --key names the puzzle's own file, so the key wasn't saved"
}

check_refused '--key /dev/stdout'
check_refused '--key /dev/tty'
check_refused '--out /dev/tty --key /dev/stdout'
