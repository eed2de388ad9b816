#!/bin/sh
# If the puzzle and the key go to one terminal, only the puzzle is printed, and the run fails.
set -eu
. "$(dirname "$0")/helpers.sh"

"$PROGRAM" -n 1 --out puzzle.svg --key key.svg

# Runs the command at a new terminal, and leaves what that showed in the file `screen`. The first
# word is the exit code that it should have.
at_terminal() {
  echo "trying $2"
  exits_with "$1" env SHELL=/bin/sh script -qec "$2" /dev/null < /dev/null > raw
  tr -d '\r' < raw > screen
}

# Runs the program with these words after it, which send both sheets to its terminal.
check_refused() {
  at_terminal 1 "\"\$PROGRAM\" -n 1 $1 2> err"
  cmp screen puzzle.svg
  test "$(cat err)" = "barrels: --key names the puzzle's own file, so the key wasn't saved"
}

# Every name for the terminal is tried with every other, and with each as standard output.
ln -s /dev/tty link
for key in /dev/stdout /dev/tty link '$(tty)'; do
  check_refused "--key $key"
  for out in /dev/tty link '$(tty)'; do
    check_refused "--key $key > $out"
    check_refused "--out $out --key $key"
  done

  check_refused "--out /dev/stdout --key $key"
done

# It's the same terminal even if no standard stream is on it.
check_refused '--out /dev/tty --key $(tty) < /dev/null > /dev/null'
check_refused '--out $(tty) --key /dev/tty < /dev/null > /dev/null'

# Runs the program with these words after it, which send just one of the sheets to its terminal.
check_shown() {
  at_terminal 0 "\"\$PROGRAM\" -n 1 $2"
  cmp screen "$1"
}

for elsewhere in '--out a.svg' '> b.svg' '| cat > c.svg' '--out /dev/null' '> /dev/null'; do
  check_shown key.svg "--key /dev/tty $elsewhere"
done

for saved in a.svg b.svg c.svg; do cmp "$saved" puzzle.svg; done
check_shown puzzle.svg '--out /dev/tty --key /dev/null'

# The puzzle may go to another terminal. Here that's the outer one, and the inner one gets the key.
at_terminal 0 'export OUTER=$(tty)
  script -qec "\"\$PROGRAM\" -n 1 --key /dev/tty > \$OUTER" /dev/null < /dev/null > inner'
cmp screen puzzle.svg
tr -d '\r' < inner | cmp - key.svg
