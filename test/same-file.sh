#!/bin/sh
# If the puzzle and the key go to one file, the puzzle stays and the run fails. This needs a real
# shell, since the simulated machine has no redirection.
set -eu
. "$(dirname "$0")/helpers.sh"

"$PROGRAM" -n 1 --out puzzle.svg --key key.svg

# Runs the program with these words after it, which send both sheets to same.svg.
check_refused() {
  echo "trying $1"
  rm -f same.svg
  exits_with 1 eval "\"\$PROGRAM\" -n 1 $1" 2> err
  cmp same.svg puzzle.svg
  grep -q "the key wasn't saved" err
}

ln -s same.svg link.svg
check_refused '--key same.svg > same.svg'
check_refused '--key same.svg >> same.svg'
check_refused '--key link.svg > same.svg'
check_refused '--key /dev/stdout > same.svg'
check_refused '--out same.svg --key link.svg'
check_refused '--out link.svg --key same.svg'
check_refused '--out /dev/stdout --key same.svg > same.svg'
check_refused '--out same.svg --key /dev/stdout > same.svg'

# Standard output is free for the key if the puzzle goes elsewhere, and old files may be replaced.
"$PROGRAM" -n 1 --out same.svg --key /dev/stdout > other.svg
cmp same.svg puzzle.svg
cmp other.svg key.svg
"$PROGRAM" -n 1 --out /dev/null --key same.svg > same.svg
cmp same.svg key.svg
"$PROGRAM" -n 1 --key other.svg | cmp - puzzle.svg
cmp other.svg key.svg
