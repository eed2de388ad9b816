#!/bin/sh
# A folder before `..` has to exist. This needs the built program, which checks its limits as it runs.
set -eu

mkdir -p top/real
echo 'my own notes' > top/real/notes.txt
cd top

# Checks that a plan for this folder says that it's missing, and makes nothing.
check_missing() {
  echo "trying $1"
  before=$(find . | sort)
  code=0
  "$PROGRAM" --plan any --number 1 --folder "$1" > ../out 2> ../err || code=$?
  test "$code" = 1
  test ! -s ../out
  test "$(cat ../err)" = "barrels: \"$1\": no such file or folder"
  test "$(find . | sort)" = "$before"
}

check_missing missing/../week

"$PROGRAM" --plan any --number 1 --folder real/../week > ../out
test "$(cat ../out)" = '01. Puzzle 1, 9 tanks, medium: answer H, lowest rim H, lowest pipe G'
test -f week/key-01.svg
