#!/bin/sh
# Saves plans on a real disk: the longest ones, and one among real links.
set -eu
. "$(dirname "$0")/helpers.sh"

# Plans 30 lessons at the largest size, into folders that aren't there yet. Checks that each sheet is
# what its number gives by itself, and that no puzzle, nor answer twice running, is repeated.
check_longest() {
  "$PROGRAM" --plan "$1" --tanks 12 --number 0 --folder "$2" > list
  test "$(wc -l < list)" -eq 30
  test "$(ls -A "$2" | wc -l)" -eq 60
  tr -d '.,' < list | while read -r lesson _ number _ _ _ _ answer _; do
    "$PROGRAM" --number "$number" --tanks 12 --key key.svg | cmp - "$2/puzzle-$lesson.svg"
    cmp key.svg "$2/key-$lesson.svg"
    grep -q "Key: tank $answer overflows first" key.svg
  done

  test -z "$(cut -d ' ' -f 3 list | sort | uniq -d)"
  test -z "$(cut -d ' ' -f 8 list | uniq -d)"
}

words=$(for _ in 1 2 3 4 5 6; do echo easy,any,medium,medium,hard; done | paste -s -d , -)
check_longest "$words" spring/term

# Every other lesson is a favorite, and most of those lie in the search's way.
favorites=$(echo 9223372036854775807; seq 13 -1 0)
check_longest "$(echo "$favorites" | sed 's/^/any,/' | paste -s -d , -)" autumn/term
test "$(sed -n 'n;p' list | tr -d , | cut -d ' ' -f 3)" = "$favorites"

# The folder may be a link, but a broken link inside it takes up a name.
mkdir real
ln -s real linked
ln -s ../nowhere real/key-02.svg
exits_with 1 "$PROGRAM" --plan any,any -n 9 --folder linked > out 2> err
grep -q key-02.svg err
test ! -s out
test "$(ls -A real)" = key-02.svg
test ! -e nowhere
"$PROGRAM" --plan any -n 9 --folder linked > out
test -f real/key-01.svg
