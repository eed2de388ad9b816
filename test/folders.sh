#!/bin/sh
# A folder before `..` has to exist. This needs the built program, which checks its limits as it runs.
set -eu
. "$(dirname "$0")/helpers.sh"

mkdir -p top/real
echo 'my own notes' > top/real/notes.txt
cd top

# Checks that a plan for this folder says that it's missing, and makes nothing. With
# `deep` after the folder, the runtime's own notes on its limits may come first.
check_missing() {
  echo "trying $1"
  before=$(find . | sort)
  exits_with 1 "$PROGRAM" --plan any --number 1 --folder "$1" > ../out 2> ../err
  test ! -s ../out
  if test "${2-}" = deep; then sed -i '/^Limits: /d' ../err; fi

  # A path is shown without any /./, as it is for --out.
  shown=$(echo "$1" | sed 's|/\./|/|')
  test "$(cat ../err)" = "barrels: \"$shown\": no such file or folder"
  test "$(find . | sort)" = "$before"
}

# Checks that a plan for the first name is saved in the second, which is then removed.
check_saved() {
  echo "trying $1"
  "$PROGRAM" --plan any --number 1 --folder "$1" > ../out 2> ../err
  test "$(cat ../out)" = '01. Puzzle 1, 9 tanks, medium: answer H, lowest rim H, lowest pipe G'
  test ! -s ../err
  rm "$2/puzzle-01.svg" "$2/key-01.svg"
}

ln -s nowhere broken
for way in missing/.. broken/.. real/missing/../.. real/../missing/.. missing/../real/.. \
    missing//../. "$PWD/missing/.."; do
  for name in week week/ real .; do check_missing "$way/$name"; done
  for name in spring/week real/week a/b/c week/.; do check_missing "$way/$name" deep; done
done

ln -s real linked
for way in real/.. linked/.. ../top real/../real/.. real//../. "$PWD/real/.."; do
  for name in week week/ week/. real spring/week a/b/c; do
    check_saved "$way/$name" "$name"
    rm -rf week spring a
  done
done

check_saved real/.. .
check_saved real/../. .

# The limits deny a way to the folder through a link that's inside it. But nothing is missing.
exits_with 1 "$PROGRAM" --plan any --number 1 --folder linked/../. 2> ../err
grep -q 'access is denied' ../err
