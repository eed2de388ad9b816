#!/bin/sh
# Sends real signals. A shell's background job ignores SIGINT, so `env` undoes that.
set -eu
. "$(dirname "$0")/helpers.sh"

# Sends the signal to the last background job, and checks the code that it ends with.
ends_with() {
  kill -s "$1" $!
  kill -s CONT $! 2> /dev/null || true
  exits_with "$2" wait $!
}

ends_at_once() {
  began=$(date +%s)
  ends_with INT 130
  test $(($(date +%s) - began)) -le 3
}

thirty() { yes "$1" | head -n 30 | paste -s -d , -; }

# Starts the longest plan, and pauses it when it has saved some of its sheets but not the last two.
pause_while_saving() {
  for _ in $(seq 20); do
    rm -rf f
    env --default-signal "$PROGRAM" --plan "$(thirty any)" -n 1 -t 12 --folder f > list &
    while test ! -e f/key-01.svg && kill -0 $!; do :; done
    if kill -s STOP $! && test ! -e f/key-28.svg; then return; fi
    kill -s CONT $! || true
    wait $!
  done

  echo "the disk is too quick to interrupt a save" > "$SKIP_FILE"
  exit 0
}

# A search that takes many seconds stops at once.
env --default-signal "$PROGRAM" --plan "$(thirty hard)" -n 1 -t 12 --folder f > list &
sleep 0.3
ends_at_once
test ! -e f

# So does a run whose key is waiting for a reader. It says that the puzzle has no key.
mkfifo unread
env --default-signal "$PROGRAM" -n 2 --out puzzle.svg --key unread 2> err &
while test ! -e puzzle.svg && kill -0 $!; do :; done
sleep 0.3
ends_at_once
grep -q "the key to puzzle 2, 9 tanks, wasn't saved" err

for ending in 'INT 130' 'TERM 143' 'HUP 129'; do
  pause_while_saving
  ends_with $ending
  test ! -s list
  test -z "$(ls -A f)"
done
