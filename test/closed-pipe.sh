#!/bin/sh
# If nobody is reading the puzzle, the run ends quietly as other tools do, and saves no key.
set -eu

# This leaves descriptor 4 as a pipe whose only reader has gone.
mkfifo pipe
exec 3<> pipe 4> pipe 3<&-

code=0
"$PROGRAM" -n 1 --key key.svg >&4 2> err || code=$?
test "$code" = 141
test ! -s err
test ! -e key.svg
