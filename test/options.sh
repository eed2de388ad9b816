#!/bin/sh
# The built program refuses a wrong option, and says what it takes.
set -eu
. "$(dirname "$0")/helpers.sh"

exits_with 2 "$PROGRAM" --tanks 13 > out 2> err
test ! -s out
grep -q 'must be 6 to 12' err
