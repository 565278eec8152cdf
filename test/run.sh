#!/bin/sh
# Tests the exit codes of the built program, $PROGRAM. It runs in an empty folder.
set -eu

"$PROGRAM" --help | grep -q usage

code=0
echo "row 0 alien" | "$PROGRAM" --server "$URL" --decoder ./missing > out 2> err || code=$?
[ "$code" = 2 ]
grep -q "the decoder didn't start" err
