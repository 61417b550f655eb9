#!/bin/sh
# Tests the output and exit codes of the built program, $PROGRAM. It runs in an empty folder.
set -eu

"$PROGRAM" --help | grep -q usage
"$PROGRAM" --replay 'EYES=1 ARMS=2' | grep -q '^ARMS=2 '

code=0
"$PROGRAM" --replay 'TAIL=1' 2> err || code=$?
test "$code" = 2
grep -q "doesn't accept" err

code=0
"$PROGRAM" >&- 2> err || code=$?
test "$code" = 1
grep -q 'the output is incomplete' err

# This manual is too long for the pipe, so the program sees its reader leave.
{ "$PROGRAM" --states 10000 --depth 0 2> err || echo $? > code; } | head -n 1 > /dev/null
test "$(cat code)" = 141
test ! -s err
