#!/bin/sh
# Tests the output and exit codes of the built program, $PROGRAM. It runs in an empty folder.
set -eu

"$PROGRAM" --help | grep -q usage
"$PROGRAM" --replay 'EYES=1 ARMS=2' | grep -q '^ARMS=2 '

code=0
"$PROGRAM" --replay 'TAIL=1' 2> err || code=$?
test "$code" = 2
grep -q "doesn't accept" err
