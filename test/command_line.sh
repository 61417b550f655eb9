#!/bin/sh
# Tests the output and exit codes of the built program, $PROGRAM. It runs in an empty folder.
set -eu

"$PROGRAM" --help | grep -q usage
"$PROGRAM" --help | grep -q -e '--rumor WRITES .*dance'
"$PROGRAM" --replay 'EYES=1 ARMS=2' | grep -q '^ARMS=2 '

code=0
"$PROGRAM" --replay 'TAIL=1' 2> err || code=$?
test "$code" = 2
grep -q "doesn't accept" err

code=0
"$PROGRAM" >&- 2> err || code=$?
test "$code" = 1
grep -q 'the output is incomplete' err

# This manual is too long for the pipe, so the program sees its reader leave.
{ "$PROGRAM" --states 10000 --depth 0 2> err || echo $? > code; } | head -n 1 > /dev/null
test "$(cat code)" = 141
test ! -s err

# The manual's command runs as printed, even for a name with a quote, a dash or a byte that isn't
# UTF-8.
detective() { "$PROGRAM" "$@"; }
for name in "Bo's \$toy" '-x' "$(printf 'caf\351')"; do
  "$PROGRAM" --save="$name" > /dev/null
  "$PROGRAM" --robot="$name" > manual
  eval "$(tail -n 1 manual)" | tail -n 1 | grep -q DANCING
done
