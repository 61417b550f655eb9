#!/bin/sh
# Investigates robots of the size that the spec names, and of the largest size, and replays what
# their manuals say.
set -eu

# Prints the five registers after these writes, on the robot in $robot.
registers_after() {
  "$PROGRAM" $robot --replay "$1" | tail -n 1 | awk '{ print $2, $3, $4, $5, $6 }'
}

check_dance() {
  dance=$(sed -n "s/.*--replay '\(.*\)'/\1/p" manual)
  test -n "$dance"
  test "$(registers_after "$dance")" = "3 3 3 3 1"
}

# Replays the route of every nth state, and compares the registers with the manual's.
check_routes() {
  sed -n '/^STATES/,/^TRANSITIONS/p' manual | awk -v n="$1" '/^[0-9]/ && $1 % n == 0 {
    route = ""
    for (i = 7; i <= NF; i++) if ($i ~ /=/) route = route " " $i
    print $2, $3, $4, $5, $6 ":" route
  }' > routes
  test -s routes
  while IFS=: read -r expected route; do
    test "$(registers_after "$route")" = "$expected" || { echo "wrong route:$route"; exit 1; }
  done < routes
}

robot="--seed 7 --states 600 --commands 12"
started=$(date +%s)
"$PROGRAM" $robot > manual
test $(($(date +%s) - started)) -le 10
grep -q 'found 600 states' manual
grep -q 'exact if the robot has at most 602 states' manual
check_dance
check_routes 1

# This handshake is too long for the checks to stumble on.
"$PROGRAM" $robot --secret 12 > manual
grep -q 'found 588 states' manual
grep -q '^No dance turned up' manual

robot="--states 10000 --commands 16"
"$PROGRAM" $robot > manual
grep -q 'found 10,000 states' manual
grep -q 'ran out before depth 2' manual
check_dance
check_routes 250
