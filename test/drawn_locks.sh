#!/bin/sh
# A lock is learned from a true rumor within the limits, whatever its code and whatever a wrong write
# does. DRAWS says how many of each kind to draw.
set -eu
. "$(dirname "$0")/hard_robots"

x=1
for round in $(seq "${DRAWS:-1}"); do
  for wrong in resets ignores slips jams; do
    x=$((x * 75 % 65537))
    length=$((350 + x % 150))
    echo "a lock of $length writes that $wrong, with the seed $x"
    lock $length $x $wrong > robot
    learns 60 4 --rumor "$(cat code)"
    grep -q "' sets off the dance after $length writes\.$" manual
  done
done
