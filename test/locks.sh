#!/bin/sh
# A lock is learned from a true rumor within the limits, whatever its code and whatever a wrong write
# does. The longest comes first, and DRAWS says how many more of each kind to draw.
set -eu
. "$(dirname "$0")/hard_robots"

learns_lock() {
  echo "a lock of $1 writes that $3, with the seed $2"
  lock "$1" "$2" "$3" > robot
  learns 60 4 --rumor "$(cat code)"
  grep -q "' sets off the dance after $1 writes\.$" manual
}

learns_lock 500 1 resets

x=1
for round in $(seq "${DRAWS:-1}"); do
  for wrong in resets ignores slips jams; do
    x=$((x * 75 % 65537))
    learns_lock $((350 + x % 150)) $x $wrong
  done
done
