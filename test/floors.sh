#!/bin/sh
# Floors that dance where they start are learned exactly in seconds, whatever their shape, with or
# without walls. The largest square comes first, and DRAWS says how many more to draw.
set -eu
. "$(dirname "$0")/hard_robots"

learns_floor() {
  echo "a floor of $1 by $2 that has the edge '$3'"
  floor "$1" "$2" "$3" > robot
  learns 30 3
}

learns_floor 26 26 wraps

x=1
draw() { x=$((x * 75 % 65537)); drawn=$(($1 + x % ($2 - $1 + 1))); }
for round in $(seq "${DRAWS:-4}"); do
  draw 2 26; width=$drawn
  draw $((400 / width)) $((676 / width)); height=$drawn
  if [ $((round % 2)) = 1 ]; then edge=walls; else edge=wraps; fi
  learns_floor "$width" "$height" $edge
done
