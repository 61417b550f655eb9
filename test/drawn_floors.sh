#!/bin/sh
# Floors of any shape, with or without walls, and any number of cups, are learned in seconds.
# DRAWS says how many floors to draw.
set -eu
. "$(dirname "$0")/hard_robots"

for order in ab abc abcd abcde; do
  cups $order > robot
  learns 30 3
done

x=1
draw() { x=$((x * 75 % 65537)); drawn=$(($1 + x % ($2 - $1 + 1))); }
for round in $(seq "${DRAWS:-4}"); do
  draw 2 26; width=$drawn
  draw $((400 / width)) $((676 / width)); height=$drawn
  if [ $((round % 2)) = 1 ]; then edge=walls; else edge=wraps; fi
  echo "a floor of $width by $height that has the edge '$edge'"
  floor "$width" "$height" $edge > robot
  learns 30 3
done
