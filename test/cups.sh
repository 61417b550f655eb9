#!/bin/sh
# Up to six cups, which start in order and so dance at reset, are learned exactly in seconds.
set -eu
. "$(dirname "$0")/hard_robots"

for order in ab abc abcd abcde abcdef; do
  echo "the cups $order"
  cups $order > robot
  learns 30 3
done
