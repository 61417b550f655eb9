#!/bin/sh
# A true rumor gives away a lock of 500 writes.
set -eu
. "$(dirname "$0")/hard_robots"

lock 500 1 resets > robot
learns 60 4 --rumor "$(cat code)"
grep -q "' sets off the dance after 500 writes\.$" manual
