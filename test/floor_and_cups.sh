#!/bin/sh
# Two robots of ordinary size that need a column of the table for nearly every state.
set -eu
. "$(dirname "$0")/hard_robots"

floor 26 26 wraps > robot
learns 30 3

cups abcdef > robot
learns 30 3
