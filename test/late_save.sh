#!/bin/sh
# Changes files during a run, and checks that --save then costs nothing.
set -eu

# It dances after any 31 writes, so a run learns just one of its 32 states.
awk 'BEGIN { print "takes EYES=0 ARMS=0"; for (s = 0; s < 32; s++)
  printf "state %d 0 0 0 0 %d EYES=0:%d ARMS=0:%d\n", s, s == 31, (s + 1) % 32, (s + 1) % 32 }' > windup
top=$PWD
cp windup mine
"$PROGRAM" --robot mine --walks 250000 > expected

# during CHANGE. In a new folder, runs that command while the detective is at its walks, which is
# when it has grown to 10 MB. It's saving to d/out, and its exit code is left in $code.
during() {
  echo "during the run: $1"
  cd "$(mktemp -d "$top/run.XXXXXX")"
  cp ../windup mine
  mkdir d
  "$PROGRAM" --robot mine --walks 250000 --save d/out > manual 2> err &
  while [ "$(awk '$1 == "VmRSS:" { print ($2 < 10000) }' /proc/$!/status)" = 1 ]; do sleep 0.01; done
  kill -STOP $!
  is_early=true
  if [ -s manual ] || [ -e d/out ]; then is_early=false; fi
  eval "$1" || is_early=false
  kill -CONT $!
  code=0
  wait $! || code=$?
  $is_early
}

# The manual has to be in the file that's given.
save_failed() {
  test "$code" = 1
  grep -q "wasn't saved: d/out: " err
  cmp "$1" ../expected
}

# Each of these makes d/out lead to the file $f.
ways='ln -s ../$f d/out
ln $f d/out
ln -s $PWD/$f step; ln -s ../step d/out
mkdir e; ln -s ../$f e/out; rmdir d; ln -s e d
mv $f d/out; ln -s d/out $f
mv $f moved; ln -s ../moved d/out'

# The robot's file is the one that was read, wherever it is now, and any that has taken its name.
f=mine
echo "$ways
mv mine d/out
cp mine edited; mv edited mine; ln -s ../mine d/out" | while read -r change; do
  during "$change"
  cmp d/out ../windup
  save_failed manual
done

f=manual
echo "$ways" | while read -r change; do
  during "$change"
  save_failed d/out
done

# Other changes don't stand in the way. In the last two, many disks would give the new file the inode
# that the robot's file had.
for change in 'cp mine other; ln -s ../other d/out' 'cp mine d/out' 'mv mine moved' 'rm mine' \
  'rm mine; touch d/out' 'cp mine edited; mv edited mine; touch d/out'; do
  during "$change"
  test "$code" = 0
  test "$(grep -c '^state' d/out)" = 1
  cmp manual ../expected
done
