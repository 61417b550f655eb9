#!/bin/sh
# Checks that --save costs neither the robot's own file nor the manual, with real links, pipes and
# streams. What a simulated disk can show is in src/main.tests.
set -eu

base=$PWD
golden=$(dirname "$0")/../src/golden
new_folder() { cd "$(mktemp -d "$base/run.XXXXXX")"; }

# --- The name leads to the robot's file -----------------------------------------------------------
new_folder

# No link lets --save replace the robot's own file.
printf 'takes EYES=0 ARMS=0\nstate only 0 0 0 0 0\n' > mine
cp mine kept
ln -s mine soft
ln mine hard
for name in soft hard "$PWD/mine"; do
  code=0
  "$PROGRAM" --robot mine --save "$name" > out 2> err || code=$?
  test "$code" = 2
  test ! -s out
  cmp mine kept
done

# --- The name leads to the manual's file ----------------------------------------------------------
new_folder

echo 'an older text' > older
ln -s m soft
ln -s soft softer
ln -s . here

# Each of these leads to m. The run is refused, and leaves m as the shell did.
for name in m ./m "$PWD/m" "/dev/..$PWD/m" here/m soft softer hard; do
  for redirect in '>' '>>' '1<>'; do
    echo "--save $name $redirect m"
    cp older m
    ln -f m hard
    code=0
    eval '"$PROGRAM" --save "$name" 2> err' "$redirect m" || code=$?
    test "$code" = 2
    if [ "$redirect" = '>' ]; then test ! -s m; else cmp m older; fi
    test m -ef hard
    test "$(cat err)" = "detective: --save names the file that the manual is going to: $name"
  done
done

# --- Streams and pipes ----------------------------------------------------------------------------
new_folder

"$PROGRAM" --save saved > manual
echo 'an older text' > older

# A stream is written to and not replaced, so both texts arrive.
for name in /dev/stdout /dev/./stdout /dev/fd/1 /dev/stderr /dev/fd/3; do
  echo "--save $name"
  "$PROGRAM" --save $name > m 2>&1 3>&1
  cat saved manual | cmp - m
  cp older m
  "$PROGRAM" --save $name >> m 2>&1 3>&1
  cat older saved manual | cmp - m
  "$PROGRAM" --save $name 2>&1 3>&1 | cat > m
  cat saved manual | cmp - m
done

# The saved robot comes first, and the manual after it is the usual one.
cat > top <<'END'
takes VOICE=1 WHEELS=3
state calm 0 0 0 0 0 VOICE=1:hum
state hum 0 0 0 1 0 WHEELS=3:spin
state spin 0 0 3 1 1 VOICE=1:calm
END
cat - "$golden/top_manual.txt" > both <<'END'
# Exact if the robot has at most 4 states.
takes WHEELS=3 VOICE=1
state 0 0 0 0 0 0 VOICE=1:1
state 1 0 0 0 1 0 WHEELS=3:2
state 2 0 0 3 1 1 VOICE=1:0
END
"$PROGRAM" --robot top --walks 0 --depth 1 --save /dev/stdout > m
cmp both m

"$PROGRAM" --save /dev/null > /dev/null

# A robot may come through a named pipe, even with --save.
printf 'takes EYES=0 ARMS=0\nstate only 0 0 0 0 0\n' > mine
mkfifo pipe
timeout 20 cp mine pipe &
timeout 20 "$PROGRAM" --robot pipe --save piped > /dev/null
wait $!
test "$(grep -c '^state' piped)" = 1

# A reader that leaves early loses neither the file nor the news that it wasn't saved.
"$PROGRAM" --states 10000 --depth 0 --save big | head -n 1 > /dev/null
test -s big
{ "$PROGRAM" --states 10000 --depth 0 --save missing/big 2> err || echo $? > code; } |
  head -n 1 > /dev/null
test "$(cat code)" = 1
grep -q missing/big err

# --- Files change during the run ------------------------------------------------------------------
# Each run has a folder of its own, and finds windup and expected in the one above.
cd "$base"

# It dances after any 31 writes, so a run learns just one of its 32 states.
awk 'BEGIN { print "takes EYES=0 ARMS=0"; for (s = 0; s < 32; s++)
  printf "state %d 0 0 0 0 %d EYES=0:%d ARMS=0:%d\n", s, s == 31, (s + 1) % 32, (s + 1) % 32 }' > windup
cp windup mine
"$PROGRAM" --robot mine --walks 250000 > expected

# during CHANGE. In a new folder, runs that command while the detective is at its walks, which is
# when it has grown to 10 MB. It's saving to d/out, and its exit code is left in $code.
during() {
  echo "during the run: $1"
  new_folder
  cp ../windup mine
  mkdir d
  "$PROGRAM" --robot mine --walks 250000 --save d/out > manual 2> err &
  while [ "$(awk '$1 == "VmRSS:" { print ($2 < 10000) }' /proc/$!/status)" = 1 ]; do sleep 0.01; done
  kill -STOP $!
  is_early=true
  if [ -s manual ] || [ -e d/out ]; then is_early=false; fi
  eval "$1" || is_early=false
  kill -CONT $!
  code=0
  wait $! || code=$?
  $is_early
}

# The manual has to be in the file that's given.
save_failed() {
  test "$code" = 1
  grep -q "wasn't saved: d/out: " err
  cmp "$1" ../expected
}

# Each of these makes d/out lead to the file $f.
ways='ln -s ../$f d/out
ln $f d/out
ln -s $PWD/$f step; ln -s ../step d/out
mkdir e; ln -s ../$f e/out; rmdir d; ln -s e d
mv $f d/out; ln -s d/out $f
mv $f moved; ln -s ../moved d/out'

# The robot's file is the one that was read, wherever it is now, and any that has taken its name.
f=mine
echo "$ways
mv mine d/out
cp mine edited; mv edited mine; ln -s ../mine d/out" | while read -r change; do
  during "$change"
  cmp d/out ../windup
  save_failed manual
done

f=manual
echo "$ways" | while read -r change; do
  during "$change"
  save_failed d/out
done

# Other changes don't stand in the way. In the last two, many disks would give the new file the inode
# that the robot's file had.
for change in 'cp mine other; ln -s ../other d/out' 'cp mine d/out' 'mv mine moved' 'rm mine' \
  'rm mine; touch d/out' 'cp mine edited; mv edited mine; touch d/out'; do
  during "$change"
  test "$code" = 0
  test "$(grep -c '^state' d/out)" = 1
  cmp manual ../expected
done
