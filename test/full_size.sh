#!/bin/sh
# Investigates robots of the size that the spec names, and of the largest size, and replays what
# their manuals say.
set -eu
. "$(dirname "$0")/manuals"

# Prints the five registers after these writes, on the robot in $robot.
registers_after() {
  "$PROGRAM" $robot --replay "$1" | tail -n 1 | awk '{ print $2, $3, $4, $5, $6 }'
}

check_dance() {
  dance=$(dance_in manual)
  test -n "$dance"
  test "$(registers_after "$dance")" = "3 3 3 3 1"

  # The walkthrough has the same writes, and the picture that the robot shows after each.
  sed -n '/^THE SECRET DANCE/,$s/^  \([^ ]*\) *state [0-9]* */\1 /p' manual |
    sed "s/  \.\.\.and it's dancing!/ DANCING/" > predicted
  "$PROGRAM" $robot --replay "$dance" | sed -n '2,$s/ [0-3 ]*/ /p' > shown
  cmp predicted shown
}

# Replays the route of every nth state, and compares the registers with the manual's.
check_routes() {
  sed -n '/^STATES/,/^TRANSITIONS/p' manual | awk -v n="$1" '/^[0-9]/ && $1 % n == 0 {
    route = ""
    for (i = 7; i <= NF; i++) if ($i ~ /=/) route = route " " $i
    print $2, $3, $4, $5, $6 ":" route
  }' > routes
  test -s routes
  while IFS=: read -r expected route; do
    test "$(registers_after "$route")" = "$expected" || { echo "wrong route:$route"; exit 1; }
  done < routes
}

# Replays each cell in every nth row of the transitions: the state's route, the cell's write and
# then 12 writes at random, as the cell could name a wrong state that reads the same. That's only
# promised if the manual is exact. All the registers are compared after each write.
check_transitions() {
  awk -v n="$1" '
    /^[A-Z ]+$/ { section = $0 }
    section == "STATES" && /^[0-9]/ {
      registers[$1] = $2 " " $3 " " $4 " " $5 " " $6
      for (i = 7; i <= NF; i++) if ($i ~ /=/) route[$1] = route[$1] " " $i
    }
    section == "TRANSITIONS" && /^state/ { for (i = 2; i <= NF; i++) write[writes++] = $i }
    section == "TRANSITIONS" && /^[0-9]/ {
      for (i = 2; i <= NF; i++) target[$1, write[i - 2]] = $i == "." ? $1 : $i
      states++
    }
    END {
      srand(1)
      for (from = 0; from < states; from += n) for (cell = 0; cell < writes; cell++) {
        sequence = route[from] " " write[cell]
        for (i = 0; i < 12; i++) sequence = sequence " " write[int(rand() * writes)]
        print sequence > "sequences"
        state = 0
        print "reset", registers[state]
        count = split(sequence, sent, " ")
        for (i = 1; i <= count; i++) {
          state = target[state, sent[i]]
          print sent[i], registers[state]
        }
      }
    }' manual > predicted
  test "$(wc -l < sequences)" -eq "$2"
  while read -r sequence; do "$PROGRAM" $robot --replay "$sequence"; done < sequences |
    awk '$1 != "after" { print $1, $2, $3, $4, $5, $6 }' > shown
  cmp predicted shown
}

robot="--seed 7 --states 600 --commands 12"
started=$(date +%s)
"$PROGRAM" $robot > manual
test $(($(date +%s) - started)) -le 10
grep -q 'found 600 states' manual
grep -q 'exact if the robot has at most 602 states' manual
check_dance
check_routes 1
check_transitions 4 1800

# This handshake is too long for the checks to stumble on.
"$PROGRAM" $robot --secret 12 > manual
grep -q 'found 588 states' manual
grep -q '^No dance turned up' manual

robot="--states 10000 --commands 16"
"$PROGRAM" $robot > manual
grep -q 'found 10,000 states' manual
grep -q 'exact if the robot has at most 10,001 states' manual
grep -q 'ran out before depth 2' manual
check_dance
check_routes 250
check_transitions 250 640

# The largest file that --save writes is read back, and answers as the manual says.
"$PROGRAM" $robot --save saved | cmp - manual
test "$(head -n 1 saved)" = '# Exact if the robot has at most 10,001 states.'
robot="--robot saved"
check_dance
check_transitions 2500 64

# It behaves like the robot that it was learned from, so it's learned in just the same way.
"$PROGRAM" $robot --save again | sed 's/--robot saved/--seed 1 --states 10000 --commands 16 --secret 3/' |
  cmp - manual
cmp saved again

# Prints this many writes at random.
junk() {
  awk -v n="$1" 'BEGIN {
    split("EYES ARMS WHEELS VOICE", names)
    srand(1)
    for (i = 0; i < n; i++) printf " %s=%d", names[1 + int(rand() * 4)], int(rand() * 3)
  }'
}

# Prints the line that the manual should have for a rumor, by looking down a replay's STATUS column.
verdict_on() {
  "$PROGRAM" $robot --replay "$1" | awk '
    NR > 2 { writes = writes (NR > 3 ? " " : "") $1 }
    NR > 1 && $6 == 1 && !outcome { outcome = "sets off the dance after " NR - 2 " writes" }
    END { print "- \047" writes "\047 " (outcome ? outcome : "doesn\047t set off the dance") "." }'
}

# Only a rumor finds this dance. Each is about as long as one argument can be.
robot="--seed 7 --states 600 --commands 12 --secret 4"
"$PROGRAM" $robot --depth 3 > manual
secret=$(dance_in manual)
"$PROGRAM" $robot --depth 1 | grep -q '^No dance turned up'
noise=$(junk 15000)
"$PROGRAM" $robot --depth 1 --rumor "$noise" --rumor "$secret$noise" > manual
{ verdict_on "$noise"; verdict_on "$secret$noise"; } > shown
grep "^- '" manual | cmp - shown
grep -q 'found 600 states' manual
check_dance
check_routes 10

# Even with no budget, the saved machine reproduces all that a rumor showed.
robot="--states 10000 --commands 16 --secret 0"
"$PROGRAM" $robot --budget 0 --rumor "$noise" --save saved > manual
verdict_on "$noise" > shown
grep "^- '" manual | cmp - shown
"$PROGRAM" $robot --replay "$noise" > shown
"$PROGRAM" --robot saved --replay "$noise" | cmp - shown
