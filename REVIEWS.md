# Reviews

## 2027-01-06, at 400903c
I found one bug, which is slowness. I found no wrong answer and no panic.

### What I tried
- 4,000 drawn robot files (locks, counters and random wiring, with twins and shuffled lines), with
  rumors, `--save`, and budgets from 0 up. A separate model agreed with every route, transition,
  promise of exactness, dance, rumor line and saved file.
- Generated robots of 300 to 900 states, with 2 to 16 commands and secrets of none to all but one
  state. Each took under 2 s. Also some 30 robot files of 200 to 3,000 states, for time and memory.
- Odd rumors, file names and encodings, the largest option values, a file cut at every byte, a robot
  from a pipe, six saves at once, and saves to links, folders, a pipe and the robot's own file.

### Bug: a robot of 676 states and 12 commands takes over two minutes
It roams a floor of 26 by 26 squares whose edges wrap around, and dances on its home square. Four
writes move it, and the other eight do nothing.

    awk -v k=26 'BEGIN { n = k * k
      printf "takes"
      for (v = 0; v < 3; v++) printf " EYES=%d ARMS=%d WHEELS=%d VOICE=%d", v, v, v, v
      print ""
      for (s = 0; s < n; s++) { r = s - s % k
        printf "state s%d %s EYES=0:s%d ARMS=0:s%d WHEELS=0:s%d VOICE=0:s%d\n", s,
          s ? "0 0 0 0 0" : "3 3 3 3 1", r + (s + 1) % k, r + (s + k - 1) % k, (s + k) % n,
          (s + n - k) % n } }' > floor
    detective --robot floor

**Right:** a manual in seconds. SPEC.md says "A robot with several hundred states and a dozen
commands should take seconds." README.md warns that a file can be harder, but its example of 100 s
has 10,000 states. The pokes don't account for the wait: this run's bill is 167 million, and another
robot of 500 states spent 100 million in 3 s.

**What it did:** it printed nothing for 129 s, with the machine otherwise idle. The manual then had
all 676 states, but 0 random walks and no systematic test. With `k=22` (484 states) it took 41 s,
and with `k=30` (900 states) 267 s. A floor of 22 by 22 with walls took 52 s.

### For the owner to decide
README.md or NOTES.md names the first three gaps, and the format that was asked for has the last.

1. **Should learning from a rumor have a limit?** One true rumor can take minutes and most of a
   computer's memory, whatever `--budget` says, and nothing is printed or saved until it's over.
   This lock has 501 states and 12 commands. It takes 0.1 s without the rumor, and 202 s and 14 GB
   with it. A lock of 300 writes took 33 s and 3 GB.

       awk -v n=500 'BEGIN { split("EYES ARMS WHEELS VOICE", r); x = 1; printf "takes"
         for (c = 0; c < 12; c++) printf " %s", w[c] = r[1 + c % 4] "=" int(c / 4)
         for (s = 0; s < n; s++) { x = x * 75 % 65537; k = x % 12; printf "%s ", w[k] > "code"
           printf "\nstate s%d 0 0 0 0 0", s
           for (c = 0; c < 12; c++) printf " %s:s%d", w[c], c == k ? s + 1 : 0 }
         print "\nstate s" n " 3 3 3 3 1" }' > lock
       detective --robot lock --rumor "$(cat code)"

   A rumor that idles for 15,000 writes can also cost far more than README.md's 2 GB. Behind a
   handshake of 6 writes, it took 6 GB on one robot of 707 states. On another I stopped it at 12 GB.
2. **Should a true rumor be able to cost the manual its checks?** `--secret 5 --budget 100000`
   reports 1,000 walks, and is exact up to 12 states. With README.md's rumor of 7 writes, it finds
   the dance, but reports 0 walks and no systematic test. The manual does say so.
3. **Should the walks be able to use the whole budget?** A manual with no dance suggests raising
   `--walks`. But `--walks 10000000` on the default robot leaves no systematic test, and so promises
   less than the default run. The manual says so here too.
4. **Should a saved file show where it ends?** A copy that's cut short near its end can be read as
   another robot, with no warning, since a write that's left out changes nothing. The default
   robot's file has 1,561 bytes, and 47 of the ways to cut it were accepted. `--save` itself leaves
   no such file.

## 2027-01-06, at eeeece5 (second review)
I looked where the review above didn't. I found a second slow robot, and an unlikely way to lose a
robot's file. I found no wrong answer and no panic. The code hasn't changed, so all of the above is
still open.

### What I tried
- All 42,873 robots of 2 writes and up to 4 states that show only STATUS and don't dance at reset,
  with no walks and five settings of depth and budget. Every route, transition, promise of
  exactness, walkthrough's state and "Nothing up to N writes" was true of the wiring.
- 20,000 robot files, most with stray bytes, odd spaces, or moved or repeated lines. A separate
  parser agreed with every refusal, its line number, and a replay on each file that was accepted.
- The manual's two commands in bash and dash, for over 500 file names that have every allowed byte.
- 500 drawn sets of options against the builds from before robot files and before rumors. Manuals
  and replays were the same, and so were saved files since before rumors.
- Some 30 robot files of other kinds (dials, clocks, stacks, queues, puzzles, a battery that runs
  down), generated robots of 1, 2 and 10,000 states, and depths of up to 100.
- Repeated and misspelled options, roundabout paths to the robot's own file, the program piped into
  itself, a file size limit, an interrupt, and files and folders that change during a run.

### Bug: a puzzle of 720 states and 12 commands takes over a minute and a half
The robot has six cups in a row, and dances when they're in order. Five writes each swap two
neighbors, and the other seven do nothing. This may be the same bug as the floor's above, so try a
cure on both.

    awk 'BEGIN { split("EYES ARMS WHEELS VOICE", r); printf "takes"
      for (c = 0; c < 12; c++) printf " %s", w[c] = r[1 + c % 4] "=" int(c / 4)
      n = 1; seen[q[0] = "abcdef"] = 1
      for (i = 0; i < n; i++) { s = q[i]; printf "\nstate %s %s", s, i ? "0 0 0 0 0" : "3 3 3 3 1"
        for (c = 0; c < 5; c++) {
          t = substr(s, 1, c) substr(s, c + 2, 1) substr(s, c + 1, 1) substr(s, c + 3)
          printf " %s:%s", w[c], t; if (!seen[t]++) q[n++] = t } }
      print "" }' > cups
    detective --robot cups

**Right:** a manual in seconds, as SPEC.md asks for several hundred states and a dozen commands.

**What it did:** it took 96 s, with the machine otherwise idle, for a bill of 112 million pokes. The
manual had all 720 states, but 0 random walks and no systematic test. With `--budget 1000000` it
still took 68 s.

### Bug (minor): a link that's made during a run lets `--save` replace the robot's own file
The robot is a wind-up toy of 32 states, which dances after any 31 writes. `out` doesn't exist at
first, and `--walks` only makes the run last about 10 s.

    awk 'BEGIN { print "takes EYES=0 ARMS=0"; for (s = 0; s < 32; s++)
      printf "state %d 0 0 0 0 %d EYES=0:%d ARMS=0:%d\n", s, s == 31, (s + 1) % 32, (s + 1) % 32
      }' > windup
    cp windup mine
    detective --robot mine --save out --walks 10000000 & sleep 1; ln -s mine out; wait $!

**Right:** `mine` is left as it was, with an error. NOTES.md's rule 11 and README.md say that a save
never replaces the robot's own file. The same link is refused if it's there at the start.

**What it did:** it exited with 0 and no error, in three runs out of three. `mine` then held a robot
of one state that never dances, and its own 32 states were lost.

### For the owner to decide
1. **Should a walk ever be longer than 30 writes?** Every sequence of 31 writes sets off the dance of
   `windup`, above, but its manual has 1 state and no dance. The manual admits that it may have
   missed one, and says to raise `--depth`, `--walks` or `--budget`. None of them helps: it was missed
   with `--walks 10000000`, and with `--depth 100` at the largest budget, after a billion pokes. A
   rumor of 31 writes found it at once.
2. **Should `--save` refuse the file that the manual is going to?** `detective --save m > m` exits
   with 0 and no error, but `m` has only the saved robot, and the manual is lost. NOTES.md says that
   a manual that can't be written exits with 1. Running it again with two names gets the manual back.
