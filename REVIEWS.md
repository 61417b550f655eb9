# Reviews

## 2027-01-06, at 400903c
I found one bug, which is slowness. I found no wrong answer and no panic.

### What I tried
- 4,000 drawn robot files (locks, counters and random wiring, with twins and shuffled lines), with
  rumors, `--save`, and budgets from 0 up. A separate model agreed with every route, transition,
  promise of exactness, dance, rumor line and saved file.
- Generated robots of 300 to 900 states, with 2 to 16 commands and secrets of none to all but one
  state. Each took under 2 s. Also some 30 robot files of 200 to 3,000 states, for time and memory.
- Odd rumors, file names and encodings, the largest option values, a file cut at every byte, a robot
  from a pipe, six saves at once, and saves to links, folders, a pipe and the robot's own file.

### Bug: a robot of 676 states and 12 commands takes over two minutes
It roams a floor of 26 by 26 squares whose edges wrap around, and dances on its home square. Four
writes move it, and the other eight do nothing.

    awk -v k=26 'BEGIN { n = k * k
      printf "takes"
      for (v = 0; v < 3; v++) printf " EYES=%d ARMS=%d WHEELS=%d VOICE=%d", v, v, v, v
      print ""
      for (s = 0; s < n; s++) { r = s - s % k
        printf "state s%d %s EYES=0:s%d ARMS=0:s%d WHEELS=0:s%d VOICE=0:s%d\n", s,
          s ? "0 0 0 0 0" : "3 3 3 3 1", r + (s + 1) % k, r + (s + k - 1) % k, (s + k) % n,
          (s + n - k) % n } }' > floor
    detective --robot floor

**Right:** a manual in seconds. SPEC.md says "A robot with several hundred states and a dozen
commands should take seconds." README.md warns that a file can be harder, but its example of 100 s
has 10,000 states. The pokes don't account for the wait: this run's bill is 167 million, and another
robot of 500 states spent 100 million in 3 s.

**What it did:** it printed nothing for 129 s, with the machine otherwise idle. The manual then had
all 676 states, but 0 random walks and no systematic test. With `k=22` (484 states) it took 41 s,
and with `k=30` (900 states) 267 s. A floor of 22 by 22 with walls took 52 s.

### For the owner to decide
README.md or NOTES.md names the first three gaps, and the format that was asked for has the last.

1. **Should learning from a rumor have a limit?** One true rumor can take minutes and most of a
   computer's memory, whatever `--budget` says, and nothing is printed or saved until it's over.
   This lock has 501 states and 12 commands. It takes 0.1 s without the rumor, and 202 s and 14 GB
   with it. A lock of 300 writes took 33 s and 3 GB.

       awk -v n=500 'BEGIN { split("EYES ARMS WHEELS VOICE", r); x = 1; printf "takes"
         for (c = 0; c < 12; c++) printf " %s", w[c] = r[1 + c % 4] "=" int(c / 4)
         for (s = 0; s < n; s++) { x = x * 75 % 65537; k = x % 12; printf "%s ", w[k] > "code"
           printf "\nstate s%d 0 0 0 0 0", s
           for (c = 0; c < 12; c++) printf " %s:s%d", w[c], c == k ? s + 1 : 0 }
         print "\nstate s" n " 3 3 3 3 1" }' > lock
       detective --robot lock --rumor "$(cat code)"

   A rumor that idles for 15,000 writes can also cost far more than README.md's 2 GB. Behind a
   handshake of 6 writes, it took 6 GB on one robot of 707 states. On another I stopped it at 12 GB.
2. **Should a true rumor be able to cost the manual its checks?** `--secret 5 --budget 100000`
   reports 1,000 walks, and is exact up to 12 states. With README.md's rumor of 7 writes, it finds
   the dance, but reports 0 walks and no systematic test. The manual does say so.
3. **Should the walks be able to use the whole budget?** A manual with no dance suggests raising
   `--walks`. But `--walks 10000000` on the default robot leaves no systematic test, and so promises
   less than the default run. The manual says so here too.
4. **Should a saved file show where it ends?** A copy that's cut short near its end can be read as
   another robot, with no warning, since a write that's left out changes nothing. The default
   robot's file has 1,561 bytes, and 47 of the ways to cut it were accepted. `--save` itself leaves
   no such file.
