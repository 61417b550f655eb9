# Toy Robot Detective
Generates a simulated toy robot, and learns its hidden state machine only by resetting it, writing
its registers and reading them back. It then prints a manual: the states, the transitions, how far
the checks reached, the resets and pokes (register writes) that it spent, and the secret dance.

    stet build -o tmp/detective
    tmp/detective

The manual ends like this:

    THE SECRET DANCE
    The shortest known way to set it off takes 4 writes:

      reset   state 0   /[-_-]\
      ARMS=2  state 5   -[O~O]- <<
      ARMS=2  state 13  -[O~O]- <<
      EYES=2  state 14  -[O~O]- <<
      ARMS=0  state 15  ~[*o*]~ @@  ...and it's dancing!

Other things to try (`--help` lists every option):

    tmp/detective --replay 'ARMS=2 ARMS=2 EYES=2 ARMS=0'   # poke the robot yourself
    tmp/detective --seed 7 --states 600                    # a large robot, in under a second
    tmp/detective --secret 5                               # a dance that the checks miss
    tmp/detective --secret 5 --depth 4                     # and deeper checks that find it

## How it works
A robot has four registers to write (EYES, ARMS, WHEELS and VOICE) and a STATUS that says whether
it's dancing. Many of its states read the same. The dance is behind a handshake of `--secret` writes
from one state, and nothing shows until the last of them.

The detective fills Angluin's table (src/angluin.stet) and conjectures a machine. It attacks that
with its old observations, then with `--walks` random walks, and then with systematic tests that
would expose up to `--depth` hidden states (src/attack.stet). Each counterexample adds a column to
the table. Answers are remembered (src/lab.stet), and testing stops after `--budget` pokes.

Each level of depth multiplies the cost by the number of commands. A robot with 500 states and 12
commands takes about a million resets, 0.2 s and 80 MB. The whole default budget takes a few seconds
and about 1 GB, and the largest budget about ten times that.

## What's proved, checked and tested
**Proved:**
- The audit passes a machine exactly when it reproduces every observation in the notebook. It's run
  at the end of every investigation, and no findings are returned unless it passes.
- An experiment never changes or loses an earlier observation, adds to the bill exactly the resets
  and pokes that it sends, and sends none if the notebook finds the answer.
- In the learned machine, each route leads to its state, and the dance leads to a state that dances.

**Enforced by the compiler:** the detective can't see the robot's wiring, and reaches the bus only
through the lab (package.stet).

**Checked on every run:** each route in the manual, including the dance, and each write after it, is
tried on the robot from reset.

**Only tested,** mostly on generated robots, against a spy's own record or the real wiring:
- The notebook holds what the robot really showed, and finds every answer that it holds.
- The printed tables, dance and bill agree with the robot.
- Routes and the dance are the shortest known, and a dance that was seen is never left out.
- The manual is exact for a robot that's as small as it says, and reports only finished checks.
- The same options give the same manual, and 600 states take no more than seconds.
