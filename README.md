# Toy Robot Detective
Generates a simulated toy robot, and learns its hidden state machine only by resetting it, writing
its registers and reading them back. It then prints a manual: the states, the transitions, how far
the checks reached, the resets and pokes (register writes) that it spent, and the secret dance.

    stet build -o tmp/detective
    tmp/detective

The manual ends like this:

    THE SECRET DANCE
    The shortest known way to set it off takes 4 writes:

      reset   state 0   /[-_-]\
      ARMS=2  state 5   -[O~O]- <<
      ARMS=2  state 13  -[O~O]- <<
      EYES=2  state 14  -[O~O]- <<
      ARMS=0  state 15  ~[*o*]~ @@  ...and it's dancing!

Other things to try (`--help` lists every option):

    tmp/detective --replay 'ARMS=2 ARMS=2 EYES=2 ARMS=0'   # poke the robot yourself
    tmp/detective --seed 7 --states 600                    # a large robot, in under a second
    tmp/detective --secret 5                               # a dance that the checks miss
    tmp/detective --secret 5 --depth 4                     # and deeper checks that find it

## How it works
A robot has four registers to write (EYES, ARMS, WHEELS and VOICE) and a STATUS that says whether
it's dancing. Many of its states read the same. The dance is behind a handshake of `--secret` writes
from one state, and nothing shows until the last of them.

The detective fills Angluin's table (src/angluin.stet) and conjectures a machine. It attacks that
with its old observations, then with `--walks` random walks, and then with systematic tests that
would expose up to `--depth` hidden states (src/attack.stet). Each counterexample adds a column to
the table. Answers are remembered (src/lab.stet), and testing stops after `--budget` pokes.

Each level of depth multiplies the cost by the number of commands. A robot with 500 states and 12
commands takes about a million resets, 0.2 s and 80 MB. The whole default budget takes a few seconds
and about 1 GB, or up to 15 s and 1.5 GB if it all goes on walks. The largest budget takes about ten
times that.

## What's proved, checked and tested
An observation is what the five registers read after a reset and some writes. The proofs follow
those from the calls on the bus (src/probe.stet) to the findings that the manual is written from,
and the main claims are on `investigate` in src/detective.stet. They say what holds if an
investigation finishes. **They stop short of the printed text, which is only tested.**

**Proved:**
- The notebook has one entry for each observation, with what the robot showed and the writes that it
  had been sent since its reset. No entry is ever changed or lost.
- Each route, each write after a route and each step of the dance was tried on the robot from reset.
- In the learned machine, each route leads to its state, no route is longer than it need be, and no
  state that can be reached is left out. The dance is a shortest way to a state that dances, and is
  missing only if there's none.
- If the checks reached a depth, every sequence of up to one more write than that was tried after
  each route. The number of walks that's reported is the number that ran to their full length.
- All the walks and the whole depth that were asked for are done, unless the budget is spent.
- An experiment whose answer was ever observed sends nothing. Any other costs at most one reset and
  its own writes, and adds to the bill exactly the resets and pokes that it sends.
- What the simulated robot shows depends only on its wiring and the writes since its reset.

**Checked on every run,** which panics and prints no manual if either is false:
- The learned machine reproduces every observation. The audit that checks this is proved to pass
  exactly the machines that do.
- Every state of the learned machine has a route.

**Proved of any findings that pass those two checks:**
- Along the routes, the writes after them and the dance, the robot showed what the machine says.
- No two routes lead to the same state of the robot, whatever the budget. It was given the same
  writes after both, and then read differently.
- If the robot was ever seen to dance, the findings have a dance, and none that was seen is shorter.
- If the checks reached a depth, take any robot with the same commands that would have given the
  same observations, and has at most that many states more than the machine. No sequence tells it
  from the machine (src/exactness.stet).

The proofs about the detective hold for any robot on the bus, and those about the simulated robot
are separate. That the two fit together is only tested.

**Enforced by the compiler:** the detective can't see the robot's wiring, and reaches the bus only
through the lab's one probe, which can't be copied (package.stet). Nothing but the options goes into
a robot or its manual, since that code can use no clock, file or outside source of chance.

**Only tested,** mostly on generated robots, against a spy's own record or the real wiring:
- The printed tables, the dance's walkthrough and its command, the bill, and the numbers in "How far
  the checks reached" agree with the robot. For 600 and 10,000 states, the dance and samples of the
  routes and transitions are replayed on the built program.
- No transition names one listed state and leads to another, unless the manual warns that it may.
- An investigation finishes, never trips those two checks, and stops testing at the budget.
- A generated robot has the states and secret that were asked for, and `--replay` shows it truly.
- 600 states take no more than seconds.
