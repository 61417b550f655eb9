# Toy Robot Detective
Generates a simulated toy robot, or reads one from a file, and learns its hidden state machine only
by resetting it, writing its registers and reading them back. It then prints a manual: the states,
the transitions, how far the checks reached, the resets and pokes (register writes) that it spent,
and the secret dance.

    stet build -o tmp/detective
    tmp/detective

The manual ends like this:

    THE SECRET DANCE
    The shortest known way to set it off takes 4 writes:

      reset   state 0   /[-_-]\
      ARMS=2  state 5   -[O~O]- <<
      ARMS=2  state 13  -[O~O]- <<
      EYES=2  state 14  -[O~O]- <<
      ARMS=0  state 15  ~[*o*]~ @@  ...and it's dancing!

Other things to try (`--help` lists every option):

    tmp/detective --replay 'ARMS=2 ARMS=2 EYES=2 ARMS=0'   # poke the robot yourself
    tmp/detective --seed 7 --states 600                    # a large robot, in under a second
    tmp/detective --secret 5                               # a dance that the checks miss
    tmp/detective --secret 5 --depth 4                     # and deeper checks that find it

## Rumors
`--rumor WRITES` tries a sequence that's said to set off the dance. Its writes are typed as for
`--replay`, and it may be given several times, for any robot and with `--save`.

    tmp/detective --secret 5 --rumor 'EYES=1 ARMS=0 VOICE=0 ARMS=1 VOICE=2 ARMS=1 WHEELS=2' --rumor arms=2

The manual then has a line for each, just before the bill:

    RUMORS
    - 'EYES=1 ARMS=0 VOICE=0 ARMS=1 VOICE=2 ARMS=1 WHEELS=2' sets off the dance after 7 writes.
    - 'ARMS=2' doesn't set off the dance.

The number is how many of the writes had been sent when the robot first danced. Rumors are tried
where the detective would otherwise stop, in order, from reset and to their last write, even if the
budget is spent. What that costs goes on the bill. If one shows something that the checks missed, as
the first does here, the detective learns from it and checks the new machine with what's left of the
budget. So the tables and the secret dance always agree with the rumors.

A false rumor isn't an error. One with no writes, or with a write that the robot doesn't take, exits
with 2, and so does `--rumor` with `--replay`.

## Robot files
`--robot FILE` investigates a robot of your own, or pokes it with `--replay`. `--save FILE` prints
the usual manual for any robot, and also saves the learned machine in the same format.

    # A blink wakes it.
    takes EYES=1 EYES=2 ARMS=3
    state asleep 0 0 0 0 0 EYES=1:awake
    state awake 1 0 0 0 0 EYES=2:asleep ARMS=3:party
    state party 3 3 3 3 1 EYES=2:asleep

- Words are separated by spaces or tabs, and lines may end in CRLF. Blank lines are skipped, and so
  are those whose first word begins with `#`.
- One `takes` line comes first, with 2 to 16 different writes, in any order and either case.
- Then come 1 to 10,000 `state` lines, of which the first is the state after reset. Each has a unique
  name (ASCII letters, digits, `_` and `-`, where case matters), what EYES, ARMS, WHEELS and VOICE
  (0 to 3) and STATUS (0 or 1) read, and where its writes lead.
- A write has to be one that's taken, appear at most once on its line and lead to a state in the
  file. One that's left out changes nothing.

A saved file names and orders its states by the manual's numbers, and lists the writes as the
transition table does, without its dots. Its first line is a comment that says up to how many states
it's exact, or that no systematic test was finished.

## How it works
A robot has four registers to write (EYES, ARMS, WHEELS and VOICE) and a STATUS that says whether
it's dancing. Many of a generated robot's states read the same. Its dance is behind a handshake of
`--secret` writes from one state, and nothing shows until the last of them.

The detective fills Angluin's table (src/angluin.stet) and conjectures a machine. It attacks that
with its old observations, then with `--walks` random walks, and then with systematic tests that
would expose up to `--depth` hidden states (src/attack.stet). Each counterexample adds a column to
the table. Answers are remembered (src/lab.stet), and testing stops after `--budget` pokes.

Each level of depth multiplies the cost by the number of commands. A robot with 500 states and 12
commands takes about a million resets, 0.2 s and 80 MB. The whole default budget takes a few seconds
and about 1 GB, or up to 15 s and 1.5 GB if it all goes on walks. The largest budget takes about ten
times that. A robot from a file can be much harder than a generated one. One of 10,000 states that
nearly all read the same took about 100 s and 3 GB, and one whose 10,000 states form a chain has a
manual of 350 MB.

A rumor that the machine predicts costs at most a reset and its own writes. Learning from one that
refutes it isn't held to the budget, and costs more the longer the rumor stays among hidden states.
On a robot of 700 states, a rumor that gave away a handshake of 100 writes took 5 s and 1 GB, and one
of 200 took 22 s and 3 GB. One that idled for 15,000 writes in a hidden state took 3 s and 2 GB.

## What's proved, checked and tested
An observation is what the five registers read after a reset and some writes. A route is the writes
that the manual lists for reaching a state. The findings are what the manual is written from: the
learned machine, how far it was checked, and a verdict on each rumor.

The proofs say what holds of the findings if an investigation finishes, and not that it finishes or
how soon. **Reading the options, rumors and robot file is only tested, and so is the printed text.**
The main claims are on `investigate` in src/detective.stet.

**Proved:**
- The detective records every observation: what the robot showed, and the writes that it had been
  sent since its reset. No record is ever changed or lost.
- Each route, each write after a route and each step of the dance was tried on the robot from reset.
- In the learned machine, each route leads to its state, no route is longer than it need be, and no
  state that can be reached is left out. The dance is a shortest way to a state that dances, and is
  missing only if there's none.
- If the checks reached depth N, every sequence of up to N + 1 writes was tried after each route.
- The number of walks that's reported is the number that ran to their full length.
- All the walks and the whole depth that were asked for are done, unless the budget is spent.
- There's a verdict for each rumor, in their order. The robot was read after a reset and after each
  of the rumor's writes, and first danced just where the verdict says, or never if it says so.
- No observation is paid for twice. Each new one costs at most one reset and the writes that lead to
  it. That a whole walk or rumor needs no more than one reset is only tested.
- The bill counts exactly the resets and pokes that were sent.
- What the simulated robot shows depends only on its wiring and the writes since its reset.
- A robot's commands are just the writes that were listed for it, ranked by value and then register.
  The detective sends no other write.
- A run saves at most one file, replaces it whole, and changes no other.

**Checked on every run.** If either is false, the program panics and prints no manual:
- The learned machine reproduces every observation. The audit that checks this is proved to pass
  exactly the machines that do.
- Every state of the learned machine has a route.

**Checked on every save,** in the same way: the file's text reads back as the learned machine.

**Proved of any findings that pass the two checks on every run:**
- Along the routes, the writes after them and the dance, the robot showed what the machine says.
- No two routes lead to the same state of the robot, whatever the budget. It was given the same
  writes after both, and then read differently.
- If the robot was ever seen to dance, the findings have a dance, and none that was seen is shorter.
- If the checks reached depth N, and the robot has at most N states more than the machine, the
  machine is exact: no sequence tells the two apart (src/exactness.stet).

The proofs about the detective hold for any robot on the bus, and those about the simulated robot
are separate. That the two fit together is only tested.

**Enforced by the compiler:** the detective can't see the robot's wiring, and reaches the bus only
through the lab's one probe, which can't be copied (package.stet). Nothing but the options and the
robot file's contents goes into a robot or its manual, since that code can use no clock, file or
outside source of chance. The program can reach only the files that `--robot` and `--save` name.

**Only tested,** mostly on generated and drawn robots, against a spy's own record or the real wiring:
- The printed tables, the dance's walkthrough and its command, the bill, and the numbers in "How far
  the checks reached" agree with the robot. For 600 and 10,000 states, the dance and samples of the
  routes and transitions are replayed on the built program.
- No transition names one listed state and leads to another, unless the manual warns that it may.
- An investigation finishes, never trips those checks, and stops testing at the budget.
- A rumor's line in the manual is what `--replay` shows. Rumors are sent in order, just where the
  detective would have stopped, and change the machine and its checks only if they refute it.
- A generated robot has the states and secret that were asked for, and `--replay` shows it truly.
- A generated robot of 600 states takes no more than seconds.
- A file gives the robot that it describes, and a malformed one is refused with its line.
- A saved robot answers as the printed tables say, and its first line agrees with the manual.
- Files whose robots behave alike get the same manual, whatever their names for states, order, twins
  and unreachable states. The drawn robots in the manual's tests take scattered writes, and may
  dance in any state.
- The manual's commands run in a shell, whatever the file is called.
- A save leaves the old file or the new one after a kill, a power cut or a failing disk, and never
  replaces the robot's own file.
