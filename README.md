# Toy Robot Detective
This command works out how a toy robot behaves, and prints the manual that it never came with. It's
for someone who has to write a driver for such a robot, and needs to know what each register write
will do, and which writes set off the robot's secret dance.

The robot is simulated. The command generates one, or reads yours from a file, and then learns its
hidden states only by resetting it, writing its registers and reading them back. Experiments can
miss a state that's hidden deeply enough, so the manual says how far its checks reached. The last
section of this page says what's proved and what's only tested.

## Getting a manual
From the project's top folder, build the command, put it on your PATH and run it:

    stet build -o tmp/detective
    export PATH="$PWD/tmp:$PATH"
    detective

That investigates a generated robot of 16 states. Its manual lists the registers, the states, the
state that each write leads to, and how far the checks reached. It ends with the bill, which is what
the experiments cost, and the dance:

    THE BILL
    31,274 resets and 221,961 pokes (register writes), for 6 conjectures.

    THE SECRET DANCE
    The shortest known way to set it off takes 4 writes:

      reset   state 0   /[-_-]\
      ARMS=2  state 5   -[O~O]- <<
      ARMS=2  state 13  -[O~O]- <<
      EYES=2  state 14  -[O~O]- <<
      ARMS=0  state 15  ~[*o*]~ @@  ...and it's dancing!

    See for yourself:
      detective --seed 1 --states 16 --commands 12 --secret 3 --replay 'ARMS=2 ARMS=2 EYES=2 ARMS=0'

Run that last line to send the writes yourself, and see what the registers read after each. Here are
some other things to try, and `detective --help` lists every option.

    detective --seed 7 --states 600    # a large robot, in under a second
    detective --secret 5               # a dance that the checks miss
    detective --secret 5 --depth 4     # and deeper checks that find it

## Rumors
`--rumor WRITES` tries a sequence that's said to set off the dance. Its writes are typed as for
`--replay`, and it may be given several times, for any robot and with `--save`. A random walk ends 30
writes after its route, however many `--walks` there are, so this is how to try a longer sequence.

    detective --secret 5 --rumor 'EYES=1 ARMS=0 VOICE=0 ARMS=1 VOICE=2 ARMS=1 WHEELS=2' --rumor arms=2

The manual then has a line for each, just before the bill:

    RUMORS
    - 'EYES=1 ARMS=0 VOICE=0 ARMS=1 VOICE=2 ARMS=1 WHEELS=2' sets off the dance after 7 writes.
    - 'ARMS=2' doesn't set off the dance.

The number is how many of the writes had been sent when the robot first danced. Rumors are tried
where the detective would otherwise stop, in order, from reset and to their last write, even if the
budget is spent. What that costs goes on the bill. If one shows something that the checks missed, as
the first does here, the detective learns from it and checks the new machine with what's left of the
budget. So the tables and the secret dance always agree with the rumors.

A false rumor isn't an error. One with no writes, or with a write that the robot doesn't take, exits
with 2, and so does `--rumor` with `--replay`.

## Robot files
`--robot FILE` investigates a robot of your own, or pokes it with `--replay`. `--save FILE` prints
the usual manual for any robot, and also saves the learned machine in the same format. This example
writes a robot of three states, investigates it and saves what was learned:

    cat > tmp/blink.robot <<'END'
    # A blink wakes it.
    takes EYES=1 EYES=2 ARMS=3
    state asleep 0 0 0 0 0 EYES=1:awake
    state awake 1 0 0 0 0 EYES=2:asleep ARMS=3:party
    state party 3 3 3 3 1 EYES=2:asleep
    END
    detective --robot tmp/blink.robot --save tmp/learned.robot

A robot file follows these rules:
- Words are separated by spaces or tabs, and lines may end in CRLF. Blank lines are skipped, and so
  are those whose first word begins with `#`.
- One `takes` line comes first, with 2 to 16 different writes, in any order and either case.
- Then come 1 to 10,000 `state` lines, of which the first is the state after reset. Each has a unique
  name (ASCII letters, digits, `_` and `-`, where case matters), what EYES, ARMS, WHEELS and VOICE
  (0 to 3) and STATUS (0 or 1) read, and where its writes lead.
- A write has to be one that's taken, appear at most once on its line and lead to a state in the
  file. One that's left out changes nothing.

A saved file names and orders its states by the manual's numbers, and lists the writes as the
transition table does, without its dots. Its first line is a comment that says up to how many states
it's exact, or that no systematic test was finished.

A save doesn't replace the robot's own file, or the file that standard output goes to, by any path or
link. If the name leads to one of those at the start, as in `--save m > m`, the run is refused with
exit 2. If it does by the time of the save, the file is untouched, the manual is printed, and an error
names the file, with exit 1. `--save /dev/stdout` gives both texts.

**One instant can't be guarded.** The name is looked at just before the save, which then writes a new
file and renames it into place. A link or a move that's made between that look and the rename goes
unnoticed, and can still cost the file. The rules of saving are in src/save.stet.

## How it works
A robot has four registers to write (EYES, ARMS, WHEELS and VOICE) and a STATUS that says whether
it's dancing. Many of a generated robot's states read the same. Its dance is behind a handshake of
`--secret` writes from one state, and nothing shows until the last of them.

The detective fills Angluin's table (src/angluin.stet) and conjectures a machine. It attacks that
with its old observations, then with `--walks` random walks, and then with systematic tests that
would expose up to `--depth` hidden states (src/attack.stet). Each counterexample adds a column to
the table, or corrects a guess. Answers are remembered (src/lab.stet), and testing stops after
`--budget` pokes.

A robot whose states nearly all read the same may need a column for each. So only the first ones,
the common columns, are filled for every row. The rest are tiebreakers (src/tiebreak.stet), in which
a row is tried only while it could be more than one state. If that gets too dear, the row guesses.
Such a table is cross-checked before each attack, by sending every row the shortest way to another
reading.

## What it costs
Each level of depth multiplies the cost by the number of commands. A robot with 500 states and 12
commands takes about a million resets, 0.2 s and 80 MB. The whole default budget takes a few seconds
and about 1 GB, or up to 15 s and 1.5 GB if it all goes on walks. The largest budget takes about ten
times that.

A robot from a file can be much harder than a generated one. A rumor that the machine predicts costs
at most a reset and its own writes. Learning from one that refutes it isn't held to the budget, and
costs more the longer the rumor stays among hidden states.

test/hard_robots writes three hard kinds of robot, which show nothing until they dance:
- A floor is a robot that roams a grid of squares, and dances on the square where it starts.
- Cups are swapped with their neighbors, and the robot dances when they're in order, as they are at
  the start.
- A lock dances once it has been sent its code, which is a long sequence of writes.

**The floors and cups on this page all dance where they start.** One that dances far from its start
may not be learned at all, since the detective may never see it do anything. A walled floor of 22 by
18 squares that dances 22 moves from its start gets a manual of one state and no dance. Given those
moves as a rumor, the detective finds all 396 states.

The costs below were measured with 12 writes and default options, and a slower or busier machine may
take three times as long.

| Robot | Rumor | Time | Memory |
|-|-|-:|-:|
| A floor of 26 by 26 squares | | 2 s | 1.5 GB |
| Six cups (720 states) | | 3 s | 1.5 GB |
| A lock of 500 writes | its code | 4 s | 1.6 GB |
| 700 states and a handshake of 200 writes | the handshake | 3 s | 1.4 GB |
| 707 states | idles for 15,000 writes in a hidden state | 1 s | 0.8 GB |

**Larger robots and longer rumors can still take more than a minute or 4 GB.** No option limits that,
and nothing is printed until it's over.

| Robot | Rumor | Time | Memory |
|-|-|-:|-:|
| A lock of 750 writes | its code | 12 s | 4.4 GB |
| A lock of 1,000 writes | its code | 27 s | 9.6 GB |
| A lock of 500 writes that ignores wrong ones | its code, among 1,500 wrong writes | 8 s | 5 GB |
| A floor of 50 by 50 squares | | 99 s | 2.6 GB |
| 10,000 states that nearly all read the same | | 106 s | 2.5 GB |
| Seven cups (5,040 states) | | stopped after 15 min | 2.6 GB by then |

A robot whose 10,000 states form a chain has a manual of 350 MB.

## What's proved, checked and tested
An observation is what the five registers read after a reset and some writes. A route is the writes
that the manual lists for reaching a state. The findings are what the manual is written from: the
learned machine, how far it was checked, and a verdict on each rumor.

The proofs say what holds of the findings if an investigation finishes, and not that it finishes or
how soon. **Reading the options, rumors and robot file is only tested, and so is the printed text.**
The main claims are on `investigate` in src/detective.stet.

**These things are proved:**
- The detective records every observation: what the robot showed, and the writes that it had been
  sent since its reset. No record is ever changed or lost.
- Each route, each write after a route and each step of the dance was tried on the robot from reset.
- In the learned machine, each route leads to its state, no route is longer than it need be, and no
  state that can be reached is left out. The dance is a shortest way to a state that dances, and is
  missing only if there's none.
- If the checks reached depth N, every sequence of up to N + 1 writes was tried after each route.
- The number of walks that's reported is the number that ran to their full length.
- All the walks and the whole depth that were asked for are done, unless the budget is spent.
- There's a verdict for each rumor, in their order. The robot was read after a reset and after each
  of the rumor's writes, and first danced just where the verdict says, or never if it says so.
- No observation is paid for twice. Each new one costs at most one reset and the writes that lead to
  it. That a whole walk or rumor needs no more than one reset is only tested.
- The bill counts exactly the resets and pokes that were sent.
- What the simulated robot shows depends only on its wiring and the writes since its reset.
- A robot's commands are just the writes that were listed for it, ranked by value and then register.
  The detective sends no other write.
- A run saves at most one file, replaces it whole, and changes no other. It saves only if a check
  that's made after the investigation found nothing at stake. That this check recognizes the robot's
  file and the manual's is only tested.

**Two things are checked on every run.** If either is false, the program panics and prints no manual:
- The learned machine reproduces every observation. The audit that checks this is proved to pass
  exactly the machines that do.
- Every state of the learned machine has a route.

**One more is checked on every save,** in the same way: the file's text reads back as the learned machine.

**These are proved of any findings that pass the two checks on every run:**
- Along the routes, the writes after them and the dance, the robot showed what the machine says.
- No two routes lead to the same state of the robot, whatever the budget. It was given the same
  writes after both, and then read differently.
- If the robot was ever seen to dance, the findings have a dance, and none that was seen is shorter.
- If the checks reached depth N, and the robot has at most N states more than the machine, the
  machine is exact: no sequence tells the two apart (src/exactness.stet).

The proofs about the detective hold for any robot on the bus, and those about the simulated robot
are separate. That the two fit together is only tested.

**The compiler enforces what the program can reach.** The detective can't see the robot's wiring,
and reaches the bus only through the lab's one probe, which can't be copied (package.stet). Nothing
but the options and the robot file's contents goes into a robot or its manual, since that code can
use no clock, file or outside source of chance. The program can reach only the files that `--robot`
and `--save` name, and /dev/stdout, which it looks at to see where the manual is going.

**The rest is only tested,** mostly on generated robots and others that are drawn at random. The
tests compare the results with the robot's real wiring, or with a spy's record of what it was sent.
- The printed tables, the dance's walkthrough and its command, the bill, and the numbers in "How far
  the checks reached" agree with the robot. For 600 and 10,000 states, the dance and samples of the
  routes and transitions are replayed on the built program.
- No transition names one listed state and leads to another, unless the manual warns that it may.
- An investigation finishes, never trips those checks, and stops testing at the budget.
- A rumor's line in the manual is what `--replay` shows. Rumors are sent in order, just where the
  detective would have stopped, and change the machine and its checks only if they refute it.
- A generated robot has the states and secret that were asked for, and `--replay` shows it truly.
- A generated robot of 600 states takes no more than seconds.
- Floors of up to 676 squares and up to six cups, if they dance where they start, are learned exactly
  within 30 s. So are locks of up to 500 writes within a minute, given their codes as rumors. Their
  memory was measured by hand, and the tests limit the number of observations, which take nearly all
  of it.
- On a toy that dances after any so many writes, a dance that the walks miss is longer than the
  manual's last line says a walk is, and a rumor finds it.
- A file gives the robot that it describes, and a malformed one is refused with its line.
- A saved robot answers as the printed tables say, and its first line agrees with the manual.
- Files whose robots behave alike get the same manual, whatever their names for states, order, twins
  and unreachable states. The drawn robots in the manual's tests take scattered writes, and may
  dance in any state.
- The manual's commands run in a shell, whatever the file is called.
- A save leaves the old file or the new one after a kill, a power cut or a failing disk. It replaces
  neither the robot's own file nor the manual's, even if links are made or files moved during the run.

To check all of this, run `stet prove --thorough`, and then `stet test --thorough --scripts`.
