# Notes

## Open questions
- The spec doesn't say what the detective knows beforehand. We assume that it knows the register
  map, which writes the robot accepts and which bit means "dancing", and nothing about the states.
  Trying all 16 writes on every robot would need no list of them, at about 2.3 times the bill for
  a robot with 12.
- Should `--budget` be a hard limit? Today it stops only walks and systematic tests, because rule 1
  makes the detective explain whatever it has seen. `--states 10000 --commands 16 --budget 100000`
  spends 12.8 million pokes. A hard limit would have to give up with no manual.
- Should the walks be able to use up the whole budget? They go first, so with millions of them no
  systematic test is run, which the manual admits. They could be held to a share of it.
- Should all of a robot's `--states` behave differently? With 2 commands about one in ten has a
  twin, so the manual lists fewer, and its promise for a robot of "at most N states" seems not to
  apply. The generator could rewire them, but seeds would then give other robots.

## Rules that must always hold
1. The learned machine reproduces every observation that was ever made.
2. Every sequence in the manual does what the manual says, when I replay it from reset.
3. The dance in the manual is the shortest that the detective knows, and if none turned up, the
   manual says so.
4. The manual never claims more checking than was done. If it says that it's exact for a robot of up
   to so many states, it is.
5. The detective learns only by resetting the robot, writing its registers and reading them back.
6. I never pay for an answer that the detective already has, and the bill is what the robot received.
7. The same options give the same robot and the same manual.

## Other rules
- Reading a register is free, so the bill has only resets and pokes. All five registers are read
  after each write whose answer isn't known yet.
- `--states` includes one state for each write of the handshake, so `--secret` has to be smaller.
  With `--secret 0` the robot never dances.
- Two of a robot's states may happen to behave the same, most often when it has few commands. No
  experiment can tell them apart, so the manual lists them as one.
- The next write ends the dance.
- The budget stops only walks and systematic tests, and one that has begun is finished. Filling the
  table, replaying the manual's routes and telling their states apart always go on, so the bill can
  be far above the budget.
- The manual counts a depth only if all of its tests were run against the final machine. With
  no depth at all, it warns that a transition may name the wrong state.
- Finding no dance isn't an error, and exits with 0. A wrong option, or a write in `--replay` that
  the robot doesn't accept, exits with 2. A manual or a replay that can't be written exits with 1,
  but a closed pipe, as after `| head`, ends the program quietly with 141.
