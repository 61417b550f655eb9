# Notes

## Open questions
None.

## Rules that must always hold
These rules, and every promise that the manual makes, hold for generated robots and for robots from
files alike.

1. The learned machine reproduces every observation that was ever made.
2. Every sequence in the manual, including each rumor, does what the manual says when I replay it
   from reset.
3. The dance in the manual is the shortest that the detective knows, and if none turned up, the
   manual says so.
4. The manual never claims more checking than was done. If it says that it's exact for a robot of up
   to so many states, it is.
5. The detective learns only by resetting the robot, writing its registers and reading them back. It's
   told only the register map, the writes that the robot takes and which bit means "dancing", and it
   tries no other writes.
6. I never pay for an answer that the detective already has, and the bill is what the robot received.
7. The same options give the same robot and manual. So do two files whose robots take the same writes
   and behave alike, apart from the file's name. State names, order, twins and unreachable states
   never show.
8. A saved robot, read back, answers every sequence just as the manual's tables say.
9. `--save` replaces a file whole or leaves it untouched, and never costs me the robot's own file or
   the manual.
10. With default options, a floor of up to 676 squares or up to six cups takes at most 30 s and 3 GB.
    A lock of up to 500 writes, with those as a rumor, takes at most a minute and 4 GB.

## Other rules
These are the ones that neither SPEC.md nor README.md gives.

### Robots and their files
- `--states` includes one state for each write of the handshake, so `--secret` has to be smaller.
  With `--secret 0` the robot never dances.
- The next write ends a generated robot's dance, but a dance in a file may outlast a write.
- In a robot file, `takes` and `state` are in lower case, and a register's value is one digit. A
  byte-order mark is ignored, and a comment may be in any encoding.
- Of several mistakes in a file, the first is reported, but a write that leads to an unknown state is
  reported only if nothing else is wrong.

### The investigation
- All five registers are read after each write whose answer isn't known yet, and reading is free.
- The budget stops only walks and systematic tests, and one that has begun is finished. Filling and
  cross-checking the table, replaying the manual's routes and telling their states apart always go
  on, so the bill can be far above the budget. The walks go first, and may use all of it.
- A rumor that's given twice gets two lines, and one that carries on from the last experiment needs
  no reset.
- If a rumor shows that the machine is wrong, dance or no dance, the remaining rumors are tried
  before the detective goes back to learning. A rumor can add states, bring a shorter dance, and
  leave the manual with fewer checks to report than it would have had.

### The manual
- States that behave the same are listed as one. A generated robot may have some, most often when it
  has few commands.
- Of two equally short routes, the one whose writes rank first is listed.
- A robot that dances at reset has a dance of 0 writes.
- A depth counts only if all of its tests were run against the final machine. With no depth at all,
  the manual warns that a transition may name the wrong state.
- A manual with no dance ends by saying how long a walk is, and to try longer sequences with
  `--rumor`. It does so even if there were no walks, or rumors were given.
- In the manual's commands, a file's name is in single quotes if it has anything but ASCII letters,
  digits and `./_-`. A name that begins with a dash gets `./` in front.

### Saving
- The file is saved before the manual is printed, and a failure to save is reported after it.
- Saving to a link replaces the file that it leads to. If there's no telling which file would be
  replaced, the save fails.
- When it's time to save, the robot's own file is both the one that was read, wherever it has been
  moved, and whichever the `--robot` name now leads to.
- A save to `/dev/stdin`, `/dev/stderr` or `/dev/fd/N` replaces nothing, so like one to `/dev/stdout`,
  it may go where the manual does. A link to one of those counts as a link to the file behind it.
- A saved file's first line words its count as the manual does: "1 state", "10,001 states".

### Exit codes
- 0: the run finished, even if it found no dance.
- 1: the robot file can't be read, the manual or replay can't be written, or the save failed. After
  any failed save, the manual is still printed, and the error names the file.
- 2: an option is wrong, `--replay` has a write that the robot doesn't take, or the robot file is
  malformed, which says `detective: FILE:LINE: ` and what's wrong there. It's wrong to give `--save`
  with `--replay`, or `--robot` with `--seed`, `--states`, `--commands` or `--secret`, even at their
  default values.
- 141, with no message: the pipe was closed, as after `| head`, and no save failed.
- The options, the robot file and every rumor are read before the investigation begins. So a bad one
  costs no wait, saves nothing and prints nothing on standard output.
