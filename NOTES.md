# Notes

## Open questions
None.

## Rules that must always hold
1. The learned machine reproduces every observation that was ever made.
2. Every sequence in the manual does what the manual says, when I replay it from reset.
3. The dance in the manual is the shortest that the detective knows, and if none turned up, the
   manual says so.
4. The manual never claims more checking than was done. If it says that it's exact for a robot of up
   to so many states, it is.
5. The detective learns only by resetting the robot, writing its registers and reading them back. It's
   told only the register map, the writes that the robot takes and which bit means "dancing", and it
   tries no other writes.
6. I never pay for an answer that the detective already has, and the bill is what the robot received.
7. The same options, with the same robot file if there is one, give the same robot and manual.
8. A saved robot, read back, answers every sequence just as the manual's tables say.
9. Two files whose robots take the same writes and behave alike give the same manual, apart from the
   file's name. State names, order, twins and unreachable states never show.
10. Every promise that the manual makes about a generated robot holds for a robot from a file.
11. `--save` replaces a file whole or leaves it untouched, and never costs me the robot's own file or
    the manual.
12. What the manual says of a rumor is what `--replay` shows for the same writes.
13. With default options, a floor of up to 676 squares or up to six cups takes at most 30 s and 3 GB.
    A lock of up to 500 writes, with those as a rumor, takes at most a minute and 4 GB.

## Other rules
- Reading a register is free, so the bill has only resets and pokes. All five registers are read
  after each write whose answer isn't known yet.
- `--states` includes one state for each write of the handshake, so `--secret` has to be smaller.
  With `--secret 0` the robot never dances.
- Two of a robot's states may happen to behave the same, most often when it has few commands. No
  experiment can tell them apart, so the manual lists them as one.
- The next write ends a generated robot's dance. In a file, any state may dance, and a dance may
  outlast a write. A robot that dances at reset has a dance of 0 writes.
- Writes rank by value and then register, whatever their order in a file. That settles which of two
  equally short routes is listed.
- The budget stops only walks and systematic tests, and one that has begun is finished. Filling and
  cross-checking the table, replaying the manual's routes, telling their states apart and trying
  rumors always go on, so the bill can be far above the budget. The walks go first, and may use all
  of it.
- The manual counts a depth only if all of its tests were run against the final machine. With
  no depth at all, it warns that a transition may name the wrong state.
- Finding no dance isn't an error, and exits with 0. A wrong option, or a write in `--replay` or
  `--rumor` that the robot doesn't accept, exits with 2. A manual or a replay that can't be written
  exits with 1, but a closed pipe, as after `| head`, ends the program quietly with 141.
- A manual with no dance ends by saying how long a walk is, and to try longer sequences with
  `--rumor`. It does so even if there were no walks, or rumors were given.
- A robot file that can't be read exits with 1. A malformed one exits with 2, and says
  `detective: FILE:LINE: ` and what's wrong there. Neither prints anything on standard output.
- `--robot` with `--seed`, `--states`, `--commands` or `--secret` exits with 2, even at their default
  values. So does `--save` with `--replay`, or naming the robot's own file by any path or link.
- If saving fails, the manual is still printed, with an error that names the file, and exit 1. It
  fails, too, if there's no telling which file it would replace.
- When it's time to save, the robot's own file is both the one that was read, wherever it has been
  moved, and whichever the `--robot` name now leads to.
- A save to `/dev/stdin`, `/dev/stdout`, `/dev/stderr` or `/dev/fd/N` replaces nothing, so it may go
  where the manual does. A link to one of those counts as a link to the file behind it.
- The manual's commands run as printed in a shell. The file's name is in single quotes if it has
  anything but ASCII letters, digits and `./_-`. A name that begins with a dash gets `./` in front,
  or it would be taken for an option.
- In a robot file, `takes` and `state` are in lower case, and a register's value is one digit. A
  byte-order mark is ignored, and a comment may be in any encoding.
- Of several mistakes in a file, the first is reported, but a write that leads to an unknown state is
  reported only if nothing else is wrong.
- A saved file's first line words its count as the manual does: "1 state", "10,001 states".
- The file is saved before the manual is printed, and a failure to save is reported after it. That
  exits with 1 even if the pipe was closed. Saving to a link replaces the file that it leads to.
- What a rumor shows is an observation like any other. So a rumor whose answers are known is free,
  and one that carries on from the last experiment needs no reset. One that's given twice gets two
  lines, and is paid for once.
- If a rumor shows that the machine is wrong, dance or no dance, the remaining rumors are tried
  first. Then the detective goes back to learning, and checks the new machine afresh, with what the
  rumors and all else have left of the budget. So a rumor can add states, bring a shorter dance, and
  leave the manual with fewer checks to report than it would have had.
- Every rumor is read before the investigation begins, so a bad one costs no wait and saves nothing.
