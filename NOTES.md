# Notes

## Open questions
- The spec doesn't say what the detective knows beforehand. We assume that it knows the register
  map, which writes the robot accepts and which bit means "dancing", and nothing about the states.

## Rules that must always hold
1. The learned machine reproduces every observation that was ever made.
2. Every sequence in the manual does what the manual says, when I replay it from reset.
3. The dance in the manual is the shortest that the detective knows, and if none turned up, the
   manual says so.
4. The manual never claims more checking than was done. If it says that it's exact for a robot of up
   to so many states, it is.
5. The detective learns only by resetting the robot, writing its registers and reading them back.
6. I never pay for an answer that the detective already has, and the bill is what the robot received.
7. The same options give the same robot and the same manual.
