THE MISSING MANUAL
for the toy robot of `detective --robot top`

REGISTERS
A write is only a request. Read the registers back to see what the robot is really doing.

address  name    takes    reads 0      reads 1  reads 2   reads 3
0        EYES    nothing  shut         open     wide      starry
1        ARMS    nothing  down         up       out       waving
2        WHEELS  3        still        forward  backward  spinning
3        VOICE   1        quiet        humming  beeping   singing
4        STATUS  nothing  not dancing  dancing

STATES
The detective found 3 states. States that read the same differ in what they do later.

state  EYES  ARMS  WHEELS  VOICE  STATUS  looks               route from reset
0      0     0     0       0      0       /[-_-]\             (no writes)
1      0     0     0       1      0       /[-~-]\             VOICE=1
2      0     0     3       1      1       /[-~-]\ @@ DANCING  VOICE=1 WHEELS=3

TRANSITIONS
The state that each write leads to. A dot means that the robot stays as it is.

state  WHEELS=3  VOICE=1
0      .         1
1      2         .
2      .         0

HOW FAR THE CHECKS REACHED
- The tables reproduce all 15 observations that were made.
- Each route was replayed from reset, and so was each write after it.
- The tables predicted 0 random walks of 30 writes.
- After each route, every sequence of up to 2 writes was tried, and
  further writes tested which state it ended in.
- So this manual is exact if the robot has at most 4 states. If it has more,
  some may be hidden too deeply for these checks, and other sequences may surprise you.

THE BILL
13 resets and 36 pokes (register writes), for 1 conjecture.

THE SECRET DANCE
The shortest known way to set it off takes 2 writes:

  reset     state 0  /[-_-]\
  VOICE=1   state 1  /[-~-]\
  WHEELS=3  state 2  /[-~-]\ @@  ...and it's dancing!

See for yourself:
  detective --robot top --replay 'VOICE=1 WHEELS=3'
