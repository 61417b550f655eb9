THE MISSING MANUAL
for the toy robot of `detective --robot blink.robot`

REGISTERS
A write is only a request. Read the registers back to see what the robot is really doing.

address  name    takes    reads 0      reads 1  reads 2   reads 3
0        EYES    1 2      shut         open     wide      starry
1        ARMS    3        down         up       out       waving
2        WHEELS  nothing  still        forward  backward  spinning
3        VOICE   nothing  quiet        humming  beeping   singing
4        STATUS  nothing  not dancing  dancing

STATES
The detective found 3 states. States that read the same differ in what they do later.

state  EYES  ARMS  WHEELS  VOICE  STATUS  looks               route from reset
0      0     0     0       0      0       /[-_-]\             (no writes)
1      1     0     0       0      0       /[o_o]\             EYES=1
2      3     3     3       3      1       ~[*o*]~ @@ DANCING  EYES=1 ARMS=3

TRANSITIONS
The state that each write leads to. A dot means that the robot stays as it is.

state  EYES=1  EYES=2  ARMS=3
0      1       .       .
1      .       0       2
2      .       0       .

HOW FAR THE CHECKS REACHED
- The tables reproduce all 25,087 observations that were made.
- Each route was replayed from reset, and so was each write after it.
- The tables predicted 1,000 random walks of 30 writes.
- After each route, every sequence of up to 3 writes was tried, and
  further writes tested which state it ended in.
- So this manual is exact if the robot has at most 5 states. If it has more,
  some may be hidden too deeply for these checks, and other sequences may surprise you.

RUMORS
- 'EYES=1 ARMS=3 EYES=2' sets off the dance after 2 writes.
- 'ARMS=3' doesn't set off the dance.

THE BILL
1,008 resets and 31,036 pokes (register writes), for 1 conjecture.

THE SECRET DANCE
The shortest known way to set it off takes 2 writes:

  reset   state 0  /[-_-]\
  EYES=1  state 1  /[o_o]\
  ARMS=3  state 2  ~[*o*]~ @@  ...and it's dancing!

See for yourself:
  detective --robot blink.robot --replay 'EYES=1 ARMS=3'
