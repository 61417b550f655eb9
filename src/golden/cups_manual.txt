THE MISSING MANUAL
for the toy robot of `detective --robot cups`

REGISTERS
A write is only a request. Read the registers back to see what the robot is really doing.

address  name    takes    reads 0      reads 1  reads 2   reads 3
0        EYES    0 1 2    shut         open     wide      starry
1        ARMS    0 1 2    down         up       out       waving
2        WHEELS  0 1 2    still        forward  backward  spinning
3        VOICE   0 1 2    quiet        humming  beeping   singing
4        STATUS  nothing  not dancing  dancing

STATES
The detective found 2 states. States that read the same differ in what they do later.

state  EYES  ARMS  WHEELS  VOICE  STATUS  looks               route from reset
0      3     3     3       3      1       ~[*o*]~ @@ DANCING  (no writes)
1      0     0     0       0      0       /[-_-]\             EYES=0

TRANSITIONS
The state that each write leads to. A dot means that the robot stays as it is.

state  EYES=0  EYES=1  EYES=2  ARMS=0  ARMS=1  ARMS=2  WHEELS=0  WHEELS=1  WHEELS=2  VOICE=0  VOICE=1  VOICE=2
0      1       .       .       .       .       .       .         .         .         .        .        .
1      0       .       .       .       .       .       .         .         .         .        .        .

HOW FAR THE CHECKS REACHED
- The tables reproduce all 3,613 observations that were made.
- Each route was replayed from reset, and so was each write after it.
- The tables predicted 0 random walks of 30 writes.
- After each route, every sequence of up to 3 writes was tried, and
  further writes tested which state it ended in.
- So this manual is exact if the robot has at most 4 states. If it has more,
  some may be hidden too deeply for these checks, and other sequences may surprise you.

THE BILL
3,612 resets and 12,396 pokes (register writes), for 1 conjecture.

THE SECRET DANCE
The shortest known way to set it off takes 0 writes:

  reset  state 0  ~[*o*]~ @@  ...and it's dancing!

See for yourself:
  detective --robot cups --replay ''
