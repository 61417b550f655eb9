THE MISSING MANUAL
for the toy robot of `detective --robot jig.robot`

REGISTERS
A write is only a request. Read the registers back to see what the robot is really doing.

address  name    takes    reads 0      reads 1  reads 2   reads 3
0        EYES    nothing  shut         open     wide      starry
1        ARMS    nothing  down         up       out       waving
2        WHEELS  nothing  still        forward  backward  spinning
3        VOICE   0 3      quiet        humming  beeping   singing
4        STATUS  nothing  not dancing  dancing

STATES
The detective found 2 states. States that read the same differ in what they do later.

state  EYES  ARMS  WHEELS  VOICE  STATUS  looks               route from reset
0      3     3     3       3      1       ~[*o*]~ @@ DANCING  (no writes)
1      0     0     0       0      0       /[-_-]\             VOICE=0

TRANSITIONS
The state that each write leads to. A dot means that the robot stays as it is.

state  VOICE=0  VOICE=3
0      1        .
1      .        0

HOW FAR THE CHECKS REACHED
- The tables reproduce all 5 observations that were made.
- Each route was replayed from reset, and so was each write after it.
- The tables predicted 0 random walks of 30 writes.
- After each route, every sequence of up to 1 write was tried, and
  further writes tested which state it ended in.
- So this manual is exact if the robot has at most 2 states. If it has more,
  some may be hidden too deeply for these checks, and other sequences may surprise you.

RUMORS
- 'VOICE=0' sets off the dance after 0 writes.

THE BILL
4 resets and 6 pokes (register writes), for 1 conjecture.

THE SECRET DANCE
The shortest known way to set it off takes 0 writes:

  reset  state 0  ~[*o*]~ @@  ...and it's dancing!

See for yourself:
  detective --robot jig.robot --replay ''
