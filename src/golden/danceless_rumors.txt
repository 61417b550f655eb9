THE MISSING MANUAL
for the toy robot of `detective --seed 3 --states 4 --commands 3 --secret 0`

REGISTERS
A write is only a request. Read the registers back to see what the robot is really doing.

address  name    takes    reads 0      reads 1  reads 2   reads 3
0        EYES    0        shut         open     wide      starry
1        ARMS    0        down         up       out       waving
2        WHEELS  0        still        forward  backward  spinning
3        VOICE   nothing  quiet        humming  beeping   singing
4        STATUS  nothing  not dancing  dancing

STATES
The detective found 4 states. States that read the same differ in what they do later.

state  EYES  ARMS  WHEELS  VOICE  STATUS  looks       route from reset
0      0     0     0       0      0       /[-_-]\     (no writes)
1      2     2     0       2      0       -[OvO]-     EYES=0
2      3     0     3       2      0       /[*v*]\ @@  EYES=0 ARMS=0
3      1     1     0       2      0       \[ovo]/     EYES=0 WHEELS=0

TRANSITIONS
The state that each write leads to. A dot means that the robot stays as it is.

state  EYES=0  ARMS=0  WHEELS=0
0      1       1       1
1      .       2       3
2      .       .       .
3      0       0       0

HOW FAR THE CHECKS REACHED
- The tables reproduce all 46 observations that were made.
- Each route was replayed from reset, and so was each write after it.
- The tables predicted 0 random walks of 30 writes.
- After each route, every sequence of up to 2 writes was tried, and
  further writes tested which state it ended in.
- So this manual is exact if the robot has at most 5 states. If it has more,
  some may be hidden too deeply for these checks, and other sequences may surprise you.

RUMORS
- 'WHEELS=0 EYES=0 ARMS=0 ARMS=0 WHEELS=0 EYES=0 EYES=0 ARMS=0' doesn't set off the dance.

THE BILL
40 resets and 128 pokes (register writes), for 1 conjecture.

THE SECRET DANCE
No dance turned up. Nothing up to 2 writes long sets one off after any route.
This robot may have no dance, or may hide it deeper.
To look further, raise --depth, --walks or --budget.
A walk ends 30 writes after its route, so try any longer sequence with --rumor.
