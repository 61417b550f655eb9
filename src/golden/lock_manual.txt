THE MISSING MANUAL
for the toy robot of `detective --robot lock.robot`

REGISTERS
A write is only a request. Read the registers back to see what the robot is really doing.

address  name    takes    reads 0      reads 1  reads 2   reads 3
0        EYES    nothing  shut         open     wide      starry
1        ARMS    1        down         up       out       waving
2        WHEELS  nothing  still        forward  backward  spinning
3        VOICE   2        quiet        humming  beeping   singing
4        STATUS  nothing  not dancing  dancing

STATES
The detective found 1 state. States that read the same differ in what they do later.

state  EYES  ARMS  WHEELS  VOICE  STATUS  looks    route from reset
0      0     0     0       0      0       /[-_-]\  (no writes)

TRANSITIONS
The state that each write leads to. A dot means that the robot stays as it is.

state  ARMS=1  VOICE=2
0      .       .

HOW FAR THE CHECKS REACHED
- The tables reproduce all 15 observations that were made.
- Each route was replayed from reset, and so was each write after it.
- The tables predicted 0 random walks of 30 writes.
- After each route, every sequence of up to 3 writes was tried, and
  further writes tested which state it ended in.
- So this manual is exact if the robot has at most 3 states. If it has more,
  some may be hidden too deeply for these checks, and other sequences may surprise you.

THE BILL
14 resets and 34 pokes (register writes), for 1 conjecture.

THE SECRET DANCE
No dance turned up. Nothing up to 3 writes long sets one off after any route.
This robot may have no dance, or may hide it deeper.
To look further, raise --depth, --walks or --budget.
A walk ends 30 writes after its route, so try any longer sequence with --rumor.
