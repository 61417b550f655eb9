THE MISSING MANUAL
for the toy robot of `detective --robot clap.robot`

REGISTERS
A write is only a request. Read the registers back to see what the robot is really doing.

address  name    takes    reads 0      reads 1  reads 2   reads 3
0        EYES    nothing  shut         open     wide      starry
1        ARMS    1 2      down         up       out       waving
2        WHEELS  nothing  still        forward  backward  spinning
3        VOICE   nothing  quiet        humming  beeping   singing
4        STATUS  nothing  not dancing  dancing

STATES
The detective found 2 states. States that read the same differ in what they do later.

state  EYES  ARMS  WHEELS  VOICE  STATUS  looks               route from reset
0      0     0     0       0      0       /[-_-]\             (no writes)
1      3     3     3       3      1       ~[*o*]~ @@ DANCING  ARMS=1

TRANSITIONS
The state that each write leads to. A dot means that the robot stays as it is.

state  ARMS=1  ARMS=2
0      1       .
1      .       0

HOW FAR THE CHECKS REACHED
- The tables reproduce all 10 observations that were made.
- Each route was replayed from reset, and so was each write after it.
- The tables predicted 0 random walks of 30 writes.
- No systematic test was finished, so a transition may name the wrong state, though it will
  be one that reads the same, and other sequences may surprise you.
- The budget of 0 pokes ran out before depth 2 was checked.

RUMORS
- 'ARMS=2 ARMS=2 ARMS=2 ARMS=2 ARMS=1 ARMS=2' sets off the dance after 5 writes.
- 'ARMS=1' sets off the dance after 1 write.

THE BILL
5 resets and 12 pokes (register writes), for 1 conjecture.

THE SECRET DANCE
The shortest known way to set it off takes 1 write:

  reset   state 0  /[-_-]\
  ARMS=1  state 1  ~[*o*]~ @@  ...and it's dancing!

See for yourself:
  detective --robot clap.robot --replay 'ARMS=1'
