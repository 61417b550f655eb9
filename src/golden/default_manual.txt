THE MISSING MANUAL
for the toy robot of `detective --seed 1 --states 16 --commands 12 --secret 3`

REGISTERS
A write is only a request. Read the registers back to see what the robot is really doing.

address  name    takes    reads 0      reads 1  reads 2   reads 3
0        EYES    0 1 2    shut         open     wide      starry
1        ARMS    0 1 2    down         up       out       waving
2        WHEELS  0 1 2    still        forward  backward  spinning
3        VOICE   0 1 2    quiet        humming  beeping   singing
4        STATUS  nothing  not dancing  dancing

STATES
The detective found 16 states. States that read the same differ in what they do later.

state  EYES  ARMS  WHEELS  VOICE  STATUS  looks               route from reset
0      0     0     0       0      0       /[-_-]\             (no writes)
1      0     1     0       0      0       \[-_-]/             EYES=0
2      2     0     0       1      0       /[O~O]\             ARMS=0
3      3     2     3       3      0       -[*o*]- @@          EYES=1
4      1     1     2       1      0       \[o~o]/ <<          WHEELS=1
5      2     2     2       1      0       -[O~O]- <<          ARMS=2
6      3     2     2       3      0       -[*o*]- <<          VOICE=0 ARMS=2
7      1     1     2       1      0       \[o~o]/ <<          EYES=0 VOICE=2
8      0     1     0       0      0       \[-_-]/             VOICE=0
9      2     0     0       1      0       /[O~O]\             VOICE=2
10     2     0     0       1      0       /[O~O]\             EYES=0 EYES=2
11     1     1     2       1      0       \[o~o]/ <<          VOICE=0 VOICE=2
12     2     0     0       1      0       /[O~O]\             EYES=1 VOICE=1
13     2     2     2       1      0       -[O~O]- <<          ARMS=2 ARMS=2
14     2     2     2       1      0       -[O~O]- <<          ARMS=2 ARMS=2 EYES=2
15     3     3     3       3      1       ~[*o*]~ @@ DANCING  ARMS=2 ARMS=2 EYES=2 ARMS=0

TRANSITIONS
The state that each write leads to. A dot means that the robot stays as it is.

state  EYES=0  EYES=1  EYES=2  ARMS=0  ARMS=1  ARMS=2  WHEELS=0  WHEELS=1  WHEELS=2  VOICE=0  VOICE=1  VOICE=2
0      1       3       .       2       1       5       .         4         4         8        .        9
1      .       .       10      0       .       .       2         .         .         .        .        7
2      .       7       .       10      7       3       .         .         .         1        .        .
3      5       4       10      .       .       0       4         6         .         .        12       12
4      10      .       .       12      11      .       6         .         .         1        11       .
5      .       8       .       10      .       13      8         .         .         .        .        11
6      0       4       11      2       7       2       .         .         .         0        12       .
7      .       11      .       .       .       8       .         3         5         8        .        0
8      .       4       .       .       1       6       .         .         4         .        .        11
9      .       .       2       .       11      3       .         7         .         .        .        4
10     .       .       9       9       11      3       .         .         5         8        9        9
11     .       .       .       9       .       .       .         2         6         .        .        .
12     .       .       .       10      11      .       .         4         .         4        .        2
13     5       8       14      10      5       5       8         5         5         5        5        11
14     5       8       5       15      5       5       8         5         5         5        5        11
15     10      10      9       9       11      3       10        10        5         8        9        9

HOW FAR THE CHECKS REACHED
- The tables reproduce all 103,079 observations that were made.
- Each route was replayed from reset, and so was each write after it.
- The tables predicted 1,000 random walks of 30 writes.
- After each route, every sequence of up to 3 writes was tried, and
  further writes tested which state it ended in.
- So this manual is exact if the robot has at most 18 states. If it has more,
  some may be hidden too deeply for these checks, and other sequences may surprise you.

THE BILL
31,274 resets and 221,961 pokes (register writes), for 6 conjectures.

THE SECRET DANCE
The shortest known way to set it off takes 4 writes:

  reset   state 0   /[-_-]\
  ARMS=2  state 5   -[O~O]- <<
  ARMS=2  state 13  -[O~O]- <<
  EYES=2  state 14  -[O~O]- <<
  ARMS=0  state 15  ~[*o*]~ @@  ...and it's dancing!

See for yourself:
  detective --seed 1 --states 16 --commands 12 --secret 3 --replay 'ARMS=2 ARMS=2 EYES=2 ARMS=0'
