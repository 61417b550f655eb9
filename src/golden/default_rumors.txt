THE MISSING MANUAL
for the toy robot of `detective --seed 1 --states 16 --commands 12 --secret 5`

REGISTERS
A write is only a request. Read the registers back to see what the robot is really doing.

address  name    takes    reads 0      reads 1  reads 2   reads 3
0        EYES    0 1 2    shut         open     wide      starry
1        ARMS    0 1 2    down         up       out       waving
2        WHEELS  0 1 2    still        forward  backward  spinning
3        VOICE   0 1 2    quiet        humming  beeping   singing
4        STATUS  nothing  not dancing  dancing

STATES
The detective found 16 states. States that read the same differ in what they do later.

state  EYES  ARMS  WHEELS  VOICE  STATUS  looks               route from reset
0      0     0     0       0      0       /[-_-]\             (no writes)
1      0     1     0       0      0       \[-_-]/             EYES=0
2      2     0     0       1      0       /[O~O]\             ARMS=0
3      1     1     2       1      0       \[o~o]/ <<          WHEELS=0
4      3     2     3       3      0       -[*o*]- @@          EYES=1
5      3     2     2       3      0       -[*o*]- <<          EYES=0 WHEELS=2
6      0     1     0       0      0       \[-_-]/             VOICE=0
7      1     1     2       1      0       \[o~o]/ <<          ARMS=1
8      2     0     0       1      0       /[O~O]\             WHEELS=1
9      2     0     0       1      0       /[O~O]\             VOICE=1
10     2     0     0       1      0       /[O~O]\             EYES=1 ARMS=0
11     2     0     0       1      0       /[O~O]\             EYES=1 ARMS=0 VOICE=0
12     0     1     0       0      0       \[-_-]/             EYES=1 ARMS=0 VOICE=0 ARMS=1
13     0     1     0       0      0       \[-_-]/             EYES=1 ARMS=0 VOICE=0 ARMS=1 VOICE=2
14     0     1     0       0      0       \[-_-]/             EYES=1 ARMS=0 VOICE=0 ARMS=1 VOICE=2 ARMS=1
15     3     3     3       3      1       ~[*o*]~ @@ DANCING  EYES=1 ARMS=0 VOICE=0 ARMS=1 VOICE=2 ARMS=1 WHEELS=2

TRANSITIONS
The state that each write leads to. A dot means that the robot stays as it is.

state  EYES=0  EYES=1  EYES=2  ARMS=0  ARMS=1  ARMS=2  WHEELS=0  WHEELS=1  WHEELS=2  VOICE=0  VOICE=1  VOICE=2
0      1       4       2       2       7       .       3         8         7         6        9        .
1      0       .       .       6       .       .       .         .         5         .        9        8
2      .       7       .       9       7       4       .         .         .         1        .        .
3      .       .       .       8       6       .       1         .         .         1        2        .
4      1       3       9       10      .       0       3         5         .         1        7        2
5      1       7       9       .       .       10      9         .         .         0        8        .
6      .       3       .       .       1       5       .         3         5         .        .        .
7      .       .       .       10      .       .       .         6         5         .        .        4
8      .       .       .       9       7       .       .         5         .         5        .        6
9      .       .       10      10      7       4       .         .         1         6        8        8
10     .       .       9       .       6       0       .         5         .         11       .        .
11     10      10      9       10      12      0       10        5         10        10       10       10
12     6       3       6       6       1       5       6         3         5         6        6        13
13     6       3       6       6       14      5       6         3         5         6        6        6
14     0       1       1       6       1       1       1         1         15        1        9        8
15     1       7       9       5       5       10      9         5         5         0        8        5

HOW FAR THE CHECKS REACHED
- The tables reproduce all 138,947 observations that were made.
- Each route was replayed from reset, and so was each write after it.
- The tables predicted 1,000 random walks of 30 writes.
- After each route, every sequence of up to 3 writes was tried, and
  further writes tested which state it ended in.
- So this manual is exact if the robot has at most 18 states. If it has more,
  some may be hidden too deeply for these checks, and other sequences may surprise you.

RUMORS
- 'EYES=1 ARMS=0 VOICE=0 ARMS=1 VOICE=2 ARMS=1 WHEELS=2' sets off the dance after 7 writes.
- 'ARMS=2' doesn't set off the dance.

THE BILL
41,575 resets and 334,638 pokes (register writes), for 8 conjectures.

THE SECRET DANCE
The shortest known way to set it off takes 7 writes:

  reset     state 0   /[-_-]\
  EYES=1    state 4   -[*o*]- @@
  ARMS=0    state 10  /[O~O]\
  VOICE=0   state 11  /[O~O]\
  ARMS=1    state 12  \[-_-]/
  VOICE=2   state 13  \[-_-]/
  ARMS=1    state 14  \[-_-]/
  WHEELS=2  state 15  ~[*o*]~ @@  ...and it's dancing!

See for yourself:
  detective --seed 1 --states 16 --commands 12 --secret 5 --replay 'EYES=1 ARMS=0 VOICE=0 ARMS=1 VOICE=2 ARMS=1 WHEELS=2'
