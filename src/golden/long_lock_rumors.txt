THE MISSING MANUAL
for the toy robot of `detective --robot lock48`

REGISTERS
A write is only a request. Read the registers back to see what the robot is really doing.

address  name    takes    reads 0      reads 1  reads 2   reads 3
0        EYES    0        shut         open     wide      starry
1        ARMS    0        down         up       out       waving
2        WHEELS  nothing  still        forward  backward  spinning
3        VOICE   nothing  quiet        humming  beeping   singing
4        STATUS  nothing  not dancing  dancing

STATES
The detective found 49 states. States that read the same differ in what they do later.

state  EYES  ARMS  WHEELS  VOICE  STATUS  looks               route from reset
0      0     0     0       0      0       /[-_-]\             (no writes)
1      0     0     0       0      0       /[-_-]\             ARMS=0
2      0     0     0       0      0       /[-_-]\             ARMS=0 EYES=0
3      0     0     0       0      0       /[-_-]\             ARMS=0 EYES=0 ARMS=0
4      0     0     0       0      0       /[-_-]\             ARMS=0 EYES=0 ARMS=0 EYES=0
5      0     0     0       0      0       /[-_-]\             ARMS=0 EYES=0 ARMS=0 EYES=0 ARMS=0
6      0     0     0       0      0       /[-_-]\             ARMS=0 EYES=0 ARMS=0 EYES=0 ARMS=0 EYES=0
7      0     0     0       0      0       /[-_-]\             ARMS=0 EYES=0 ARMS=0 EYES=0 ARMS=0 EYES=0 EYES=0
8      0     0     0       0      0       /[-_-]\             ARMS=0 EYES=0 ARMS=0 EYES=0 ARMS=0 EYES=0 EYES=0 EYES=0
9      0     0     0       0      0       /[-_-]\             ARMS=0 EYES=0 ARMS=0 EYES=0 ARMS=0 EYES=0 EYES=0 EYES=0 ARMS=0
10     0     0     0       0      0       /[-_-]\             ARMS=0 EYES=0 ARMS=0 EYES=0 ARMS=0 EYES=0 EYES=0 EYES=0 ARMS=0 EYES=0
11     0     0     0       0      0       /[-_-]\             ARMS=0 EYES=0 ARMS=0 EYES=0 ARMS=0 EYES=0 EYES=0 EYES=0 ARMS=0 EYES=0 EYES=0
12     0     0     0       0      0       /[-_-]\             ARMS=0 EYES=0 ARMS=0 EYES=0 ARMS=0 EYES=0 EYES=0 EYES=0 ARMS=0 EYES=0 EYES=0 EYES=0
13     0     0     0       0      0       /[-_-]\             ARMS=0 EYES=0 ARMS=0 EYES=0 ARMS=0 EYES=0 EYES=0 EYES=0 ARMS=0 EYES=0 EYES=0 EYES=0 ARMS=0
14     0     0     0       0      0       /[-_-]\             ARMS=0 EYES=0 ARMS=0 EYES=0 ARMS=0 EYES=0 EYES=0 EYES=0 ARMS=0 EYES=0 EYES=0 EYES=0 ARMS=0 EYES=0
15     0     0     0       0      0       /[-_-]\             ARMS=0 EYES=0 ARMS=0 EYES=0 ARMS=0 EYES=0 EYES=0 EYES=0 ARMS=0 EYES=0 EYES=0 EYES=0 ARMS=0 EYES=0 EYES=0
16     0     0     0       0      0       /[-_-]\             ARMS=0 EYES=0 ARMS=0 EYES=0 ARMS=0 EYES=0 EYES=0 EYES=0 ARMS=0 EYES=0 EYES=0 EYES=0 ARMS=0 EYES=0 EYES=0 EYES=0
17     0     0     0       0      0       /[-_-]\             ARMS=0 EYES=0 ARMS=0 EYES=0 ARMS=0 EYES=0 EYES=0 EYES=0 ARMS=0 EYES=0 EYES=0 EYES=0 ARMS=0 EYES=0 EYES=0 EYES=0 ARMS=0
18     0     0     0       0      0       /[-_-]\             ARMS=0 EYES=0 ARMS=0 EYES=0 ARMS=0 EYES=0 EYES=0 EYES=0 ARMS=0 EYES=0 EYES=0 EYES=0 ARMS=0 EYES=0 EYES=0 EYES=0 ARMS=0 EYES=0
19     0     0     0       0      0       /[-_-]\             ARMS=0 EYES=0 ARMS=0 EYES=0 ARMS=0 EYES=0 EYES=0 EYES=0 ARMS=0 EYES=0 EYES=0 EYES=0 ARMS=0 EYES=0 EYES=0 EYES=0 ARMS=0 EYES=0 EYES=0
20     0     0     0       0      0       /[-_-]\             ARMS=0 EYES=0 ARMS=0 EYES=0 ARMS=0 EYES=0 EYES=0 EYES=0 ARMS=0 EYES=0 EYES=0 EYES=0 ARMS=0 EYES=0 EYES=0 EYES=0 ARMS=0 EYES=0 EYES=0 ARMS=0
21     0     0     0       0      0       /[-_-]\             ARMS=0 EYES=0 ARMS=0 EYES=0 ARMS=0 EYES=0 EYES=0 EYES=0 ARMS=0 EYES=0 EYES=0 EYES=0 ARMS=0 EYES=0 EYES=0 EYES=0 ARMS=0 EYES=0 EYES=0 ARMS=0 EYES=0
22     0     0     0       0      0       /[-_-]\             ARMS=0 EYES=0 ARMS=0 EYES=0 ARMS=0 EYES=0 EYES=0 EYES=0 ARMS=0 EYES=0 EYES=0 EYES=0 ARMS=0 EYES=0 EYES=0 EYES=0 ARMS=0 EYES=0 EYES=0 ARMS=0 EYES=0 EYES=0
23     0     0     0       0      0       /[-_-]\             ARMS=0 EYES=0 ARMS=0 EYES=0 ARMS=0 EYES=0 EYES=0 EYES=0 ARMS=0 EYES=0 EYES=0 EYES=0 ARMS=0 EYES=0 EYES=0 EYES=0 ARMS=0 EYES=0 EYES=0 ARMS=0 EYES=0 EYES=0 EYES=0
24     0     0     0       0      0       /[-_-]\             ARMS=0 EYES=0 ARMS=0 EYES=0 ARMS=0 EYES=0 EYES=0 EYES=0 ARMS=0 EYES=0 EYES=0 EYES=0 ARMS=0 EYES=0 EYES=0 EYES=0 ARMS=0 EYES=0 EYES=0 ARMS=0 EYES=0 EYES=0 EYES=0 ARMS=0
25     0     0     0       0      0       /[-_-]\             ARMS=0 EYES=0 ARMS=0 EYES=0 ARMS=0 EYES=0 EYES=0 EYES=0 ARMS=0 EYES=0 EYES=0 EYES=0 ARMS=0 EYES=0 EYES=0 EYES=0 ARMS=0 EYES=0 EYES=0 ARMS=0 EYES=0 EYES=0 EYES=0 ARMS=0 ARMS=0
26     0     0     0       0      0       /[-_-]\             ARMS=0 EYES=0 ARMS=0 EYES=0 ARMS=0 EYES=0 EYES=0 EYES=0 ARMS=0 EYES=0 EYES=0 EYES=0 ARMS=0 EYES=0 EYES=0 EYES=0 ARMS=0 EYES=0 EYES=0 ARMS=0 EYES=0 EYES=0 EYES=0 ARMS=0 ARMS=0 ARMS=0
27     0     0     0       0      0       /[-_-]\             ARMS=0 EYES=0 ARMS=0 EYES=0 ARMS=0 EYES=0 EYES=0 EYES=0 ARMS=0 EYES=0 EYES=0 EYES=0 ARMS=0 EYES=0 EYES=0 EYES=0 ARMS=0 EYES=0 EYES=0 ARMS=0 EYES=0 EYES=0 EYES=0 ARMS=0 ARMS=0 ARMS=0 EYES=0
28     0     0     0       0      0       /[-_-]\             ARMS=0 EYES=0 ARMS=0 EYES=0 ARMS=0 EYES=0 EYES=0 EYES=0 ARMS=0 EYES=0 EYES=0 EYES=0 ARMS=0 EYES=0 EYES=0 EYES=0 ARMS=0 EYES=0 EYES=0 ARMS=0 EYES=0 EYES=0 EYES=0 ARMS=0 ARMS=0 ARMS=0 EYES=0 EYES=0
29     0     0     0       0      0       /[-_-]\             ARMS=0 EYES=0 ARMS=0 EYES=0 ARMS=0 EYES=0 EYES=0 EYES=0 ARMS=0 EYES=0 EYES=0 EYES=0 ARMS=0 EYES=0 EYES=0 EYES=0 ARMS=0 EYES=0 EYES=0 ARMS=0 EYES=0 EYES=0 EYES=0 ARMS=0 ARMS=0 ARMS=0 EYES=0 EYES=0 ARMS=0
30     0     0     0       0      0       /[-_-]\             ARMS=0 EYES=0 ARMS=0 EYES=0 ARMS=0 EYES=0 EYES=0 EYES=0 ARMS=0 EYES=0 EYES=0 EYES=0 ARMS=0 EYES=0 EYES=0 EYES=0 ARMS=0 EYES=0 EYES=0 ARMS=0 EYES=0 EYES=0 EYES=0 ARMS=0 ARMS=0 ARMS=0 EYES=0 EYES=0 ARMS=0 ARMS=0
31     0     0     0       0      0       /[-_-]\             ARMS=0 EYES=0 ARMS=0 EYES=0 ARMS=0 EYES=0 EYES=0 EYES=0 ARMS=0 EYES=0 EYES=0 EYES=0 ARMS=0 EYES=0 EYES=0 EYES=0 ARMS=0 EYES=0 EYES=0 ARMS=0 EYES=0 EYES=0 EYES=0 ARMS=0 ARMS=0 ARMS=0 EYES=0 EYES=0 ARMS=0 ARMS=0 EYES=0
32     0     0     0       0      0       /[-_-]\             ARMS=0 EYES=0 ARMS=0 EYES=0 ARMS=0 EYES=0 EYES=0 EYES=0 ARMS=0 EYES=0 EYES=0 EYES=0 ARMS=0 EYES=0 EYES=0 EYES=0 ARMS=0 EYES=0 EYES=0 ARMS=0 EYES=0 EYES=0 EYES=0 ARMS=0 ARMS=0 ARMS=0 EYES=0 EYES=0 ARMS=0 ARMS=0 EYES=0 ARMS=0
33     0     0     0       0      0       /[-_-]\             ARMS=0 EYES=0 ARMS=0 EYES=0 ARMS=0 EYES=0 EYES=0 EYES=0 ARMS=0 EYES=0 EYES=0 EYES=0 ARMS=0 EYES=0 EYES=0 EYES=0 ARMS=0 EYES=0 EYES=0 ARMS=0 EYES=0 EYES=0 EYES=0 ARMS=0 ARMS=0 ARMS=0 EYES=0 EYES=0 ARMS=0 ARMS=0 EYES=0 ARMS=0 EYES=0
34     0     0     0       0      0       /[-_-]\             ARMS=0 EYES=0 ARMS=0 EYES=0 ARMS=0 EYES=0 EYES=0 EYES=0 ARMS=0 EYES=0 EYES=0 EYES=0 ARMS=0 EYES=0 EYES=0 EYES=0 ARMS=0 EYES=0 EYES=0 ARMS=0 EYES=0 EYES=0 EYES=0 ARMS=0 ARMS=0 ARMS=0 EYES=0 EYES=0 ARMS=0 ARMS=0 EYES=0 ARMS=0 EYES=0 ARMS=0
35     0     0     0       0      0       /[-_-]\             ARMS=0 EYES=0 ARMS=0 EYES=0 ARMS=0 EYES=0 EYES=0 EYES=0 ARMS=0 EYES=0 EYES=0 EYES=0 ARMS=0 EYES=0 EYES=0 EYES=0 ARMS=0 EYES=0 EYES=0 ARMS=0 EYES=0 EYES=0 EYES=0 ARMS=0 ARMS=0 ARMS=0 EYES=0 EYES=0 ARMS=0 ARMS=0 EYES=0 ARMS=0 EYES=0 ARMS=0 ARMS=0
36     0     0     0       0      0       /[-_-]\             ARMS=0 EYES=0 ARMS=0 EYES=0 ARMS=0 EYES=0 EYES=0 EYES=0 ARMS=0 EYES=0 EYES=0 EYES=0 ARMS=0 EYES=0 EYES=0 EYES=0 ARMS=0 EYES=0 EYES=0 ARMS=0 EYES=0 EYES=0 EYES=0 ARMS=0 ARMS=0 ARMS=0 EYES=0 EYES=0 ARMS=0 ARMS=0 EYES=0 ARMS=0 EYES=0 ARMS=0 ARMS=0 EYES=0
37     0     0     0       0      0       /[-_-]\             ARMS=0 EYES=0 ARMS=0 EYES=0 ARMS=0 EYES=0 EYES=0 EYES=0 ARMS=0 EYES=0 EYES=0 EYES=0 ARMS=0 EYES=0 EYES=0 EYES=0 ARMS=0 EYES=0 EYES=0 ARMS=0 EYES=0 EYES=0 EYES=0 ARMS=0 ARMS=0 ARMS=0 EYES=0 EYES=0 ARMS=0 ARMS=0 EYES=0 ARMS=0 EYES=0 ARMS=0 ARMS=0 EYES=0 EYES=0
38     0     0     0       0      0       /[-_-]\             ARMS=0 EYES=0 ARMS=0 EYES=0 ARMS=0 EYES=0 EYES=0 EYES=0 ARMS=0 EYES=0 EYES=0 EYES=0 ARMS=0 EYES=0 EYES=0 EYES=0 ARMS=0 EYES=0 EYES=0 ARMS=0 EYES=0 EYES=0 EYES=0 ARMS=0 ARMS=0 ARMS=0 EYES=0 EYES=0 ARMS=0 ARMS=0 EYES=0 ARMS=0 EYES=0 ARMS=0 ARMS=0 EYES=0 EYES=0 ARMS=0
39     0     0     0       0      0       /[-_-]\             ARMS=0 EYES=0 ARMS=0 EYES=0 ARMS=0 EYES=0 EYES=0 EYES=0 ARMS=0 EYES=0 EYES=0 EYES=0 ARMS=0 EYES=0 EYES=0 EYES=0 ARMS=0 EYES=0 EYES=0 ARMS=0 EYES=0 EYES=0 EYES=0 ARMS=0 ARMS=0 ARMS=0 EYES=0 EYES=0 ARMS=0 ARMS=0 EYES=0 ARMS=0 EYES=0 ARMS=0 ARMS=0 EYES=0 EYES=0 ARMS=0 ARMS=0
40     0     0     0       0      0       /[-_-]\             ARMS=0 EYES=0 ARMS=0 EYES=0 ARMS=0 EYES=0 EYES=0 EYES=0 ARMS=0 EYES=0 EYES=0 EYES=0 ARMS=0 EYES=0 EYES=0 EYES=0 ARMS=0 EYES=0 EYES=0 ARMS=0 EYES=0 EYES=0 EYES=0 ARMS=0 ARMS=0 ARMS=0 EYES=0 EYES=0 ARMS=0 ARMS=0 EYES=0 ARMS=0 EYES=0 ARMS=0 ARMS=0 EYES=0 EYES=0 ARMS=0 ARMS=0 EYES=0
41     0     0     0       0      0       /[-_-]\             ARMS=0 EYES=0 ARMS=0 EYES=0 ARMS=0 EYES=0 EYES=0 EYES=0 ARMS=0 EYES=0 EYES=0 EYES=0 ARMS=0 EYES=0 EYES=0 EYES=0 ARMS=0 EYES=0 EYES=0 ARMS=0 EYES=0 EYES=0 EYES=0 ARMS=0 ARMS=0 ARMS=0 EYES=0 EYES=0 ARMS=0 ARMS=0 EYES=0 ARMS=0 EYES=0 ARMS=0 ARMS=0 EYES=0 EYES=0 ARMS=0 ARMS=0 EYES=0 ARMS=0
42     0     0     0       0      0       /[-_-]\             ARMS=0 EYES=0 ARMS=0 EYES=0 ARMS=0 EYES=0 EYES=0 EYES=0 ARMS=0 EYES=0 EYES=0 EYES=0 ARMS=0 EYES=0 EYES=0 EYES=0 ARMS=0 EYES=0 EYES=0 ARMS=0 EYES=0 EYES=0 EYES=0 ARMS=0 ARMS=0 ARMS=0 EYES=0 EYES=0 ARMS=0 ARMS=0 EYES=0 ARMS=0 EYES=0 ARMS=0 ARMS=0 EYES=0 EYES=0 ARMS=0 ARMS=0 EYES=0 ARMS=0 EYES=0
43     0     0     0       0      0       /[-_-]\             ARMS=0 EYES=0 ARMS=0 EYES=0 ARMS=0 EYES=0 EYES=0 EYES=0 ARMS=0 EYES=0 EYES=0 EYES=0 ARMS=0 EYES=0 EYES=0 EYES=0 ARMS=0 EYES=0 EYES=0 ARMS=0 EYES=0 EYES=0 EYES=0 ARMS=0 ARMS=0 ARMS=0 EYES=0 EYES=0 ARMS=0 ARMS=0 EYES=0 ARMS=0 EYES=0 ARMS=0 ARMS=0 EYES=0 EYES=0 ARMS=0 ARMS=0 EYES=0 ARMS=0 EYES=0 ARMS=0
44     0     0     0       0      0       /[-_-]\             ARMS=0 EYES=0 ARMS=0 EYES=0 ARMS=0 EYES=0 EYES=0 EYES=0 ARMS=0 EYES=0 EYES=0 EYES=0 ARMS=0 EYES=0 EYES=0 EYES=0 ARMS=0 EYES=0 EYES=0 ARMS=0 EYES=0 EYES=0 EYES=0 ARMS=0 ARMS=0 ARMS=0 EYES=0 EYES=0 ARMS=0 ARMS=0 EYES=0 ARMS=0 EYES=0 ARMS=0 ARMS=0 EYES=0 EYES=0 ARMS=0 ARMS=0 EYES=0 ARMS=0 EYES=0 ARMS=0 ARMS=0
45     0     0     0       0      0       /[-_-]\             ARMS=0 EYES=0 ARMS=0 EYES=0 ARMS=0 EYES=0 EYES=0 EYES=0 ARMS=0 EYES=0 EYES=0 EYES=0 ARMS=0 EYES=0 EYES=0 EYES=0 ARMS=0 EYES=0 EYES=0 ARMS=0 EYES=0 EYES=0 EYES=0 ARMS=0 ARMS=0 ARMS=0 EYES=0 EYES=0 ARMS=0 ARMS=0 EYES=0 ARMS=0 EYES=0 ARMS=0 ARMS=0 EYES=0 EYES=0 ARMS=0 ARMS=0 EYES=0 ARMS=0 EYES=0 ARMS=0 ARMS=0 ARMS=0
46     0     0     0       0      0       /[-_-]\             ARMS=0 EYES=0 ARMS=0 EYES=0 ARMS=0 EYES=0 EYES=0 EYES=0 ARMS=0 EYES=0 EYES=0 EYES=0 ARMS=0 EYES=0 EYES=0 EYES=0 ARMS=0 EYES=0 EYES=0 ARMS=0 EYES=0 EYES=0 EYES=0 ARMS=0 ARMS=0 ARMS=0 EYES=0 EYES=0 ARMS=0 ARMS=0 EYES=0 ARMS=0 EYES=0 ARMS=0 ARMS=0 EYES=0 EYES=0 ARMS=0 ARMS=0 EYES=0 ARMS=0 EYES=0 ARMS=0 ARMS=0 ARMS=0 EYES=0
47     0     0     0       0      0       /[-_-]\             ARMS=0 EYES=0 ARMS=0 EYES=0 ARMS=0 EYES=0 EYES=0 EYES=0 ARMS=0 EYES=0 EYES=0 EYES=0 ARMS=0 EYES=0 EYES=0 EYES=0 ARMS=0 EYES=0 EYES=0 ARMS=0 EYES=0 EYES=0 EYES=0 ARMS=0 ARMS=0 ARMS=0 EYES=0 EYES=0 ARMS=0 ARMS=0 EYES=0 ARMS=0 EYES=0 ARMS=0 ARMS=0 EYES=0 EYES=0 ARMS=0 ARMS=0 EYES=0 ARMS=0 EYES=0 ARMS=0 ARMS=0 ARMS=0 EYES=0 EYES=0
48     3     3     3       3      1       ~[*o*]~ @@ DANCING  ARMS=0 EYES=0 ARMS=0 EYES=0 ARMS=0 EYES=0 EYES=0 EYES=0 ARMS=0 EYES=0 EYES=0 EYES=0 ARMS=0 EYES=0 EYES=0 EYES=0 ARMS=0 EYES=0 EYES=0 ARMS=0 EYES=0 EYES=0 EYES=0 ARMS=0 ARMS=0 ARMS=0 EYES=0 EYES=0 ARMS=0 ARMS=0 EYES=0 ARMS=0 EYES=0 ARMS=0 ARMS=0 EYES=0 EYES=0 ARMS=0 ARMS=0 EYES=0 ARMS=0 EYES=0 ARMS=0 ARMS=0 ARMS=0 EYES=0 EYES=0 EYES=0

TRANSITIONS
The state that each write leads to. A dot means that the robot stays as it is.

state  EYES=0  ARMS=0
0      .       1
1      2       0
2      0       3
3      4       0
4      0       5
5      6       0
6      7       0
7      8       0
8      0       9
9      10      0
10     11      0
11     12      0
12     0       13
13     14      0
14     15      0
15     16      0
16     0       17
17     18      0
18     19      0
19     0       20
20     21      0
21     22      0
22     23      0
23     0       24
24     0       25
25     0       26
26     27      0
27     28      0
28     0       29
29     0       30
30     31      0
31     0       32
32     33      0
33     0       34
34     0       35
35     36      0
36     37      0
37     0       38
38     0       39
39     40      0
40     0       41
41     42      0
42     0       43
43     0       44
44     0       45
45     46      0
46     47      0
47     48      0
48     .       .

HOW FAR THE CHECKS REACHED
- The tables reproduce all 47,182 observations that were made.
- Each route was replayed from reset, and so was each write after it.
- The tables predicted 0 random walks of 30 writes.
- After each route, every sequence of up to 1 write was tried, and
  further writes tested which state it ended in.
- So this manual is exact if the robot has at most 49 states. If it has more,
  some may be hidden too deeply for these checks, and other sequences may surprise you.

RUMORS
- 'ARMS=0 EYES=0 ARMS=0 EYES=0 ARMS=0 EYES=0 EYES=0 EYES=0 ARMS=0 EYES=0 EYES=0 EYES=0 ARMS=0 EYES=0 EYES=0 EYES=0 ARMS=0 EYES=0 EYES=0 ARMS=0 EYES=0 EYES=0 EYES=0 ARMS=0 ARMS=0 ARMS=0 EYES=0 EYES=0 ARMS=0 ARMS=0 EYES=0 ARMS=0 EYES=0 ARMS=0 ARMS=0 EYES=0 EYES=0 ARMS=0 ARMS=0 EYES=0 ARMS=0 EYES=0 ARMS=0 ARMS=0 ARMS=0 EYES=0 EYES=0 EYES=0' sets off the dance after 48 writes.

THE BILL
2,197 resets and 113,966 pokes (register writes), for 44 conjectures.

THE SECRET DANCE
The shortest known way to set it off takes 48 writes:

  reset   state 0   /[-_-]\
  ARMS=0  state 1   /[-_-]\
  EYES=0  state 2   /[-_-]\
  ARMS=0  state 3   /[-_-]\
  EYES=0  state 4   /[-_-]\
  ARMS=0  state 5   /[-_-]\
  EYES=0  state 6   /[-_-]\
  EYES=0  state 7   /[-_-]\
  EYES=0  state 8   /[-_-]\
  ARMS=0  state 9   /[-_-]\
  EYES=0  state 10  /[-_-]\
  EYES=0  state 11  /[-_-]\
  EYES=0  state 12  /[-_-]\
  ARMS=0  state 13  /[-_-]\
  EYES=0  state 14  /[-_-]\
  EYES=0  state 15  /[-_-]\
  EYES=0  state 16  /[-_-]\
  ARMS=0  state 17  /[-_-]\
  EYES=0  state 18  /[-_-]\
  EYES=0  state 19  /[-_-]\
  ARMS=0  state 20  /[-_-]\
  EYES=0  state 21  /[-_-]\
  EYES=0  state 22  /[-_-]\
  EYES=0  state 23  /[-_-]\
  ARMS=0  state 24  /[-_-]\
  ARMS=0  state 25  /[-_-]\
  ARMS=0  state 26  /[-_-]\
  EYES=0  state 27  /[-_-]\
  EYES=0  state 28  /[-_-]\
  ARMS=0  state 29  /[-_-]\
  ARMS=0  state 30  /[-_-]\
  EYES=0  state 31  /[-_-]\
  ARMS=0  state 32  /[-_-]\
  EYES=0  state 33  /[-_-]\
  ARMS=0  state 34  /[-_-]\
  ARMS=0  state 35  /[-_-]\
  EYES=0  state 36  /[-_-]\
  EYES=0  state 37  /[-_-]\
  ARMS=0  state 38  /[-_-]\
  ARMS=0  state 39  /[-_-]\
  EYES=0  state 40  /[-_-]\
  ARMS=0  state 41  /[-_-]\
  EYES=0  state 42  /[-_-]\
  ARMS=0  state 43  /[-_-]\
  ARMS=0  state 44  /[-_-]\
  ARMS=0  state 45  /[-_-]\
  EYES=0  state 46  /[-_-]\
  EYES=0  state 47  /[-_-]\
  EYES=0  state 48  ~[*o*]~ @@  ...and it's dancing!

See for yourself:
  detective --robot lock48 --replay 'ARMS=0 EYES=0 ARMS=0 EYES=0 ARMS=0 EYES=0 EYES=0 EYES=0 ARMS=0 EYES=0 EYES=0 EYES=0 ARMS=0 EYES=0 EYES=0 EYES=0 ARMS=0 EYES=0 EYES=0 ARMS=0 EYES=0 EYES=0 EYES=0 ARMS=0 ARMS=0 ARMS=0 EYES=0 EYES=0 ARMS=0 ARMS=0 EYES=0 ARMS=0 EYES=0 ARMS=0 ARMS=0 EYES=0 EYES=0 ARMS=0 ARMS=0 EYES=0 ARMS=0 EYES=0 ARMS=0 ARMS=0 ARMS=0 EYES=0 EYES=0 EYES=0'
