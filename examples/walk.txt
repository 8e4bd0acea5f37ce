# Three friends set out on a walk. Each line is: START END NAME: WORD
cast Mia, Ben, Zoe

say Zoe = Z OW IY

0.50 0.72 Mia: Good
0.72 1.17 morning,
1.29 1.67 Ben!
2.12 2.28 Did
2.28 2.39 you
2.39 2.69 bring
2.69 2.78 the
2.78 3.26 map?

3.85 4.30 Ben: Map?
4.70 4.80 I
4.80 5.08 thought
5.08 5.20 you
5.20 5.44 said
5.44 6.14 *muffins*.

6.70 7.06 Zoe: Well,
7.21 7.51 maybe
7.51 7.64 we
7.64 7.83 should
7.83 8.09 read
8.09 8.17 the
8.17 8.72 signs.

9.20 9.31 Ben: I
9.31 9.55 read = R EH D
9.55 9.79 them.
10.14 10.27 They
10.27 10.49 all
10.49 10.81 point
10.81 10.90 to
10.90 10.98 the
10.98 11.58 bakery.

12.70 13.05 Mia: Oh,
13.05 13.47 Zoe,
13.57 13.79 how
13.79 14.29 lucky!
