== ann, bob, cat: 2 issues, 8 events shown, 0 hidden
[open] Memory leak with long names
  69cdf59a  bob opened it
  11e9fcfe  bob: I can reproduce this.  (after 69cdf59a)
  6cbb7697  bob: I can reproduce this.  (after 11e9fcfe)
  fc0883e5  cat: I have a fix on a branch.  (after 11e9fcfe)
  c58e6c56  cat: It started with the last release.  (after fc0883e5)
  db0c52dc  bob: Which version is this?  (after 6cbb7697)
  12b8421e  cat: This needs a test first.  (after c58e6c56)
[open] Slowdown with long names
  86b44512  ann opened it  (after db0c52dc)

sync  caller  peer  result    round trips  retries  holes  events  redundant
   1  bob     cat   complete            2        1      0       4          2
   2  ann     bob   complete            2        1      0       6          4
   3  ann     bob   complete            1        0      0       2          0
   4  ann     bob   complete            2        1      0       1          0
   5  bob     ann   complete            1        1      0       0          0
   6  cat     ann   complete            3        0      3       6          0
   7  bob     ann   complete            2        0      0       4          1

Syncs          7  (7 complete)
Round trips   13  (2 syncs took 1, 4 syncs took 2, 1 sync took 3)
Retries        4
Holes chased   3
Events moved  23  (7 redundant)
Filter bytes  18
Messages      41  (6 lost, 5 repeated)
All laptops agree.
