== ann, so far: 3 issues, 8 events shown, 0 hidden
[open] Crash on exit
  99d73a8c  ann opened it
  537b0492  bob: I have a fix.  (after fa3ab778)
[open] Memory leak
  42467d35  ann opened it  (after 99d73a8c)
[open] Killed after an hour  (duplicate disputed)
  63ed3e6c  ann opened it  (after 42467d35)
  fa3ab778  ann: duplicate of 99d73a8c  (after 63ed3e6c)
  8c17109b  ann: not a duplicate  (after fa3ab778)
  59b10944  bob: duplicate of 42467d35  (after 537b0492)
  32668f3c  ann: Let me look again.  (after 59b10944, 8c17109b)

== ann, bob: 2 issues, 9 events shown, 0 hidden
[open] Crash on exit
  99d73a8c  ann opened it
  537b0492  bob: I have a fix.  (after fa3ab778)
[open] Memory leak
  42467d35  ann opened it  (after 99d73a8c)
  duplicate: [open] Killed after an hour
    63ed3e6c  ann opened it  (after 42467d35)
    fa3ab778  ann: duplicate of 99d73a8c  (after 63ed3e6c)
    8c17109b  ann: not a duplicate  (after fa3ab778)
    59b10944  bob: duplicate of 42467d35  (after 537b0492)
    32668f3c  ann: Let me look again.  (after 59b10944, 8c17109b)
    d6c3d4ce  ann: duplicate of 42467d35  (after 32668f3c)

sync  caller  peer  result    round trips  retries  holes  events  redundant
   1  bob     ann   complete            1        0      0       4          0
   2  ann     bob   complete            2        0      0       3          0
   3  ann     bob   complete            2        0      0       2          0

Syncs          3  (3 complete)
Round trips    5  (1 sync took 1, 2 syncs took 2)
Retries        0
Holes chased   0
Events moved   9  (0 redundant)
Filter bytes  15
Messages      13  (0 lost, 0 repeated)
All laptops agree.
