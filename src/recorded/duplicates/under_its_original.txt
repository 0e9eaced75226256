== ann, so far: 3 issues, 4 events shown, 0 hidden
[open] Crash on exit
  99d73a8c  ann opened it
[open] Segfault when quitting
  e13ac85f  bob opened it
  318f27cf  bob: It started in 1.3.  (after e13ac85f)
[open] Document the parser
  922ce1aa  ann opened it  (after 99d73a8c)

== ann, bob: 2 issues, 6 events shown, 0 hidden
[open] Crash on exit
  99d73a8c  ann opened it
  duplicate: [open] Segfault when quitting
    e13ac85f  bob opened it
    318f27cf  bob: It started in 1.3.  (after e13ac85f)
    cfe31cc7  ann: I see it too.  (after 318f27cf, 922ce1aa)
    e838e870  bob: duplicate of 99d73a8c  (after 318f27cf, 922ce1aa)
[open] Document the parser
  922ce1aa  ann opened it  (after 99d73a8c)

sync  caller  peer  result    round trips  retries  holes  events  redundant
   1  ann     bob   complete            2        0      0       4          0
   2  ann     bob   complete            2        0      0       2          0

Syncs          2  (2 complete)
Round trips    4  (2 syncs took 2)
Retries        0
Holes chased   0
Events moved   6  (0 redundant)
Filter bytes  10
Messages      10  (0 lost, 0 repeated)
All laptops agree.
