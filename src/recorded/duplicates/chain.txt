== ann: 2 issues, 9 events shown, 0 hidden
[open] Crash on exit
  d907da0d  ann opened it  (after a45640ef)
  b3f3e979  ann: I have a fix.  (after b1d69fd3)
  duplicate: [open] Hang on exit
    a45640ef  ann opened it
    27352409  ann: duplicate of 548a9bec  (after 2b7a409f)
  duplicate: [open] Segfault when quitting
    548a9bec  ann opened it  (after d907da0d)
    b1d69fd3  ann: duplicate of d907da0d  (after 27352409)
  duplicate: [open] Core dump at shutdown
    01fe0509  ann opened it  (after d52cc0f5)
    2b7a409f  ann: duplicate of d907da0d  (after 01fe0509)
[open] Document the parser
  d52cc0f5  ann opened it  (after 548a9bec)

Syncs         0
Round trips   0
Retries       0
Holes chased  0
Events moved  0  (0 redundant)
Filter bytes  0
Messages      0  (0 lost, 0 repeated)
All laptops agree.
