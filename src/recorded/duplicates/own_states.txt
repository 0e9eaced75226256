== ann, so far: 2 issues, 5 events shown, 0 hidden
[open] Document the parser
  c280a59c  ann opened it  (after f53ce4e1)
[open] Names are hashed twice
  74ec51c5  ann opened it  (after c280a59c)
  duplicate: [closed] Slow with long names
    f53ce4e1  ann opened it
    cc86090a  ann: duplicate of 74ec51c5  (after 74ec51c5)
    b4312dce  ann closed it  (after cc86090a)

== ann: 2 issues, 7 events shown, 0 hidden
[open] Document the parser
  c280a59c  ann opened it  (after f53ce4e1)
[closed] Names are hashed twice
  74ec51c5  ann opened it  (after c280a59c)
  f65d4d1a  ann closed it  (after 69e5e576)
  duplicate: [open] Slow with long names
    f53ce4e1  ann opened it
    cc86090a  ann: duplicate of 74ec51c5  (after 74ec51c5)
    b4312dce  ann closed it  (after cc86090a)
    69e5e576  ann reopened it  (after b4312dce)

Syncs         0
Round trips   0
Retries       0
Holes chased  0
Events moved  0  (0 redundant)
Filter bytes  0
Messages      0  (0 lost, 0 repeated)
All laptops agree.
