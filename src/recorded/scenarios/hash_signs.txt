== ann, c#dev: 1 issue, 2 events shown, 0 hidden
[open] Same as #1
  94dd6c74  c#dev opened it
  e7e8779d  c#dev: # not a remark  (after 94dd6c74)

sync  caller  peer   result    round trips  retries  holes  events  redundant
   1  ann     c#dev  complete            1        0      0       2          0

Syncs         1  (1 complete)
Round trips   1  (1 sync took 1)
Retries       0
Holes chased  0
Events moved  2  (0 redundant)
Filter bytes  4
Messages      3  (0 lost, 0 repeated)
All laptops agree.
