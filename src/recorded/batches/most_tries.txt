== ann: 1 issue, 40 events shown, 0 hidden

== bob: 1 issue, 31 events shown, 0 hidden

Syncs          1  (1 gave up)
Round trips   31
Retries       19
Holes chased   0
Events moved  31  (0 redundant)
Filter bytes  51
Messages      83  (20 lost, 0 repeated)
The laptops differ.
