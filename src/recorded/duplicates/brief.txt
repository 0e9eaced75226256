== ann, bob: 1 issue, 5 events shown, 0 hidden

== cat: 3 issues, 3 events shown, 0 hidden

Syncs          3  (3 complete)
Round trips    7  (2 syncs took 2, 1 sync took 3)
Retries        0
Holes chased   0
Events moved   8  (0 redundant)
Filter bytes  14
Messages      17  (0 lost, 0 repeated)
The laptops differ.
