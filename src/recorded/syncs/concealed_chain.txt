    31 ms  sync 1  bob -> ann  hello: 0 heads, 1-byte filter
    69 ms  sync 1  ann -> bob  welcome: 1 head, 1-byte filter, sends 99d73a8c
    69 ms  sync 1  complete
    94 ms  sync 1  bob -> ann  goodbye
   198 ms  sync 2  bob -> ann  hello: 1 head, 1-byte filter
   235 ms  sync 2  ann -> bob  welcome: 1 head, 1-byte filter, wants 613f7e9d
   248 ms  sync 2  bob -> ann  chase: sends 613f7e9d, wants 04cb047a
   260 ms  sync 2  ann -> bob  answer: sends 04cb047a
   295 ms  sync 2  bob -> ann  chase: wants 13390365
   313 ms  sync 2  ann -> bob  answer: sends 13390365
   313 ms  sync 2  complete
   353 ms  sync 2  bob -> ann  goodbye

== ann, bob: 1 issue, 4 events shown, 0 hidden
[open] Crash on exit
  99d73a8c  ann opened it
  13390365  ann: I can reproduce it.  (after 99d73a8c)
  613f7e9d  bob: It began with 2.1.  (after 99d73a8c)
  04cb047a  ann: I have a fix.  (after 13390365)

sync  caller  peer  result    round trips  retries  holes  events  redundant
   1  bob     ann   complete            1        0      0       1          0
   2  bob     ann   complete            3        0      2       3          0

Syncs          2  (2 complete)
Round trips    4  (1 sync took 1, 1 sync took 3)
Retries        0
Holes chased   2
Events moved   4  (0 redundant)
Filter bytes   4
Messages      10  (0 lost, 0 repeated)
All laptops agree.
