    31 ms  sync 1  bob -> ann  hello: 0 heads, 1-byte filter
    60 ms  ann forgets every peer
    69 ms  sync 1  ann -> bob  welcome: 1 head, 9-byte filter, sends 99d73a8c f0257fd8, more to come
    94 ms  sync 1  bob -> ann  chase
   142 ms  sync 1  ann -> bob  answer
   179 ms  sync 1  bob -> ann  hello: 0 heads, 1-byte filter
   192 ms  sync 1  ann -> bob  answer: sends bd5f05e6 54a429bc, more to come
   204 ms  sync 1  bob -> ann  chase
   239 ms  sync 1  ann -> bob  answer: sends ca000681 84def35b, more to come
   257 ms  sync 1  bob -> ann  chase
   297 ms  sync 1  ann -> bob  answer: sends 51c44824
   297 ms  sync 1  complete
   343 ms  sync 1  bob -> ann  goodbye

== ann, bob: 1 issue, 7 events shown, 0 hidden

Syncs          1  (1 complete)
Round trips    5  (1 sync took 5)
Retries        0
Holes chased   0
Events moved   7  (0 redundant)
Filter bytes  11
Messages      11  (0 lost, 0 repeated)
All laptops agree.
