#!/bin/sh
# Catching up on a long chain that lies under more branches than a batch holds is quick. Each case
# takes about a second, and only reaches its limit if every round looks for holes down the chain.
set -eu

# One maintainer writes $1 comments, five write $2 each while syncing often, and Bob catches up.
scenario() {
  awk -v alone="$1" -v together="$2" 'BEGIN {
    print "maintainers bob m0 m1 m2 m3 m4\nopen bob own Mine\nopen m0 a Crash"
    for (n = 0; n < alone; n++) print "comment m0 a " n
    for (m = 1; m < 5; m++) print "sync m" m " m0"
    for (n = 0; n < together; n++) {
      for (m = 0; m < 5; m++) print "comment m" m " a " n
      for (m = 0; m < 7; m++) print "sync m" (m % 4 + 1) " m0"
    }
    print "sync bob m0"
  }'
}

# The holes are asked for in a fixed order, which a trace shows.
sum=$(scenario 300 60 | "$PROGRAM" play - --filter-bits 0 --batch 2 --trace | cksum)
[ "$sum" = '471042461 357422' ] || { echo "the trace has changed"; exit 1; }

scenario 50000 10000 > scenario
timeout 20 "$PROGRAM" play scenario --brief --filter-bits 0 --batch 2 > out \
  || { echo "failed, or took over 20 s"; exit 1; }
diff - out <<'END'
== bob, m0: 2 issues, 100,002 events shown, 0 hidden

== m1, m2, m3, m4: 1 issue, 100,001 events shown, 0 hidden

Syncs          70,005  (70,005 complete)
Round trips   300,006  (20,000 syncs took 1, 30,000 syncs took 2, 20,000 syncs took 3, 4 syncs took 25001, 1 sync took 60002)
Retries             0
Holes chased  200,001
Events moved  500,006  (0 redundant)
Filter bytes  140,010
Messages      670,017  (0 lost, 0 repeated)
The laptops differ.
END
