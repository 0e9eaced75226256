#!/bin/sh
# Catching up on a long chain that lies under more branches than a batch holds is quick. Each case
# takes about a second, and only reaches its limit if every round looks for holes down the chain.
set -eu
. "$(dirname "$0")/helpers.sh"

# One maintainer writes $1 comments, five write $2 each while syncing often, and Bob catches up.
scenario() {
  awk -v alone="$1" -v together="$2" 'BEGIN {
    print "maintainers bob m0 m1 m2 m3 m4\nopen bob own Mine\nopen m0 a Crash"
    for (n = 0; n < alone; n++) print "comment m0 a " n
    for (m = 1; m < 5; m++) print "sync m" m " m0"
    for (n = 0; n < together; n++) {
      for (m = 0; m < 5; m++) print "comment m" m " a " n
      for (m = 0; m < 7; m++) print "sync m" (m % 4 + 1) " m0"
    }
    print "sync bob m0"
  }'
}

# The holes are asked for in a fixed order, which a trace shows.
sum=$(scenario 300 60 | "$PROGRAM" play - --filter-bits 0 --batch 2 --trace | cksum)
[ "$sum" = '471042461 357422' ] || { echo "the trace has changed"; exit 1; }

scenario 50000 10000 > scenario
timeout 20 "$PROGRAM" play scenario --brief --filter-bits 0 --batch 2 > out \
  || { echo "failed, or took over 20 s"; exit 1; }
diff - out <<'END'
== bob, m0: 2 issues, 100,002 events shown, 0 hidden

== m1, m2, m3, m4: 1 issue, 100,001 events shown, 0 hidden

Syncs          70,005  (70,005 complete)
Round trips   300,006  (20,000 syncs took 1, 30,000 syncs took 2, 20,000 syncs took 3, 4 syncs took 25001, 1 sync took 60002)
Retries             0
Holes chased  200,001
Events moved  500,006  (0 redundant)
Filter bytes  140,010
Messages      670,017  (0 lost, 0 repeated)
The laptops differ.
END

# $1 maintainers write 30,000 comments apart. Then $2 others write 30,000 on top of all those, and
# sync after each $3 of their own.
layers() {
  awk -v chains="$1" -v branches="$2" -v stretch="$3" 'BEGIN {
    printf "maintainers bob"
    for (c = 0; c < chains; c++) printf " c" c
    for (m = 0; m < branches; m++) printf " m" m
    print "\nopen bob own Mine"
    for (c = 0; c < chains; c++) {
      print "open c" c " " c " Crash"
      for (n = 1; n < 30000 / chains; n++) print "comment c" c " " c " " n
      if (c > 0) print "sync c" c " c" (c - 1)
    }
    for (m = 0; m < branches; m++) print "sync m" m " c" (chains - 1)
    for (n = 1; n <= 30000 / branches; n++) {
      for (m = 0; m < branches; m++) print "comment m" m " 0 " n
      if (n % stretch) continue
      for (m = 0; m < 2 * branches - 3; m++) print "sync m" (m % (branches - 1) + 1) " m0"
    }
  }'
}

# Plays those layers with each batch in $4, whoever calls, and with and without faults.
check_layers() {
  use_history "layers $1 $2 $3" layers "$1" "$2" "$3"
  for batch in $4; do
    for ending in 'sync bob m0' 'loss 20; repeat 20; sync m0 bob'; do
      expect_quick 10 "$ending" "--filter-bits 0 --batch $batch" \
        '^== bob, m0: .* 60,001 events shown, 0 hidden$'
    done
  done
}

check_layers 1 5 1 '2 3 4'
check_layers 1 6 5000 '2 5'
check_layers 3 8 1 '4 6'
check_layers 10 15 2 '12'
