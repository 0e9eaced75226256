#!/bin/sh
# Moves a backlog of 100,000 events one at a time through the built program, $PROGRAM. Each case
# takes about a second, and only reaches its limit if every round trip goes over the backlog again.
set -eu

timeout 20 "$PROGRAM" random --maintainers 2 --events 100000 --syncs 0 --filter-bits 40 --brief \
  --batch 1 > out
diff - out <<'END'
== ann, bob: 14,998 issues, 100,000 events shown, 0 hidden

Syncs               1  (1 complete)
Round trips    50,257  (1 sync took 50257)
Retries             0
Holes chased        0
Events moved  100,000  (0 redundant)
Filter bytes  500,000
Messages      100,515  (0 lost, 0 repeated)
All laptops agree.
END

timeout 20 "$PROGRAM" random --maintainers 2 --events 100000 --syncs 0 --filter-bits 40 --brief \
  --batch 1 --loss 60 > out
diff - out <<'END'
== ann, bob: 14,998 issues, 100,000 events shown, 0 hidden

Syncs                 1  (1 complete)
Round trips      50,257  (1 sync took 50257)
Retries         263,309
Holes chased          0
Events moved    175,294  (75,294 redundant)
Filter bytes  1,500,000
Messages        439,120  (263,310 lost, 0 repeated)
All laptops agree.
END

awk 'BEGIN {
  print "maintainers ann bob\nopen ann crash Crash"
  for (n = 1; n < 100000; n++) print "comment ann crash " n
}' > backlog

# Ends the backlog with the steps in $1, plays it with the options in $2, and looks for the text $3.
expect_quick() {
  { cat backlog; echo "$1" | tr ';' '\n'; } > scenario
  timeout 20 "$PROGRAM" play scenario --brief --batch 1 $2 > out \
    && grep -qx '== ann, bob: 1 issue, 100,000 events shown, 0 hidden' out && grep -qF "$3" out \
    || { printf '%.50s, %s: failed, or took over 20 s\n' "$1" "$2"; cat out; exit 1; }
}

expect_quick 'sync bob ann' '' '(1 sync took 100000)'
expect_quick 'sync ann bob' '' '(1 sync took 100001)'
expect_quick 'sync bob ann' '--loss 20 --repeat 20' '(1 sync took 100000)'
expect_quick 'sync ann bob' '--loss 20 --repeat 20' '(1 sync took 100001)'
expect_quick 'call bob ann; wait 3000000; forget ann' '' '(1 sync took 100001)'

# On a poor connection, Bob calls again and again until he has everything.
expect_quick "loss 60; $(yes 'sync bob ann' | head -n 3500)" '' '100,000 events shown'
