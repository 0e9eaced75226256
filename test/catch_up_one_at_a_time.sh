#!/bin/sh
# Moves a backlog of 100,000 events one at a time through the built program, $PROGRAM. Each case
# takes about a second, and only reaches its limit if every round trip goes over the backlog again.
set -eu
. "$(dirname "$0")/helpers.sh"

timeout 20 "$PROGRAM" random --maintainers 2 --events 100000 --syncs 0 --filter-bits 40 --brief \
  --batch 1 > out
diff - out <<'END'
== ann, bob: 14,998 issues, 100,000 events shown, 0 hidden

Syncs               1  (1 complete)
Round trips    50,257  (1 sync took 50257)
Retries             0
Holes chased        0
Events moved  100,000  (0 redundant)
Filter bytes  500,000
Messages      100,515  (0 lost, 0 repeated)
All laptops agree.
END

timeout 20 "$PROGRAM" random --maintainers 2 --events 100000 --syncs 0 --filter-bits 40 --brief \
  --batch 1 --loss 60 > out
diff - out <<'END'
== ann, bob: 14,998 issues, 100,000 events shown, 0 hidden

Syncs                 1  (1 complete)
Round trips      50,257  (1 sync took 50257)
Retries         263,309
Holes chased          0
Events moved    175,294  (75,294 redundant)
Filter bytes  1,500,000
Messages        439,120  (263,310 lost, 0 repeated)
All laptops agree.
END

use_history 'a backlog' awk 'BEGIN {
  print "maintainers ann bob\nopen ann crash Crash"
  for (n = 1; n < 100000; n++) print "comment ann crash " n
}'

level='^== ann, bob: 1 issue, 100,000 events shown, 0 hidden$'
for options in '--batch 1' '--batch 1 --loss 20 --repeat 20'; do
  expect_quick 20 'sync bob ann' "$options" "$level" '(1 sync took 100000)'
  expect_quick 20 'sync ann bob' "$options" "$level" '(1 sync took 100001)'
done

expect_quick 20 'call bob ann; wait 3000000; forget ann' '--batch 1' "$level" '(1 sync took 100001)'

# On a poor connection, Bob calls again and again until he has everything.
expect_quick 20 "loss 60; $(yes 'sync bob ann' | head -n 3500)" '--batch 1' "$level"
