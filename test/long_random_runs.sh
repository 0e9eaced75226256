#!/bin/sh
# Long runs of `random` through the built program, $PROGRAM, end with every laptop in agreement.
set -eu

expect_agreement() {
  grep -qF -- "$1 events shown, 0 hidden" out && grep -qx 'All laptops agree.' out \
    || { echo "expected $1 events on every laptop, but got: $(cat out)"; exit 1; }
}

"$PROGRAM" random --brief --maintainers 5 --events 100000 --syncs 20000 --loss 20 --repeat 20 > out
expect_agreement 100,000

"$PROGRAM" random --brief --maintainers 50 --events 3000 --syncs 1000 \
  --loss 20 --repeat 20 --forget 30 --filter-bits 1 > out
expect_agreement 3,000

# The filters conceal everything, so each branch stays hidden until its first event comes last.
timeout 30 "$PROGRAM" random --brief --maintainers 2 --events 100000 --syncs 0 --filter-bits 0 > out \
  || { echo "chasing 100,000 holes failed, or took over 30 s"; exit 1; }
expect_agreement 100,000
