#!/bin/sh
# Catching up is quick whatever the history's shape, the filters, the batches and the faults. Each
# case here takes about a second at most, and only reaches its limit if every round trip goes over
# the history again.
set -eu

# Prints a scenario in which Bob has news of his own, and lacks the 60,000 events of Ann and Cat.
# Those two join their branches after each $1 events, of which Cat writes every $2th.
scenario() {
  awk -v stretch="$1" -v share="$2" 'BEGIN {
    print "maintainers ann bob cat\nopen bob own Mine\nopen ann crash Crash\nsync cat ann"
    for (n = 1; n <= 60000; n++) {
      print "comment " (n % share ? "ann" : "cat") " crash " n
      if (n % stretch == 0) print "sync cat ann"
    }
  }'
}

failed=0

# Ends the scenario in the file `history` with the steps in $2, and plays it with the options in $3.
expect_quick() {
  { cat history; echo "$2; sync cat ann" | tr ';' '\n'; } > scenario
  timeout 15 "$PROGRAM" play scenario --brief $3 > out \
    && grep -q '^== ann, bob, cat: 2 issues, 60,002 events shown, 0 hidden$' out \
    || { echo "$1, $2, $3: failed, or took over 15 s"; failed=1; }
}

check_shape() {
  scenario "$2" "$3" > history
  for bits in 0 1 10; do expect_quick "$1" 'sync bob ann' "--filter-bits $bits"; done
  expect_quick "$1" 'loss 20; repeat 20; sync ann bob' '--filter-bits 0'
  expect_quick "$1" 'call ann bob; call bob ann; sync bob cat' '--filter-bits 0'
  for bits in 0 10; do
    expect_quick "$1" 'sync bob ann' "--filter-bits $bits --batch 1"
    expect_quick "$1" 'loss 20; repeat 20; sync ann bob' "--filter-bits $bits --batch 1"
  done
}

check_shape 'one chain' 60000 60001
check_shape 'two long branches' 60000 2
check_shape 'branches that often join' 4 2
check_shape 'a long branch with shortcuts' 100 100
exit $failed
