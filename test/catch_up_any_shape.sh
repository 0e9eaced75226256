#!/bin/sh
# Catching up is quick whatever the history's shape, the filters, the batches and the faults. Each
# case here takes about a second at most, and only reaches its limit if every round trip goes over
# the history again.
set -eu
. "$(dirname "$0")/helpers.sh"

# Prints a scenario in which Bob has news of his own, and lacks the 60,000 events of Ann and Cat.
# Those two join their branches after each $1 events, of which Cat writes every $2th.
scenario() {
  awk -v stretch="$1" -v share="$2" 'BEGIN {
    print "maintainers ann bob cat\nopen bob own Mine\nopen ann crash Crash\nsync cat ann"
    for (n = 1; n <= 60000; n++) {
      print "comment " (n % share ? "ann" : "cat") " crash " n
      if (n % stretch == 0) print "sync cat ann"
    }
  }'
}

# Bob catches up by the steps in $1, with the options in $2, and then Cat does.
check_all_catch_up() {
  expect_quick 15 "$1; sync cat ann" "$2" \
    '^== ann, bob, cat: 2 issues, 60,002 events shown, 0 hidden$'
}

check_shape() {
  use_history "$1" scenario "$2" "$3"
  for bits in 0 1 10; do check_all_catch_up 'sync bob ann' "--filter-bits $bits"; done
  check_all_catch_up 'loss 20; repeat 20; sync ann bob' '--filter-bits 0'
  check_all_catch_up 'call ann bob; call bob ann; sync bob cat' '--filter-bits 0'
  for bits in 0 10; do
    check_all_catch_up 'sync bob ann' "--filter-bits $bits --batch 1"
    check_all_catch_up 'loss 20; repeat 20; sync ann bob' "--filter-bits $bits --batch 1"
  done
}

check_shape 'one chain' 60000 60001
check_shape 'two long branches' 60000 2
check_shape 'branches that often join' 4 2
check_shape 'a long branch with shortcuts' 100 100

# Both sides have a long branch, and they meet in one sync.
use_history 'a branch on each side' awk 'BEGIN {
  print "maintainers ann bob\nopen ann crash Crash\nsync ann bob"
  for (n = 0; n < 100000; n++) print "comment ann crash " n "\ncomment bob crash " n
}'
expect_quick 30 'forget bob; sync ann bob' '' \
  '200,001 events shown, 0 hidden' '(0 redundant)' '^All laptops agree\.$'
