#!/bin/sh
# Listing 100,000 issues is quick however they're marked. Each case here takes about a second. The
# limit catches a search of the issues for each mark, or a walk down the whole chain for each issue.
set -eu

# Marks each issue n as a duplicate of issue $2, if that's another one. Expects issue $3 to keep its
# place, and all the others to follow it in order.
expect_one_group() {
  awk 'BEGIN {
    print "maintainers ann"
    for (n = 0; n < 100000; n++) print "open ann " n " Crash " n
    for (n = 0; n < 100000; n++) {
      original = '"$2"'
      if (original != n && original >= 0 && original < 100000) print "duplicate ann " n " " original
    }
  }' > scenario
  timeout 15 "$PROGRAM" play scenario > out || { echo "$1: failed, or took over 15 s"; exit 1; }

  awk -v root="$3" 'BEGIN {
    print "[open] Crash " root
    for (n = 0; n < 100000; n++) if (n != root) print "  duplicate: [open] Crash " n
  }' > expected
  grep -q '^== ann: 1 issue, ' out && grep -F Crash out | cmp -s - expected \
    || { echo "$1: expected every issue under $3, but got: $(head out)"; exit 1; }
}

expect_one_group 'a chain to the oldest' 'n - 1' 0
expect_one_group 'a chain to the newest' 'n + 1' 99999
expect_one_group 'all of one original' 50000 50000
expect_one_group 'one circle' '(n + 1) % 100000' 0
expect_one_group 'a chain into a circle' 'n < 99999 ? n + 1 : 50000' 50000

# Ann marks them all with an ID that turns out to fit an issue of Bob's too, and she and Cat
# disagree about every tenth. The limit catches a search of the ancestry for each mark.
{ echo 'maintainers ann bob cat'; head -n 2 "$(dirname "$0")/lookalikes.txt"; } > scenario
awk 'BEGIN {
  for (n = 0; n < 100000; n++) print "open ann " n " Leak " n
  print "sync cat ann"
  for (n = 0; n < 100000; n++) print "duplicate ann " n " a"
  for (n = 0; n < 100000; n += 10) print "comment cat " n " not a duplicate"
  print "sync cat ann\nsync bob ann\nsync cat ann"
}' >> scenario
timeout 15 "$PROGRAM" play scenario > out || { echo "rivals: failed, or took over 15 s"; exit 1; }
grep -q '^== ann, bob, cat: 10,002 issues, ' out \
  && [ "$(grep -c '^\[open\] Leak [0-9]*0  (duplicate disputed)$' out)" = 10000 ] \
  || { echo "rivals: expected 10,000 disputes, but got: $(head out)"; exit 1; }
