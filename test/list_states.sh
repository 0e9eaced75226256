#!/bin/sh
# Listing is quick however far apart an issue's closes and reopens are, and whoever wrote them. Each
# case here takes under a second. The limit catches a search through the history for each issue.
set -eu

# Plays the file `scenario`, and expects $2 issues to be open, $3 closed and $4 disputed.
expect_states() {
  timeout 10 "$PROGRAM" play scenario > out || { echo "$1: failed, or took over 10 s"; exit 1; }
  counts=$(awk -F '[][]' '/^\[/ { n[$2]++ }
    END { print n["open"] + 0, n["closed"] + 0, n["open, disputed"] + 0 }' out)
  [ "$counts" = "$2 $3 $4" ] || { echo "$1: expected $2 $3 $4, but got $counts"; exit 1; }
}

# Ann reopens two thirds of the issues, and meanwhile Bob closes half of those again.
awk 'BEGIN {
  print "maintainers ann bob"
  for (n = 0; n < 21000; n++) print "open ann " n " Crash " n "\nclose ann " n
  print "sync ann bob"
  for (n = 0; n < 37000; n++) print "comment " (n % 2 ? "ann" : "bob") " 0 " n
  for (n = 0; n < 14000; n++) print "reopen ann " n
  for (n = 0; n < 7000; n++) print "close bob " n
  print "sync ann bob"
}' > scenario
expect_states 'closed early and reopened late' 7000 7000 7000

# Two maintainers quarrel over one issue, and don't hear from each other until the end.
awk 'BEGIN {
  print "maintainers ann bob\nopen ann crash Crash\nsync ann bob"
  for (n = 0; n < 50000; n++) print "close ann crash\nreopen bob crash"
  print "sync ann bob"
}' > scenario
expect_states 'one issue, changed 100,000 times' 0 0 1

# Each of 200 maintainers reopens an issue of their own, and closes their neighbor's.
awk 'BEGIN {
  printf "maintainers"
  for (m = 0; m < 200; m++) printf " m" m
  print ""
  for (n = 0; n < 300; n++) print "open m0 " n " Crash " n "\nclose m0 " n
  for (m = 1; m < 200; m++) print "sync m" m " m0"
  for (m = 0; m < 200; m++) print "reopen m" m " " m "\nclose m" m " " (m + 1)
  for (round = 0; round < 2; round++) for (m = 1; m < 200; m++) print "sync m" m " m0"
}' > scenario
expect_states '200 maintainers' 1 100 199
