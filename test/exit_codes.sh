#!/bin/sh
# Tests the output and exit codes of the built program, $PROGRAM. It runs in an empty folder.
set -eu

# Runs a command, saves what it prints in the files out and err, and checks its exit code.
expect_exit() {
  expected_code=$1
  shift
  code=0
  "$@" > out 2> err || code=$?
  if [ "$code" != "$expected_code" ]; then
    echo "$*: expected exit code $expected_code, but got $code: $(cat err)"
    exit 1
  fi
}

expect_text() {
  grep -qF -- "$2" "$1" || { echo "expected '$2' in $1, but got: $(cat "$1")"; exit 1; }
}

cat > scenario <<'END'
maintainers ann bob
open ann crash Crash on empty input
sync ann bob
close bob crash
forget ann
sync ann bob
END
expect_exit 0 "$PROGRAM" play scenario --loss 30 --repeat 30
expect_text out '[closed] Crash on empty input'
expect_text out 'All laptops agree.'

echo 'sync ann cat' >> scenario
expect_exit 1 "$PROGRAM" play scenario
expect_text err "line 7: cat isn't a maintainer"

expect_exit 2 "$PROGRAM" play missing
expect_text err 'no such file or folder'

expect_exit 0 "$PROGRAM" --help
expect_text out usage
