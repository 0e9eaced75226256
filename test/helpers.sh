# What the scripts that time catching up share. This file isn't run by itself.

# expect_quick SECONDS STEPS OPTIONS PATTERN...
# Ends the scenario in the file `history` with STEPS, which are separated by semicolons, and plays
# it with OPTIONS. It has to finish in time, and print a line that matches each PATTERN.
expect_quick() {
  seconds=$1 steps=$2 options=$3
  shift 3
  what=$(printf '%s, then %.50s, with %s' "$history_name" "$steps" "${options:-no options}")
  { cat history; echo "$steps" | tr ';' '\n'; } > scenario
  timeout "$seconds" "$PROGRAM" play scenario --brief $options > out \
    || { echo "$what: failed, or took over $seconds s"; exit 1; }

  for pattern in "$@"; do
    grep -q -- "$pattern" out \
      || { echo "$what: expected '$pattern', but got: $(cat out)"; exit 1; }
  done
}

# use_history NAME COMMAND...
# Saves what COMMAND prints as the history for the cases that follow. A failure gives its NAME.
use_history() {
  history_name=$1
  shift
  "$@" > history
}
