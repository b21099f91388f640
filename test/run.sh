#!/bin/sh
# Runs the built program, $PROGRAM, in an empty folder.
set -eu

for level in easy normal hard; do
  for seed in 1 -9223372036854775808 9223372036854775807; do
    "$PROGRAM" --level $level --seed=$seed < /dev/null > out
    grep -q 'The Permit Office demands' out
  done
done

"$PROGRAM" --help | grep -q usage
