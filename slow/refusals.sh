#!/bin/sh
# Runs the built program, $PROGRAM, on refusals that try many of the 256 numbers of slots with each
# capacity. Run it in an empty folder.
set -e

sed 's/^slots .*/slots 300/' "$(dirname "$0")/../songs/full.score" > short

expect_least_capacity() {
  code=0
  "$PROGRAM" plan short --turns "$2" > report || code=$?
  [ "$code" -eq 1 ]
  grep -qx "It has a plan with capacity $1, but each chute holds 24." report
  sed "s/^capacity .*/capacity $1/" short > deeper
  "$PROGRAM" plan deeper --turns "$2" > report
}

expect_least_capacity 26 6
expect_least_capacity 52 12
