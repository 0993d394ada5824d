#!/bin/sh
# Runs the built program, $PROGRAM, on refusals that try many of the 256 numbers of slots with each
# capacity. Run it in an empty folder.
set -e
. "$(dirname "$0")/../test/helpers.sh"

sed 's/^slots .*/slots 300/' "$(dirname "$0")/../songs/full.score" > short

expect_least_capacity 26 short --turns 6
expect_least_capacity 52 short --turns 12
