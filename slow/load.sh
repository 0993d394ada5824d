#!/bin/bash
# Times the built program, $PROGRAM, on songs/full.score: a long run, short runs with few slots and
# with many, and three hours of sound. Run it in an empty folder.
set -e

song="$(dirname "$0")/../songs/full.score"
sed 's/^slots .*/slots 4032/' "$song" > exact
sed 's/^slots .*/slots 128/' "$song" > short
sed 's/^slots .*/slots 4096/' "$song" > long

# Some of these get no plan, which exits with 1.
plan_short_runs() {
  for _ in $(seq 10); do
    for turns in $(seq 10); do
      "$PROGRAM" plan "$1" --turns "$turns" || [ $? -eq 1 ]
    done
  done
}

timed() {
  TIMEFORMAT="$1: %3R s, with %3U s in the program and %3S s in the system"
  time "${@:2}" > "$1.report"
}

timed plan "$PROGRAM" plan exact --turns 20000 --out exact.plan
timed check "$PROGRAM" check exact exact.plan --turns 20000
timed 128-slots plan_short_runs short
timed 4096-slots plan_short_runs long
timed outputs "$PROGRAM" plan exact --turns 60 --out full.plan --svg full.svg --wav full.wav
cksum ./*.report ./*.plan full.svg full.wav
