#!/bin/sh
# Plans the sample song with the built program, $PROGRAM, and checks the files that it writes.
set -e
. "$(dirname "$0")/helpers.sh"

cp "$(dirname "$0")/../songs/korobeiniki.score" score

"$PROGRAM" plan score --out plan --svg wheel.svg --wav song.wav > planned
grep -qx '588 notes in 1 turn of 51.2s, with no empty drop and no overflow' planned
grep -qx 'stock: 74 marbles' planned
[ "$(grep -c '^  pin ' plan)" -eq 588 ]
[ "$(grep -c '^<circle' wheel.svg)" -eq 588 ]

# The lead-in of 428 ms, the song and the cymbal's 2.1 s, at 96 bytes a millisecond, and the header.
[ "$(wc -c < song.wav)" -eq $(((428 + 51200 + 2100) * 96 + 44)) ]

# The saved plan gives the same run and the same sound.
"$PROGRAM" check score plan --wav again.wav > checked
cmp planned checked
cmp song.wav again.wav

# It was approved for one turn, and the cymbal's chute is empty in a second.
expect_refusal 'First, chute 7 (cymbal) is empty' check score plan --turns 2

# A link to the score is still the score.
ln -s score link
expect_exit 2 plan score --out link 2> error
grep -q 'link would overwrite score' error

# The song that varies is approved for its ranges, and so is its saved plan.
cp "$(dirname "$0")/../songs/waltz.score" waltz
"$PROGRAM" plan waltz --out waltz.plan > planned
grep -qx 'It holds for every return in range, with the crank at 95% to 105%.' planned
grep -qx 'stock: 15 marbles' planned
"$PROGRAM" check waltz waltz.plan | cmp - planned

# The sample song's plan leaves no margin for returns that are 60 ms slower.
awk '/ return / { $0 = $0 " to " ($NF * ($NF ~ /ms/ ? 1 : 1000) + 60) "ms" } 1' score > slower
expect_refusal '24 empty drops' check slower plan
grep -qx 'That is with the longest returns and the fastest crank.' report

# A refusal names the least capacity that has a plan.
expect_least_capacity 35 score --turns 10
expect_least_capacity 21 score --spare 16

# It also names the most spares that have one.
"$PROGRAM" plan score --spare 20 | tail -n 1 > advice
grep -qx 'Try deeper chutes, or fewer spares. It has a plan with --spare 15.' advice
"$PROGRAM" plan score --spare 15 > planned
