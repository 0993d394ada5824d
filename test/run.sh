#!/bin/sh
# Plans the sample song with the built program, $PROGRAM, and checks the files that it writes.
set -e

cp "$(dirname "$0")/../songs/korobeiniki.score" score

"$PROGRAM" plan score --out plan --svg wheel.svg --wav song.wav > planned
grep -qx '588 notes in 1 turn of 51.2s, with no empty drop and no overflow' planned
grep -qx 'stock: 74 marbles' planned
[ "$(grep -c '^  pin ' plan)" -eq 588 ]
[ "$(grep -c '^<circle' wheel.svg)" -eq 588 ]

# The lead-in of 428 ms, the song and the cymbal's 2.1 s, at 96 bytes a millisecond, and the header.
[ "$(wc -c < song.wav)" -eq $(((428 + 51200 + 2100) * 96 + 44)) ]

# The saved plan gives the same run and the same sound.
"$PROGRAM" check score plan --wav again.wav > checked
cmp planned checked
cmp song.wav again.wav

# It was approved for one turn, and the cymbal's chute is empty in a second.
code=0
"$PROGRAM" check score plan --turns 2 > refused || code=$?
[ "$code" -eq 1 ]
grep -q 'chute 7 (cymbal) is empty' refused

# A link to the score is still the score.
ln -s score link
code=0
"$PROGRAM" plan score --out link 2> error || code=$?
[ "$code" -eq 2 ]
grep -q 'link would overwrite score' error
