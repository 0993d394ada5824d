#!/bin/sh
# Runs long and large inputs through the built program, $PROGRAM.
set -e
. "$(dirname "$0")/helpers.sh"

# With a slot for each note, the sample song plays for two months on the stock of two turns.
sed 's/^slots .*/slots 588/' "$(dirname "$0")/../songs/korobeiniki.score" > exact
"$PROGRAM" plan exact --turns 100000 > long
grep -q '^58,800,000 notes' long
grep -qx 'stock: 48 marbles' long
"$PROGRAM" plan exact --turns 2 | grep -x 'stock: 48 marbles' > /dev/null

# Every setting is at its limit, and the longest wheel turns a million times.
cat > extreme <<'END'
tempo 0.001
steps 1
chutes 65535
capacity 65535
slots 65535
reset 3600s
lift 3600s
ride 3600s
drum kick drop 1000m return 3600s
drum hat drop 1mm return 1ms
section a
kick x...........................................................
hat  ...........................................................x
play a
END
"$PROGRAM" plan extreme --turns 1000000 --svg extreme.svg --out extreme.plan > report
grep -q '^2,000,000 notes in 1,000,000 turns of 3600000s' report
"$PROGRAM" check extreme extreme.plan --turns 1000000 | cmp - report

# So is every range, and then the lift is as quick as can be, which makes the longest way back.
{ echo 'crank 50% to 200%'; sed 's/return .*/return 1ms to 3600s/' extreme; } > widest
"$PROGRAM" plan widest --turns 1000000000 --out widest.plan > report
grep -qx 'It holds for every return in range, with the crank at 50% to 200%.' report
"$PROGRAM" check widest widest.plan --turns 1000000000 | cmp - report
sed 's/^lift .*/lift 1ms/' widest > quickest
"$PROGRAM" plan quickest --turns 1000000000 > report
grep -q '^2,000,000,000 notes' report

# So are the spares.
"$PROGRAM" plan widest --turns 1000000000 --spare 100 --out spare.plan > report
"$PROGRAM" check widest spare.plan --turns 1000000000 | cmp - report
"$PROGRAM" check widest widest.plan --turns 1000000000 --spare 100 | cmp - report

# A thousand drums, each with a note on every hundredth step.
awk 'BEGIN {
  print "chutes 65535\nslots 1000\nlift 1ms"
  for (d = 0; d < 1000; d++) print "drum d" d " tom drop " (100 + d) "mm return 1s"
  print "section a"
  for (d = 0; d < 1000; d++) {
    row = ""
    for (s = 0; s < 500; s++) row = row (s % 100 == d % 100 ? "x" : ".")
    print "d" d " " row
  }
  print "play a a a a"
}' > wide
"$PROGRAM" plan wide > report
grep -q '^20,000 notes' report
"$PROGRAM" plan wide --spare 23 > report
awk 'NF == 8 && $2 ~ /^d[0-9]/ { chutes++; if ($6 != 23 || $7 != 24) wrong++ }
  END { exit wrong || chutes < 1000 }' report

# The full song repeats exactly, so a billion turns take no longer than two.
full="$(dirname "$0")/../songs/full.score"
"$PROGRAM" plan "$full" --turns 1000000000 --out full.plan > report
grep -q '^4,032,000,000,000 notes' report
grep -qx 'stock: 107 marbles' report
"$PROGRAM" check "$full" full.plan --turns 1000000000 | cmp - report

# Its chutes have no room for 20 spares, so it's planned again.
"$PROGRAM" plan "$full" --turns 1000000000 --spare 20 --out spare.plan > report
"$PROGRAM" check "$full" spare.plan --turns 1000000000 | cmp - report
"$PROGRAM" check "$full" full.plan --turns 1000000000 --spare 20 | grep ': refused$' > /dev/null

# Ranges don't slow a billion turns, even if a slow crank has the snare's marbles back before the
# song ends.
{ echo 'crank 50% to 105%'
  sed 's/^drum snare .*/drum snare drop 500m return 1s to 2s/; s/^capacity .*/capacity 99/' "$full"; } > varying
"$PROGRAM" plan varying --turns 1000000000 --out varying.plan > report
grep -q '^4,032,000,000,000 notes' report
"$PROGRAM" check varying varying.plan --turns 1000000000 | cmp - report

# The plan for the longest pattern is the one that the first, plain build made.
{ sed 's/^slots .*/slots 65535/' "$full"; for _ in $(seq 17); do grep '^play' "$full"; done
  echo 'play intro'; } > longest
[ "$("$PROGRAM" plan longest --turns 2 | cksum)" = '1925432213 167096' ]

# No number of slots gives these a plan. The first tries some of the 256, and the second needs none.
sed 's/^slots .*/slots 300/' "$full" > short
expect_refusal 'In the nearest plan' plan short --turns 40
expect_refusal 'In the nearest plan' plan short --turns 1000000000

# These are among the slowest refusals of the sample songs. Each takes under a second.
expect_refusal 'It has a plan with capacity 25,' plan "$full" --spare 22
expect_refusal 'It has a plan with capacity 64,' plan "$full" --spare 61
expect_refusal 'In the nearest plan' plan "$full" --spare 62
grep -q 'It has a plan with --spare 21.$' report
expect_refusal 'In the nearest plan' plan "$(dirname "$full")/korobeiniki.score" --turns 6 --spare 45

# The longest wheel is still refused for a song that's a step shorter.
sed 's/x\./x/; s/\.x/x/' extreme > shorter
expect_exit 1 check shorter extreme.plan
grep -qx 'The wheel was drilled for a turn of 3600000s, but the song takes 3540000s.' report

# A million notes with hardly a rest, and gates so slow that it takes thousands of chutes.
roll() {
  printf 'tempo 60000\nsteps 1\nchutes 1\nreset %s\ndrum hat drop 1m return 1s\n' "$1"
  printf 'section a\nhat %s\nplay' "$2"
  awk -v count="$3" 'BEGIN { while (count--) printf " a"; print "" }'
}

# A chute can play 99 of these 999,999 notes.
roll 10s xxx 333333 > even
"$PROGRAM" plan even | grep '^It took 10101 chutes' > /dev/null

# Any 700 steps have up to 613 of these.
roll 700ms xx.xxxxxxxx.xxxx 60001 > uneven
"$PROGRAM" plan uneven | grep '^It took 613 chutes' > /dev/null
