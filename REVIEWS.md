# Reviews

## 2027-01-09, at f628b35
No wrong approval, wrong figure or lost file was found. One gap that README.md names can cost a maker a plan, and is the first thing below.

### For the owner to decide
**1. `plan` can refuse 1 spare and approve 6. It can also refuse deeper chutes than ones that it approves.**

    tempo 90
    turns 20
    slots 12
    capacity 12
    drum hat drop 50cm return 1.5s
    drum kick drop 80cm return 1s
    section a
    hat xxxxxxxxxxxxxxxx
    kick xxxxxxxxxxxxxxxx
    play a

`plan` approves this with `--spare 0`, and with each of 2 to 6. With `--spare 1` it exits with 1:

    Untitled: no plan found
    In the nearest plan, a chute for kick has to hold 13 marbles, but it holds 12.
    Try more or deeper chutes, or more slots. With 32, each chute can get back just what it drops.

The machine can play it. Save the plan for `--spare 2` and take a marble from each chute, and `check` approves it, with 53 marbles, every `lowest` at 1 and no chute above 7. So the maker is told to build more than they need. Without spares, the same score is approved with `capacity` 6 to 10 and 12, and refused with 11.

Of 3,000 drawn drum loops, 25 were refused some number of spares and given a greater one. All 25 had 32 slots or fewer. It wasn't seen in 3,000 loops with 32 or 64 slots, or in the sample songs. One other drawn score lost its plan when it was given more chutes.

It isn't listed as a bug, since README.md says that "no plan found" doesn't always mean that there's none, and rule 8 is only about slots. Should that rule also cover fewer spares, deeper chutes and more chutes?

**2. Spares don't allow for loading a marble too many.** The ticket gives miscounting as a reason for them, but they may fill a chute to the top. `plan songs/beat.score --spare 20` loads chute 2 with 24, which is all that it holds, and `check` refuses that plan with one more. That's as the ticket asks. Should a plan leave room above its spares too?

### What was tried
- 20,000 drawn scores, with ranges and spares, against a separate model that follows each marble. For the 6,310 that had a plan, the landings and each chute's lowest, highest and last level agreed, and a random mix of returns was clean. Each was then checked twice with changed stocks, patterns or turns, and the verdicts, counts and first faults agreed. No refused score had a plan with the smaller numbers of slots that were sampled.
- 400 recordings, some of refused runs, against a sum of one sound for each of the model's landings. They agreed at the samples that were compared.
- 8,000 scores with settings at their limits. None panicked, though 65 were stopped after 1.5 s.
- Odd titles, names, numbers, encodings and values of `--spare`, a score given twice, and a plan cut short at every byte.
- Outputs that reach an input or each other by links and other spellings, pipes, a full standard output, and four saves of one file at once.
- 900 variations of the sample songs, for speed. Six took over 4 s, all in ways that README.md warns of. The slowest were on songs/full.score with 1,000 chutes and a lift that's too slow: 32 s to refuse 2 spares, where a plan with none took 0.6 s, and 44 s to check a million starved turns.
- Two gaps that the owner has settled are still as described. `check` approves a plan whose unlatch times were edited, and a run of over 2^56 notes panics.

## 2027-01-09, a second look, at bc92f0a
No bug was found. The code is the same as for the review above, so this one tried what that didn't: the refusals' figures, a score that's edited after its plan is saved, the drawing, and long songs and recordings.

### For the owner to decide
**1. `check` approves a built wheel for a song that has been given a rest at its end, though that wheel runs dry.**

    lift 300ms
    drum kick drop 80cm return 400ms
    section a
    kick x.x.x.x.x.x.x.x.
    play a

Save its plan, which has a pin every 45 degrees. `check --turns 20` refuses that, with 59 empty drops. Now add a rest, so that the lift can catch up:

    section rest
    kick ................
    play rest

The same check of the same plan now says "approved", for 20 turns of 4s. That holds only for a wheel with a pin every 22.5 degrees. The one that was drilled from the file has no rest, and nothing tells the maker to drill another. The Korobeiniki sample's plan is also approved with a bar of rest added. It isn't listed as a bug, since README.md says that `check` doesn't notice angles that are out of date, but what the owner settled was about unlatch times. Should `check` warn when a plan was saved for a turn of another length?

**2. The depth in a refusal may be too little, or more than is needed.**

    capacity 12
    turns 20
    slots 8
    drum kick drop 50cm return 1s
    drum hat drop 50cm return 1s
    section a
    kick xxx..x.x
    hat xxxxxxx.
    play a

`plan` says that a chute for kick "has to hold 15 marbles". With `capacity 15`, 16 or 17 it refuses again, and says 18. Of 1,986 drawn refusals that named a depth, 55 were refused again at that depth. None of 607 such refusals of the sample songs was. The other way round, `plan songs/full.score --spare 22` says 32, but is approved with `capacity 25`.

The figure is only that of "the nearest plan", but a maker would build to it. This belongs with the first question of the review above, as do these: of 5,667 drawn scores that had a plan, 11 lost it with quicker gates, and 2 with their ranges taken away. Should the named depth always give a plan?

**3. Declaring a drum that never plays can lose a saved plan.** Save the plan for songs/beat.score, add `drum cymbal drop 1m return 1s` to the score, and `check` says "The pins for kick don't play its notes in the score". They still do, but the song is now expected 48ms later. Raising the kick to 90cm gets the hat blamed. Both follow from NOTES.md's "The song begins one longest fall after the wheel starts". Should a part with no notes count toward that?

### What was tried
- 10,000 drawn scores with melodies, chords, several sections, fractional tempos, mixed units, CRLF, and names such as `drop` and `pin`. For the 5,667 that had a plan, the saved pins and unlatch times gave exactly the notes that were worked out separately. The angles agreed, and so did each drawing's pins, stocks and pattern, read back as XML. Each "It took N chutes" held at N - 1 and went away at N.
- 2,000 larger songs, with up to 44 parts, 65,535 slots and a billion turns. None panicked, and each of the 1,206 plans that came within 8 s gave the same report when it was checked. 23 took longer, and 7 of those were stopped at 90 s. Those 7 had over 9,000 notes a turn and at least 1,000 turns, which is the kind of run that README.md warns of.
- 1,900 mixes of turns and spares on the sample songs. The slowest took 0.3 s.
- Five recordings, from 18 MB to within a turn of the 4 GB limit, some with more different music than is kept in memory. Every sample agreed with a separate mix, to within rounding. One more turn was refused. Each of the 203 bars that can be named is within 5 cents of its pitch.
- A score on standard input that's also the output, outputs that are devices or folders, a name of 255 bytes, closed standard streams, a limit on file size, and Ctrl-C and a kill during a save. No score or old output was harmed, and the next save removed the hidden file.
