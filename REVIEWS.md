# Reviews

## 2027-01-09, at f628b35
No wrong approval, wrong figure or lost file was found. One gap that README.md names can cost a maker a plan, and is the first thing below.

### For the owner to decide
**1. `plan` can refuse 1 spare and approve 6. It can also refuse deeper chutes than ones that it approves.**

    tempo 90
    turns 20
    slots 12
    capacity 12
    drum hat drop 50cm return 1.5s
    drum kick drop 80cm return 1s
    section a
    hat xxxxxxxxxxxxxxxx
    kick xxxxxxxxxxxxxxxx
    play a

`plan` approves this with `--spare 0`, and with each of 2 to 6. With `--spare 1` it exits with 1:

    Untitled: no plan found
    In the nearest plan, a chute for kick has to hold 13 marbles, but it holds 12.
    Try more or deeper chutes, or more slots. With 32, each chute can get back just what it drops.

The machine can play it. Save the plan for `--spare 2` and take a marble from each chute, and `check` approves it, with 53 marbles, every `lowest` at 1 and no chute above 7. So the maker is told to build more than they need. Without spares, the same score is approved with `capacity` 6 to 10 and 12, and refused with 11.

Of 3,000 drawn drum loops, 25 were refused some number of spares and given a greater one. All 25 had 32 slots or fewer. It wasn't seen in 3,000 loops with 32 or 64 slots, or in the sample songs. One other drawn score lost its plan when it was given more chutes.

It isn't listed as a bug, since README.md says that "no plan found" doesn't always mean that there's none, and rule 8 is only about slots. Should that rule also cover fewer spares, deeper chutes and more chutes?

**2. Spares don't allow for loading a marble too many.** The ticket gives miscounting as a reason for them, but they may fill a chute to the top. `plan songs/beat.score --spare 20` loads chute 2 with 24, which is all that it holds, and `check` refuses that plan with one more. That's as the ticket asks. Should a plan leave room above its spares too?

### What was tried
- 20,000 drawn scores, with ranges and spares, against a separate model that follows each marble. For the 6,310 that had a plan, the landings and each chute's lowest, highest and last level agreed, and a random mix of returns was clean. Each was then checked twice with changed stocks, patterns or turns, and the verdicts, counts and first faults agreed. No refused score had a plan with the smaller numbers of slots that were sampled.
- 400 recordings, some of refused runs, against a sum of one sound for each of the model's landings. They agreed at the samples that were compared.
- 8,000 scores with settings at their limits. None panicked, though 65 were stopped after 1.5 s.
- Odd titles, names, numbers, encodings and values of `--spare`, a score given twice, and a plan cut short at every byte.
- Outputs that reach an input or each other by links and other spellings, pipes, a full standard output, and four saves of one file at once.
- 900 variations of the sample songs, for speed. Six took over 4 s, all in ways that README.md warns of. The slowest were on songs/full.score with 1,000 chutes and a lift that's too slow: 32 s to refuse 2 spares, where a plan with none took 0.6 s, and 44 s to check a million starved turns.
- Two gaps that the owner has settled are still as described. `check` approves a plan whose unlatch times were edited, and a run of over 2^56 notes panics.
