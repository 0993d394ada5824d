# Notes

## Open questions
None.

## Rules that must always hold
1. No marble appears or vanishes. Every marble is in a chute, in flight or on its way back.
2. A note sounds only when a marble lands.
3. A plan is approved only if no mix of returns and cranking within my ranges gives an empty drop or an overflowing chute. `check` refuses a run only if some mix does.
4. An approved plan plays my song: every note, on time, and nothing else.
5. An approved plan can be built on my machine. No gate has to open again before it has reset, even at the fastest crank, and it takes no more chutes or distributor slots than I have.
6. The stock that `plan` tells me to load is enough, and with that pattern exactly N marbles in each chute are spare, where N is `--spare`, or 0 without it. No allowed mix takes a chute below N, and some mix takes each down to N. With N + 1 fewer in any chute, some allowed mix has an empty drop.
7. The tool never writes over my score, and never saves a plan that it refused.
8. If a score has a plan with some number of slots up to 256, it has one with any greater number, and the same spares.
9. I'm told that the gates need more chutes than I have only if no way of sharing out the notes would fit.
10. A plan that gives its wheel is approved only for a song of that length.
11. If a score has a plan with a capacity up to 64, it has one with any greater capacity, and with any fewer spares.
12. When a refusal says "It has a plan with" something, making just that change gets one.

## Other rules
- Time is in whole milliseconds. Each note's time, each fall and the length of a turn is rounded to the nearest.
- The crank drives the wheel and the lift, while falls, returns and a gate's reset take real time. A fall is rounded before the crank's speed is applied. A marble that's late for a bucket by any fraction of a millisecond misses it.
- Pins are placed, times are reported and recordings are made at the score's own tempo. So "on time" is at that tempo, and a refused run's recording differs from a steady one only in which notes are missing.
- A score varies if any range has two different ends, even that of a part with no notes. `return 1s to 1s` and `crank 100% to 100%` don't vary.
- When `check` refuses a varying score's run, the counts, the first fault, the table and the recording are all of one run. It's the one with the longest returns and the fastest crank if that has an empty drop, even if an overflow comes first. Otherwise it's the one with the shortest returns and the slowest crank.
- In `plan`'s refusals, the marbles that are away are counted with the longest returns and the fastest crank, and a chute's depth is enough for every mix.
- A marble falls freely, with no drag. A higher drop is louder.
- One turn of the wheel is the whole song as the score gives it, and the score says how many turns are played. A plan is approved for that many turns, and not for ever.
- The song begins one longest fall after the wheel starts, counting only the parts that have notes. Each pin is early by its own marble's fall, so the last pins may wrap past the zero mark.
- Raising or lowering the highest drop that's played moves the song's start, so `check` may name another part for wrong notes.
- A gate is latched shut until the time that the plan file gives, and again after its last turn, so that a wrapped pin doesn't play before the song.
- Pins leave time for a gate to reset across the zero mark even if the wheel turns only once. So a song that's shorter than a reset at the fastest crank has no plan.
- All the marbles start in the chutes, and the distributor starts at its first slot.
- The distributor can't see how full a chute is. It's a cam that moves on one slot for each marble, whatever the chute holds.
- There's one lift, whose first bucket leaves as the wheel starts. Its ride is rounded up to a whole number of buckets. The trough at its foot holds any number of marbles.
- Within one millisecond, a marble reaches the trough before a bucket leaves, and reaches its chute before a pin comes.
- A marble that overflows stays on top of its chute, so that the report can show how deep the chute would have to be.
- A run ends when the last marble is back in a chute. An overflow after the last note still counts.
- A part starts with the fewest chutes that let every gate reset, across the zero mark too, and a refusal for too few chutes gives their total. The planner adds more only to a part whose chutes would be too deep. Among patterns that fit, it prefers a smaller stock, and then fewer slots. It leaves no safety margin beyond the score's ranges and the spares that I ask for.
- If that finds no plan, a part that never rests starts again with as many chutes as it takes to share its notes in simple rounds, before fewer slots are tried. A refusal is the one for the first search.
- More slots may give a larger stock. For 3 turns, songs/korobeiniki.score takes 177 marbles with 31 slots, and 200 with 47.
- Spares take up room like any other marble. `plan --spare N` keeps the pins and the pattern that it gives without the option, if every chute has room for N more. Otherwise it plans as if each chute held N fewer. If that finds nothing, it takes the first plan for the real chutes and fewer slots that has the room.
- If all that finds nothing, with or without spares, `plan` takes the plan without spares for the greatest smaller capacity, up to 64, whose spares fit in the real chutes. Failing that, it takes one that has the room with fewer slots: for the greatest such capacity, and then the most slots.
- A score that has no plan without spares has none with them. If no room is found for them, the nearest plan is the one for the score's own capacity without spares, and they're added to its depth.
- `check` accepts a plan that has marbles to spare. It reports and saves the stock that it was given, plus `--spare` in each chute, even one with no pins. If that's more than a chute holds, it's a refusal and not bad input, even past 65,535.
- `check` doesn't read a plan's unlatch times. They're comments, and it works them out from the score, so it doesn't notice one that was edited or is out of date.
- A plan for another wheel is refused for that, even if it has pins past its own turn or names a part that the score lacks. A file that can't be read as a plan is still bad input, and so is an output that names an input.
- A chute may have no slot in the pattern, and play from its stock alone. A part with no notes gets no chute. A saved plan may give it one with no pins, which is saved with no unlatch time if that would be before the wheel starts.
- Two rows that ask for the same note at the same step share one marble.
- A name has to be declared above its use. It starts with a letter, has only ASCII letters, digits, `#`, `_` and `-`, and isn't a keyword. `crank` is one, and `to` isn't. A setting may be given only once.
- So that the counters stay small: counts go up to 65,535, times to an hour, heights to 1,000 m, a turn to 1,000 hours and turns to a billion. A step is at least a millisecond. Some machines within these limits take minutes or more to plan.
- A recording is scaled so that its loudest sample is just under full. One that's too long for a WAV file, at about 12 hours, is refused, and nothing is saved.
- A refusal saves nothing, except that `check` still records a plan that fits the machine but fails its run.
- Outputs are ordinary files, each saved whole or not at all. An output that names an input or another output is refused. On a disk that ignores case, two new names that differ only in case are refused after the first is saved.
- If one output can't be written, those that were saved before it stay. The order is the recording, the drawing and the plan.
