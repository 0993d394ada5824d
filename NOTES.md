# Notes

## Open questions
None.

## Rules that must always hold
1. No marble appears or vanishes. Every marble is in a chute, in flight or on its way back.
2. A note sounds only when a marble lands.
3. A plan is approved only if no mix of returns and cranking within my ranges gives an empty drop or an overflowing chute. `check` refuses a run only if some mix does.
4. An approved plan plays my song: every note, on time, and nothing else. A plan that gives its wheel is approved only for a song of that length.
5. An approved plan can be built on my machine. No gate has to open again before it has reset, even at the fastest crank, and it takes no more chutes or distributor slots than I have.
6. The stock that `plan` tells me to load is enough, and with that pattern exactly N marbles in each chute are spare, where N is `--spare`, or 0 without it. No allowed mix takes a chute below N, and some mix takes each down to N. With N + 1 fewer in any chute, some allowed mix has an empty drop.
7. The tool never writes over my score, and never saves a plan that it refused.
8. A plan that's found with up to 256 slots isn't lost with more slots. One that's found with a capacity up to 64 isn't lost with a greater capacity, or with fewer spares.
9. I can act on a refusal. It says that the gates need more chutes than I have only if no way of sharing out the notes would fit. When it says "It has a plan with" something, making just that change gets one.

## Other rules
### The machine
- Time is in whole milliseconds. Each note's time, each fall and the length of a turn is rounded to the nearest, and a fall is rounded before the crank's speed is applied. A marble that's late for a bucket by any fraction of a millisecond misses it.
- Within one millisecond, a marble reaches the trough before a bucket leaves, and reaches its chute before a pin comes.
- A marble falls freely, with no drag. A higher drop is louder.
- Each pin is early by its own marble's fall, so the last pins may wrap past the zero mark. A gate is latched shut until its unlatch time, and again after its last turn, so that a wrapped pin doesn't play before the song.
- Pins leave time for a gate to reset across the zero mark even if the wheel turns only once. So a song that's shorter than a reset at the fastest crank has no plan.
- All the marbles start in the chutes. The distributor is a cam that starts at its first slot, and moves on one for each marble, whatever the chute holds.
- There's one lift, whose first bucket leaves as the wheel starts. Its ride is rounded up to a whole number of buckets. The trough at its foot holds any number of marbles.
- A marble that overflows stays on top of its chute, so that the report can show how deep the chute would have to be. A run ends when the last marble is back in a chute, so an overflow after the last note still counts.

### Scores
- A name has to be declared above its use. It starts with a letter, has only ASCII letters, digits, `#`, `_` and `-`, and isn't a keyword. `crank` is one, and `to` isn't. A setting may be given only once.
- Two rows that ask for the same note at the same step share one marble.
- A score varies if any range has two different ends, even that of a part with no notes. `return 1s to 1s` and `crank 100% to 100%` don't vary.
- So that the counters stay small: counts go up to 65,535, times to an hour, heights to 1,000 m, a turn to 1,000 hours and turns to a billion. A step is at least a millisecond.

### Planning
- A part starts with the fewest chutes that let every gate reset, and a refusal for too few chutes gives their total. A part with no notes gets none. The search adds more only to a part whose chutes would be too deep. If that finds no plan, a part that never rests starts again with as many chutes as it takes to share its notes in simple rounds.
- Among patterns that fit, the search prefers a smaller stock, and then fewer slots. A chute may have no slot in the pattern, and play from its stock alone.
- The *usual plan* for a capacity is the one that's found without spares, with the score's slots or else with the greatest smaller number, up to 256, that gives one. `plan` adds the spares to the first of these that has room for them in the real chutes:
  1. The usual plan for the real capacity.
  2. If there is one, the usual plan for chutes that hold as many fewer as the spares, and then the plans for the real capacity with fewer slots, the most first.
  3. The usual plan for each smaller capacity up to 64, the greatest first.
  4. The plans for those capacities with fewer slots, by the greatest capacity and then the most slots.
- A score that has no plan without spares has none with them. In a refusal, the "nearest plan" is the usual one for the real capacity, or else the best that the first search came to, and the spares are added to its depth. The marbles that are away are counted with the longest returns and the fastest crank, and a depth is enough for every mix. A refusal for the gates, or for too many marbles away, names no capacity.

### Checking
- `check` accepts a plan that has marbles to spare, and adds `--spare` even to a chute with no pins. A stock that's then more than a chute holds is a refusal and not bad input, even past 65,535.
- A plan's `wheel` line gives its turn in milliseconds, once and before the first chute. A plan for another wheel is refused for that before any other reason, even if it has pins past its own turn or names a part that the score lacks. A file that can't be read as a plan is still bad input, and so is an output that names an input.
- When a varying score's run is refused, the counts, the first fault, the table and the recording are all of one run. It's the one with the longest returns and the fastest crank if that has an empty drop, even if an overflow comes first, and otherwise the one with the shortest and the slowest. Its recording differs from a steady one only in which notes are missing.
- Raising or lowering the highest drop that's played moves the song's start, so `check` may name another part for wrong notes.
- A saved plan may give a part with no notes a chute with no pins, which is saved with no unlatch time if that would be before the wheel starts.

### Outputs
- A recording is scaled so that its loudest sample is just under full. One that's too long for a WAV file is refused, and nothing is saved.
- A refusal saves nothing, except that `check` still records a plan that fits the machine but fails its run.
- Outputs are ordinary files. One that names an input or another output is refused. On a disk that ignores case, two new names that differ only in case are refused after the first is saved.
- If one output can't be written, those that were saved before it stay. The order is the recording, the drawing and the plan.
