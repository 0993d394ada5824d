# Notes

## Open questions
SPEC.md is a brief, so these were decided here. The owner may want them otherwise.
- **Can the distributor see how full a chute is?** Taken as no. It's a cam that moves on one slot for each marble, whatever the chute holds.
- **When does a run end?** When the last marble is back in a chute. An overflow after the last note still counts.
- **How much is on the wheel?** One turn is the whole song as the score gives it, and the score says how many turns are played. A plan is approved for that many turns, and not for ever.

## Rules that must always hold
1. No marble appears or vanishes. Every marble is in a chute, in flight or on its way back.
2. A note sounds only when a marble lands.
3. A plan is approved only if its simulated run has no empty drop and no overflowing chute.
4. An approved plan plays my song: every note, on time, and nothing else.
5. An approved plan can be built on my machine. No gate has to open again before it has reset, and it takes no more chutes or distributor slots than I have.
6. The stock that I'm told to load is enough, and with that pattern not one marble of it is spare.
7. The tool never writes over my score, and never saves a plan that it refused.
