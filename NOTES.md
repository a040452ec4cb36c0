# Notes

## Open questions
- **What if the water drops while a ship is already in the channel?** It can't be called back. We take "enough modeled depth" to mean by all that was known when it entered, and the report lists a ship that a later surge catches.
- **What is a "turn"?** We take it to be the minute at which a ship enters, which is stricter than its place in line. So a cleared ship isn't moved up when an earlier slot comes free. Its pilot may change.
- **Do the rules bind the older module too?** We take them to bind the replacement. The older module doesn't know which end a pilot is at, and the report lists the passages that it couldn't really have staffed.

## Rules that must always hold
1. Opposing ships are never in the channel together.
2. No ship enters without enough modeled depth for its whole passage.
3. Every ship has a pilot who is on duty and at its end, and no pilot is in two places at once.
4. A cleared ship keeps its turn unless its passage becomes unsafe.
5. No ship is forgotten, sent twice, or sent before it's ready.
