# Notes

## Open questions
None.

## Rules that must always hold
Rules 1 to 5 bind the new scheduler. The old queue's faults are listed, and not corrected.
1. Opposing ships are never in the channel together.
2. No ship enters without enough modeled depth for its whole passage, judged by what was known at entry. A ship that a later surge catches is listed.
3. Every ship has a pilot who is on duty and at its end, and no pilot is in two places at once.
4. A cleared ship keeps its turn unless its passage becomes unsafe. A turn is the minute of entry, so the ship isn't moved up when an earlier slot comes free. Its pilot may change.
5. No ship is forgotten, sent twice, or sent before it's ready.
6. No report or chart is made from a tide table with two neighboring rows more than `--tide-gap` apart.
7. For a table that's accepted, `--tide-gap` changes no depth and no passage.

## Other rules
Both schedulers:
- Depth follows the rule of twelfths between two tides, rounded down to the centimeter. A ship needs its draft plus `--under-keel` at the shallowest point, from the minute it enters to the minute it leaves.
- No passage runs past the table's end, and a ship that's left then is "still waiting".
- All the events of one minute are heard together, before any ship enters in that minute.
- Ships in a convoy are a headway apart at both ends. Traffic turns around a headway after the channel empties.
- A file needs its header even if it has no rows. Other columns are ignored.
- Each passage needs its own name. A delay can't make a ship earlier, and does nothing to one that has entered.
- A pilot who goes off duty finishes the trip, and comes back on at the end where it finished.

The new scheduler:
- It clears a ship once one could enter within `--notice`, or within `--launch` if that's longer.
- The ship that can enter soonest goes next, and a tie goes to the one that was ready first. It gives way to a ship that could enter before it's through and whose tide closes within two hours after that, or within the launch's time if that's longer.
- After `--convoy` ships one way, however long ago, a ship at the other end goes next if it could enter before the next one is through. A convoy can be longer for a closing tide, or if ships fit in ahead of others that are already cleared.
- A ship that's moved up for either reason gives way to a closing tide in the same way. The tide that closes first wins.
- The launch is always available, doesn't block the channel, leaves as late as it can, and doesn't turn back.
- An unsafe turn is withdrawn at once, and stays listed even if later news gives the ship the same minute back.
- A ship that loses its turn waits with the others, by the time that it's ready. But one that's held back by a delay or low water is cleared again first, if carrying a pilot across would save another ship's turn.
- A ship that was never cleared isn't moved up to carry a pilot for another's turn.
- Pilots aren't kept or swapped for a closing tide.

The report:
- A passage differs if its entry time does. A different pilot alone doesn't count.
- Waits and missed tides count from when a ship was first due, so they include its own delays. A ship that's still waiting counts until the table ends.
- A tide is missed if the water was deep enough for long enough after the ship was due, and fell again before it entered. That's as the water turned out, so a short surge can split one tide into two.
- An old passage has its "pilot at the wrong end" only if a launch, sent as soon as the ship was announced and the pilot was free and on duty, couldn't have brought that pilot in time. Its times aren't corrected, which flatters the old queue.
