# Notes

## Open questions
None.

## Rules that must always hold
Rules 1 to 7 bind the new scheduler. The old queue's faults are listed, and not corrected.
1. Opposing ships are never in the channel together.
2. No ship enters without enough modeled depth for its whole passage, judged by what was known at entry. A ship that a later surge catches is listed.
3. Every ship has a pilot who is on duty and at its end, and no pilot is in two places at once.
4. No ship is forgotten, sent twice, or sent before it's ready.
5. A cleared ship keeps its turn unless its passage becomes unsafe. So a closure only costs it the turn by barring it, or by keeping its pilot from getting there. The ship isn't moved up when an earlier slot comes free, though its pilot may change.
6. No turn is lost for want of a pilot if clearing one or two held-back ships would save it without costing another turn.
7. No ship is chosen to go next if another could enter before it's through, has its last chance before then, and would itself be through by the last chance of every other waiting ship that could enter before it's through. That very minute will do. The other goes instead, and doesn't give way to priority. Of several, the one whose tide closes first goes, and then the one that was ready first.
8. Under neither scheduler does a ship enter on a passage that's barred by what the log had said by then.
9. The old queue's passages are the same with or without `priority` events.
10. No report or chart is made from a tide table with two neighboring rows more than `--tide-gap` apart. For a table that's accepted, that option changes no depth and no passage.
11. In a file that's accepted, no line is swallowed by another's cell.

## Other rules
These are the rules that neither SPEC.md nor README.md gives.

Both schedulers:
- Depth follows the rule of twelfths between two tides, rounded down to the centimeter. A ship needs its draft plus `--under-keel` at the shallowest point, from the minute it enters to the minute it leaves.
- No passage runs past the table's end.
- All the events of one minute are heard together, before any ship enters in that minute.
- Ships in a convoy are a headway apart at both ends. Traffic turns around once they're all through.
- A file needs its header even if it has no rows.
- Each passage needs its own name. A delay can't make a ship earlier.
- A pilot who goes off duty finishes the trip, and comes back on at the end where it finished.

The old queue:
- It passes over a barred ship as it does one without water.
- A `close` that bars a ship still to enter in its convoy scraps all of that convoy that hasn't entered, even if it's called off in the same minute.

The new scheduler:
- It clears a ship once one could enter within `--notice`, or within `--launch` if that's longer.
- A convoy is full after `--convoy` ships one way, however long ago they went. It can be longer for a closing tide or a priority ship, or if ships fit in ahead of others that are already cleared.
- A ship that's moved up for any reason still gives way to a closing tide, and priority doesn't break a tie between two tides. One that's moved up after a full convoy also gives way to priority.
- A ship that's moved up for its tide doesn't give way to priority, and nor does one that's next anyway and whose own tide is closing.
- For these choices, a ship's tide closes at its last chance on that tide that no known closure bars, leaving out closures with no `reopens`. So even a shallow ship's tide closes before a closure that reopens after the table's end.
- A priority ship that another gives way to is cleared first, even if that's before its notice, and has first pick of the pilots. It still has its priority if it loses the turn.
- The launch is always available, even during a closure. It doesn't block the channel, leaves as late as it can, and doesn't turn back.
- An unsafe turn is withdrawn at once, and stays listed even if later news gives the ship the same minute back. The reason given is the first that applies of a delay, low water, a closure and a missing pilot.
- A ship that loses its turn waits with the others, by the time that it's ready. An early `open` lets waiting ships go.
- A held-back ship that saves another's turn is cleared even before a priority ship. Of ships held back in the same minute, the one whose turn came first is preferred. A ship that was never cleared isn't moved up to carry a pilot.

The report:
- A ship that's still waiting counts its wait and its missed tides until the table ends.
- Missed tides count from when a ship was first due, so its own delay can cause one. They go by the water as it turned out, so a short surge can split one tide into two.
- A tide whose every chance was barred isn't missed. Otherwise a missed tide's first and last chance are the first and last that weren't barred, and a closure never splits a tide in two.
- The totals end with the row "Caught by a closure" only if the log has a `close`, even one that was called off.
- An old passage has its "pilot at the wrong end" only if a launch, sent as soon as the ship was announced and the pilot was free and on duty, couldn't have brought that pilot in time.

The chart:
- A closure is shaded for both schedulers, with its name and any heading that it's limited to. One that was called off isn't drawn.
- Each day of a closure gets a sheet, even if no ship fared differently. But one that outlasts the tide table only adds the day that it starts, and one that starts after the table adds none.
