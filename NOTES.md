# Notes

## Open questions
None.

## Rules that must always hold
Rules 1 to 5, 13 and 15 bind the new scheduler. The old queue's faults are listed, and not corrected.
1. Opposing ships are never in the channel together.
2. No ship enters without enough modeled depth for its whole passage, judged by what was known at entry. A ship that a later surge catches is listed.
3. Every ship has a pilot who is on duty and at its end, and no pilot is in two places at once.
4. A cleared ship keeps its turn unless its passage becomes unsafe, as it does if a closure bars it. A turn is the minute of entry, so the ship isn't moved up when an earlier slot comes free. Its pilot may change.
5. No ship is forgotten, sent twice, or sent before it's ready.
6. No report or chart is made from a tide table with two neighboring rows more than `--tide-gap` apart.
7. For a table that's accepted, `--tide-gap` changes no depth and no passage.
8. Under neither scheduler does a ship enter on a passage that's barred by what the log had said by then.
9. A closure costs a cleared ship its turn only if it bars that turn, or keeps its pilot from getting there.
10. Closures leave no trace in the report or the chart of a log that has no `close`.
11. The old queue's passages are the same with or without `priority` events.
12. Priority leaves no trace in the report or the chart of a log that has no `priority`.
13. No ship is picked to go next if another's tide would close before it's through, and that other could have been through by every other waiting ship's last chance.
14. In a file that's accepted, no line is swallowed by another's cell.
15. No turn is lost for want of a pilot if clearing one or two held-back ships would save it without costing another turn.

## Other rules
Both schedulers:
- Depth follows the rule of twelfths between two tides, rounded down to the centimeter. A ship needs its draft plus `--under-keel` at the shallowest point, from the minute it enters to the minute it leaves.
- No passage runs past the table's end, and a ship that's left then is "still waiting".
- All the events of one minute are heard together, before any ship enters in that minute.
- Ships in a convoy are a headway apart at both ends. Traffic turns around a headway after the channel empties.
- A file needs its header even if it has no rows. Other columns are ignored, apart from the two mistakes that README.md gives.
- Each passage needs its own name. A delay can't make a ship earlier, and does nothing to one that has entered.
- A pilot who goes off duty finishes the trip, and comes back on at the end where it finished.
- A ship that entered before a closure was announced finishes its passage. The launch runs during a closure.

The old queue:
- It passes over a barred ship as it does one without water.
- A `close` that bars a ship still to enter in its convoy scraps all of that convoy that hasn't entered, even if it's called off in the same minute.

The new scheduler:
- It clears a ship once one could enter within `--notice`, or within `--launch` if that's longer.
- The ship that can enter soonest goes next, and a tie goes to the one that was ready first. It gives way to a ship that could enter before it's through and whose tide closes within two hours after that, or within the launch's time if that's longer.
- After `--convoy` ships one way, however long ago, a ship at the other end goes next if it could enter before the next one is through. A priority ship counts toward a convoy, but never gives way to that rule. A convoy can be longer for a closing tide or a priority ship, or if ships fit in ahead of others that are already cleared.
- A ship without priority gives way to a priority ship at either end that could enter before it's through, even if it was itself moved up after a full convoy. Of the priority ships, the one that can enter soonest goes, and a tie goes to the one that was ready first.
- The priority ship is then cleared first, even if that's before its notice, and has first pick of the pilots. The ship that gave way still goes ahead of it if there's room and a pilot left.
- A ship that's moved up for any reason gives way to a closing tide in the same way. The tide that closes first wins, and priority doesn't break a tie.
- For this, a ship's tide closes at its last chance on that tide that no known closure bars, leaving out closures with no `reopens`. The table's end also ends a tide, so even a shallow ship's tide closes before a closure that reopens after that.
- Tides are looked at before priority. A ship that's moved up for its tide doesn't give way to priority, and nor does one that's next anyway and whose own tide closes within that margin after it's through.
- Once those rules have picked a ship, another goes instead if it could enter before the picked ship is through but its last chance comes before then, and it would itself be through by the last chance of every other waiting ship that could enter before it's through. That very minute will do. Of several, the one whose tide closes first goes, and then the one that was ready first. It doesn't give way to priority.
- Priority takes no turn from a cleared ship, and doesn't move up a priority ship that's already cleared (rule 4). That ship still has its priority if it loses the turn.
- The launch is always available, doesn't block the channel, leaves as late as it can, and doesn't turn back.
- An unsafe turn is withdrawn at once, and stays listed even if later news gives the ship the same minute back. The reason given is the first that applies of a delay, low water, a closure and a missing pilot.
- An early `open` lets waiting ships go, but moves no cleared ship up.
- A ship is held back from when a delay, low water or a closure costs it its turn, until it's cleared again.
- A ship that loses its turn waits with the others, by the time that it's ready. But one that's held back is cleared again first, even before a priority ship, if carrying a pilot across would save another ship's turn.
- One held-back ship is used for that if one will do, or else two. Those held back most recently are preferred, each at the first minute that works. Of ships held back in the same minute, the one whose turn came first is preferred.
- A ship that was never cleared isn't moved up to carry a pilot for another's turn.
- Pilots aren't kept or swapped for a closing tide or a priority ship.

The report:
- A passage differs if its entry time does. A different pilot alone doesn't count.
- Waits and missed tides count from when a ship was first due, so they include its own delays, and waits include closures. A ship that's still waiting counts until the table ends.
- A tide is missed if the water was deep enough for long enough after the ship was due, and fell again before it entered. That's as the water turned out, so a short surge can split one tide into two.
- The report and the chart go by closures as they turned out. A tide whose every chance was barred isn't missed. Otherwise a missed tide's first and last chance are the first and last that weren't barred, and a closure never splits a tide in two.
- A passage barred by a closure that was announced after it entered is "Caught by a closure". The totals end with that row if the log has a `close`, even one that was called off.
- An old passage has its "pilot at the wrong end" only if a launch, sent as soon as the ship was announced and the pilot was free and on duty, couldn't have brought that pilot in time. Its times aren't corrected, which flatters the old queue.

The chart:
- A closure is shaded for both schedulers, with its name and any heading that it's limited to. One that was called off isn't drawn.
- Each day of a closure gets a sheet, even if no ship fared differently. But one that outlasts the tide table only adds the day that it starts, and one that starts after the table adds none.
