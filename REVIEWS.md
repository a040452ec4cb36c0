# Reviews

## 2027-01-08, at 890cf62
Two bugs, and both need options other than the defaults. No unsafe passage, panic or lost data was found.

Tried on the built program:
- About 13,000 random ports with every kind of event and one to four pilots, against a separate checker of spacing, depth, closures, pilots' ends, waits, missed tides and ships caught. Each was run again with `priority` repeated, with none, and with the log's end cut off. Every chart parsed as XML, but none was viewed as a picture.
- Files that were empty, cut short, doubled or piped in, odd line ends and headers, names with markup or control characters, odd numbers and times, the years 0 and 9999, the largest options, and a chart that's a link to the log.
- Five years of traffic (36 s), a 20-year tide table, a week's closure, and a year of shifts.
- The gaps that README.md and NOTES.md name around priority, tides and pilots.

Unless they say otherwise, the cases below use example/tides.csv and `--depth 9.5`, on 2027-01-07.

### Bug 1: a cleared ship loses a turn that could be kept, when two ships are held back at once
Run this log with `--launch 90 --notice 180 --all`:

    time,event,name,end,draft,minutes,ready,surge
    2027-01-07 03:00,pilot,Ada,sea,,,,
    2027-01-07 03:00,arrive,Auk,sea,6,30,2027-01-07 06:00,
    2027-01-07 03:00,arrive,Maren,harbor,6,30,2027-01-07 06:50,
    2027-01-07 03:00,arrive,Gull,sea,6,30,2027-01-07 07:30,
    2027-01-07 03:00,arrive,Skua,harbor,6,30,2027-01-07 08:20,
    2027-01-07 05:55,delay,Auk,,,,2027-01-07 06:05,
    2027-01-07 05:55,delay,Gull,,,,2027-01-07 07:35,
    2027-01-07 05:55,arrive,Barge,sea,6,60,2027-01-07 06:00,

- **Right answer:** Maren keeps 06:50, with Auk at 06:05, Gull at 07:35 and Skua at 08:20. The program makes that very plan without the last line. SPEC.md has a cleared ship keep its turn unless it's unsafe, and NOTES.md has a held-back ship "cleared again first … if carrying a pilot across would save another ship's turn".
- **What it did:** Barge, which had no turn, takes Ada at 06:00. Maren's turn is withdrawn because "no pilot could be there", and it enters at 09:40.
- An old question in NOTES.md said that held-back ships are tried "one at a time", and the owner settled it as the program then worked (7e63958). Neither the owner's wording nor today's rule has that limit. If the owner meant to keep it, it's the rule that's wrong.

### Bug 2: a year with night shifts and twelve hours' notice takes six minutes
Take the tides.csv and log.csv that test/year.py writes. For each of the 365 days, add `off` at 22:00 and `on` at 06:00 the next day for Pilot 2 to Pilot 7. Run it with `--notice 720`.

- **Right answer:** a report in well under a minute. The same log takes 13 s at the default notice, and without the shifts it takes 24 s at `--notice 1440`. README.md warns of minutes for a backlog, but only gives ports that leave 900 or more ships waiting. Here about 140 wait on average, and the new scheduler gets every ship through.
- **What it did:** it took 369 s, and 147 s with `--notice 1440`. A second such year, with each ship announced a day ahead, took 408 s.

### For the owner to decide
These follow the rules as they're written, but could hurt a user. Ships draw 6 m and are announced hours ahead, with pilots at both ends, unless it says otherwise. Ferry is outbound, takes 30 minutes and has priority.

1. **The table's end counts as a closing tide, so it can beat priority.** Ferry is ready at 06:00, and Tern (inbound, 40 minutes) at 06:05. A closure is planned from 07:00. If it reopens after the table ends, Tern goes and Ferry never does. If it reopens at 06:00 the next day, or has no `reopens`, Ferry goes at 06:00. With no closure, a Ferry that's ready at 04:20 on the 8th, three hours before the table ends, waits 80 minutes for a Tern that's ready at 04:50. Neither is ever short of water.
2. **A misspelled `closes` or `reopens` header is ignored with no warning.** With `Closes,Reopens` or `reopen` in example/closures.csv, the dredging never ends, and Maren is "still waiting" instead of entering at 12:00.
3. **Priority can make a ship later.** Outbound traffic is closed until 08:00, but opens early at 05:45. Ferry is ready at 05:00, and Barge (inbound, 120 minutes) at 06:40. Without priority, Ferry enters at 05:45. With it, Ferry was cleared early for 08:00, and both ships wait at an empty channel.
4. **An emergency waits behind cleared ships.** Ferry is announced at 05:25, ready at once. Inbound ships are cleared for 06:00 and 06:10, and the second takes 120 minutes. Ferry enters at 08:20.
5. **A slow third ship can make a priority ship give way to a tide that it doesn't threaten.** Ferry (here 20 minutes) is ready at 05:00, and Atlas (inbound, 12 m, 40 minutes) at 05:10. They enter at 05:00 and 05:30. Add Barge (inbound, 120 minutes, ready at 04:55), and Atlas goes first and Ferry waits until 06:00, though Barge goes last.
6. **A long notice can make the new scheduler much worse.** In bug 2's year, waiting rises from 5.8 million minutes at the default notice to 72.5 million at 720, against the old queue's 45.9 million. README.md doesn't warn of it.
7. **Pilots aren't kept for a tide or for priority,** as the owner has already settled. The only pilot takes Tern (inbound, 40 minutes) at 06:20, so Atlas (inbound, 12.2 m, 50 minutes, ready at 07:10) misses its tide and waits ten hours.

## 2027-01-08, at 55b8715
One new bug, at the default options. No unsafe passage or panic was found. The code hasn't changed since the review above, so its two bugs are still open.

Tried on the built program, where that review didn't look:
- 200,000 random ports with short passages, delays, priority and pilots going off duty. Each chart's bars were checked against its report. In about 17,000 of them, turns lost for want of a pilot were checked against trying every way to save them with at most one re-cleared ship.
- Charts viewed as pictures: the example, a year's first sheet, and one with closures, surges and long names.
- Two closing tides that meet, fast ships among slow ones, late delays, and news corrected within a minute.
- Spreadsheet habits (ditto and inch marks, decimal commas, doubled columns, `PM`, time zones, other encodings), a full disk, and running through a link or the PATH.
- Years with a surge every six minutes, a delay for every ship, 60 pilots, six closures a day, or a month closed one way. Each took under 20 s. One closed every night took 108 s, with a backlog like those that README.md warns of.

The cases below use example/tides.csv and `--depth 9.5`, on 2027-01-07.

### Bug 3: a cleared ship loses its turn and its tide, though a ship held back earlier could bring its pilot
Run this log with `--all`:

    time,event,name,end,draft,minutes,ready,surge
    2027-01-07 03:00,pilot,Ada,sea,,,,
    2027-01-07 03:00,arrive,Auk,sea,6,25,2027-01-07 05:00,
    2027-01-07 03:00,arrive,Tern,sea,6,30,2027-01-07 06:00,
    2027-01-07 03:00,arrive,Maren,harbor,12.7,30,2027-01-07 06:40,
    2027-01-07 03:00,arrive,Barge,sea,6,60,2027-01-07 06:02,
    2027-01-07 04:30,delay,Auk,,,,2027-01-07 06:05,
    2027-01-07 05:58,delay,Tern,,,,2027-01-07 12:00,

- **Right answer:** Auk takes Ada across at 06:05, and Maren keeps 06:40. The program makes that very plan without Barge's line. Auk lost its turn to a delay that's still running at 05:58, and NOTES.md has such a ship "cleared again first … if carrying a pilot across would save another ship's turn". README.md says that a turn is saved whenever a later turn for one held-back ship would do it. Unlike bug 1, this needs only one.
- **What it did:** Barge, which had no turn, takes Ada at 06:02. Maren's turn is withdrawn because "no pilot could be there". It misses its tide, and enters at 18:37.
- It's rare: one of the random ports had it. The old question that bug 1 mentions also said "a ship that has just been held back", but the owner's wording only leaves out a ship that was never cleared. If the owner meant to keep that limit, it's NOTES.md and README.md that are wrong.

### For the owner to decide
No written rule forbids these, but they could hurt a user. Ships are announced hours ahead, with pilots to spare.

8. **Giving way to a tide that's safe can cost a ship its own.** Maren (outbound, 12.2 m, 40 minutes) is ready at 06:00, and Atlas (inbound, 12.2 m, 50 minutes) at 06:45. The old queue sends them at 06:00 and 06:50, and both make the tide. The new one leaves the channel empty until Atlas enters at 06:45, and Maren waits until 17:26, even with priority. Atlas gains five minutes, and had until 07:22. The proved rule about tides permits this.
9. **A delay that's logged late is dropped with no warning.** Maren (6 m) is due at 06:00, and at 06:01 the log says that it won't be ready until 12:00. Both schedulers show it entering at 06:00. Unlike a late surge or closure, it isn't listed as a hazard.
10. **Two habits of the old queue can swamp the comparison,** and neither README.md nor NOTES.md spells them out. Any fall in the surge scraps its convoy, even by 1 cm, or from a figure that's corrected in the same minute. And "first come" goes by the order of announcement, not by who's ready. In test/year.py's year its ships wait 8.5 million minutes. That's 29.8 million with hourly surge readings within 5 cm of zero, and 3.6 million if each ship is announced a day ahead. The new scheduler stays at 3.1 to 3.2 million.
11. **A fast ship waits for as long as slow ones keep coming.** Twelve inbound ships of 60 minutes are ready every 15 minutes from 06:00, and one of 30 minutes at 06:05, all of 6 m. It goes last, at 09:25. The old queue sends it at 06:40.
12. **Ditto marks can swallow a row.** If an extra last column, such as `note`, has a lone `"` in two rows running, CSV reads all between them as one cell. The second row's ship vanishes, with exit code 0.
13. **The chart can hide a detail.** A surge of -1 m from 06:41 to 06:49 catches a ship, but leaves no dip in the depth curve. In a wide font, a long name in capitals loses its start as well as its end, as in "ERSK MC-KINNEY MOL…".
