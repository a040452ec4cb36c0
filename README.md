# Turns in the Channel

A port's channel carries ships in only one direction at a time. Each ship needs a pilot, and a deep ship also needs the tide. This program replays the port's log through two schedulers, and shows which passages differ and which tides are missed, so that the port can judge whether to change.

- **The old queue** is the C module in legacy/. It's first come, first served, and doesn't know which end a pilot is at. It also calculates the depth, which both schedulers use.
- **The new scheduler** gives ships their times in advance, and lets a ship go first if its tide is closing or it has priority. It tracks which end each pilot is at.

## Running it
You need Stet and a C compiler. From the top of this project, run:

    stet build
    tmp/main example/tides.csv example/log.csv --depth 9.5 --chart tmp/chart.svg

That draws the chart in tmp/chart.svg, which a browser can open. It also prints [example/report.txt](example/report.txt), which begins:

                              Old  New
    Ships through              11   11
    Still waiting               0    0
    Minutes waited          1,015  401
    Tides missed                1    0

The two files are the tide table and the log, and `--depth` is the charted depth in meters at the channel's shallowest point. `--help` lists the other options and their defaults. If you move the program, keep the folder main.foreign beside it.

The exit code is 1 for a mistake in a file, or for a chart that would replace one of the files. It's 2 for a wrong option, or for a file that can't be read or written.

## Words used here
- A **passage** is one ship's trip through the channel. An inbound ship enters at the sea end, and an outbound ship at the harbor end.
- A ship is **cleared** when the new scheduler promises it a minute to enter, and that minute is its **turn**. Ships are cleared about `--notice` minutes ahead.
- A ship is **held back** from when a delay, low water or a closure costs it its turn, until it's cleared again.
- A **convoy** is a run of ships that go the same way. It's full once it has `--convoy` ships.
- The **headway** is the least gap between two ships, which `--headway` sets. A ship is **through** a headway after it leaves the channel.
- The **launch** is the boat that takes a pilot to the other end without a ship, in `--launch` minutes.
- A **surge** is how far the weather has put the water above or below the tide table.
- A ship's **last chance** is the last minute at which it could enter on a tide, and have enough water all the way. Its tide **closes** after that.

## Reading the report
The report has up to five sections. The last three are left out if they're empty.

1. **The totals** compare the two schedulers. A ship is still waiting if it hadn't entered when the tide table ended. Waits count from when a ship was first due, so they include its own delays and any closures.
2. **Passages that differ** lists each ship that enters at a different time, and `--all` lists the others too. "Change" compares the new entry with the old, so in the example Iron Duchess enters 11h15 earlier under the new scheduler.
3. **Missed tides** lists each tide that was deep enough for long enough after a ship was due, and fell again before it entered. It gives the ship's first and last chance, and says which scheduler missed it.
4. **Hazards** lists the passages that went wrong. "Pilot at the wrong end" means that the old queue used a pilot who couldn't have got there. "Caught by a surge" and "Caught by a closure" mean that the water fell too low, or the channel was closed, on news that came after the ship had entered.
5. **Turns that the new scheduler withdrew** lists each turn that a cleared ship lost, with when and why.

## Reading the chart
The chart has a sheet for each day with something to show, and time runs from left to right. Orange is the old queue, and blue is the new scheduler. From the top, each sheet shows:

1. The depth of the channel, including any surge.
2. A panel for each scheduler, with the harbor along the top and the sea along the bottom. Each passage is a line from one end to the other, which is gray if it's the same in both. A dashed line is a pilot in the launch. Closures are shaded in purple.
3. A row for each ship that entered at a different time, missed a tide or met a hazard, with the old queue above the new scheduler. A thin line is its wait, and a bar is its passage. A red bar is a missed tide, and a red ring is a hazard.

In a browser, point at a passage, a missed tide or a closure to see its times.

## Before you trust a comparison
These limits can mislead someone who is comparing the schedulers:
- A long `--notice` can be slow and schedule badly when pilots work shifts. Take test/year.py's plain year, with six of its eight pilots off from 22:00 to 06:00. The new scheduler's ships wait 5.7 million minutes at the default notice and 82.9 million at 720, against the old queue's 45.9 million. The run takes minutes instead of seconds.
- The old queue goes by order of announcement, and not by who's ready first. It also scraps the rest of its convoy on any fall in the surge, even one of 1 cm.
- The old queue's times aren't corrected for a pilot at the wrong end, which flatters it.
- A delay that's logged after the ship has entered is dropped with no warning.

A year of 50 ships a day takes about ten seconds, with or without priority, or fifteen with three hours' dredging every day. Time grows with the backlog times the length of the log: about a minute if 900 of those ships can never go, about five if the channel is closed all year, and about nine if there's only one pilot and half of them are left waiting.

## The two files
Both files are CSV. Lengths are in meters, and times look like `2027-01-07 06:30`, all on one clock with no daylight saving.

A line break inside any cell is a mistake, even in the header or in a column that's ignored, since two stray quotes, such as ditto marks, would swallow the rows between them. That also refuses a real note of two lines.

### The tide table
The tide table has `time,height` for each high and low water, and has to cover the log. It's refused if any row is more than `--tide-gap` minutes after the one above it, since a tide may be missing. That's 540 by default, so a port with one tide a day needs a larger `--tide-gap`, which can be up to 1440.

That check goes by time alone, so two high or two low waters in a row are accepted. It can't see a mistyped height, or a missing row that leaves a gap within the limit. Either could still send a ship in without enough water.

### The log
The log has `time,event,name,end,draft,minutes,ready,surge`, and may also have `closes` and `reopens`. Its rows are in order of time, and each is one of these events:

| Event | Cells | Meaning |
|-|-|-|
| `arrive` | name, end, draft, minutes, ready | A ship is announced at the `sea` or `harbor` end, and its passage takes `minutes`. With no `ready` time, it's ready now. |
| `delay` | name, ready | It won't be ready until then. |
| `priority` | name | That ship has priority from now until it enters, even if it's delayed. |
| `pilot` | name, end | A new pilot comes on duty there. |
| `off`, `on` | name | A pilot goes off duty, or comes back. |
| `surge` | surge | From now on, the water is this far above the table, or below it if negative. |
| `close` | name, end, closes, reopens | A closure is announced. It runs from `closes`, or now if that's empty, until `reopens`, or further notice. With an `end`, it only applies to ships entering there. |
| `open` | name | That closure ends now, or is called off if it starts now or later. |

`priority` is for a ferry or an emergency, and has to come below the ship's `arrive`. Giving it again, or to a ship that has entered, does nothing. The old queue ignores it.

### Closures
In these lines from [example/closures.csv](example/closures.csv), dredging is planned to stop outbound ships from 09:00 to 12:00, and fog stops all ships from 06:20 until it lifts at 08:00:

    time,event,name,end,draft,minutes,ready,surge,closes,reopens
    2027-01-07 05:00,close,Dredging,harbor,,,,,2027-01-07 09:00,2027-01-07 12:00
    2027-01-07 06:20,close,Fog,,,,,,,
    2027-01-07 08:00,open,Fog,,,,,,,

A closure bars a passage that enters before it ends and leaves after it starts. So a ship may leave in the minute that it starts, or enter in the minute that it ends. A barred ship that entered before the announcement finishes its passage, and is listed as "Caught by a closure". The report and the chart go by closures as they turned out.

Closures may overlap, and may run past the tide table. Each holds its name from its `close` until the minute that it ends or is called off. It's a mistake to `close` a name that's held or `open` one that isn't, or for `closes` to be in the past or `reopens` no later than the start.

Other columns are ignored. But if the header lacks `closes` or `reopens`, a `close` row with anything but blanks in an ignored column is a mistake, since that may be its time under a misspelled heading. So to keep notes on closures, give the header both columns.

## How the new scheduler decides
### Choosing the next ship
The ship that can enter soonest usually goes next, and a tie goes to the one that was ready first. But it gives way to another ship that could enter before it's through, for the first of these reasons that applies:
1. The other ship's tide is closing. Of several closing tides, including the first ship's own, the one that closes first wins.
2. The other ship has priority, and the first doesn't.
3. The other ship is at the opposite end, and a full convoy has just gone this way.

Last, if the ship that's picked would cost another its tide, and that one would cost no other ship its own, that one goes instead. NOTES.md has the fine points.

A tide is closing if it closes within two hours after a ship that might have gone next would be through, or within the launch's time if that's longer. The ship that might have gone next may be a third, slower one, so a priority ship can give way to a tide that it wouldn't have put at risk. A priority ship also gives way to one that would cost no other its tide, but would lose its own behind one whose tide is closing. The table's end closes every ship's tide, even a shallow one's. A closure with a set end can close a tide too.

### Priority
- A ship without priority gives way to a priority ship at either end that could enter before it's through. It still goes ahead if it then fits in, with a pilot.
- Among priority ships, the one that can enter soonest goes first, and a tie goes to the one that was ready first.
- A priority ship counts toward a convoy, but never gives way because one is full.
- A closing tide still comes first. Pilots aren't kept or swapped for a priority ship, or for a closing tide.
- Turns that were already given stay, including the ship's own. Ships are cleared about `--notice` ahead, so give priority before that if you can.

### Keeping a turn
A cleared ship keeps its turn unless its passage becomes unsafe. If it loses its pilot, the new scheduler shares out the pilots again. If that isn't enough, it clears held-back ships to carry pilots across: one if one will do, or else two. It prefers those held back most recently, each at the first minute that works. A turn that needs three may still be lost, and so may one of several turns that need three between them.

## What's proved and what's tested
`stet prove` checks the proofs, and `stet test --scripts` runs the tests.

### Proved
These are proved of the passages that the new scheduler returns, for any log that's accepted (`replay` in src/dispatch.stet, in the terms of src/safety.stet):
- Opposing ships are never in the channel together, and ships keep a headway apart.
- By all that the log had said when it entered, each ship was ready, wasn't barred by a closure, and had its draft and the under-keel clearance for every minute of its passage. A later surge or closure can still catch it.
- Each ship has a pilot aboard who was on duty when it entered. A pilot starts at the end that the log gives, is never in two places at once, and only changes ends aboard a ship or by a launch that takes its full time.
- Each ship in the log sails once or is still waiting. None is left waiting that could have gone once all was quiet. All is quiet two launch crossings after the last event and the last passage, or a headway after them if that's longer.
- A cleared ship sails at its turn, or is listed as having lost it. It only loses it to a delay, low water or a closure that rules the turn out, or because its own pilot is off duty or can't get there without a ship that's been held back. Finding it another pilot is only tested.

These are proved of each choice of the next ship to clear (`final_choice` in src/convoys.stet):
- No waiting ship's tide closes before the chosen ship is through, unless the chosen ship's own tide closes at least as soon.
- Even then, no other ship's tide closes before the chosen ship is through, if that other could itself have been through by the last chance of every other waiting ship that could enter before then.
- A ship without priority isn't chosen if a priority ship could enter before it's through, and a priority ship isn't chosen if another could enter sooner. The exception is a ship whose tide is closing.

Those rules only weigh waiting ships that have a pilot and room in the channel. A ship can still miss its tide, and a priority ship can still wait, for want of a pilot, behind turns that were already given, or behind a ship that's cleared to save a turn. Which closures close a tide, and that the scheduler then clears the chosen ship, are only tested.

These are proved of the input:
- No report or chart is made from a tide table with two neighboring rows more than `--tide-gap` apart (src/main.stet).
- The port's rules and charted depth are read from the options as given. A table that's accepted has one tide for each row, with that row's time and height, whatever `--tide-gap` is.

The proofs stop there. They take the depths from the C code, and the table's rows and the log's events from the parsers, as given, and they're about replays that finish. They don't rule out a crash or a hang, and don't say that a ship goes as early as it could.

### Checked on every run
The program checks that a plan that saves a turn by changing pilots is safe, and that the old queue sends no ship twice. It stops if either check fails.

### Only tested
The rest is tested with examples. Where it says so, it's also tested on random ports with their own tides, dates and rules, with and without closures and priority.
- The depths are compared with a plain rule of twelfths on random tables.
- On random ports, the old queue keeps ships apart, ready and afloat, sends none that a known closure bars, and leaves none behind. Its passages are the same with or without priority.
- The rest of the choice of ships is compared with a plain model, on random ports with pilots to spare. That covers convoys, ties, which of several ships goes to save its tide, and fitting in ahead of a priority ship. With few pilots there are only examples.
- A turn is saved whenever sharing out the pilots again would do it, alone or with later turns for one or two held-back ships. That, and which ships and minutes are used, are compared with trying every way on small random ports.
- The schedulers' passages reach the report, with their waits, missed tides and hazards. These are compared with a plain count on random ports.
- The options reach both schedulers when the command is run on examples and random ports.
- On random tables, one within `--tide-gap` is accepted and gives the same report at the tightest limit and the loosest, and a refusal names the first gap.
- On random files with stray quotes, every line of an accepted file is a row of its own.
- The rest of reading the files is only tested, and so are the report's text and the chart.

## Finding your way in the code
Start at src/main.stet. It reads the files with tides.stet and logbook.stet, replays them with comparison.stet, and shows the result with report.stet and chart.stet. The new scheduler is dispatch.stet. It asks convoys.stet which ship goes next and rescue.stet how to save a turn, while channel.stet keeps every passage safe. The old queue is reached through old_harbor.stet.

A module's tests are beside it, and src/command/ has the tests of the whole command, by subject. The tests share the ports in samples.tests, the helpers in replays.tests and the slow models in models.tests.
