# Turns in the Channel

Replays a port's log through two schedulers for its one-way channel, and shows which passages differ and which tides are missed.

- **The old one** is the C module in legacy/. It's first come, first served, and doesn't know which end a pilot is at. It also calculates the depth, which both use.
- **The new one** clears ships ahead of time, lets a ship go first if its tide is closing or it has priority, and tracks each pilot, who changes ends aboard a ship or by launch.

It needs a C compiler to build, and the folder main.foreign beside it to run.

    stet build
    tmp/main example/tides.csv example/log.csv --depth 9.5 --chart tmp/chart.svg

That draws the chart, and prints [example/report.txt](example/report.txt), which begins:

                              Old  New
    Ships through              11   11
    Still waiting               0    0
    Minutes waited          1,015  401
    Tides missed                1    0

`--depth` is the charted depth at the shallowest point. `--help` lists the port's other rules, such as the convoy size and the launch's time. The exit code is 1 for a mistake in a file or a chart that would replace one, and 2 for a wrong option or a file that can't be read or written.

## Input
Both files are CSV. Lengths are in meters, and times look like `2027-01-07 06:30`, all on one clock with no daylight saving.

A line break inside any cell is a mistake, even in the header or in a column that's ignored, since two stray quotes, such as ditto marks, would swallow the rows between them. That also refuses a real note of two lines.

The tide table has `time,height` for each high and low water, and has to cover the log. It's refused if any row is more than `--tide-gap` minutes after the one above it, since a tide may be missing. That's 540 by default, so a port with one tide a day needs a larger `--tide-gap`, which can be up to 1440.

That check goes by time alone, so two high or two low waters in a row are accepted. It can't see a mistyped height, or a missing row that leaves a gap within the limit. Either could still send a ship in without enough water.

The log has `time,event,name,end,draft,minutes,ready,surge`, and may also have `closes` and `reopens`. It's in order of time:

| Event | Cells | Meaning |
|-|-|-|
| `arrive` | name, end, draft, minutes, ready | A ship is announced at the `sea` or `harbor` end, and takes `minutes` to get through. With no `ready` time, it's ready now. |
| `delay` | name, ready | It won't be ready until then. |
| `priority` | name | That ship has priority from now until it enters, even if it's delayed. |
| `pilot` | name, end | A new pilot comes on duty there. |
| `off`, `on` | name | A pilot goes off duty, or comes back. |
| `surge` | surge | From now on, the water is this far above the table, or below it if negative. |
| `close` | name, end, closes, reopens | A closure is announced. It runs from `closes`, or now if that's empty, until `reopens`, or further notice. With an `end`, it only applies to ships entering there. |
| `open` | name | That closure ends now, or is called off if it starts now or later. |

`priority` is for a ferry or an emergency, and has to come below the ship's `arrive`. Giving it again, or to a ship that has entered, does nothing. The old queue ignores it. In the new scheduler:
- A ship without priority gives way to a priority ship at either end that could enter before it's through, which is a headway after it leaves. It still goes ahead if it then fits in, with a pilot.
- Among priority ships, the one that can enter soonest goes first, and a tie goes to the one that was ready first.
- A priority ship counts toward a convoy, but never gives way because one is full.
- A closing tide still comes first, and pilots aren't kept or swapped for a priority ship.
- Turns that were already given stay, including the ship's own. Ships are cleared about `--notice` ahead, so give priority before that if you can.

In these lines from [example/closures.csv](example/closures.csv), dredging is planned to stop outbound ships from 09:00 to 12:00, and fog stops all ships from 06:20 until it lifts at 08:00:

    time,event,name,end,draft,minutes,ready,surge,closes,reopens
    2027-01-07 05:00,close,Dredging,harbor,,,,,2027-01-07 09:00,2027-01-07 12:00
    2027-01-07 06:20,close,Fog,,,,,,,
    2027-01-07 08:00,open,Fog,,,,,,,

A closure bars a passage that enters before it ends and leaves after it starts. So a ship may leave in the minute that it starts, or enter in the minute that it ends. A barred ship that entered before the announcement finishes its passage, and is listed as "Caught by a closure". The chart shades closures as they turned out.

Closures may overlap, and may run past the tide table. Each holds its name from its `close` until the minute that it ends or is called off. It's a mistake to `close` a name that's held or `open` one that isn't, or for `closes` to be in the past or `reopens` no later than the start.

Other columns are ignored. But if the header lacks `closes` or `reopens`, a `close` row with anything but blanks in an ignored column is a mistake, since that may be its time under a misspelled heading. So to keep notes on closures, give the header both columns.

## Keeping a turn
A ship is held back from when a delay, low water or a closure costs it its turn, until it's cleared again. If a cleared ship loses its pilot, the new scheduler shares out the pilots again. If that isn't enough, it clears held-back ships to carry pilots across: one if one will do, or else two. It prefers those held back most recently, each at the first minute that works. A turn that needs three may still be lost, and so may one of several turns that need three between them.

## What's proved and what's tested
Proved of the passages that the new scheduler returns, for any log that's accepted (`replay` in src/dispatch.stet, in the terms of src/safety.stet):
- Opposing ships are never in the channel together, and ships keep a headway apart.
- By all that the log had said when it entered, each ship was ready, wasn't barred by a closure, and had its draft and the under-keel clearance for every minute of its passage. A later surge or closure can still catch it.
- Each ship has a pilot aboard who was on duty when it entered. A pilot starts at the end that the log gives, is never in two places at once, and only changes ends aboard a ship or by a launch that takes its full time.
- Each ship in the log sails once or is still waiting. None is left waiting that could have gone once all was quiet. All is quiet two launch crossings after the last event and the last passage, or a headway after them if that's longer.
- A cleared ship sails at its turn, or is listed as having lost it. It only loses it to a delay, low water or a closure that rules the turn out, or because its own pilot is off duty or can't get there without a ship that's been held back. Finding it another pilot is only tested.

Proved of each choice of the next ship to clear (`final_choice` in src/convoys.stet):
- No waiting ship's tide closes before the chosen ship is through, unless the chosen ship's own tide closes at least as soon.
- Even then, no other ship's tide closes before the chosen ship is through, if that other could itself have been through by the last chance of every other waiting ship that could enter before then.
- A ship without priority isn't chosen if a priority ship could enter before it's through, and a priority ship isn't chosen if another could enter sooner. The exception is a ship whose tide is closing.

A tide is closing if it closes within two hours after a ship that might have gone next would be through, or within the launch's time if that's longer. That may be a third, slower ship, so a priority ship can give way to a tide that it wouldn't have put at risk. It also gives way to a ship that would cost no other its tide, but would lose its own behind one whose tide is closing. The table's end closes every ship's tide, even a shallow one's. A closure can close a tide too, and which closures count is only tested.

Those two rules only weigh waiting ships that have a pilot and room in the channel. A ship can still miss its tide, and a priority ship can still wait, for want of a pilot, behind turns that were already given, or behind a ship that's cleared to save a turn. That the scheduler then clears the chosen ship is only tested.

Proved of the input:
- No report or chart is made from a tide table with two neighboring rows more than `--tide-gap` apart (src/main.stet).
- The port's rules and charted depth are read from the options as given. A table that's accepted has one tide for each row, with that row's time and height, whatever `--tide-gap` is.

The proofs stop there. They take the depths from the C code, and the table's rows and the log's events from the parsers, as given, and they're about replays that finish. They don't rule out a crash or a hang, and don't say that a ship goes as early as it could.

**Checked on every run:** a plan that saves a turn by changing pilots is safe, and the old queue sends no ship twice. The program stops if either check fails.

**Only tested,** with examples and, where it says so, on random ports with their own tides, dates and rules, with and without closures and priority:
- The depths, against a plain rule of twelfths on random tables.
- The old queue. On random ports it keeps ships apart, ready and afloat, sends none that a known closure bars, and leaves none behind. Its passages are the same with or without priority.
- The rest of the choice of ships, such as convoys, ties, which of several ships goes to save its tide, and fitting in ahead of a priority ship, against a plain model on random ports with pilots to spare. With few pilots there are only examples.
- That a turn is saved whenever sharing out the pilots again would do it, alone or with later turns for one or two held-back ships, and which ships and minutes are used, against trying every way on small random ports.
- That the schedulers' passages reach the report, with their waits, missed tides, ships caught by a surge or a closure, and the old passages with a pilot at the wrong end, against a plain count on random ports.
- That the options reach both schedulers, by running the command on examples and random ports.
- That a table within `--tide-gap` is accepted and gives the same report at the tightest limit and the loosest, and that a refusal names the first gap, on random tables.
- That every line of an accepted file is a row of its own, on random files with stray quotes.
- Reading the files, the report's text and the chart.

A year of 50 ships a day takes about ten seconds, with or without priority, or fifteen with three hours' dredging every day. Time grows with the backlog times the length of the log: about a minute if 900 of those ships can never go, about five if the channel is closed all year, and about nine if there's only one pilot and half of them are left waiting.
