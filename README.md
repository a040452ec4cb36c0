# Turns in the Channel

Replays a port's log through two schedulers for its one-way channel, and shows which passages differ and which tides are missed.

- **The old one** is the C module in legacy/. It's first come, first served, and doesn't know which end a pilot is at. It also calculates the depth, which both use.
- **The new one** clears ships ahead of time, lets a ship whose tide is closing go first, and tracks each pilot, who changes ends aboard a ship or by launch.

It needs a C compiler to build, and the folder main.foreign beside it to run.

    stet build
    tmp/main example/tides.csv example/log.csv --depth 9.5 --chart tmp/chart.svg

That draws the chart, and prints [example/report.txt](example/report.txt), which begins:

                              Old  New
    Ships through              11   11
    Still waiting               0    0
    Minutes waited          1,015  401
    Tides missed                1    0

`--depth` is the charted depth at the shallowest point. `--help` lists the port's other rules, such as the convoy size and the launch's time. The exit code is 1 for a mistake in a file or a chart that would replace one, and 2 for a wrong option or a file that can't be read or written.

## Input
Both files are CSV. Lengths are in meters, and times look like `2027-01-07 06:30`, all on one clock with no daylight saving.

The tide table has `time,height` for each high and low water, and has to cover the log. The log has `time,event,name,end,draft,minutes,ready,surge`, in order of time:

| Event | Cells | Meaning |
|-|-|-|
| `arrive` | name, end, draft, minutes, ready | A ship is announced at the `sea` or `harbor` end, and takes `minutes` to get through. With no `ready` time, it's ready now. |
| `delay` | name, ready | It won't be ready until then. |
| `pilot` | name, end | A new pilot comes on duty there. |
| `off`, `on` | name | A pilot goes off duty, or comes back. |
| `surge` | surge | From now on, the water is this far above the table, or below it if negative. |

## What's proved and what's tested
Proved of the new scheduler's channel (src/channel.stet), whichever ships it's asked to clear:
- Opposing ships are never in the channel together.
- Only cleared ships sail. By the latest news, every cleared ship has enough depth for each minute of its passage, and a pilot on duty who can be at its end in time.
- Each of a pilot's trips starts where the last one ended, and after it.
- Neither waiting nor clearing another ship costs a cleared ship its turn. News withdraws a turn only if the ship won't be ready, won't have the depth, or won't have its pilot.

A ship that has lost its pilot gets its turn back if the pilots can be shared out again. Each such plan is checked at run time, and finding one is only tested, against trying every way.

Also only tested: all the C code, including the depths that the proofs take as given; reading the files and recording the news; that no ship is forgotten or sent early; the choice of convoys; and the report and the chart. That no ship is sent twice is checked on every run.

A year of 50 ships a day takes a few seconds. Time grows with the backlog, to about a minute if 900 of those ships can never go.
