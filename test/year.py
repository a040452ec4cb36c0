#!/usr/bin/env python3
"""Replays a year of a busy port, with all 18,250 ships announced on the first day.

It's then replayed with priority for one ship in ten, and then instead with a closure for dredging
every week, and one for fog every day.
"""
import datetime
import os
import random
import re
import subprocess
from xml.etree import ElementTree

MINUTES = 365 * 1440
SHIPS = 365 * 50
FERRIES = range(1, SHIPS, 10)


def time(minute):
    return f"{datetime.datetime(2027, 1, 1) + datetime.timedelta(minutes=minute):%Y-%m-%d %H:%M}"


random.seed(1)
with open("tides.csv", "w") as tides:
    print("time,height", file=tides)
    for index, at in enumerate(range(0, MINUTES + 3 * 1440, 373)):
        print(f"{time(at)},{4.3 if index % 2 else 0.6}", file=tides)

with open("log.csv", "w") as log:
    print("time,event,name,end,draft,minutes,ready,surge", file=log)
    for pilot in range(8):
        print(f"{time(0)},pilot,Pilot {pilot},sea,,,,", file=log)
    for ship in range(SHIPS):
        end = random.choice(["sea", "harbor"])
        draft = random.uniform(11, 12.3) if ship % 4 == 0 else random.uniform(5, 9)
        minutes, ready = random.randrange(30, 55), time(random.randrange(MINUTES))
        print(f"{time(0)},arrive,Ship {ship},{end},{draft:.2f},{minutes},{ready},", file=log)


def replay(log):
    command = [os.environ["PROGRAM"], "tides.csv", log, "--depth", "9.5", "--all", "--chart", "year.svg"]
    return subprocess.run(command, check=True, stdout=subprocess.PIPE, text=True, timeout=60).stdout


def totals(report, title):
    return [int(cell.replace(",", "")) for cell in re.search(rf"{title} +(\S+) +(\S+)", report).groups()]


def waits(report):
    """Each ship's wait under the old queue and the new, by its number."""
    cell = r" +(\S+ \d\d:\d\d)"
    found = {}
    for ship, *times in re.findall(rf"Ship (\d+) +\w+bound{cell}{cell} Pilot \d{cell}", report):
        due, old, new = map(datetime.datetime.fromisoformat, times)
        found[int(ship)] = ((old - due).total_seconds(), (new - due).total_seconds())
    return found


with open("log.csv") as log, open("closures.csv", "w") as closures:
    header, *lines = log.read().splitlines()
    print(f"{header},closes,reopens", *(f"{line},," for line in lines), sep="\n", file=closures)
    for week, at in enumerate(range(120, MINUTES, 7 * 1440)):
        print(f"{time(0)},close,Dredging {week},,,,,,{time(at)},{time(at + 180)}", file=closures)
    for at in range(360, MINUTES, 1440):
        print(f"{time(at)},close,Fog,,,,,,,", file=closures)
        print(f"{time(at + 45)},open,Fog,,,,,,,", file=closures)

with open("log.csv") as log, open("priority.csv", "w") as priority:
    print(log.read(), end="", file=priority)
    for ship in FERRIES:
        print(f"{time(0)},priority,Ship {ship},,,,,", file=priority)

reports = {}
for log in ["log.csv", "priority.csv", "closures.csv"]:
    report = reports[log] = replay(log)
    assert totals(report, "Ships through") == [SHIPS, SHIPS], report[:400]
    old_missed, new_missed = totals(report, "Tides missed")
    assert new_missed < old_missed / 2, report[:400]
    chart = ElementTree.parse("year.svg").getroot()
    assert chart.tag.endswith("svg")

assert [label.text for label in chart.findall(".//{*}text")].count("Fog") == 2 * 365

plain, favored = waits(reports["log.csv"]), waits(reports["priority.csv"])
assert all(plain[ship][0] == favored[ship][0] for ship in range(SHIPS))
before, after = (sum(run[ship][1] for ship in FERRIES) for run in [plain, favored])
assert after < before / 2, (before, after)
