// What the command reports when ships have priority.
import server/scenarios { CommandResult }
import ../main { new_years_tides, run_log }

test "a ferry with priority goes before a ship that was ready first" with scenarios {
  log = """
    time,event,name,end,draft,minutes,ready,surge
    2027-01-01 00:00,pilot,Ada,sea,,,,
    2027-01-01 00:00,pilot,Bo,harbor,,,,
    2027-01-01 03:00,arrive,Tern,sea,6.00,40,2027-01-01 06:00,
    2027-01-01 03:00,arrive,Ferry,harbor,5.00,30,2027-01-01 06:20,
    2027-01-01 04:00,priority,Ferry,,,,,
    """
  stdout = """
                            Old  New
    Ships through             2    2
    Still waiting             0    0
    Minutes waited           30   60
    Tides missed              0    0
    Pilot at the wrong end    0    0
    Caught by a surge         0    0

    Passages that differ: 2 of 2
    Ship   Heading   Due               Old entry, pilot      New entry, pilot      Change
    Tern   inbound   2027-01-01 06:00  2027-01-01 06:00 Ada  2027-01-01 07:00 Ada  1h00 later
    Ferry  outbound  2027-01-01 06:20  2027-01-01 06:50 Bo   2027-01-01 06:20 Bo   0h30 earlier

    """
  expect run_log(log, new_years_tides) == CommandResult { stdout }
}

test "a ship only gives way to a priority ship that could enter before it's through"
    with scenarios {
  log = """
    time,event,name,end,draft,minutes,ready,surge
    2027-01-01 00:00,pilot,Ada,sea,,,,
    2027-01-01 00:00,pilot,Bo,harbor,,,,
    2027-01-01 03:00,arrive,Tern,sea,6.00,40,2027-01-01 06:00,
    2027-01-01 03:00,arrive,Ferry,harbor,5.00,30,2027-01-01 06:50,
    2027-01-01 03:00,priority,Ferry,,,,,
    2027-01-01 08:00,arrive,Maren,sea,6.00,40,2027-01-01 12:00,
    2027-01-01 08:00,arrive,Liner,harbor,7.00,30,2027-01-01 12:49,
    2027-01-01 08:00,priority,Liner,,,,,
    """
  stdout = """
                            Old  New
    Ships through             4    4
    Still waiting             0    0
    Minutes waited            1   89
    Tides missed              0    0
    Pilot at the wrong end    0    0
    Caught by a surge         0    0

    Passages that differ: 2 of 4
    Ship   Heading   Due               Old entry, pilot      New entry, pilot      Change
    Tern   inbound   2027-01-01 06:00  2027-01-01 06:00 Ada  2027-01-01 06:00 Ada  same
    Ferry  outbound  2027-01-01 06:50  2027-01-01 06:50 Bo   2027-01-01 06:50 Bo   same
    Maren  inbound   2027-01-01 12:00  2027-01-01 12:00 Ada  2027-01-01 13:29 Bo   1h29 later
    Liner  outbound  2027-01-01 12:49  2027-01-01 12:50 Bo   2027-01-01 12:49 Ada  0h01 earlier

    """
  expect run_log(log, new_years_tides) == CommandResult { stdout }
}

test "when the fog lifts, a priority ship goes before those that have waited longer"
    with scenarios {
  log = """
    time,event,name,end,draft,minutes,ready,surge,closes,reopens
    2027-01-01 00:00,pilot,Ada,sea,,,,,,
    2027-01-01 00:00,pilot,Bo,harbor,,,,,,
    2027-01-01 00:00,pilot,Cy,sea,,,,,,
    2027-01-01 05:00,close,Fog,,,,,,,
    2027-01-01 05:10,arrive,Tern,sea,6.00,40,,,,
    2027-01-01 05:30,arrive,Maren,sea,6.00,40,,,,
    2027-01-01 06:30,arrive,Skua,harbor,6.00,30,,,,
    2027-01-01 07:00,priority,Skua,,,,,,,
    2027-01-01 08:00,open,Fog,,,,,,,
    """
  stdout = """
                            Old  New
    Ships through             3    3
    Still waiting             0    0
    Minutes waited          480  500
    Tides missed              0    0
    Pilot at the wrong end    0    0
    Caught by a surge         0    0
    Caught by a closure       0    0

    Passages that differ: 3 of 3
    Ship   Heading   Due               Old entry, pilot      New entry, pilot      Change
    Tern   inbound   2027-01-01 05:10  2027-01-01 08:00 Ada  2027-01-01 08:40 Ada  0h40 later
    Maren  inbound   2027-01-01 05:30  2027-01-01 08:10 Bo   2027-01-01 08:50 Cy   0h40 later
    Skua   outbound  2027-01-01 06:30  2027-01-01 09:00 Cy   2027-01-01 08:00 Bo   1h00 earlier

    """
  expect run_log(log, new_years_tides) == CommandResult { stdout }
}

test "a priority ship doesn't give way after a full convoy" with scenarios {
  log = """
    time,event,name,end,draft,minutes,ready,surge
    2027-01-01 00:00,pilot,Ada,sea,,,,
    2027-01-01 00:00,pilot,Cy,sea,,,,
    2027-01-01 00:00,pilot,Di,sea,,,,
    2027-01-01 00:00,pilot,Ed,sea,,,,
    2027-01-01 00:00,pilot,Flo,sea,,,,
    2027-01-01 00:00,pilot,Bo,harbor,,,,
    2027-01-01 03:00,arrive,Tern,sea,6.00,40,2027-01-01 06:00,
    2027-01-01 03:00,arrive,Skua,sea,6.00,40,2027-01-01 06:10,
    2027-01-01 03:00,arrive,Gull,sea,6.00,40,2027-01-01 06:20,
    2027-01-01 03:00,arrive,Auk,sea,6.00,40,2027-01-01 06:30,
    2027-01-01 03:00,arrive,Maren,harbor,6.00,40,2027-01-01 06:05,
    2027-01-01 05:35,arrive,Ferry,sea,5.00,40,2027-01-01 06:40,
    2027-01-01 05:35,priority,Ferry,,,,,
    """
  stdout = """
                            Old  New
    Ships through             6    6
    Still waiting             0    0
    Minutes waited          165   85
    Tides missed              0    0
    Pilot at the wrong end    0    0
    Caught by a surge         0    0

    Passages that differ: 2 of 6
    Ship   Heading   Due               Old entry, pilot      New entry, pilot      Change
    Tern   inbound   2027-01-01 06:00  2027-01-01 06:00 Ada  2027-01-01 06:00 Ada  same
    Skua   inbound   2027-01-01 06:10  2027-01-01 06:10 Cy   2027-01-01 06:10 Cy   same
    Gull   inbound   2027-01-01 06:20  2027-01-01 06:20 Di   2027-01-01 06:20 Di   same
    Auk    inbound   2027-01-01 06:30  2027-01-01 06:30 Ed   2027-01-01 06:30 Ed   same
    Maren  outbound  2027-01-01 06:05  2027-01-01 07:20 Flo  2027-01-01 07:30 Bo   0h10 later
    Ferry  inbound   2027-01-01 06:40  2027-01-01 08:10 Bo   2027-01-01 06:40 Flo  1h30 earlier

    """
  expect run_log(log, new_years_tides) == CommandResult { stdout }
}

test "a priority ship gives way to a closing tide" with scenarios {
  log = """
    time,event,name,end,draft,minutes,ready,surge
    2027-01-01 00:00,pilot,Ada,sea,,,,
    2027-01-01 00:00,pilot,Bo,harbor,,,,
    2027-01-01 03:00,arrive,Ferry,harbor,5.00,30,2027-01-01 07:00,
    2027-01-01 03:00,priority,Ferry,,,,,
    2027-01-01 03:00,arrive,Atlas,sea,11.60,40,2027-01-01 07:10,
    """
  stdout = """
                            Old  New
    Ships through             2    2
    Still waiting             0    0
    Minutes waited          530   60
    Tides missed              1    0
    Pilot at the wrong end    0    0
    Caught by a surge         0    0

    Passages that differ: 2 of 2
    Ship   Heading   Due               Old entry, pilot      New entry, pilot      Change
    Ferry  outbound  2027-01-01 07:00  2027-01-01 07:00 Ada  2027-01-01 08:00 Bo   1h00 later
    Atlas  inbound   2027-01-01 07:10  2027-01-01 16:00 Bo   2027-01-01 07:10 Ada  8h50 earlier

    Missed tides
    Ship   First chance      Last chance       Missed by
    Atlas  2027-01-01 07:10  2027-01-01 07:20  Old

    """
  expect run_log(log, new_years_tides) == CommandResult { stdout }
}

test "priority outlasts a delay, and does nothing if it's given again or too late" with scenarios {
  log = """
    time,event,name,end,draft,minutes,ready,surge
    2027-01-01 00:00,pilot,Ada,sea,,,,
    2027-01-01 00:00,pilot,Bo,harbor,,,,
    2027-01-01 00:00,pilot,Cy,sea,,,,
    2027-01-01 02:00,arrive,Tern,sea,6.00,40,2027-01-01 06:00,
    2027-01-01 02:00,arrive,Liner,sea,7.00,40,2027-01-01 05:50,
    2027-01-01 02:00,priority,Liner,,,,,
    2027-01-01 02:30,arrive,Ferry,harbor,5.00,30,2027-01-01 06:10,
    2027-01-01 02:30,priority,Ferry,,,,,
    2027-01-01 03:00,delay,Liner,,,,2027-01-01 06:20,
    2027-01-01 03:30,priority,Ferry,,,,,
    2027-01-01 10:00,priority,Tern,,,,,
    """
  stdout = """
                            Old  New
    Ships through             3    3
    Still waiting             0    0
    Minutes waited          140  120
    Tides missed              0    0
    Pilot at the wrong end    0    0
    Caught by a surge         0    0

    Passages that differ: 3 of 3
    Ship   Heading   Due               Old entry, pilot      New entry, pilot      Change
    Tern   inbound   2027-01-01 06:00  2027-01-01 06:00 Ada  2027-01-01 07:00 Cy   1h00 later
    Liner  inbound   2027-01-01 05:50  2027-01-01 07:30 Cy   2027-01-01 06:50 Ada  0h40 earlier
    Ferry  outbound  2027-01-01 06:10  2027-01-01 06:50 Bo   2027-01-01 06:10 Bo   0h40 earlier

    """
  expect run_log(log, new_years_tides) == CommandResult { stdout }
}

test "a priority ship that's waiting for water holds up no other" with scenarios {
  log = """
    time,event,name,end,draft,minutes,ready,surge
    2027-01-01 00:00,pilot,Ada,sea,,,,
    2027-01-01 00:00,pilot,Bo,harbor,,,,
    2027-01-01 00:30,arrive,Atlas,sea,11.60,40,2027-01-01 02:00,
    2027-01-01 00:30,priority,Atlas,,,,,
    2027-01-01 00:30,arrive,Maren,harbor,6.00,40,2027-01-01 02:10,
    """
  stdout = """
                            Old  New
    Ships through             2    2
    Still waiting             0    0
    Minutes waited          120  120
    Tides missed              0    0
    Pilot at the wrong end    0    0
    Caught by a surge         0    0

    Passages that differ: 0 of 2
    Ship   Heading   Due               Old entry, pilot      New entry, pilot      Change
    Atlas  inbound   2027-01-01 02:00  2027-01-01 04:00 Bo   2027-01-01 04:00 Ada  same
    Maren  outbound  2027-01-01 02:10  2027-01-01 02:10 Ada  2027-01-01 02:10 Bo   same

    """
  expect run_log(log, new_years_tides) == CommandResult { stdout }
}

test "a priority ship that's announced late waits behind a turn that was already given"
    with scenarios {
  log = """
    time,event,name,end,draft,minutes,ready,surge
    2027-01-01 00:00,pilot,Ada,sea,,,,
    2027-01-01 00:00,pilot,Bo,harbor,,,,
    2027-01-01 03:00,arrive,Tern,sea,6.00,40,2027-01-01 06:00,
    2027-01-01 05:25,arrive,Ferry,harbor,5.00,30,,
    2027-01-01 05:25,priority,Ferry,,,,,
    """
  stdout = """
                            Old  New
    Ships through             2    2
    Still waiting             0    0
    Minutes waited            5   85
    Tides missed              0    0
    Pilot at the wrong end    1    0
    Caught by a surge         0    0

    Passages that differ: 2 of 2
    Ship   Heading   Due               Old entry, pilot      New entry, pilot      Change
    Tern   inbound   2027-01-01 06:00  2027-01-01 06:05 Bo   2027-01-01 06:00 Ada  0h05 earlier
    Ferry  outbound  2027-01-01 05:25  2027-01-01 05:25 Ada  2027-01-01 06:50 Bo   1h25 later

    Hazards
    Ship   In   Entry, pilot          Hazard
    Ferry  Old  2027-01-01 05:25 Ada  Pilot at the wrong end

    """
  expect run_log(log, new_years_tides) == CommandResult { stdout }
}
