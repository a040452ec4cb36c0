// What the command reports when the channel is closed.
import server/scenarios { CommandResult }
import ../main { example_closures, run_log }

test "in the example of closures, one ship waits for the fog and one for the dredging"
    with scenarios {
  printed = run_log(example_closures).stdout
  expect printed.contains("06:30  2027-01-07 08:00 Ada  2027-01-07 08:00 Ada")
  expect printed.contains("09:30  2027-01-07 12:00 Ada  2027-01-07 12:00 Ada")
}

test "fog catches a ship under way, and holds the rest until it lifts" with scenarios {
  log = """
    time,event,name,end,draft,minutes,ready,surge,closes,reopens
    2027-01-07 05:00,pilot,Ada,sea,,,,,,
    2027-01-07 05:00,pilot,Bram,sea,,,,,,
    2027-01-07 05:00,arrive,Osprey,sea,6.00,40,2027-01-07 06:00,,,
    2027-01-07 05:00,arrive,Tern,sea,6.00,40,2027-01-07 06:30,,,
    2027-01-07 06:20,close,Fog,,,,,,,
    2027-01-07 08:00,open,Fog,,,,,,,
    2027-01-07 08:40,close,Fog,,,,,,,
    2027-01-07 09:00,arrive,Maren,harbor,6.00,40,,,,
    """
  stdout = """
                              Old    New
    Ships through               2      2
    Still waiting               1      1
    Minutes waited          1,429  1,429
    Tides missed                0      0
    Pilot at the wrong end      0      0
    Caught by a surge           0      0
    Caught by a closure         1      1

    Passages that differ: 0 of 3
    Ship    Heading   Due               Old entry, pilot       New entry, pilot       Change
    Osprey  inbound   2027-01-07 06:00  2027-01-07 06:00 Ada   2027-01-07 06:00 Ada   same
    Tern    inbound   2027-01-07 06:30  2027-01-07 08:00 Bram  2027-01-07 08:00 Bram  same
    Maren   outbound  2027-01-07 09:00  still waiting          still waiting          same

    Hazards
    Ship    In   Entry, pilot          Hazard
    Osprey  Old  2027-01-07 06:00 Ada  Caught by a closure
    Osprey  New  2027-01-07 06:00 Ada  Caught by a closure

    Turns that the new scheduler withdrew
    Ship  Turn              Withdrawn         Because
    Tern  2027-01-07 06:30  2027-01-07 06:20  the channel was closed

    """
  expect run_log(log) == CommandResult { stdout }
}

test "a closure scraps the old convoy, but only the new turn that it bars" with scenarios {
  log = """
    time,event,name,end,draft,minutes,ready,surge,closes,reopens
    2027-01-07 05:00,pilot,Ada,sea,,,,,,
    2027-01-07 05:00,pilot,Bram,sea,,,,,,
    2027-01-07 05:00,pilot,Chen,sea,,,,,,
    2027-01-07 05:00,arrive,Osprey,sea,6.00,40,2027-01-07 06:00,,,
    2027-01-07 05:00,arrive,Tern,sea,6.00,40,2027-01-07 06:00,,,
    2027-01-07 05:00,arrive,Dunlin,sea,6.00,40,2027-01-07 06:00,,,
    2027-01-07 06:05,close,Divers,,,,,,2027-01-07 06:50,2027-01-07 07:30
    2027-01-07 06:05,close,Survey,,,,,,2027-01-07 07:20,2027-01-07 08:00
    """
  stdout = """
                            Old  New
    Ships through             3    3
    Still waiting             0    0
    Minutes waited          250  130
    Tides missed              0    0
    Pilot at the wrong end    0    0
    Caught by a surge         0    0
    Caught by a closure       0    0

    Passages that differ: 2 of 3
    Ship    Heading  Due               Old entry, pilot       New entry, pilot       Change
    Osprey  inbound  2027-01-07 06:00  2027-01-07 06:00 Ada   2027-01-07 06:00 Ada   same
    Tern    inbound  2027-01-07 06:00  2027-01-07 08:00 Bram  2027-01-07 06:10 Bram  1h50 earlier
    Dunlin  inbound  2027-01-07 06:00  2027-01-07 08:10 Chen  2027-01-07 08:00 Chen  0h10 earlier

    Turns that the new scheduler withdrew
    Ship    Turn              Withdrawn         Because
    Dunlin  2027-01-07 06:20  2027-01-07 06:05  the channel was closed

    """
  expect run_log(log) == CommandResult { stdout }
}

test "one closure ends early and another is called off, and no cleared ship moves up"
    with scenarios {
  log = """
    time,event,name,end,draft,minutes,ready,surge,closes,reopens
    2027-01-07 05:00,pilot,Ada,sea,,,,,,
    2027-01-07 05:00,pilot,Bram,sea,,,,,,
    2027-01-07 05:00,close,Dredging,,,,,,2027-01-07 06:00,2027-01-07 08:00
    2027-01-07 05:00,close,Regatta,,,,,,2027-01-07 09:00,2027-01-07 12:00
    2027-01-07 05:30,arrive,Osprey,sea,6.00,40,2027-01-07 06:10,,,
    2027-01-07 07:30,open,Dredging,,,,,,,
    2027-01-07 07:30,arrive,Tern,sea,6.00,40,,,,
    2027-01-07 08:00,arrive,Maren,harbor,6.00,40,2027-01-07 09:30,,,
    2027-01-07 08:45,open,Regatta,,,,,,,
    """
  stdout = """
                            Old  New
    Ships through             3    3
    Still waiting             0    0
    Minutes waited           90  110
    Tides missed              0    0
    Pilot at the wrong end    0    0
    Caught by a surge         0    0
    Caught by a closure       0    0

    Passages that differ: 2 of 3
    Ship    Heading   Due               Old entry, pilot       New entry, pilot       Change
    Osprey  inbound   2027-01-07 06:10  2027-01-07 07:30 Ada   2027-01-07 08:00 Ada   0h30 later
    Tern    inbound   2027-01-07 07:30  2027-01-07 07:40 Bram  2027-01-07 07:30 Bram  0h10 earlier
    Maren   outbound  2027-01-07 09:30  2027-01-07 09:30 Ada   2027-01-07 09:30 Ada   same

    """
  expect run_log(log) == CommandResult { stdout }
}

test "a turn is lost if a barred ship was to bring its pilot, and the launch is too late"
    with scenarios {
  log = """
    time,event,name,end,draft,minutes,ready,surge,closes,reopens
    2027-01-07 05:00,pilot,Ada,sea,,,,,,
    2027-01-07 05:00,arrive,Tern,sea,6.00,30,2027-01-07 06:00,,,
    2027-01-07 05:00,arrive,Maren,harbor,6.00,40,2027-01-07 06:40,,,
    2027-01-07 05:58,close,Swell,sea,,,,,,2027-01-07 09:00
    """
  stdout = """
                            Old  New
    Ships through             2    2
    Still waiting             0    0
    Minutes waited          180  183
    Tides missed              0    0
    Pilot at the wrong end    0    0
    Caught by a surge         0    0
    Caught by a closure       0    0

    Passages that differ: 1 of 2
    Ship   Heading   Due               Old entry, pilot      New entry, pilot      Change
    Tern   inbound   2027-01-07 06:00  2027-01-07 09:00 Ada  2027-01-07 09:00 Ada  same
    Maren  outbound  2027-01-07 06:40  2027-01-07 06:40 Ada  2027-01-07 06:43 Ada  0h03 later

    Turns that the new scheduler withdrew
    Ship   Turn              Withdrawn         Because
    Tern   2027-01-07 06:00  2027-01-07 05:58  the channel was closed
    Maren  2027-01-07 06:40  2027-01-07 05:58  no pilot could be there

    """
  expect run_log(log) == CommandResult { stdout }
}

test "a deep ship whose tide ends during dredging goes first" with scenarios {
  log = """
    time,event,name,end,draft,minutes,ready,surge,closes,reopens
    2027-01-07 02:00,pilot,Ada,sea,,,,,,
    2027-01-07 02:00,pilot,Bram,harbor,,,,,,
    2027-01-07 02:30,close,Dredging,,,,,,2027-01-07 05:50,2027-01-07 07:52
    2027-01-07 03:00,arrive,Maren,harbor,6.00,40,2027-01-07 04:40,,,
    2027-01-07 03:00,arrive,Deep,sea,12.00,40,2027-01-07 04:50,,,
    """
  stdout = """
                            Old  New
    Ships through             2    2
    Still waiting             0    0
    Minutes waited          736  192
    Tides missed              1    0
    Pilot at the wrong end    0    0
    Caught by a surge         0    0
    Caught by a closure       0    0

    Passages that differ: 2 of 2
    Ship   Heading   Due               Old entry, pilot       New entry, pilot      Change
    Maren  outbound  2027-01-07 04:40  2027-01-07 04:40 Ada   2027-01-07 07:52 Ada  3h12 later
    Deep   inbound   2027-01-07 04:50  2027-01-07 17:06 Bram  2027-01-07 04:50 Ada  12h16 earlier

    Missed tides
    Ship  First chance      Last chance       Missed by
    Deep  2027-01-07 04:50  2027-01-07 05:10  Old

    """
  expect run_log(log) == CommandResult { stdout }
}

test "a deep ship that can still use its tide after dredging gains nothing" with scenarios {
  log = """
    time,event,name,end,draft,minutes,ready,surge,closes,reopens
    2027-01-07 02:00,pilot,Ada,sea,,,,,,
    2027-01-07 02:00,pilot,Bram,harbor,,,,,,
    2027-01-07 02:30,close,Dredging,,,,,,2027-01-07 05:50,2027-01-07 07:51
    2027-01-07 03:00,arrive,Maren,harbor,6.00,40,2027-01-07 04:40,,,
    2027-01-07 03:00,arrive,Deep,sea,12.00,40,2027-01-07 04:50,,,
    """
  stdout = """
                            Old  New
    Ships through             2    2
    Still waiting             0    0
    Minutes waited          181  181
    Tides missed              0    0
    Pilot at the wrong end    0    0
    Caught by a surge         0    0
    Caught by a closure       0    0

    Passages that differ: 0 of 2
    Ship   Heading   Due               Old entry, pilot       New entry, pilot       Change
    Maren  outbound  2027-01-07 04:40  2027-01-07 04:40 Ada   2027-01-07 04:40 Bram  same
    Deep   inbound   2027-01-07 04:50  2027-01-07 07:51 Bram  2027-01-07 07:51 Ada   same

    """
  expect run_log(log) == CommandResult { stdout }
}

test "a tide that was all barred isn't missed, and one that was partly barred isn't split"
    with scenarios {
  log = """
    time,event,name,end,draft,minutes,ready,surge,closes,reopens
    2027-01-07 03:00,pilot,Ada,harbor,,,,,,
    2027-01-07 03:30,close,Swell,sea,,,,,,2027-01-07 09:00
    2027-01-07 04:00,arrive,Deep,sea,12.00,40,,,,
    2027-01-07 05:00,arrive,Maren,harbor,6.00,40,,,,
    2027-01-07 12:00,off,Ada,,,,,,,
    2027-01-07 13:00,close,Divers,,,,,,2027-01-07 16:00,2027-01-07 17:30
    2027-01-07 13:00,close,Survey,,,,,,2027-01-07 18:30,2027-01-07 18:40
    2027-01-07 22:00,on,Ada,,,,,,,
    """
  stdout = """
                              Old    New
    Ships through               2      2
    Still waiting               0      0
    Minutes waited          1,511  1,511
    Tides missed                1      1
    Pilot at the wrong end      0      0
    Caught by a surge           0      0
    Caught by a closure         0      0

    Passages that differ: 0 of 2
    Ship   Heading   Due               Old entry, pilot      New entry, pilot      Change
    Deep   inbound   2027-01-07 04:00  2027-01-08 05:11 Ada  2027-01-08 05:11 Ada  same
    Maren  outbound  2027-01-07 05:00  2027-01-07 05:00 Ada  2027-01-07 05:00 Ada  same

    Missed tides
    Ship  First chance      Last chance       Missed by
    Deep  2027-01-07 17:30  2027-01-07 20:12  Old, New

    """
  expect run_log(log) == CommandResult { stdout }
}
