// What the command reports when a cleared ship's turn is at stake.
import server/scenarios { CommandResult }
import ../main { new_years_tides, run_log }

test "a ship that was held back earlier brings the pilot for a turn" with scenarios {
  log = """
    time,event,name,end,draft,minutes,ready,surge
    2027-01-07 03:00,pilot,Ada,sea,,,,
    2027-01-07 03:00,arrive,Auk,sea,6,25,2027-01-07 05:00,
    2027-01-07 03:00,arrive,Tern,sea,6,30,2027-01-07 06:00,
    2027-01-07 03:00,arrive,Maren,harbor,12.7,30,2027-01-07 06:40,
    2027-01-07 03:00,arrive,Barge,sea,6,60,2027-01-07 06:02,
    2027-01-07 04:30,delay,Auk,,,,2027-01-07 06:05,
    2027-01-07 05:58,delay,Tern,,,,2027-01-07 12:00,
    """
  stdout = """
                              Old  New
    Ships through               4    4
    Still waiting               0    0
    Minutes waited          1,209  503
    Tides missed                1    0
    Pilot at the wrong end      1    0
    Caught by a surge           0    0

    Passages that differ: 3 of 4
    Ship   Heading   Due               Old entry, pilot      New entry, pilot      Change
    Auk    inbound   2027-01-07 05:00  2027-01-07 07:12 Ada  2027-01-07 06:05 Ada  1h07 earlier
    Tern   inbound   2027-01-07 06:00  2027-01-07 12:00 Ada  2027-01-07 12:00 Ada  same
    Maren  outbound  2027-01-07 06:40  2027-01-07 18:37 Ada  2027-01-07 06:40 Ada  11h57 earlier
    Barge  inbound   2027-01-07 06:02  2027-01-07 06:02 Ada  2027-01-07 07:20 Ada  1h18 later

    Missed tides
    Ship   First chance      Last chance       Missed by
    Maren  2027-01-07 06:40  2027-01-07 06:41  Old

    Hazards
    Ship  In   Entry, pilot          Hazard
    Auk   Old  2027-01-07 07:12 Ada  Pilot at the wrong end

    Turns that the new scheduler withdrew
    Ship  Turn              Withdrawn         Because
    Auk   2027-01-07 05:00  2027-01-07 04:30  the ship was delayed
    Tern  2027-01-07 06:00  2027-01-07 05:58  the ship was delayed

    """
  expect run_log(log) == CommandResult { stdout }
}

test "two ships that were held back save a turn that neither could alone" with scenarios {
  log = """
    time,event,name,end,draft,minutes,ready,surge
    2027-01-07 03:00,pilot,Ada,sea,,,,
    2027-01-07 03:00,arrive,Auk,sea,6,30,2027-01-07 06:00,
    2027-01-07 03:00,arrive,Maren,harbor,6,30,2027-01-07 06:50,
    2027-01-07 03:00,arrive,Gull,sea,6,30,2027-01-07 07:30,
    2027-01-07 03:00,arrive,Skua,harbor,6,30,2027-01-07 08:20,
    2027-01-07 05:55,delay,Auk,,,,2027-01-07 06:05,
    2027-01-07 05:55,delay,Gull,,,,2027-01-07 07:35,
    2027-01-07 05:55,arrive,Barge,sea,6,60,2027-01-07 06:00,
    """
  stdout = """
                            Old  New
    Ships through             5    5
    Still waiting             0    0
    Minutes waited          240  190
    Tides missed              0    0
    Pilot at the wrong end    0    0
    Caught by a surge         0    0

    Passages that differ: 5 of 5
    Ship   Heading   Due               Old entry, pilot      New entry, pilot      Change
    Auk    inbound   2027-01-07 06:00  2027-01-07 07:50 Ada  2027-01-07 06:05 Ada  1h45 earlier
    Maren  outbound  2027-01-07 06:50  2027-01-07 07:10 Ada  2027-01-07 06:50 Ada  0h20 earlier
    Gull   inbound   2027-01-07 07:30  2027-01-07 09:10 Ada  2027-01-07 07:35 Ada  1h35 earlier
    Skua   outbound  2027-01-07 08:20  2027-01-07 08:30 Ada  2027-01-07 08:20 Ada  0h10 earlier
    Barge  inbound   2027-01-07 06:00  2027-01-07 06:00 Ada  2027-01-07 09:00 Ada  3h00 later

    Turns that the new scheduler withdrew
    Ship  Turn              Withdrawn         Because
    Auk   2027-01-07 06:00  2027-01-07 05:55  the ship was delayed
    Gull  2027-01-07 07:30  2027-01-07 05:55  the ship was delayed

    """
  expect run_log(log, options: "--launch 90 --notice 180") == CommandResult { stdout }
}

test "a delay counts in the minute of the ship's turn, and is dropped once it has entered"
    with scenarios {
  log = """
    time,event,name,end,draft,minutes,ready,surge
    2027-01-01 00:00,pilot,Ada,sea,,,,
    2027-01-01 00:00,pilot,Bo,sea,,,,
    2027-01-01 03:00,arrive,Tern,sea,6.00,40,2027-01-01 06:00,
    2027-01-01 03:00,arrive,Gull,sea,6.00,40,2027-01-01 08:00,
    2027-01-01 06:01,delay,Tern,,,,2027-01-01 12:00,
    2027-01-01 08:00,delay,Gull,,,,2027-01-01 12:00,
    """
  stdout = """
                            Old  New
    Ships through             2    2
    Still waiting             0    0
    Minutes waited          240  240
    Tides missed              0    0
    Pilot at the wrong end    0    0
    Caught by a surge         0    0

    Passages that differ: 0 of 2
    Ship  Heading  Due               Old entry, pilot      New entry, pilot      Change
    Tern  inbound  2027-01-01 06:00  2027-01-01 06:00 Ada  2027-01-01 06:00 Ada  same
    Gull  inbound  2027-01-01 08:00  2027-01-01 12:00 Bo   2027-01-01 12:00 Bo   same

    Turns that the new scheduler withdrew
    Ship  Turn              Withdrawn         Because
    Gull  2027-01-01 08:00  2027-01-01 08:00  the ship was delayed

    """
  expect run_log(log, new_years_tides) == CommandResult { stdout }
}

test "a cleared ship gets the pilot who comes on duty, ahead of a ship that's ready sooner"
    with scenarios {
  log = """
    time,event,name,end,draft,minutes,ready,surge
    2027-01-01 00:00,pilot,Ada,sea,,,,
    2027-01-01 03:00,arrive,Tern,sea,6.00,40,2027-01-01 06:20,
    2027-01-01 06:00,off,Ada,,,,,
    2027-01-01 06:00,pilot,Bo,sea,,,,
    2027-01-01 06:00,arrive,Gull,sea,6.00,40,,
    """
  stdout = """
                            Old  New
    Ships through             2    2
    Still waiting             0    0
    Minutes waited           30  105
    Tides missed              0    0
    Pilot at the wrong end    1    0
    Caught by a surge         0    0

    Passages that differ: 2 of 2
    Ship  Heading  Due               Old entry, pilot     New entry, pilot     Change
    Tern  inbound  2027-01-01 06:20  2027-01-01 06:50 Bo  2027-01-01 06:20 Bo  0h30 earlier
    Gull  inbound  2027-01-01 06:00  2027-01-01 06:00 Bo  2027-01-01 07:45 Bo  1h45 later

    Hazards
    Ship  In   Entry, pilot         Hazard
    Tern  Old  2027-01-01 06:50 Bo  Pilot at the wrong end

    """
  expect run_log(log, new_years_tides) == CommandResult { stdout }
}

test "of two held-back ships that could bring a pilot, the more recent one does" with scenarios {
  log = """
    time,event,name,end,draft,minutes,ready,surge
    2027-01-01 00:00,pilot,Ada,sea,,,,
    2027-01-01 01:00,arrive,Auk,sea,6.00,25,2027-01-01 02:00,
    2027-01-01 01:00,arrive,Gull,sea,6.00,25,2027-01-01 04:00,
    2027-01-01 01:00,arrive,Tern,sea,6.00,30,2027-01-01 06:00,
    2027-01-01 01:00,arrive,Maren,harbor,6.00,30,2027-01-01 06:40,
    2027-01-01 01:30,delay,Auk,,,,2027-01-01 06:01,
    2027-01-01 03:30,delay,Gull,,,,2027-01-01 06:05,
    2027-01-01 05:58,delay,Tern,,,,2027-01-01 12:00,
    """
  stdout = """
                            Old  New
    Ships through             4    4
    Still waiting             0    0
    Minutes waited          788  805
    Tides missed              0    0
    Pilot at the wrong end    1    0
    Caught by a surge         0    0

    Passages that differ: 3 of 4
    Ship   Heading   Due               Old entry, pilot      New entry, pilot      Change
    Auk    inbound   2027-01-01 02:00  2027-01-01 06:01 Ada  2027-01-01 07:20 Ada  1h19 later
    Gull   inbound   2027-01-01 04:00  2027-01-01 06:36 Ada  2027-01-01 06:05 Ada  0h31 earlier
    Tern   inbound   2027-01-01 06:00  2027-01-01 12:00 Ada  2027-01-01 12:00 Ada  same
    Maren  outbound  2027-01-01 06:40  2027-01-01 07:11 Ada  2027-01-01 06:40 Ada  0h31 earlier

    Hazards
    Ship  In   Entry, pilot          Hazard
    Gull  Old  2027-01-01 06:36 Ada  Pilot at the wrong end

    Turns that the new scheduler withdrew
    Ship  Turn              Withdrawn         Because
    Auk   2027-01-01 02:00  2027-01-01 01:30  the ship was delayed
    Gull  2027-01-01 04:00  2027-01-01 03:30  the ship was delayed
    Tern  2027-01-01 06:00  2027-01-01 05:58  the ship was delayed

    """
  expect run_log(log, new_years_tides) == CommandResult { stdout }
}
