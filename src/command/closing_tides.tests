// What the command reports when two ships' tides are closing. In these tests Atlas's last chance is
// 07:22 and Maren's is 07:32, and Maren is through 50 minutes after it enters.
import server/scenarios { CommandResult }
import ../main { run_log }

test "a ship doesn't lose its tide by giving way to one that's safe" with scenarios {
  log = """
    time,event,name,end,draft,minutes,ready,surge
    2027-01-07 03:00,pilot,Ada,sea,,,,
    2027-01-07 03:00,pilot,Bo,harbor,,,,
    2027-01-07 03:00,arrive,Maren,harbor,12.2,40,2027-01-07 06:00,
    2027-01-07 03:00,arrive,Atlas,sea,12.2,50,2027-01-07 06:45,
    """
  stdout = """
                            Old  New
    Ships through             2    2
    Still waiting             0    0
    Minutes waited            5    5
    Tides missed              0    0
    Pilot at the wrong end    0    0
    Caught by a surge         0    0

    Passages that differ: 0 of 2
    Ship   Heading   Due               Old entry, pilot      New entry, pilot      Change
    Maren  outbound  2027-01-07 06:00  2027-01-07 06:00 Ada  2027-01-07 06:00 Bo   same
    Atlas  inbound   2027-01-07 06:45  2027-01-07 06:50 Bo   2027-01-07 06:50 Ada  same

    """
  expect run_log(log) == CommandResult { stdout }
}

test "a ship that's through at another's very last chance goes first, even before priority"
    with scenarios {
  log = """
    time,event,name,end,draft,minutes,ready,surge
    2027-01-07 03:00,pilot,Ada,sea,,,,
    2027-01-07 03:00,pilot,Bo,harbor,,,,
    2027-01-07 03:00,arrive,Maren,harbor,12.2,40,2027-01-07 06:32,
    2027-01-07 03:00,arrive,Atlas,sea,12.2,50,2027-01-07 06:45,
    2027-01-07 03:00,arrive,Ferry,harbor,6,30,2027-01-07 06:30,
    2027-01-07 03:00,priority,Ferry,,,,,
    """
  stdout = """
                            Old  New
    Ships through             3    3
    Still waiting             0    0
    Minutes waited          679  149
    Tides missed              1    0
    Pilot at the wrong end    0    0
    Caught by a surge         0    0

    Passages that differ: 3 of 3
    Ship   Heading   Due               Old entry, pilot      New entry, pilot      Change
    Maren  outbound  2027-01-07 06:32  2027-01-07 07:10 Bo   2027-01-07 06:32 Bo   0h38 earlier
    Atlas  inbound   2027-01-07 06:45  2027-01-07 17:26 Ada  2027-01-07 07:22 Ada  10h04 earlier
    Ferry  outbound  2027-01-07 06:30  2027-01-07 06:30 Ada  2027-01-07 08:22 Ada  1h52 later

    Missed tides
    Ship   First chance      Last chance       Missed by
    Atlas  2027-01-07 06:45  2027-01-07 07:22  Old

    """
  expect run_log(log) == CommandResult { stdout }
}

test "if each of two ships would cost the other its tide, the tide that closes first wins"
    with scenarios {
  log = """
    time,event,name,end,draft,minutes,ready,surge
    2027-01-07 03:00,pilot,Ada,sea,,,,
    2027-01-07 03:00,pilot,Bo,harbor,,,,
    2027-01-07 03:00,arrive,Maren,harbor,12.2,40,2027-01-07 06:33,
    2027-01-07 03:00,arrive,Atlas,sea,12.2,50,2027-01-07 06:45,
    """
  stdout = """
                            Old  New
    Ships through             2    2
    Still waiting             0    0
    Minutes waited          641  653
    Tides missed              1    1
    Pilot at the wrong end    0    0
    Caught by a surge         0    0

    Passages that differ: 2 of 2
    Ship   Heading   Due               Old entry, pilot      New entry, pilot      Change
    Maren  outbound  2027-01-07 06:33  2027-01-07 06:33 Ada  2027-01-07 17:26 Ada  10h53 later
    Atlas  inbound   2027-01-07 06:45  2027-01-07 17:26 Bo   2027-01-07 06:45 Ada  10h41 earlier

    Missed tides
    Ship   First chance      Last chance       Missed by
    Maren  2027-01-07 06:33  2027-01-07 07:32  New
    Atlas  2027-01-07 06:45  2027-01-07 07:22  Old

    """
  expect run_log(log) == CommandResult { stdout }
}
