// What the command reports when the water falls below the tide table.
import server/scenarios { CommandResult }
import ../main { new_years_tides, run_log }

test "a surge catches a ship under way, and costs the one behind it its turn" with scenarios {
  log = """
    time,event,name,end,draft,minutes,ready,surge
    2027-01-01 00:00,pilot,Ada,sea,,,,
    2027-01-01 00:00,pilot,Bo,sea,,,,
    2027-01-01 02:00,arrive,Atlas,sea,11.60,40,,
    2027-01-01 02:00,arrive,Titan,sea,11.60,40,,
    2027-01-01 04:05,surge,,,,,,-0.30
    """
  stdout = """
                            Old  New
    Ships through             2    2
    Still waiting             0    0
    Minutes waited          290  270
    Tides missed              0    0
    Pilot at the wrong end    0    0
    Caught by a surge         1    1

    Passages that differ: 1 of 2
    Ship   Heading  Due               Old entry, pilot      New entry, pilot      Change
    Atlas  inbound  2027-01-01 02:00  2027-01-01 04:00 Ada  2027-01-01 04:00 Ada  same
    Titan  inbound  2027-01-01 02:00  2027-01-01 04:50 Bo   2027-01-01 04:30 Bo   0h20 earlier

    Hazards
    Ship   In   Entry, pilot          Hazard
    Atlas  Old  2027-01-01 04:00 Ada  Caught by a surge
    Atlas  New  2027-01-01 04:00 Ada  Caught by a surge

    Turns that the new scheduler withdrew
    Ship   Turn              Withdrawn         Because
    Titan  2027-01-01 04:10  2027-01-01 04:05  the water was too low

    """
  expect run_log(log, new_years_tides) == CommandResult { stdout }
}

test "the old queue goes by announcement, and scraps its convoy if the surge falls by 1 cm"
    with scenarios {
  log = """
    time,event,name,end,draft,minutes,ready,surge
    2027-01-01 00:00,pilot,Ada,sea,,,,
    2027-01-01 00:00,pilot,Bo,sea,,,,
    2027-01-01 00:00,pilot,Cy,harbor,,,,
    2027-01-01 02:00,arrive,Maren,harbor,6.00,40,2027-01-01 06:00,
    2027-01-01 02:10,arrive,Tern,sea,6.00,40,2027-01-01 06:30,
    2027-01-01 02:20,arrive,Gull,sea,6.00,40,2027-01-01 06:10,
    2027-01-01 06:55,surge,,,,,,-0.01
    """
  stdout = """
                            Old  New
    Ships through             3    3
    Still waiting             0    0
    Minutes waited          110   70
    Tides missed              0    0
    Pilot at the wrong end    0    0
    Caught by a surge         0    0

    Passages that differ: 2 of 3
    Ship   Heading   Due               Old entry, pilot      New entry, pilot      Change
    Maren  outbound  2027-01-01 06:00  2027-01-01 06:00 Ada  2027-01-01 06:00 Cy   same
    Tern   inbound   2027-01-01 06:30  2027-01-01 06:50 Bo   2027-01-01 07:00 Bo   0h10 later
    Gull   inbound   2027-01-01 06:10  2027-01-01 07:40 Cy   2027-01-01 06:50 Ada  0h50 earlier

    """
  expect run_log(log, new_years_tides) == CommandResult { stdout }
}
