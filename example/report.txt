                          Old  New
Ships through              11   11
Still waiting               0    0
Minutes waited          1,015  401
Tides missed                1    0
Pilot at the wrong end      0    0
Caught by a surge           0    0

Passages that differ: 8 of 11
Ship          Heading   Due               Old entry, pilot       New entry, pilot       Change
Iron Duchess  inbound   2027-01-07 06:55  2027-01-07 18:10 Chen  2027-01-07 06:55 Chen  11h15 earlier
Osprey        inbound   2027-01-07 05:15  2027-01-07 05:45 Bram  2027-01-07 05:15 Bram  0h30 earlier
Maren         outbound  2027-01-07 05:30  2027-01-07 06:35 Chen  2027-01-07 06:05 Chen  0h30 earlier
Puffin        outbound  2027-01-07 06:10  2027-01-07 06:50 Ada   2027-01-07 07:55 Ada   1h05 later
Solveig       outbound  2027-01-07 06:50  2027-01-07 07:00 Bram  2027-01-07 08:05 Bram  1h05 later
Halcyon       outbound  2027-01-07 11:15  2027-01-07 11:55 Ada   2027-01-07 11:15 Ada   0h40 earlier
Dunlin        inbound   2027-01-07 11:10  2027-01-07 11:10 Bram  2027-01-07 12:00 Bram  0h50 later
Cape Ortegal  outbound  2027-01-07 15:30  2027-01-07 17:15 Ada   2027-01-07 16:56 Ada   0h19 earlier

Missed tides
Ship          First chance      Last chance       Missed by
Iron Duchess  2027-01-07 06:55  2027-01-07 07:22  Old

Turns that the new scheduler withdrew
Ship          Turn              Withdrawn         Because
Tern          2027-01-07 08:55  2027-01-07 08:10  the ship was delayed
Cape Ortegal  2027-01-07 16:40  2027-01-07 16:00  the water was too low
