time,event,name,end,draft,minutes,ready,surge
2027-01-07 03:00,pilot,Ada,sea,,,,
2027-01-07 03:00,pilot,Bram,sea,,,,
2027-01-07 03:00,pilot,Chen,harbor,,,,
2027-01-07 03:30,arrive,Iron Duchess,sea,12.2,50,2027-01-07 06:55,
2027-01-07 04:10,arrive,Kittiwake,sea,6.2,35,2027-01-07 05:00,
2027-01-07 04:15,arrive,Osprey,sea,8.1,40,2027-01-07 05:15,
2027-01-07 04:30,arrive,Maren,harbor,7.8,40,2027-01-07 05:30,
2027-01-07 05:30,arrive,Puffin,harbor,5.4,35,2027-01-07 06:10,
2027-01-07 05:50,arrive,Solveig,harbor,7.0,40,2027-01-07 06:50,
2027-01-07 07:40,arrive,Tern,sea,4.9,30,2027-01-07 08:30,
2027-01-07 08:10,delay,Tern,,,,2027-01-07 09:20,
2027-01-07 09:00,off,Chen,,,,,
2027-01-07 10:30,arrive,Halcyon,harbor,6.5,35,2027-01-07 11:15,
2027-01-07 10:50,arrive,Dunlin,sea,5.8,35,2027-01-07 11:10,
2027-01-07 13:00,arrive,Cape Ortegal,harbor,11.6,45,2027-01-07 15:30,
2027-01-07 15:00,on,Chen,,,,,
2027-01-07 15:30,arrive,Fulmar,harbor,6.0,35,2027-01-07 16:30,
2027-01-07 16:00,surge,,,,,,-0.3
2027-01-07 16:10,off,Bram,,,,,
