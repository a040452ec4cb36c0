time,event,name,end,draft,minutes,ready,surge,closes,reopens
2027-01-07 05:00,pilot,Ada,sea,,,,,,
2027-01-07 05:00,close,Dredging,harbor,,,,,2027-01-07 09:00,2027-01-07 12:00
2027-01-07 05:00,arrive,Tern,sea,6.0,40,2027-01-07 06:30,,,
2027-01-07 06:20,close,Fog,,,,,,,
2027-01-07 08:00,open,Fog,,,,,,,
2027-01-07 09:30,arrive,Maren,harbor,6.0,40,,,,
