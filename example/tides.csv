time,height
2027-01-07 00:20,0.7
2027-01-07 06:32,4.4
2027-01-07 12:46,0.6
2027-01-07 18:57,4.3
2027-01-08 01:08,0.8
2027-01-08 07:19,4.5
