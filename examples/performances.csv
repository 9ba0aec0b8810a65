name,start,end
Harbour School Choir,2027-07-17 10:30,2027-07-17 11:30
Saltmarsh Brass,2027-07-17 12:15,2027-07-17 13:30
Marisol and the Tides,2027-07-17 15:00,2027-07-17 16:30
Low Orchard,2027-07-17 18:15,2027-07-17 19:30
Night Ferry,2027-07-17 20:45,2027-07-17 22:30
Lantern Parade,2027-07-17 23:30,2027-07-18 00:45
