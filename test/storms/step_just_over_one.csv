time,calm1,calm2,calm3,calm4,calm5,breeze1,breeze2,breeze3,breeze4,breeze5
2027-07-17 12:00,5,5,5,5,5,5,5,5,5,5
2027-07-17 13:00,5,5,5,5,5,5.7,5.7,5,5,5
2027-07-17 14:00,5,5,5,5,5,6.001,6.001,5.7,5,5
2027-07-17 15:00,5,5,5,5,5,5.7,5.7,6.001,5.7,5.7
2027-07-17 16:00,5,5,5,5,5,5,5,5.7,6.001,6.001
2027-07-17 17:00,5,5,5,5,5,5,5,5,5.7,5.7
2027-07-17 18:00,5,5,5,5,5,5,5,5,5,5
2027-07-17 19:00,5,5,5,5,5,5,5,5,5,5
