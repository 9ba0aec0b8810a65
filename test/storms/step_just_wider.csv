time,calm1,calm2,calm3,calm4,calm5,storm1,storm2,storm3,storm4,storm5
2027-07-17 12:00,5,5,5,5,5,5,5,5,5,5
2027-07-17 13:00,5,5,5,5,5,11,5,5,5,5
2027-07-17 14:00,5,5,5,5,5,17,8.05,9.5,12.5,5
2027-07-17 15:00,5,5,5,5,5,11,11.1,14,20,14
2027-07-17 16:00,5,5,5,5,5,5,8.05,9.5,12.5,23
2027-07-17 17:00,5,5,5,5,5,5,5,5,5,14
2027-07-17 18:00,5,5,5,5,5,5,5,5,5,5
2027-07-17 19:00,5,5,5,5,5,5,5,5,5,5
