time,calm1,calm2,calm3,calm4,calm5,storm1,storm2,storm3,storm4,storm5
2027-07-17 12:00,4,4.5,5,5.5,6,5,5,5,5,5
2027-07-17 13:00,4,4.5,5,5.5,6,12,13,5,5,5
2027-07-17 14:00,4,4.5,5,5.5,6,19,21,10.5,5,5
2027-07-17 15:00,4,4.5,5,5.5,6,12,13,16,12.5,13.5
2027-07-17 16:00,4,4.5,5,5.5,6,5,5,10.5,20,22
2027-07-17 17:00,4,4.5,5,5.5,6,5,5,5,12.5,13.5
2027-07-17 18:00,4,4.5,5,5.5,6,5,5,5,5,5
2027-07-17 19:00,4,4.5,5,5.5,6,5,5,5,5,5
