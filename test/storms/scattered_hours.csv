time,calm1,calm2,calm3,calm4,calm5,storm1,storm2,storm3,storm4,storm5
2027-07-17 12:00,4,4.5,5,5.5,6,5,5,5,5,5
2027-07-17 13:00,4,4.5,5,5.5,6,20,5,5,5,5
2027-07-17 14:00,4,4.5,5,5.5,6,5,20,5,5,5
2027-07-17 15:00,4,4.5,5,5.5,6,5,5,20,5,5
2027-07-17 16:00,4,4.5,5,5.5,6,5,5,5,20,5
2027-07-17 17:00,4,4.5,5,5.5,6,5,5,5,5,20
2027-07-17 18:00,4,4.5,5,5.5,6,5,5,5,5,5
2027-07-17 19:00,4,4.5,5,5.5,6,5,5,5,5,5
