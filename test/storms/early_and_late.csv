time,early1,early2,early3,early4,early5,late1,late2,late3,late4,late5
2027-07-17 12:00,5,5,5,5,5,5,5,5,5,5
2027-07-17 13:00,11.5,12,12.5,13,13.5,5,5,5,5,5
2027-07-17 14:00,18,19,20,21,22,5,5,5,5,5
2027-07-17 15:00,11.5,12,12.5,13,13.5,5,5,5,5,5
2027-07-17 16:00,5,5,5,5,5,11.5,12,12.5,13,13.5
2027-07-17 17:00,5,5,5,5,5,18,19,20,21,22
2027-07-17 18:00,5,5,5,5,5,11.5,12,12.5,13,13.5
2027-07-17 19:00,5,5,5,5,5,5,5,5,5,5
