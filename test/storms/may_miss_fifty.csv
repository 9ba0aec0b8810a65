time,storm1,storm2,calm3,calm4,calm5,storm6,storm7,calm8,calm9,calm10,storm11,storm12,calm13,calm14,calm15,storm16,storm17,calm18,calm19,calm20,storm21,storm22,calm23,calm24,calm25,storm26,storm27,calm28,calm29,calm30,storm31,storm32,calm33,calm34,calm35,storm36,storm37,calm38,calm39,calm40,storm41,storm42,calm43,calm44,calm45,storm46,storm47,calm48,calm49,calm50
2027-07-17 06:00,5.1,3.2,3.5,4.9,4.2,4.1,4.1,3.8,4,4.3,3,5.1,3.1,3.8,3.9,3.7,3.9,5,3.7,4.1,4.3,4.1,3.2,4.5,4.8,4.1,5.7,3.1,4.2,4.2,3.2,5,4.3,3,4.7,4.9,5.1,3.7,3.2,4.6,3.1,3.7,3.7,3.7,2.4,2.7,2.8,3.3,4.8,4
2027-07-17 07:00,4.7,3.9,3.7,4.3,4.1,4.2,4.5,3.5,3.3,3.9,3.1,5,4.4,3.7,4.6,4.2,4,5.4,3.9,4.4,4.8,4.6,3.4,4.5,5,4.1,6.1,2.8,4.5,4.5,3.4,4.8,4.8,3.4,5.4,5.7,4.6,3.3,3.9,4.7,4.2,3.6,3.8,4.5,2.9,2.7,4.1,4.6,5.3,4.5
2027-07-17 08:00,4.8,5,4.3,4.9,4.5,4.8,4.2,4.4,3.4,3.5,3.9,5.7,5.6,4.4,5.3,4.7,3.8,5.8,3.7,4.2,6.1,4.7,4.2,4.7,4.1,5.9,5.9,3.6,4.5,5.2,5,5.6,5.6,4.5,5.1,6.2,5.5,3.6,3.5,4.7,4.2,4.1,4.4,5.2,4.1,3.6,5,4.8,5.5,5.2
2027-07-17 09:00,5.2,5.4,5.1,6.3,4.8,5,4.5,5.2,4.1,3.9,4.3,5.5,5.1,5.8,5.2,5.1,4.2,6,4.9,4.7,5.6,5.3,4.7,4.6,4.9,6.8,6.6,3.9,4.2,6,4.8,5.7,5.7,5.1,5.9,6.4,5.5,4.3,4,6,5,5.9,4.1,5.7,4.4,4.5,5.7,5,5.4,5.2
2027-07-17 10:00,4.9,7.2,4.9,6.4,4.8,5.4,4.8,5.5,3.8,5.9,5,5.6,5.1,6.4,5.9,5.4,5.1,6,4.2,4.6,5.9,6.3,4.9,5.2,5.7,7.5,6,5.2,4.9,6,4.7,6,6.1,5.8,5.9,5.6,5.4,4.9,4.4,6.7,5.9,6.3,4.7,5.2,4.4,4.3,7.3,6.1,5.6,5
2027-07-17 11:00,5.6,8.6,4.9,6.6,4.8,7.2,5.7,5.7,4.7,6.9,5.2,5.6,5.2,6.2,5.9,5.8,5.4,6.7,4.9,5.2,7.4,6.7,5.2,5.8,6.4,7.8,6.1,6,6.2,6.7,5,6.7,6.4,5.5,5.4,5.4,6.8,5.3,4.4,6.2,5.8,8.2,5.2,5.6,5.3,5.2,10.8,5.9,6.7,4.9
2027-07-17 12:00,7.1,11.5,5.2,6.5,4.8,9.4,6.3,6.3,5.9,7.6,7.3,6.3,6.3,5.4,5.6,6.3,7.9,6.9,5,5.4,11,6.8,6.6,6,6.2,7.7,7,6.4,6.3,6.9,5.9,6.9,7.3,6.1,6,6.5,7.7,5.6,6.1,6,6.9,12.8,5.8,5.6,5.8,5.5,16.5,5.9,6.8,5.2
2027-07-17 13:00,6.5,17,5.6,6.2,5.1,13,6.6,6.2,5.5,7.3,11.6,8.1,6.4,5,5.9,8.2,12.7,6,5.1,6.9,15.5,8.2,6,5.8,6,7,10.5,6.6,6.7,7,7.9,7.1,7.7,5.9,7.2,10.3,11.4,6.3,6.7,6,6.9,16.9,6.2,5.8,5.8,7.1,19.2,6.1,7.3,5.8
2027-07-17 14:00,6.2,19.4,6,6,4.6,18.9,8.6,6,6.6,7.4,17.2,11.9,6.7,5.7,6,10.5,18.5,6.3,5.2,7.3,19.3,10.8,6.4,6.4,6.2,7.3,15.8,6.5,6.4,7.2,12.4,7.8,6.6,6.1,7.2,17,16.3,6.6,6.3,6.3,6.5,19.2,7.2,6.6,6.7,7.4,17,6.5,8.9,5.6
2027-07-17 15:00,8.8,15,5.1,5.5,6.1,21.4,12.9,6.6,8.4,7.1,16.9,16.9,6.8,6.3,5.9,14.6,20.2,6.2,5.2,6.1,16.8,16.5,6,6.4,6.3,8.9,18.6,6.5,6.5,7.2,17.1,8.3,7.2,6.2,7.7,21.3,19.4,6.5,6.7,6.1,6.5,15.8,7.9,7.4,6.7,9.5,11.6,6.7,7.7,6
2027-07-17 16:00,13.3,10.1,6.2,5,6.2,17,17.5,6.1,7.8,7.5,12,19.1,6.7,6.6,5.7,18.2,15.9,5.5,6,6.2,11.4,20.5,6.1,5.9,6.1,12.8,16.2,6.3,6.7,7.1,17.2,10.6,6.8,6.5,7.2,18.1,17.8,6.3,6.8,5.9,6.6,10.5,8.1,7.1,7.3,13.8,7.9,6.8,8,5.8
2027-07-17 17:00,18.4,7.6,5.7,5.2,6.1,11.5,17.2,5.6,7.2,7.4,8.3,15.3,6.3,6.5,5.5,17.2,9.2,6.4,6.5,6.8,7.7,19.1,6.9,6,5.4,16.5,9.9,5.2,7,6.6,12.8,14.8,6.7,6.4,6.6,11.8,11.8,7.4,6.6,6.1,7.9,7.7,7.4,7.4,6.7,17.7,6.6,5.9,8.4,5.4
2027-07-17 18:00,17.5,6.8,6.5,6,6.2,7.5,13.2,5.7,6.5,5.9,6.4,10.2,6.6,6.3,4.7,12.8,6.3,7.3,5.6,6.2,7.4,13,6.4,6.2,5.8,16.6,6.4,5.4,7,6.1,8.2,18.6,5.6,5.9,6,8,7.7,7.4,6.7,5.2,12.1,5.9,7.8,6.7,5.9,17,5.7,5.8,7.5,5.6
2027-07-17 19:00,12.4,6,5.4,6,5.8,5.4,8.5,5.4,4.6,6.1,6.3,6.7,6.2,6.3,5.8,9.1,5.2,6.2,4.7,5.5,6,8.7,6.5,4.7,5.5,12.2,5.6,5.8,6.2,5.2,5.8,17.8,5.7,5.6,5.4,5.4,5.9,5.9,5.8,6.2,16.5,4.9,6.8,4.8,5.1,11.5,5.2,5.6,6.9,4.5
2027-07-17 20:00,7.7,5,4.6,5.8,5.7,3.8,6.1,4.6,3.9,6.1,6.1,5.5,5.2,5.7,6.2,6.9,4.5,6.1,5.4,5.1,5.5,6.7,6.2,4.8,5.3,6.8,4.9,5.5,5,4.5,5.3,13.4,5.5,4.9,5.5,4.1,5.1,6,5.4,5.9,16.9,5.6,6.3,4.2,4.1,6.6,5.3,5.1,5.6,4.7
2027-07-17 21:00,5,4.9,4.3,5.4,5.5,4.5,6.4,4.3,4.3,5.3,5.5,5.5,4.8,5.4,5.1,6.4,4.3,5.4,5.8,5.5,4.9,6,5.7,4.6,4.2,4.8,4.4,6,4.9,4.2,4.1,8.1,4.9,4.4,5.9,4.7,3.5,5.6,4.7,5.6,12.2,5.5,4.9,4.4,4,5,5,4.8,4.8,3
2027-07-17 22:00,4.7,4,3.9,4.5,5.4,4.5,5.4,3.9,3.9,4.4,4.6,4.6,3.8,5.2,4.9,5.4,4.9,5,5.6,5.5,5,5.3,5.4,3.9,3.7,4.1,4,5.8,4.3,3.4,4.4,5.9,4.8,5,4.9,5,3.1,5.6,3.9,5.2,7.1,4.7,4.8,4.9,3.8,4.5,5.1,4.3,5.3,2.9
2027-07-17 23:00,3.6,4.4,3.3,4.3,3.7,4.4,5.2,3.3,4,4.4,5,5,3.6,4.3,4.6,4.1,4.9,4.3,3.9,5.6,4.7,5.3,4.9,3,3.5,3.9,3.3,4.9,4,3.1,4,4.9,4.9,4.1,4.3,4.1,3.5,4.8,4.6,4.6,4.4,4.4,5,4.7,4.7,4.5,5,3.3,5,3.1
2027-07-18 00:00,4,3.9,3.6,3.7,4,3.7,3.9,3.4,3.8,3.8,4.4,3.4,3.2,4.4,4.1,3.5,4.9,4,4.2,4.5,4.8,4.6,4.9,2.7,3.2,3.2,3,3.6,4.2,4,4.2,4.2,5.2,3.1,3.9,3.7,3.3,4.6,4.4,4.5,3.3,4,3.4,3.4,4.1,4.1,5.6,2.9,4.6,2.8
2027-07-18 01:00,3.8,3.2,2.5,4,3.9,3.5,4.6,3.6,3.5,3.7,3.6,2.9,2.7,4.9,4.7,3.7,4.3,4.5,3.4,3.9,4.4,3.8,4.7,2.9,2.6,2.8,2.8,3.4,3.6,3.4,3.7,4.1,5.4,2.1,3.6,3.5,2.4,3.5,3.7,4.2,2.6,4,3.9,3.3,5,3.9,5.3,2.1,4,2.8
2027-07-18 02:00,3.8,2.9,3.2,4.4,4,4.1,3.8,4,3.7,3.6,3.4,3.4,1.7,5.7,4.7,2.7,3.2,4.3,3.5,3.2,5.5,3.7,3.5,2.4,2.3,3.4,2.6,3.3,3.6,3.8,3.4,3.8,5.3,2.2,3.8,3.4,2.5,4.7,4.4,4.4,2.7,3.2,3.8,2.9,4.8,3.2,5.5,1.4,3.5,2.9
