time,m01,m02,m03,m04,m05,m06,m07,m08,m09,m10,m11,m12,m13,m14,m15,m16,m17,m18,m19,m20,m21,m22,m23,m24,m25,m26,m27,m28,m29,m30,m31,m32,m33,m34,m35,m36,m37,m38,m39,m40,m41,m42,m43,m44,m45,m46,m47,m48,m49,m50
2027-07-17 10:00,5.6,5.8,5.9,6.0,6.2,5.2,6.7,5.6,6.6,4.9,5.1,5.3,5.5,5.3,5.4,5.5,6.4,4.5,5.7,4.6,5.3,5.2,3.1,5.7,6.3,5.3,4.3,5.2,5.2,5.3,5.6,5.2,5.3,5.7,5.9,4.6,4.9,6.4,5.4,5.4,3.9,4.7,5.1,5.7,4.9,5.2,4.4,4.5,5.2,6.7
2027-07-17 10:30,6.1,5.9,6.1,6.1,6.4,5.4,7.0,5.8,6.8,5.1,5.2,5.4,5.7,4.9,5.8,5.7,6.5,4.5,5.8,4.8,5.4,5.3,3.5,5.7,6.0,5.5,4.5,5.3,5.3,5.6,5.5,5.2,5.5,5.7,6.1,5.1,4.9,6.2,5.5,5.8,4.2,5.0,5.6,6.0,5.5,5.3,4.3,4.5,5.2,7.0
2027-07-17 11:00,5.9,5.8,6.2,6.1,6.8,6.1,6.8,5.8,6.8,5.1,5.4,5.4,5.7,5.0,5.8,5.7,6.6,4.9,5.8,5.3,5.5,5.5,3.3,5.9,6.1,5.7,4.6,5.5,5.2,5.7,6.0,5.3,5.3,5.7,6.0,5.6,5.3,6.2,5.4,5.9,4.4,5.1,5.5,6.0,5.1,5.5,4.6,4.9,5.1,8.0
2027-07-17 11:30,6.0,5.9,6.3,6.2,6.7,6.2,7.0,5.8,6.8,4.7,5.5,5.3,5.3,5.0,6.1,5.7,6.7,5.1,5.8,5.4,5.6,5.8,3.3,6.3,6.2,6.0,4.7,5.3,5.0,5.5,5.9,5.1,5.4,6.1,6.2,5.6,5.6,5.8,5.4,6.0,4.8,5.4,5.5,6.0,5.3,5.6,5.0,5.2,5.6,10.4
2027-07-17 12:00,6.3,5.8,6.2,6.4,6.6,6.2,7.0,6.2,6.5,4.9,5.5,5.4,5.4,5.3,6.0,5.8,6.6,4.8,5.9,5.3,5.9,5.7,3.7,6.3,6.2,5.9,4.4,5.2,5.4,5.5,6.2,5.4,5.6,6.4,6.3,5.3,5.5,6.0,5.3,6.1,4.6,5.6,5.4,6.2,5.7,6.1,4.9,5.6,5.6,13.9
2027-07-17 12:30,6.3,5.8,6.4,6.4,7.0,6.8,7.0,7.0,6.9,5.5,5.8,5.6,5.4,5.4,5.8,5.7,6.7,4.9,6.7,4.9,6.4,5.8,3.7,6.3,6.2,6.0,4.9,5.6,5.8,5.7,6.5,5.5,5.9,6.7,5.8,5.4,5.4,6.4,5.5,6.1,4.5,5.4,5.6,6.8,5.9,6.1,4.8,6.2,6.0,16.5
2027-07-17 13:00,6.8,6.2,6.6,6.3,7.1,8.4,6.9,8.3,7.8,6.7,6.0,5.7,5.6,5.8,6.3,6.0,6.7,5.0,6.9,5.3,7.0,6.9,4.4,6.4,6.2,6.4,5.5,5.9,6.2,5.6,7.4,5.7,5.7,6.7,6.0,5.5,5.4,6.9,5.7,6.3,4.9,5.6,5.6,7.1,6.3,6.3,4.7,7.4,6.3,15.6
2027-07-17 13:30,7.2,6.5,6.9,6.7,7.6,10.8,6.9,10.5,8.9,8.9,7.3,6.0,6.5,5.7,6.2,6.2,6.9,5.9,7.5,5.6,8.2,8.8,5.9,6.0,6.6,6.3,6.7,5.7,7.0,5.6,9.0,6.1,6.0,6.8,6.2,6.7,5.3,8.3,5.7,6.7,5.3,5.8,5.9,7.5,6.4,7.0,4.7,10.3,6.6,11.8
2027-07-17 14:00,8.3,6.2,6.9,7.7,8.7,14.1,7.0,13.4,10.8,11.7,9.0,5.7,7.4,6.1,6.4,6.0,7.1,7.1,8.5,5.9,10.2,12.0,8.6,6.1,7.8,6.4,8.9,5.9,8.3,5.6,11.9,6.2,7.1,7.0,6.6,8.3,5.3,10.6,6.1,7.4,5.7,5.8,6.2,8.8,6.4,8.7,4.9,14.2,8.2,8.5
2027-07-17 14:30,10.4,6.1,6.9,9.1,10.3,17.2,7.4,16.3,13.7,15.1,12.1,6.0,9.1,6.0,6.6,6.1,6.9,9.7,10.7,7.3,13.0,15.4,11.6,6.3,9.7,6.6,11.6,6.0,10.7,6.2,15.8,6.4,8.7,7.2,6.5,10.3,5.5,13.7,6.0,8.6,6.5,5.8,7.0,10.7,6.3,11.4,4.9,18.1,10.9,7.1
2027-07-17 15:00,13.1,6.2,6.8,11.5,13.8,18.2,7.5,17.7,16.3,16.8,15.6,6.1,11.6,6.4,6.4,6.5,6.9,13.0,13.8,9.3,15.6,17.6,14.3,6.8,13.0,6.5,14.6,6.3,14.4,7.6,19.0,6.5,11.0,7.3,6.6,12.9,5.4,16.2,6.1,10.6,7.8,5.7,8.9,13.9,6.2,15.0,5.4,20.6,14.2,7.0
2027-07-17 15:30,16.0,6.2,7.0,14.3,17.6,17.5,7.6,17.0,17.0,16.5,18.2,6.0,14.7,6.3,6.4,6.6,7.2,15.8,16.9,13.1,16.4,17.7,14.9,6.6,16.5,6.5,16.6,6.3,18.1,10.0,19.4,6.5,13.8,6.9,6.7,14.3,5.3,17.0,6.3,13.2,9.9,5.9,11.7,16.6,6.5,18.0,5.5,19.9,16.7,6.9
2027-07-17 16:00,18.0,6.0,7.1,15.7,19.9,15.6,7.6,14.9,16.3,15.3,18.4,5.9,17.2,6.1,6.3,6.9,7.0,16.7,18.8,15.9,15.6,17.0,14.0,7.0,19.1,6.8,16.7,6.3,20.0,13.2,18.3,6.5,16.0,7.1,6.5,13.9,5.4,16.3,6.2,14.9,12.5,5.8,14.8,18.0,6.2,18.7,5.4,18.2,17.7,6.6
2027-07-17 16:30,17.8,6.3,7.3,15.6,20.0,13.0,7.5,12.6,14.6,13.4,17.4,6.1,17.7,6.2,6.5,6.9,6.9,15.5,18.4,16.9,13.9,14.8,12.2,7.4,19.1,7.1,15.0,6.2,19.3,16.4,16.4,6.4,16.3,7.1,6.8,12.8,5.5,15.1,6.2,15.0,14.5,5.6,17.0,17.7,6.2,17.5,5.5,15.3,16.8,6.7
2027-07-17 17:00,16.3,6.1,7.2,14.2,18.6,10.8,7.4,10.6,13.1,11.2,15.2,6.3,17.2,6.1,6.5,6.9,7.2,13.8,17.0,16.1,11.9,12.2,9.6,7.7,17.9,7.1,12.9,6.3,17.3,17.5,13.7,6.7,15.4,7.0,6.9,11.2,5.4,13.3,6.3,14.2,14.7,5.5,17.1,16.5,6.1,15.5,5.4,12.1,14.7,6.9
2027-07-17 17:30,14.3,6.3,6.9,12.6,16.1,9.0,7.6,9.2,11.0,9.2,13.0,6.2,15.1,6.1,6.4,6.7,7.2,11.7,14.5,14.0,9.9,9.9,7.6,7.2,15.5,7.2,10.6,6.3,14.8,16.4,11.4,6.8,13.6,7.0,6.7,9.5,5.4,11.2,6.4,12.7,13.9,5.4,16.2,14.5,6.0,13.1,5.6,9.6,12.7,7.2
2027-07-17 18:00,12.1,6.6,7.1,11.1,13.5,7.7,7.8,8.2,9.6,8.0,10.8,6.3,12.6,5.9,6.7,6.6,7.2,9.4,12.3,11.9,8.7,8.3,5.9,7.6,13.0,7.2,8.7,6.3,12.1,14.7,9.4,6.6,11.5,7.1,6.5,8.1,5.5,9.6,6.5,11.0,12.5,5.8,14.8,12.3,5.7,10.8,5.7,7.6,10.2,7.2
2027-07-17 18:30,10.3,6.8,7.5,9.4,11.2,6.7,8.1,7.5,8.8,7.2,9.0,6.0,10.7,5.9,7.8,6.5,7.2,7.4,10.3,9.5,7.8,7.3,5.0,8.2,10.5,8.0,7.6,6.3,9.7,12.5,8.2,6.9,9.8,7.1,6.5,7.0,6.2,8.5,6.9,9.6,10.4,6.9,12.4,10.1,6.1,9.0,5.7,6.5,8.2,7.5
2027-07-17 19:00,8.8,7.5,8.7,8.1,9.7,5.9,8.2,7.2,8.4,6.3,7.7,6.2,8.9,6.1,9.6,7.1,7.9,6.2,8.9,8.0,7.2,6.7,4.3,9.8,8.5,10.1,6.5,6.6,8.4,10.3,7.5,7.1,8.2,7.2,7.2,6.3,7.9,7.8,7.6,8.2,8.5,8.8,10.3,8.6,7.1,7.6,6.0,5.8,6.9,7.5
2027-07-17 19:30,7.8,9.3,11.3,7.1,8.6,5.8,8.7,6.8,8.2,5.9,7.1,6.7,7.5,6.6,12.5,8.8,9.2,5.5,8.0,6.5,7.2,6.3,4.0,12.3,7.3,13.4,5.8,7.8,7.3,8.8,7.4,7.8,6.9,8.5,8.3,5.8,10.5,7.4,8.8,7.4,7.3,11.9,8.6,7.6,9.2,6.8,6.6,5.3,6.0,8.3
2027-07-17 20:00,7.5,12.3,15.0,6.9,7.9,5.7,9.7,6.6,8.2,5.9,6.8,8.0,7.1,8.0,15.6,11.5,11.9,5.1,7.3,5.7,6.9,6.2,3.9,15.5,6.9,17.2,5.5,9.7,6.8,7.5,7.2,10.1,6.5,10.9,9.2,5.5,12.9,7.1,11.4,6.8,6.4,16.0,7.4,7.1,12.6,6.3,7.9,5.7,5.4,9.9
2027-07-17 20:30,7.1,15.4,18.4,6.7,7.7,5.4,12.1,6.5,7.7,5.8,6.9,10.6,6.7,9.8,17.6,15.1,15.5,4.9,7.3,5.6,7.0,6.3,4.1,18.2,6.8,20.3,5.3,12.6,6.7,6.7,6.8,13.0,5.9,14.4,11.5,5.7,15.2,6.8,14.8,6.7,5.8,19.1,6.6,7.0,16.2,6.1,10.5,5.5,5.3,12.7
2027-07-17 21:00,6.6,17.8,20.1,6.5,7.3,5.4,14.9,6.3,7.5,5.8,6.7,14.3,6.2,12.9,17.6,17.8,18.8,5.1,7.0,5.7,7.1,6.4,4.2,19.2,6.6,21.2,5.0,15.9,6.4,6.2,6.8,16.7,5.7,17.7,14.9,5.7,15.5,6.6,17.4,6.5,5.9,19.7,6.3,6.8,18.6,5.8,14.1,5.8,5.2,16.9
2027-07-17 21:30,6.5,18.3,19.4,6.6,7.3,5.1,18.0,6.3,7.2,5.9,6.6,17.5,6.2,15.1,16.2,18.2,19.9,4.7,6.9,5.4,6.7,6.3,4.0,18.3,6.6,20.1,5.1,18.3,5.9,6.0,6.5,18.9,5.6,19.7,17.5,5.7,14.3,6.9,17.7,6.4,5.8,18.2,6.5,6.9,18.8,5.7,17.2,6.4,5.1,21.2
2027-07-17 22:00,6.3,17.1,17.3,6.7,7.3,5.1,18.7,6.2,7.0,5.8,6.6,18.6,6.2,15.8,14.3,17.3,19.1,4.6,6.7,5.0,6.4,5.9,4.0,16.1,6.6,17.6,5.0,18.1,6.0,6.1,6.6,18.9,5.5,19.4,17.9,5.3,12.5,6.9,16.2,6.4,5.5,15.6,6.4,6.8,17.4,5.7,18.4,8.7,5.0,22.9
2027-07-17 22:30,6.4,14.9,14.5,6.7,7.1,5.2,17.8,6.3,7.4,6.0,6.5,18.1,6.1,14.8,12.0,15.2,17.1,4.2,6.6,5.2,6.2,5.9,4.2,13.6,6.6,14.5,5.1,16.7,5.8,6.1,6.8,17.4,5.3,17.6,17.0,5.2,9.8,6.8,14.3,6.6,5.6,12.8,6.2,6.6,14.8,5.6,17.8,12.1,4.7,21.8
2027-07-17 23:00,6.2,12.2,11.8,6.2,6.6,5.2,15.6,6.5,6.9,5.7,6.4,16.0,6.1,12.9,10.0,13.1,14.5,4.0,6.5,5.3,6.3,5.6,4.3,11.3,6.1,11.7,4.8,14.4,6.0,5.7,6.8,15.2,5.2,15.0,15.0,5.3,7.6,6.7,12.1,6.3,5.9,10.3,5.9,6.6,11.8,5.5,15.7,15.0,4.8,19.5
2027-07-17 23:30,5.9,9.8,9.7,6.1,6.3,5.2,13.2,6.5,6.9,5.6,6.2,13.5,6.2,10.7,8.4,11.1,12.0,3.9,6.5,5.1,6.5,5.5,4.0,9.4,6.1,9.5,4.9,11.7,6.0,5.5,6.5,12.5,5.6,12.2,12.6,5.0,6.5,6.6,9.6,6.0,5.5,8.1,5.9,6.6,9.2,5.4,12.9,13.9,4.6,16.4
2027-07-18 00:00,5.8,7.8,8.2,6.2,6.3,5.2,10.7,6.5,6.6,5.5,6.0,10.8,5.9,8.8,7.3,9.4,9.8,3.7,6.5,4.9,6.2,5.2,3.9,8.0,5.8,7.9,4.6,9.6,6.1,5.3,6.6,10.2,5.4,9.7,10.3,5.2,5.9,6.6,7.4,6.1,5.2,6.7,5.9,6.6,7.6,5.6,10.3,10.6,4.7,13.2
2027-07-18 00:30,6.0,7.2,7.2,5.9,6.3,4.9,9.1,6.3,6.7,5.5,5.7,8.7,5.4,7.3,6.4,7.8,8.2,3.6,6.3,4.7,6.4,5.1,3.8,7.0,6.0,7.1,4.7,8.0,6.1,5.4,6.5,8.4,5.3,8.0,8.3,5.0,5.8,6.3,6.3,5.8,5.1,5.6,5.6,6.4,6.6,5.4,7.8,7.1,4.4,10.5
2027-07-18 01:00,5.9,6.2,6.7,6.0,6.5,4.8,7.9,5.9,6.8,5.5,5.5,7.3,4.9,6.2,6.2,6.9,7.2,3.9,5.9,4.4,6.2,5.0,3.9,6.3,6.0,6.3,4.3,6.8,5.6,5.3,6.1,7.4,5.4,6.8,7.3,5.0,5.2,6.3,5.5,5.8,4.8,5.1,5.4,6.3,5.7,5.1,6.2,4.9,4.3,8.6
2027-07-18 01:30,5.9,6.1,6.2,6.1,6.2,4.7,6.8,5.8,6.5,5.7,5.5,6.4,4.9,5.3,6.2,6.4,6.6,3.8,6.0,4.3,6.0,5.0,3.8,6.0,6.0,6.0,4.5,6.0,5.6,5.4,5.9,6.6,5.4,6.2,6.4,4.9,5.0,6.2,5.1,5.6,5.1,5.0,5.4,5.9,5.3,5.1,5.0,4.5,4.3,7.1
2027-07-18 02:00,5.8,5.9,5.9,6.2,6.1,4.6,6.1,5.8,6.8,5.4,5.7,5.7,5.1,5.1,6.0,6.0,6.4,3.8,6.1,4.5,5.9,5.5,3.7,5.7,5.4,5.9,4.4,5.6,5.4,5.3,6.1,6.3,5.4,6.5,6.2,4.8,5.0,6.0,4.9,5.5,5.0,5.0,5.5,6.1,5.3,4.8,4.4,4.4,4.0,6.4
