time,m1,m2,m3,m4,m5,m6,m7,m8,m9,m10,m11,m12,m13,m14,m15,m16,m17,m18,m19,m20,m21,m22,m23,m24,m25,m26,m27,m28,m29,m30,m31,m32,m33,m34,m35,m36,m37,m38,m39,m40,m41,m42,m43,m44,m45,m46,m47,m48,m49,m50
2027-07-17 06:00,3,4,5,4,4,4,4,3,4,3,3,4,5,5,4,5,4,3,4,3,3,6,4,4,4,2,6,4,4,4,4,6,5,5,5,3,5,5,4,3,4,3,4,4,4,5,4,5,4,4
2027-07-17 07:00,4,3,6,4,4,4,5,3,5,3,5,4,5,5,5,5,4,4,4,2,3,5,5,4,4,3,7,3,5,4,4,5,5,5,5,3,4,5,4,3,4,4,4,4,4,4,4,5,5,4
2027-07-17 08:00,4,4,6,4,5,4,6,4,5,4,6,4,5,5,5,5,5,4,5,3,4,6,5,4,5,4,7,4,6,5,5,5,6,5,5,3,4,6,4,3,4,4,5,5,4,5,4,5,5,6
2027-07-17 09:00,4,6,6,4,5,4,7,5,6,5,6,4,5,6,4,5,5,4,6,4,4,6,5,6,5,4,7,4,6,6,6,5,6,6,6,4,4,6,5,5,4,6,6,5,4,6,5,5,5,6
2027-07-17 10:00,5,5,6,5,5,4,7,5,5,5,6,4,6,6,4,5,6,4,5,4,6,5,6,5,5,4,6,4,6,6,6,5,6,7,5,6,5,7,6,6,4,6,5,6,5,5,6,5,5,6
2027-07-17 11:00,5,5,7,5,5,4,8,5,5,6,7,5,6,6,5,6,7,4,5,4,6,6,6,6,6,5,6,5,6,6,6,6,7,6,6,6,6,6,6,6,5,6,7,7,6,6,6,6,6,8
2027-07-17 12:00,5,5,6,5,5,6,7,6,6,8,7,5,6,7,6,6,7,4,6,5,6,6,7,6,6,6,6,5,6,6,7,6,7,7,6,7,7,6,6,6,5,6,7,8,7,7,5,6,6,7
2027-07-17 13:00,5,6,6,6,5,6,6,6,6,8,7,5,6,7,6,6,7,5,5,6,6,7,7,6,6,6,7,5,6,7,7,6,8,7,6,7,6,6,6,7,6,6,7,8,7,8,5,6,7,8
2027-07-17 14:00,6,7,7,6,5,6,7,6,6,7,8,6,6,7,7,6,7,5,6,6,7,7,7,7,6,5,7,5,6,7,7,6,7,7,7,6,6,6,8,7,6,6,7,8,8,7,5,6,6,8
2027-07-17 15:00,6,7,7,7,6,7,7,6,6,7,6,6,6,7,7,5,8,6,8,6,7,8,7,7,7,6,7,5,6,8,6,6,6,6,6,6,6,6,8,7,6,6,6,8,7,6,7,6,6,8
2027-07-17 16:00,6,7,7,6,7,6,6,6,6,5,7,7,6,7,7,6,8,6,7,5,6,7,7,7,5,6,7,6,7,7,6,6,6,6,6,6,6,6,7,6,7,5,6,8,6,6,7,6,6,8
2027-07-17 17:00,7,6,6,6,7,7,5,6,6,5,7,7,6,6,7,7,8,5,7,6,6,6,7,7,6,6,6,6,6,6,5,6,7,6,6,6,5,6,7,6,7,5,6,7,5,5,6,6,6,6
2027-07-17 18:00,6,6,6,5,6,6,6,7,5,5,6,7,6,6,6,6,8,5,6,7,7,6,7,7,6,5,5,5,7,6,5,5,6,6,6,7,6,4,7,6,7,5,6,6,5,5,6,6,6,6
2027-07-17 19:00,6,6,5,5,6,6,6,6,5,5,6,6,6,5,6,6,6,6,6,7,7,6,6,6,5,5,5,5,7,6,4,6,6,6,6,6,6,4,7,5,6,5,6,6,6,5,6,6,6,6
2027-07-17 20:00,6,5,6,4,5,5,6,6,4,5,6,6,6,5,5,6,5,6,5,5,7,6,6,6,4,5,5,4,6,5,4,5,6,6,5,5,5,5,6,6,6,5,6,6,6,6,6,6,4,6
2027-07-17 21:00,5,5,5,5,5,5,5,5,4,5,5,6,4,4,5,5,5,6,5,5,6,6,6,6,4,4,4,4,5,5,5,5,5,6,4,5,5,4,6,5,6,4,5,4,4,5,5,7,4,6
2027-07-17 22:00,5,5,4,3,5,5,4,6,4,4,5,5,4,4,6,6,5,5,5,4,5,5,5,6,4,4,4,4,4,4,4,5,5,6,3,4,4,3,4,5,5,3,5,5,4,6,5,6,3,5
2027-07-17 23:00,4,4,4,4,5,5,5,4,5,4,4,4,4,2,6,5,3,4,5,4,4,6,4,4,3,3,4,3,4,4,4,4,4,6,3,4,4,3,5,5,5,3,4,4,4,6,4,6,2,4
2027-07-18 00:00,3,4,3,3,5,4,4,4,4,4,4,4,4,4,6,4,4,4,4,3,4,6,5,4,2,2,4,3,4,4,4,4,3,5,3,4,4,4,5,5,4,3,4,4,3,5,4,4,2,3
2027-07-18 01:00,4,3,3,4,5,4,4,3,4,4,3,4,3,3,5,4,4,5,4,3,4,5,4,4,3,2,5,2,4,4,3,4,3,4,4,5,4,4,4,5,4,3,4,4,2,4,3,4,3,3
2027-07-18 02:00,4,4,2,3,5,5,3,3,3,4,4,5,3,4,4,3,4,4,3,3,3,4,4,4,3,3,5,2,5,3,4,4,4,4,4,4,4,4,3,5,3,2,3,4,2,4,2,4,3,4
