// The files that tests of several subjects give to the command.

pub const wind_with_one_gust = """
  time,low,middle,high
  2027-07-17 12:00,1,2,3
  2027-07-17 13:00,4,12,20
  2027-07-17 14:00,1,2,3

  """

pub const choir_in_the_gust = "name,start,end\nChoir,2027-07-17 12:30,2027-07-17 13:30\n"

pub const choir_alone = "name,start,end\nChoir,2027-07-17 10:30,2027-07-17 11:00\n"

// Its first step is just 180 minutes, and its third is 181.
pub const wind_with_hole = """
  time,m1,m2,m3
  2027-07-17 09:00,5,6,4
  2027-07-17 12:00,5,6,5
  2027-07-17 13:00,6,7,5
  2027-07-17 16:01,6,17,8
  2027-07-17 17:00,5,12,7

  """

pub const shows_around_hole = """
  name,start,end
  Choir,2027-07-17 10:00,2027-07-17 11:00
  Brass,2027-07-17 12:00,2027-07-17 13:00
  Tides,2027-07-17 14:00,2027-07-17 15:00
  Orchard,2027-07-17 15:30,2027-07-17 16:30
  Parade,2027-07-17 15:50,2027-07-17 18:00
  Ferry,2027-07-17 16:01,2027-07-17 17:00
  """

pub const wind_in_two_groups = """
  time,low1,low2,low3,low4,low5,high1,high2,high3,high4,high5
  2027-07-17 12:00,1,1,1,1,1,3.996,3.996,3.996,3.996,3.996
  2027-07-17 13:00,1,1,1,1,1,3.996,3.996,3.996,3.996,3.996

  """

pub const shows_past_the_end = """
  name,start,end
  Brass,2027-07-17 12:00,2027-07-17 12:30
  Tides,2027-07-17 12:45,2027-07-17 14:00
  """

// The day has two plain stories, which the night hides.
pub const wind_day_and_night = """
  time,a1,a2,a3,a4,a5,b1,b2,b3,b4,b5
  2027-07-17 10:00,5,5,5,5,5,5,5,5,5,5
  2027-07-17 12:00,16,17,18,19,20,5,5,5,5,5
  2027-07-17 14:00,5,5,5,5,5,5,5,5,5,5
  2027-07-17 16:00,5,5,5,5,5,16,17,18,19,20
  2027-07-17 18:00,5,5,5,5,5,5,5,5,5,5
  2027-07-17 20:00,5,5,5,5,5,5,5,5,5,5
  2027-07-17 22:00,4,20,5,12,18,6,4,19,9,13
  2027-07-18 00:00,6,22,14,4,9,20,5,12,24,4
  2027-07-18 06:00,28,5,12,24,4,6,26,14,20,4

  """

pub const shows_day_and_night = """
  name,start,end
  Dawn,2027-07-17 08:00,2027-07-17 09:00
  Choir,2027-07-17 11:30,2027-07-17 12:30
  Brass,2027-07-17 15:30,2027-07-17 16:30
  Marathon,2027-07-17 17:00,2027-07-17 22:00
  Ferry,2027-07-17 23:00,2027-07-17 23:45
  Breakfast,2027-07-18 08:00,2027-07-18 09:00
  """
