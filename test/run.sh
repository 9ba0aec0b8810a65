#!/bin/sh
# Runs the built program, $PROGRAM, in an empty folder.
set -eu
examples=$(dirname "$0")/../examples

expect_count() {
  found=$(grep -cF -- "$2" "$1" || true)
  [ "$found" = "$3" ] || { echo "expected $3 of \"$2\" in $1, but found $found"; exit 1; }
}

expect_xml() {
  python3 -c 'import sys, xml.dom.minidom as dom; dom.parse(sys.argv[1])' "$1"
}

# The example in README.md.
"$PROGRAM" "$examples/forecasts.csv" "$examples/performances.csv" --limit 15 \
  --from "2027-07-17 12:00" --to "2027-07-18 01:00" --suggest --out day.svg
expect_xml day.svg
expect_count day.svg "class='panel " 2
expect_count day.svg ">1 other performance is outside the chosen hours<" 1
expect_count day.svg ">move to Sat 17 Jul, 13:45 to 15:15: 17 of 50<" 1
expect_count day.svg ">move to Sat 17 Jul, 23:45 to 01:00: 0 of 50<" 1

# The same files, whole. A stray is the only forecast over the limit in two performances.
"$PROGRAM" "$examples/forecasts.csv" "$examples/performances.csv" --limit 15 --out chart.svg
expect_xml chart.svg
expect_count chart.svg "class='panel " 2
expect_count chart.svg ">26 of 50<" 1
expect_count chart.svg ">20 of 50<" 1
expect_count chart.svg ">1 of 50<" 2
expect_count chart.svg ">0 of 50<" 2

# A brief chart counts those last two, in place of their rows.
"$PROGRAM" "$examples/forecasts.csv" "$examples/performances.csv" --limit 15 --brief > brief.svg
expect_xml brief.svg
expect_count brief.svg ">2 clear performances are not listed<" 1
expect_count brief.svg "class='when'" 4
expect_count brief.svg ">0 of 50<" 0

# Without its rows from 13:30 to 18:00, the afternoon storm isn't in the readings at all.
awk '$2 < "13:30" || $2 >= "18:01"' "$examples/forecasts.csv" > holed.csv
"$PROGRAM" holed.csv "$examples/performances.csv" --limit 15 > holed.svg
expect_count holed.svg ": hole in the readings<" 3
expect_count holed.svg "class='clear'" 1
expect_count holed.svg "<polygon class='hole'" 2

# Names can't break the picture, or put markup in it.
printf 'time,<script>,a&\001b\n2027-07-17 10:00,1,2\n2027-07-17 11:00,3,4\n' > odd.csv
"$PROGRAM" odd.csv "$examples/performances.csv" --limit 15 --unit '</svg>' > odd.svg
expect_xml odd.svg
expect_count odd.svg "<script" 0

# Ten times the usual number of forecasts, hourly for two weeks, with a storm at one of three times.
awk 'BEGIN {
  printf "time"
  for (member = 0; member < 500; member++) printf ",m%d", member
  for (hour = 0; hour < 336; hour++) {
    printf "\n2027-07-%02d %02d:00", 10 + int(hour / 24), hour % 24
    for (member = 0; member < 500; member++) {
      away = (hour - 100 - 60 * (member % 3)) / 10
      printf ",%.2f", 4 + rand() + 15 / (1 + away * away)
    }
  }
  print ""
}' > large.csv
"$PROGRAM" large.csv "$examples/performances.csv" --limit 15 > large.svg
expect_count large.svg "class='panel " 3
expect_count large.svg "class='entry'" 500

# As many again, where two in five have a storm. Its hour varies too much for the curves to split.
awk 'BEGIN {
  printf "time"
  for (member = 0; member < 500; member++) printf ",m%d", member
  for (hour = 0; hour < 336; hour++) {
    printf "\n2027-07-%02d %02d:00", 10 + int(hour / 24), hour % 24
    for (member = 0; member < 500; member++) {
      away = (hour - 100 - member / 16) / 10
      strength = member % 5 < 2 ? 11 + member % 7 : member % 4
      printf ",%.2f", 4 + 8 * rand() + strength / (1 + away * away)
    }
  }
  print ""
}' > doubtful.csv
"$PROGRAM" doubtful.csv "$examples/performances.csv" --limit 15 > doubtful.svg
expect_count doubtful.svg ">from the rest by about " 2
expect_count doubtful.svg ">300 of 500, " 1
expect_count doubtful.svg ">200 of 500, " 1

# Fifty forecasts every quarter hour for ten days, with sixty performances to move. One forecast is
# always over the limit, and another is in the first hour of every four.
awk 'BEGIN {
  printf "time"
  for (member = 0; member < 50; member++) printf ",m%d", member
  for (minute = 0; minute <= 10 * 1440; minute += 15) {
    printf "\n2027-07-%02d %02d:%02d", 10 + int(minute / 1440), int(minute / 60) % 24, minute % 60
    printf ",20,%d", minute % 240 <= 60 ? 20 : 5
    for (member = 2; member < 50; member++) printf ",%.2f", 4 + 8 * rand()
  }
  print ""
}' > ten_days.csv
awk 'BEGIN {
  print "name,start,end"
  for (show = 0; show < 60; show++) {
    day = 10 + int(show / 6)
    printf "Show %d,2027-07-%d %02d:00,2027-07-%d %02d:00\n", show, day, show % 6 * 4, day, show % 6 * 4 + 1
  }
}' > sixty.csv
timeout 5 "$PROGRAM" ten_days.csv sixty.csv --limit 15 --suggest \
  --from "2027-07-10 00:00" --to "2027-07-20 00:00" > ten_days.svg
expect_count ten_days.svg ">2 of 50<" 60
expect_count ten_days.svg ":15: 1 of 50<" 1
expect_count ten_days.svg ":45: 1 of 50<" 59
