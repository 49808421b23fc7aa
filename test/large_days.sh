#!/bin/sh
# Runs the built program, $PROGRAM, on a year of 200 tanks in 100 blocks, with a count for each day.
set -eu

# Each tank gives 100 L an hour, and is refilled from 12:00 to 13:00. So a block draws 4,800 L a day,
# which is just enough for the 320 people of an odd date, and 15 L short for the 321 of an even one.
awk 'BEGIN {
  split("31 28 31 30 31 30 31 31 30 31 30 31", days_in)
  print "tank,neighborhood,shape,height_cm,length_cm,width_cm,outlet_cm" > "tanks.csv"
  print "tank,time,level_cm" > "readings.csv"
  print "neighborhood,people,from" > "people.csv"
  print "truck,loaded,returned,liters" > "loads.csv"
  for (tank = 0; tank < 200; tank++) {
    block = "Block " int(tank / 2)
    print "W" tank "," block ",box,200,250,200,5" > "tanks.csv"
    for (month = 1; month <= 12; month++) for (day = 1; day <= days_in[month]; day++) {
      date = sprintf("2027-%02d-%02d", month, day)
      if (tank % 2 == 0) print block "," (321 - day % 2) "," date > "people.csv"
      for (hour = 0; hour < 24; hour++) {
        printf "W%d,%s %02d:00,%d\n", tank, date, hour, 100 - 2 * ((hour + 11) % 24) > "readings.csv"
      }
    }
    print "W" tank ",2028-01-01 00:00,78" > "readings.csv"
  }
}'

# The draw by night is no leak.
"$PROGRAM" tanks.csv readings.csv loads.csv --leak-rate 500 --people people.csv > report
test "$(grep -cE '^Block [0-9]+ +179 +1 +0 +186 +roughly 2,685 L$' report)" = 100
test "$(grep -cE '^Block [0-9]+ +2027-.* roughly 4,800 L ' report)" = 36500
