#!/bin/sh
# Runs the built program, $PROGRAM, on a refill of 6,048 loads and on a year of leaks that change.
set -eu

# A tank of 200 L a cm gives 2,000 L an hour. From February 2, a truck pours 2,600 L in each hour of
# twelve weeks, and the level never falls.
awk 'BEGIN {
  split("0 28 31 30", days_in)
  print "tank,neighborhood,shape,height_cm,length_cm,width_cm,outlet_cm\nA,Hill,box,10000,500,400,5" > "tanks.csv"
  print "tank,time,level_cm" > "readings.csv"
  print "truck,loaded,returned,liters" > "loads.csv"
  level = 500
  for (month = 2; month <= 4; month++) for (day = 1; day <= days_in[month]; day++) {
    for (hour = 0; hour < 24; hour++) {
      time = sprintf("2027-%02d-%02d %02d", month, day, hour)
      print "A," time ":00," level > "readings.csv"
      hours++
      if (hours <= 24 || hours > 24 + 2016) { level -= 10; continue }
      level += 3
      print "T1," time ":00," time ":55,2600" > "loads.csv"
    }
  }
}'

# The draw by night is no leak.
"$PROGRAM" tanks.csv readings.csv loads.csv --leak-rate 5000 > report
grep -qE '^Poured, by the readings +1 +5,241,600 L$' report
grep -qE "^Credited to trucks' stops +2016 +5,241,600 L$" report

# Three trucks bring the same water, and two of them are still out when the tank is next read.
awk -F '[,:]' 'NR == 1 { print; next }
  NR > 2 { print "T2," last ":20," $2 ":15,900\nT3," last ":40," $2 ":35,900" }
  { print "T1," $2 ":00," $2 ":55,800"; last = $2 }
  END { print "T2," last ":20," last ":55,900\nT3," last ":40," last ":55,900" }
' loads.csv > staggered.csv

"$PROGRAM" tanks.csv readings.csv staggered.csv --leak-rate 5000 > report
grep -qE "^Credited to trucks' stops +6048 +5,241,600 L$" report

# In each of 100 tanks, a leak is 50 L an hour for two days and then 150 L for two, all year. The
# tank is refilled from 12:00 to 13:00.
awk 'BEGIN {
  split("31 28 31 30 31 30 31 31 30 31 30 30", days_in)
  print "tank,neighborhood,shape,height_cm,length_cm,width_cm,outlet_cm" > "tanks.csv"
  print "tank,time,level_cm" > "readings.csv"
  print "truck,loaded,returned,liters" > "loads.csv"
  for (tank = 0; tank < 100; tank++) {
    print "W" tank ",Hill,box,200,250,200,5" > "tanks.csv"
    level = 150
    days = 0
    for (month = 1; month <= 12; month++) for (day = 1; day <= days_in[month]; day++) {
      fall = (days++ % 4 < 2) ? 1 : 3
      for (hour = 0; hour < 24; hour++) {
        printf "W%d,2027-%02d-%02d %02d:00,%d\n", tank, month, day, hour, level > "readings.csv"
        level = (hour == 12) ? 180 : level - fall
      }
    }
    print "W" tank ",2027-12-31 00:00," level > "readings.csv"
  }
}'

"$PROGRAM" tanks.csv readings.csv loads.csv > report
test "$(grep -cE ' 2 +50 L/h +2,400 L$' report)" = 9100
test "$(grep -cE ' 2 +150 L/h +7,200 L$' report)" = 9100
