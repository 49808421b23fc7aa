#!/bin/sh
# Runs the built program, $PROGRAM, in an empty folder.
set -eu

printf 'tank,neighborhood,shape,height_cm,diameter_cm,outlet_cm\nA,Hill,upright,100,200,5\n' > tanks.csv
printf 'tank,time,level_cm\nA,2027-01-04T03:00Z,5\nA,2027-01-04 07:00,5\n' > readings.csv
printf 'truck,loaded,returned,liters\n' > loads.csv

"$PROGRAM" tanks.csv readings.csv loads.csv --zone Africa/Nairobi > report
grep -qF 'Hill  went without' report
grep -qF 'A     2027-01-04 06:00  2027-01-04 07:00  1.0 h' report

code=0
"$PROGRAM" tanks.csv readings.csv missing.csv 2> message || code=$?
test "$code" = 2
grep -qF 'missing.csv: no such file or folder' message

# A report that can't be written is no success.
if [ -w /dev/full ]; then
  code=0
  "$PROGRAM" tanks.csv readings.csv loads.csv > /dev/full 2> message || code=$?
  test "$code" = 3
  grep -qF 'the report is incomplete' message
fi
