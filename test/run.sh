#!/bin/sh
# Runs the built program, $PROGRAM, in an empty folder.
set -eu

printf 'tank,neighborhood,shape,height_cm,diameter_cm,outlet_cm\nA,Hill,upright,100,200,5\n' > tanks.csv
printf 'tank,time,level_cm\nA,2027-01-04 06:00,50\n' > readings.csv
printf 'truck,loaded,returned,liters\n' > loads.csv
"$PROGRAM" tanks.csv readings.csv loads.csv | grep -qF '3,142 L'
"$PROGRAM" --help | grep -qF usage
