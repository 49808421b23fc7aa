#!/bin/sh
# Runs the built program, $PROGRAM, in an empty folder.
set -eu

printf 'tank,neighborhood,shape,height_cm,diameter_cm\nA,Hill,upright,100,200\n' > tanks.csv
"$PROGRAM" tanks.csv | grep -qF '3,142 L'
"$PROGRAM" --help | grep -qF usage
