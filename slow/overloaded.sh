#!/bin/sh
# A drawn plan with 1200KB a week for a 1MB stick, for 80 years. Checks that its film arrives.
# Run it as `PROGRAM=tmp/main slow/overloaded.sh`.
set -eu

awk 'BEGIN {
  print "school Gulu\nschool Lira\nschool Soroti\nschool Mbale\nstick red 1MB\nparts 100KB"
  print "day 1 edit Gulu film 2399929B\nday 5 lose red\nday 12 lose red\nday 26 lose red"
  for (week = 0; week < 80 * 52; week++) {
    print "day", 4 + week * 7, "trip red Mbale Gulu Lira Soroti Mbale"
    print "day", 1 + week * 7, "edit Lira quiz" week, "200KB"
    if (week >= 4) print "day", 1 + week * 7, "edit Soroti atlas" week, "1MB"
  }
}' | "$PROGRAM" --summary | grep '^  Gulu#1 .* everywhere by day'
