#!/bin/sh
# Sends ten films of 1,000 parts each round ten schools, with a weekly quiz and random mishaps.
# Checks that no printed load is over capacity, and that every change gets everywhere.
set -eu
. "$(dirname "$0")/helpers.sh"

awk 'BEGIN {
  for (school = 0; school < 10; school++) print "school s" school
  print "stick red 256MB\nparts 1MB"
  for (school = 0; school < 10; school++) print "day 1 edit s" school, "film" school, "1GB"
  for (week = 0; week < 52; week++) print "day", 1 + week * 7, "edit s" week % 10, "quiz" week, "200KB"
  for (week = 0; week < 156; week++) print "day", 1 + week * 7, "trip red s0 s1 s2 s3 s4 s5 s6 s7 s8 s9"
}' > plan

"$PROGRAM" plan --mishaps 5 > out

check_loads 1400
[ "$(grep -c '(1GB, 1,000 parts)$' out)" = 10 ]
[ "$(grep -c '10 of 10    9 of 9  everywhere by day' out)" = 62 ]
