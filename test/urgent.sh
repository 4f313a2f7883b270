#!/bin/sh
# Sends five unmarked films and five urgent ones that are saved later, of 1,000 parts each, round ten
# schools, with a weekly urgent quiz and random mishaps. Checks that no printed load is over capacity,
# that rows say `urgent` just for what was marked, and that every change gets everywhere, with each
# urgent film there before the other that its author wrote.
set -eu
. "$(dirname "$0")/helpers.sh"

awk 'BEGIN {
  for (school = 0; school < 10; school++) print "school s" school
  print "stick red 256MB\nparts 1MB"
  for (school = 0; school < 10; school += 2) {
    print "day 1 edit s" school, "film" school, "1GB"
    print "day 1 edit s" school, "exam" school, "1GB urgent"
  }

  for (week = 0; week < 52; week++) {
    print "day", 1 + week * 7, "edit s" week % 10, "quiz" week, "200KB urgent"
  }

  for (week = 0; week < 156; week++) print "day", 1 + week * 7, "trip red s0 s1 s2 s3 s4 s5 s6 s7 s8 s9"
}' > plan

"$PROGRAM" plan --mishaps 5 > out

check_loads 1400
awk '
  /^    s[0-9]#/ && ($4 == "urgent;") == ($2 ~ /^film/) { wrong++ }
  /everywhere by day/ { arrival[$2] = $NF }
  END {
    for (school = 0; school < 10; school += 2) {
      if (arrival["exam" school] >= arrival["film" school]) wrong++
    }

    exit wrong > 0
  }' out
[ "$(grep -c '(1GB, 1,000 parts, urgent)$' out)" = 5 ]
[ "$(grep -c '10 of 10    9 of 9  everywhere by day' out)" = 62 ]
