#!/bin/sh
# Runs two years of 50 schools, with 10 sticks, 2,000 edits, about 7,000 stops and random mishaps.
# Checks that no printed load is over capacity, and that every change gets everywhere.
set -eu
. "$(dirname "$0")/helpers.sh"

awk 'BEGIN {
  for (school = 0; school < 50; school++) print "school s" school
  for (stick = 0; stick < 10; stick++) print "stick k" stick, "32MB"
  for (n = 0; n < 2000; n++) {
    print "day", 1 + int(n / 5), "edit", "s" (n * 7) % 50, "lesson" n % 301, 1 + (n * 37) % 900 "KB"
  }

  # Each route has five schools of its own, and meets the next route at a sixth.
  for (week = 0; week < 104; week++) for (stick = 0; stick < 10; stick++) {
    line = "day " 1 + week * 7 " trip k" stick
    for (stop = 0; stop <= 5; stop++) line = line " s" (stick * 5 + stop) % 50
    print line, "s" stick * 5
  }
}' > plan

"$PROGRAM" plan --mishaps 5 > out

check_loads 6000
[ "$(grep -c '50 of 50  49 of 49  everywhere by day' out)" = 2000 ]
