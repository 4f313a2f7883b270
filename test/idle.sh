#!/bin/sh
# Sends forty films of 300 parts round 50 schools, which takes five trips. Checks that sixty more
# trips, with nothing to deliver, don't make the run more than four times as long.
set -eu
. "$(dirname "$0")/helpers.sh"

plan() {
  awk -v trips="$1" 'BEGIN {
    for (n = 0; n < 50; n++) { print "school s" n; route = route " s" n }
    print "stick red 4GB\nparts 1MB"
    for (n = 0; n < 40; n++) print "day 1 edit s0 film" n, "300MB"
    for (n = 0; n < trips; n++) print "day", 1 + n * 56, "trip red" route, "s0"
  }'
}

# Prints how long the plan takes, and fails unless every film gets everywhere.
run() {
  plan "$1" > plan
  time_plan
  [ "$(grep -c '50 of 50  49 of 49  everywhere by day' out)" = 40 ] || exit 1
}

busy=$(run 5)
whole=$(run 65)
echo "5 trips take $busy ms, and 65 take $whole ms"
[ "$whole" -le $((4 * busy)) ]
