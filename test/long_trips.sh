#!/bin/sh
# Makes 4,000 stops with four films of 500 parts, round 4 schools and then round 40. The films soon
# arrive, so the longer trips mustn't take much more time, whatever else goes on.
set -eu
. "$(dirname "$0")/helpers.sh"

plan() {
  awk -v schools="$1" -v kind="$2" 'BEGIN {
    for (n = 0; n < schools; n++) { print "school s" n; route = route " s" n }
    print "stick red", kind == "small-stick" ? "600MB" : "4GB"
    print "parts 1MB"
    for (n = 0; n < 4; n++) print "day 1 edit s" n, "film" n, "500MB", kind == "urgent" ? kind : ""
    for (n = 0; n < 4000 / schools; n++) {
      print "day", 1 + n * 56, "trip red" route
      if (kind == "quizzes" && n < 100) print "day", 1 + n * 56, "edit s0 quiz" n, "20KB"
      if (kind == "cuts" && n > 5) print "day", 3 + n * 56, "cut s2"
    }
  }'
}

# Prints how long the plan takes, and fails unless every film gets everywhere.
run() {
  plan "$1" "$2" > plan
  time_plan
  [ "$(grep -c 'film.*everywhere by day' out)" = 4 ] || exit 1
}

code=0
for kind in small-stick urgent quizzes cuts; do
  short=$(run 4 $kind)
  long=$(run 40 $kind)
  echo "$kind: $short ms round 4 schools, and $long ms round 40"
  [ "$long" -le $((4 * short)) ] || code=1
done

exit $code
