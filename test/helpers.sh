# Functions for the other scripts here, which read this file with `.`. It isn't run by itself.

# Fails if a load that's printed in the file `out` is over capacity, or if there are under $1 loads.
check_loads() {
  awk -v least="$1" '$1 == "load:" {
    gsub(",", "")
    loads++
    if ($2 + 0 > $4 + 0) over++
  } END { exit over > 0 || loads < least }' out
}

# Plays the file `plan` into `out`. Prints the processor's time, in milliseconds, which other work on
# the machine changes little.
time_plan() {
  ("$PROGRAM" plan > out && times > used) || exit 1
  awk -F '[ms]' 'NR == 2 { print int(($1 * 60 + $2) * 1000) }' used
}
