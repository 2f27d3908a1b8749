#!/bin/sh
# Tests that the built program, $PROGRAM, prints the plan for a district in under 10 seconds, with
# the example's traffic, bays and share.
set -eu

# Prints a street with a curb for each length.
street() {
  grep -v -e '^curb' -e '^driveway' "$(dirname "$0")/../examples/mill-lane.txt"
  for length in "$@"; do echo "curb $length Block"; done
}

times_over() { for _ in $(seq "$1"); do echo "$2"; done; }

# Plans the file street, with any options after $1, which says what it is.
plan() {
  what=$1
  shift
  timeout 10 "$PROGRAM" --plan "$@" street > out || { echo "no plan in 10 s for $what"; exit 1; }
}

street $(times_over 300 100m) > street
plan '300 curbs of 100 m'
grep -qxF 'Cars: 5100.00, against 4573.75 on open curb' out
