#!/bin/sh
# Tests that the built program, $PROGRAM, prints the plan for a district in under 10 seconds, with
# the example's traffic, bays and share. It checks each plan's totals too.
set -eu
. "$(dirname "$0")/helpers.sh"

# Plans the file street, with any options after $1, which says what it is.
plan() {
  what=$1
  shift
  timeout 10 "$PROGRAM" --plan "$@" street > out || { echo "no plan in 10 s for $what"; exit 1; }
}

# Plans a curb for each length after $1, which is the plan's last line. Then it tries the same curbs
# with --exact, and with min-gain.
district() {
  last_line=$1
  shift
  { town; curbs "$@"; } > street
  plan "$# curbs"
  grep -qxF "$last_line" out
  plan "$# curbs, with --exact" --exact
  echo 'min-gain 0.25' >> street
  plan "$# curbs, with min-gain"
}

# The lengths may be long or short, and alike or not. The figures are those of the report's totals.
district 'Cars: 3400.00, against 3049.17 on open curb' $(times_over 200 100m)
district 'Cars: 5100.00, against 4573.75 on open curb' $(times_over 300 100m)
district 'Cars: 3260.05, against 3018.42 on open curb' $(times_over 2 "$(seq 200)")
district 'Cars: 6850.07, against 6544.50 on open curb' $(times_over 77 "$(seq 12 50)")

# Each of these gains under 2 cars, though together they would gain hundreds.
{ town; curbs $(times_over 300 100m); echo 'min-gain 2'; } > street
plan '300 curbs that gain too little'
{
  times_over 300 'Block: 0 m to 100 m: leave open'
  echo 'Bays for van (20%): 0 of 0'
  echo 'Cars: 4573.75, against 4573.75 on open curb'
} | diff - out

# Or one curb may have all of the stretches.
{ town; row_of_houses 3000; } > street
plan 'a curb with 3000 driveways'
grep -q '^Cars: 15000.00, ' out
