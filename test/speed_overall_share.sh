#!/bin/sh
# Tests that the built program, $PROGRAM, plans 100 stretches of up to 60 m in under 10 seconds,
# with the example's traffic and an overall share.
#
# The 10 seconds are for the optimized build, which `stet test --thorough --scripts` uses. Without
# --thorough, the build is slower, and this can time out while other scripts share the cores.
set -eu
. "$(dirname "$0")/helpers.sh"

# Prints a street with an overall share of $1 percent, and a curb for each length after that.
street() {
  town | grep -v '^require'
  echo "require van $1% overall"
  shift
  curbs "$@"
}

meets_share() {
  tail -n 1 out | awk -v share="$1" '{ exit !($7 == "of" && 100 * $6 >= share * $8) }'
}

# Five bays take 29 m with a van bay, and 27.5 m without. So 10% is met with nothing to spare.
street 10 $(times_over 50 '27.5m 29m') | timeout 10 "$PROGRAM" --plan > out
grep -qxF '  bay 500: 23.5 m to 29 m, holds family' out
grep -qxF 'Bays for van (10% overall): 50 of 500' out

# High shares of long stretches have been the slowest.
for lengths in "$(seq 21 120)" "$(times_over 100 60m)"; do
  for share in 1 37 79 99; do
    street "$share" $lengths | timeout 10 "$PROGRAM" > out
    meets_share "$share"
  done
done

# Here min-gain leaves some stretches open, and the share needs others that gain too little.
{ street 37 $(seq 21 120); echo 'min-gain 1'; } | timeout 10 "$PROGRAM" > out
grep -q 'gains less than 1.00 cars$' out
grep -q ', for the overall share$' out
meets_share 37
