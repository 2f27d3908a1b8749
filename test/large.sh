#!/bin/sh
# Runs the built program, $PROGRAM, on large streets.
set -eu

# Prints the example's traffic and policy, with no curb.
traffic() { grep -v -e '^curb' -e '^driveway' "$(dirname "$0")/../examples/mill-lane.txt"; }

# 11 van bays and 41 others take 302.5 m, so the last bay only just fits.
{ traffic; echo 'curb 302.5m Promenade'; } | "$PROGRAM" > out
grep -qxF 'Recommended: paint 11 x 7 m + 41 x 5.5 m' out

# Each stretch is 29 m, where five bays beat open curb.
{
  traffic
  echo 'curb 6600m Long Road'
  for house in $(seq 0 199); do echo "driveway $((house * 33 + 29))m $((house * 33 + 33))m"; done
} | "$PROGRAM" > out
grep -qxF '== Whole street: 200 stretches (5800 m usable) ==' out
grep -q '^as recommended  *1000.00 ' out

# The longest stretch that's allowed is quick if all of the drivers pull up.
{ traffic; echo 'curb 1000m Promenade'; } | sed 's/^pull-up.*/pull-up 100%/' | "$PROGRAM" > out
grep -qxF '== Promenade: 0 m to 1000 m (1000 m usable) ==' out

# A longer one is refused at once, even if a slow one comes before it.
code=0
{ traffic; echo 'curb 1000m Dike'; echo 'curb 61000 Mill Lane'; } > street
timeout 10 "$PROGRAM" street > out 2> err || code=$?
[ "$code" = 1 ]
[ ! -s out ]
grep -qF 'a stretch of 30500 m, and the limit is 1000 m' err
