#!/bin/sh
# Tests the figures that the built program, $PROGRAM, gives for large streets, and its refusal of a
# stretch that's too long.
set -eu
. "$(dirname "$0")/helpers.sh"

# 11 van bays and 41 others take 302.5 m, so the last bay only just fits.
{ town; echo 'curb 302.5m Promenade'; } | "$PROGRAM" > out
grep -qxF 'Recommended: paint 11 x 7 m + 41 x 5.5 m' out

# Each stretch is 29 m, where five bays beat open curb.
{ town; row_of_houses 200; } | "$PROGRAM" > out
grep -qxF '== Whole street: 200 stretches (5800 m usable) ==' out
grep -q '^as recommended  *1000.00 ' out

# The longest stretch that's allowed is quick if all of the drivers pull up.
{ town; echo 'curb 1000m Promenade'; } | sed 's/^pull-up.*/pull-up 100%/' | "$PROGRAM" > out
grep -qxF '== Promenade: 0 m to 1000 m (1000 m usable) ==' out

# A longer one is refused at once, even if a slow one comes before it.
code=0
{ town; echo 'curb 1000m Dike'; echo 'curb 61000 Mill Lane'; } > street
timeout 10 "$PROGRAM" street > out 2> err || code=$?
[ "$code" = 1 ]
[ ! -s out ]
grep -qF 'a stretch of 30500 m, and the limit is 1000 m' err
