#!/bin/sh
# Runs the built program, $PROGRAM, on a stretch of 362.5 m with two required shares, and checks its
# figures against ones that are worked out another way.
set -eu

cat > street <<END
vehicle small 8 30
vehicle family 9 55
vehicle van 12 15
maneuver 2
pull-up 40%
bays 10 11 14
require van 10%
require family 50%
curb 725 Seafront
END
"$PROGRAM" street 2> err | tr -s ' ' > out

expect_line() {
  grep -qxF -- "$1" out || { echo "expected '$1', but got: $(cat out)"; exit 1; }
}

# Averages need no distribution: a gap's is its first car's, and those of the two gaps it leaves.
open_curb=$(awk 'BEGIN {
  kinds = split("10 11 14", room); split("30 55 15", weight)
  for (n = 0; n <= 725; n++) {
    weights = 0
    for (k = 1; k <= kinds; k++) if (room[k] <= n) weights += weight[k]
    for (k = 1; k <= kinds; k++) if (room[k] <= n) {
      share = weight[k] / weights; spare = n - room[k]; anywhere = 0.6 * 2 / (spare + 1)
      cars[n] += share * (1 + 0.4 * cars[spare] + anywhere * cars_up_to[spare])
      taken[n] += share * (room[k] + 0.4 * taken[spare] + anywhere * taken_up_to[spare])
    }
    cars_up_to[n] = cars_up_to[n - 1] + cars[n]; taken_up_to[n] = taken_up_to[n - 1] + taken[n]
  }
  printf "%.2f %.2f m %.2f m", cars[725], taken[725] / 2, (725 - taken[725]) / 2
}')
expect_line "open curb $open_curb"

# Of 67 bays, 7 have to hold a van and 34 a family car, which takes all 725 half meters.
mix='7 x 7 m + 27 x 5.5 m + 33 x 5 m'
expect_line "$mix 67.00 347.76 m 14.74 m 7 of 67 34 of 67"
expect_line '65 x 5.5 m 65.00 346.03 m 16.47 m 0 of 65, too few 65 of 65'
expect_line "Recommended: paint $mix"
expect_line 'as recommended 67.00 347.76 m 14.74 m'
