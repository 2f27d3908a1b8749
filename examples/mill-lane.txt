# A length is in half meters, or in meters if it ends in m.
vehicle small   8  30
vehicle family  9  55
vehicle van    12  15
maneuver 2
pull-up 40%

bays 5.5m 7m
require van 20%

curb 61m Mill Lane
driveway 29m 33.5m
