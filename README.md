# Painted Bays or Open Curb

`curb` works out exactly how many cars fit along a curb when drivers leave awkward gaps, compares
that with painted bays, and recommends one or the other for each stretch between driveways.

    stet build
    tmp/main examples/mill-lane.txt
    tmp/main --exact < examples/mill-lane.txt    # fractions in place of rounded numbers

It exits with 1 for a mistake in the street, 2 for a wrong option or a file that it can't read, and
3 if it can't write the report.

## Describing a street

    vehicle small   8  30    # a name, a length, and a weight, such as a percentage or a count
    vehicle family  9  55
    vehicle van    12  15
    maneuver 2               # the space that each vehicle needs beyond its own length
    pull-up 40%              # these drivers pull up to a neighbor, and the rest stop anywhere

    bays 5.5m 7m             # the lengths of bay that may be painted
    require van 20%          # on each stretch, at least this share of the bays must hold a van

    curb 61m Mill Lane       # a length and a name
    driveway 29m 33.5m       # its start and end, measured along the curb above

**A plain length is in half meters,** so `9` is the same as `4.5m`. Every kind of line is needed
except `driveway`, and all but `maneuver` and `pull-up` can be repeated. To require nothing, write
`require van 0%`.

## Reading the report

Each stretch gets a section like this one, and totals for the whole street come last.

    == Mill Lane: 0 m to 29 m (29 m usable) ==

    Cars on open curb  Chance
                    3   4.85%  ##
                    4  64.19%  ##########################
                    5  30.96%  ############

    On average           Cars  Occupied  Wasted  Bays for van (20%)
    open curb            4.26   23.55 m  5.45 m
    1 x 7 m + 4 x 5.5 m  5.00   26.87 m  2.13 m  1 of 5
    5 x 5.5 m            5.00   26.62 m  2.38 m  0 of 5, too few
    4 x 7 m              4.00   22.30 m  6.70 m  4 of 4

    Recommended: paint 1 x 7 m + 4 x 5.5 m

The figures are for a street that has filled up until nothing fits. "Occupied" includes maneuvering
space, and "Wasted" includes the slack inside bays. The layouts are the mix with the most bays that
meets the required shares, if there is one, and each bay length by itself. NOTES.md lists what the
model assumes.

## How long it takes

There's no limit on size, but exact fractions grow quickly. With the example's vehicles on four
cores, an unbroken stretch of 200 m takes half a second, 300 m takes 3 s and 500 m takes 45 s.
Doubling a long stretch takes about 40 times as long. The totals for 50 stretches of up to 100 m
take under a second, and for 300 of them 45 s. It warns before a run that's likely to be slow.

## What's proved, and what's only tested

Proved, for every input:

- The stretches are exactly the curb that isn't driveway, none overlaps another, and each gets
  its own advice.
- On open curb or in bays, the occupied and wasted lengths add up exactly to the stretch, and in the
  totals to the sum of the stretches. The chances add up to exactly 100%.
- A layout's bays never add up to more than their stretch.
- A layout is recommended only if each required share of its bays holds that vehicle with its
  maneuvering space, and it parks more cars than the average that's worked out for open curb. No
  compared layout that passes both tests parks more, and open curb is recommended only if none does.

Only tested:

- That each chance and average is the right one, that each vehicle has its maneuvering space to
  itself, and that parking goes on until nothing fits. These are compared with a model that parks
  one car at a time, with cases worked by hand, and with Flory's result for pairs on a chain.
- That the mixed layout has the most bays possible, which is compared with trying every layout.
- Reading the street, and rounding and printing the report.

Checked as it runs: dividing by a common factor leaves no remainder.
