# Painted Bays or Open Curb

`curb` helps a parking authority decide whether to paint bays on a street. Drivers on open curb
leave awkward gaps, and painted bays waste space on short cars. The program works out exactly how
many cars park each way, and recommends one or the other for each stretch between driveways.

## An example

The file examples/mill-lane.txt describes a curb of 61 m with one driveway, the vehicles that park
there, and the bays that could be painted.

    # A length is in half meters, or in meters if it ends in m.
    vehicle small   8  30
    vehicle family  9  55
    vehicle van    12  15
    maneuver 2
    pull-up 40%

    bays 5.5m 7m
    require van 20%

    curb 61m Mill Lane
    driveway 29m 33.5m

Build the program and run it on that file, from the top of this project.

    stet build
    tmp/main examples/mill-lane.txt

It prints a section for each stretch, and then the totals for the whole street.

    == Mill Lane: 0 m to 29 m (29 m usable) ==

    Cars on open curb  Chance
                    3   4.85%  ##
                    4  64.19%  ##########################
                    5  30.96%  ############

    On average           Cars  Occupied  Wasted  Bays for van (20%)
    open curb            4.26   23.55 m  5.45 m
    1 x 7 m + 4 x 5.5 m  5.00   26.87 m  2.13 m  1 of 5
    5 x 5.5 m            5.00   26.62 m  2.38 m  0 of 5, too few
    4 x 7 m              4.00   22.30 m  6.70 m  4 of 4

    Recommended: paint 1 x 7 m + 4 x 5.5 m

    == Mill Lane: 33.5 m to 61 m (27.5 m usable) ==

    Cars on open curb  Chance
                    2  <0.01%
                    3  11.60%  #####
                    4  74.44%  ##############################
                    5  13.96%  ######

    On average           Cars  Occupied   Wasted  Bays for van (20%)
    open curb            4.02   22.23 m   5.27 m
    3 x 7 m + 1 x 5.5 m  4.00   22.05 m   5.45 m  3 of 4
    5 x 5.5 m            5.00   26.62 m   0.88 m  0 of 5, too few
    3 x 7 m              3.00   16.72 m  10.78 m  3 of 3

    Recommended: open curb, as no layout both meets the required shares and parks more

    == Whole street: 2 stretches (56.5 m usable) ==

    Cars on open curb  Chance
                    5  <0.01%
                    6   0.56%
                    7  11.05%  ####
                    8  52.05%  #####################
                    9  32.01%  #############
                   10   4.32%  ##

    On average      Cars  Occupied   Wasted
    open curb       8.28   45.78 m  10.72 m
    as recommended  9.02   49.10 m   7.40 m

So five bays should be painted on the first stretch, and the second should stay open. Five bays
would fit there too, but none of them would hold a van.

The figures are for a street that has filled up until nothing fits. "Occupied" includes maneuvering
space, and "Wasted" includes the slack inside bays. The layouts are the mix with the most bays that
meets the required shares, if there is one, and each bay length by itself. NOTES.md lists what the
model assumes about drivers.

## The painting plan

With `--plan`, the program prints the same advice for the crew, in place of the report.

    tmp/main --plan examples/mill-lane.txt

That prints:

    Mill Lane: 0 m to 29 m: paint 1 x 7 m + 4 x 5.5 m
      bay 1: 0 m to 7 m, holds van
      bay 2: 7 m to 12.5 m, holds family
      bay 3: 12.5 m to 18 m, holds family
      bay 4: 18 m to 23.5 m, holds family
      bay 5: 23.5 m to 29 m, holds family
    Mill Lane: 33.5 m to 61 m: leave open
    Bays for van (20%): 1 of 5
    Cars: 9.02, against 8.28 on open curb

Bays run end to end from the start of their stretch, longest first, and are measured from the start
of their curb. "Holds" names the longest vehicle that fits with its maneuvering space.

With `--exact`, the report or the plan has fractions in place of rounded numbers. With no file, the
program reads standard input. It exits with 1 for a mistake in the street, 2 for a wrong option or a
file that it can't read, and 3 if it can't write its output.

## Describing your own street

A `vehicle` line gives a name, a length and a weight, such as a percentage or a count. Each vehicle
needs the `maneuver` length beyond its own. The `pull-up` share of drivers pull up to a neighbor,
and the rest stop anywhere in a gap. `bays` lists the lengths that may be painted, and `require`
gives the share of each stretch's bays, rounded up, that must hold a vehicle. A `curb` has a length
and a name, and a `driveway` has a start and an end along the curb above it.

**A plain length is in half meters,** so `9` is the same as `4.5m`. Every kind of line is needed
except `driveway` and `min-gain` (see below), and all but `maneuver`, `pull-up` and `min-gain` can
be repeated. To require nothing, write `require van 0%`. A `#` starts a comment, except in a curb's
label (see below).

**A stretch may be 1000 m long at most,** though a curb may be any length if driveways break it up.

### What to watch for

**List only the vehicles that are meant to count as cars.** Every vehicle counts as one car, and a
gap waits for any vehicle that fits it. So one rare short vehicle, such as a motorcycle, can decide
the advice: one of 2 m in 10,000 takes the example's 29 m from 4.26 cars to 5.08, and open curb wins
in place of bays.

**Require a share for the common car,** to keep the bays from being too short for it. Bays have to
meet only the shares that are given, so with that motorcycle and 3 m bays on offer, the advice for
29 m is two van bays and five motorcycle bays. With `require family 100%`, every bay has to hold a
family car.

**Check the names and lengths in the output against your survey,** since some slips aren't refused.

- A driveway may mix the two units, so `driveway 10m 33` ends at 16.5 m.
- Commenting out a curb moves its driveways to the curb above, if they fit there.
- A line that's joined to a comment is lost, and so is a misspelled one that's joined to a name.
- `curb 61 Meters Oak` is read as 30.5 m, and `curb 1 200 m Long Road` as 0.5 m.

## The finer rules

### A share of the whole street

With an ordinary share, every short stretch needs its own van bay. `require van 20% overall` asks
instead that 20% of all the bays painted, on all the curbs together, hold a van. Open stretches add
nothing to either count, and painting nothing meets the share. A street may have one such line, and
other vehicles' ordinary shares still hold on each stretch.

The stretches are then advised together. Of the choices that meet every share, the advice has:

1. the most cars on the whole street on average, compared exactly;
2. then the fewest painted stretches;
3. then the most bays that hold the overall share's vehicle;
4. then more bays on the first stretch where the numbers of bays differ.

**It's the street that has to beat open curb,** so a stretch may be painted though it gains nothing
or loses. The report then says "for the overall share". Other stretches rely on those bays, so
painting only part of the advice may not meet the share.

### Not painting for a tiny gain

Bays can win by a hair: on 27 m of the example's street, they gain 0.05 of a car. A `min-gain` line,
anywhere in the file, leaves such stretches open. It takes any number of cars from 0 up, with up to
two places. A gain is the cars that bays would park, less the average on open curb. Gains are
compared exactly, and one that equals `min-gain` is enough.

1. A stretch that gains too little is left open, "as 3 x 7 m + 1 x 5.5 m gains less than 0.25 cars".
2. **The required shares and beating open curb come first.** With an overall share, leaving every
   small gain open could miss the share, or leave bays that together park no more than open curb.
   They're then left open one at a time, starting with those that help the share least, until the
   street can't spare another. The rest stay painted "for the overall share", so don't cross those
   off.
3. If the bays that are left gain too little in all, every stretch is left open, "as the whole
   street would gain less than 0.25 cars".

A stretch that's left open keeps its tables, and the totals and the plan follow the final advice.
The street isn't planned afresh, so it may park less than it could, and **a stretch may be left open
though other bays would gain enough there.** That happens with an overall share, when its bays were
chosen to suit other stretches.

### Curb names

A name takes the rest of its line. A `#` with a digit directly after it starts a label, which is
part of the name, so `curb 29m Block #1 # north side` is named "Block #1".

A name could swallow another line, or part of its own length, so two kinds are refused. NOTES.md has
the exact rules.

- A name can't hold a keyword with a number anywhere after it, as `Mill Lane (driveway 29m 33.5m)`
  does. Write such a number as a label, as in `north curb #12`.
- After a plain length, a name can't start with a lower-case unit or a number of meters, as in
  `curb 61 m Mill Lane` or `curb 1 200m Long Road`.

## Time and memory

Exact fractions grow quickly, so even a stretch that's within the limit can be slow. A run that's
still working after 3 s says so on standard error. These figures are for the example's vehicles, on
four cores.

- An unbroken stretch of 200 m takes half a second, 300 m takes 3 s and 500 m takes 45 s. Doubling a
  long stretch takes about 40 times as long.
- Short vehicles cost time too. One that takes 1.5 m makes 300 m about 25 times as slow.
- The report's totals take under a second for 50 stretches of up to 100 m, and 45 s for 300 of them.
- `--plan` needs only averages, so it's quick for a district. With no overall share, 300 stretches
  of 100 m, or 3,000 of up to 25 m, take under a second. One long stretch is as slow as in the
  report.
- With an overall share, 100 stretches of up to 60 m have taken about 2 s at worst, and 500 of them
  about 10 s, or a minute with a share of 79%. `min-gain` adds little.
- **A high overall share takes memory:** about 3 GB for 500 stretches of up to 60 m, at 79%.

## What's proved, and what's only tested

The proofs cover every street, but say nothing of a run that doesn't finish. They have two gaps.

- **Reading and printing are only tested,** apart from two checks on what was read. The proofs start
  from the street as it was read, and end at the figures and advice that get printed. So they can't
  keep a bay off a driveway that wasn't read.
- **The chance of each case is only tested.** A case is one way that a stretch can fill up. So where
  a rule below compares bays with open curb, or speaks of a gain, it's proved for the average that
  the program works out. That this is the true average is only tested.

### Reading the street

It's proved that a street with no other mistake is refused just when a stretch is longer than
1000 m, and is otherwise left as it was read. It's proved that no accepted name holds a keyword with
a number after it, and that this check refuses no other name. The rest of reading is only tested.

### Stretches, chances and totals

These rules are proved.

- The stretches are exactly the curb that isn't driveway, and each gets its own advice.
- Every chance and average is counted from the cases, and the chances add up to exactly 100%.
  Occupied and wasted lengths add up exactly to the stretch in each case, and to all the stretches
  in the totals.
- On open curb, each vehicle has its length and its maneuvering space to itself, inside the stretch,
  and no more would fit. The proof doesn't follow where each driver stopped.
- A layout's bays fit their stretch. Each usable bay has just one vehicle, with its maneuvering
  space, and the advice goes by that number of cars.
- The street's average cars are the sum of the stretches', in the report and the plan alike. So are
  its lengths on open curb.

That the chances and averages are the true ones is only tested, against slower models and cases
worked by hand. So is the sum of the lengths as recommended.

### Choosing bays

These rules are proved, though `min-gain` may then give up the best choice.

- Recommended bays have the chosen lengths, can all be used, and meet every share.
- They park more than open curb, on each stretch or, with an overall share, on the whole street.
- No other choice of open curb or usable bays of the chosen lengths that meets every share parks
  more. With an overall share, ties go by the order above.

Ties with no overall share are only tested, and so is which lengths the bays get once their numbers
are chosen. A model that tries every choice checks short streets.

### Small gains

These rules are proved.

- If anything is painted, the whole street gains at least `min-gain`.
- `min-gain` only leaves open stretches that gain less than it, and then every other stretch, just
  when the street would gain less. No other stretch is marked as gaining less.
- Every small gain is left open, unless the street would then miss an overall share, or be painted
  without beating open curb. In that case, each one that stays painted is needed for one of those.

The order in which they're left open is only tested, and it doesn't always paint the fewest
stretches possible. Which bays are marked "for the overall share" is only tested too.

### The report and the plan

It's proved that the plan's positions are worked out for exactly the recommended bays, inside their
stretch and with no overlap. Rounding and printing are only tested, by reading generated reports and
plans back.

### Running

It's only tested that a run doesn't panic, that a slow one warns, and that districts are quick
enough. Every run checks that exact division leaves no remainder, that each share is for a listed
vehicle, and that at most one is overall.
