# Painted Bays or Open Curb

`curb` works out exactly how many cars fit along a curb when drivers leave awkward gaps, compares
that with painted bays, and recommends one or the other for each stretch between driveways.

    stet build
    tmp/main examples/mill-lane.txt
    tmp/main --exact < examples/mill-lane.txt    # fractions in place of rounded numbers
    tmp/main --plan examples/mill-lane.txt       # where to paint, in place of the report

It exits with 1 for a mistake in the street, 2 for a wrong option or a file that it can't read, and
3 if it can't write the report.

## Describing a street

    vehicle small   8  30    # a name, a length, and a weight, such as a percentage or a count
    vehicle family  9  55
    vehicle van    12  15
    maneuver 2               # the space that each vehicle needs beyond its own length
    pull-up 40%              # these drivers pull up to a neighbor, and the rest stop anywhere

    bays 5.5m 7m             # the lengths of bay that may be painted
    require van 20%          # on each stretch, at least this share of the bays must hold a van

    curb 61m Mill Lane       # a length and a name
    driveway 29m 33.5m       # its start and end, measured along the curb above

**A plain length is in half meters,** so `9` is the same as `4.5m`. Every kind of line is needed
except `driveway` and `min-gain` (see below), and all but `maneuver`, `pull-up` and `min-gain` can
be repeated. To require nothing, write `require van 0%`.

**A stretch may be 1000 m long at most.** A curb or a street may be any length, if driveways break
it up. A street with a longer stretch is refused before any figures are worked out. The message
gives the first such stretch's length and the line of its `curb`, unless there's another mistake to
report.

A `#` starts a comment, with one exception. In a curb's name, which starts after its length and a
space, a `#` that's directly followed by a digit from 0 to 9 is part of the name. So `Lot#4` and
`#7` are names, `curb 29m Block #1 # north side` is named "Block #1", and `curb 29m Lot #B` is named
"Lot".

**A name takes the rest of its line,** so it could swallow another line, or part of its own length.
Within it, every Unicode space counts as a plain one, and is printed as one. These are refused:

- A name that holds a keyword with a number anywhere after it, as in `Mill Lane (driveway 29m
  33.5m)`, `Mill Lanecurb 20m Oak Road` or `from driveway 2 to 4`. The keywords are the eight words
  that begin lines, and `driveways`, in any mix of capitals. One counts whatever comes before it,
  but not if a letter from A to Z directly follows it. A number is a run of digits that doesn't
  directly follow `#`. So `Bayshore Road 2` and `north curb #12` are names.
- After a plain length, a name that starts with a lower-case unit, as in `curb 61 m Mill Lane` or
  `curb 61 m#1`. `curb 14 M Street` is valid.
- After a plain length, a name that starts with a number of meters: a digit, then any digits, `.`,
  `,` or `/`, and then `m`. So `curb 1 200m Long Road` and `curb 61 1/2m Oak` are refused, and
  `curb 22 5th Avenue` is valid.

**These checks can't catch every slip.** A line that's joined to a comment is still lost, as is a
misspelled one that's joined to a name. `curb 61 Meters Oak` is read as 30.5 m, and
`curb 1 200 m Long Road` as 0.5 m. So check the names and lengths in the output against your survey.

**List only the vehicles that are meant to count as cars.** Every vehicle counts as one car, and a
gap waits for any vehicle that fits it. So one rare short vehicle, such as a motorcycle, can decide
the advice: one of 2 m in 10,000 takes the example's 29 m from 4.26 cars to 5.08, and open curb wins
in place of bays.

**Require a share for the common car,** to keep the bays from being too short for it. Bays have to
meet only the shares that are given, so with that motorcycle and 3 m bays on offer, the advice for
29 m is two van bays and five motorcycle bays. With `require family 100%`, every bay has to hold a
family car.

## Reading the report

Each stretch gets a section like this one, and totals for the whole street come last.

    == Mill Lane: 0 m to 29 m (29 m usable) ==

    Cars on open curb  Chance
                    3   4.85%  ##
                    4  64.19%  ##########################
                    5  30.96%  ############

    On average           Cars  Occupied  Wasted  Bays for van (20%)
    open curb            4.26   23.55 m  5.45 m
    1 x 7 m + 4 x 5.5 m  5.00   26.87 m  2.13 m  1 of 5
    5 x 5.5 m            5.00   26.62 m  2.38 m  0 of 5, too few
    4 x 7 m              4.00   22.30 m  6.70 m  4 of 4

    Recommended: paint 1 x 7 m + 4 x 5.5 m

The figures are for a street that has filled up until nothing fits. "Occupied" includes maneuvering
space, and "Wasted" includes the slack inside bays. The layouts are the mix with the most bays that
meets the required shares, if there is one, and each bay length by itself. An overall share changes
that, as the next section says. NOTES.md lists what the model assumes.

## A share of the whole street

An ordinary share is rounded up on each stretch, so every short stretch needs its own van bay.

    require van 20% overall

This asks instead that at least 20% of all the bays painted, on all the curbs together, hold a van.
Stretches that are left open add nothing to either count, and painting nothing meets the share. It
counts as a `require` line, and a street may have just one. Other vehicles may have ordinary shares,
which still hold on each stretch.

The stretches are then advised together. Of the choices that meet every share, the advice has:

1. the most cars on the whole street on average, compared exactly;
2. then the fewest painted stretches;
3. then the most bays that hold the overall share's vehicle;
4. then more bays on the first stretch where the numbers of bays differ.

Each stretch's bays are as short as those counts and its ordinary shares allow, and leftover curb
then lengthens them.

**It's the street that has to beat open curb,** so a stretch may be painted though it gains nothing
or loses. The report then says "paint 1 x 7 m, for the overall share". Other stretches rely on those
bays, so painting only part of the advice may not meet the share.

A stretch's layouts are the recommended one, if any, and each bay length by itself. The share's
column never says "too few", and the report ends with the street's count, as in "Bays for van (20%
overall): 1 of 5".

## Not painting for a tiny gain

Bays can win by a hair: on 27 m of the example's street, by 0.05 of a car. To leave such stretches
open, add this line anywhere in the street:

    min-gain 0.25

It takes a number of cars from 0 up, with up to two places, such as `1`, `0.5` or `0.25`. A
stretch's gain is the cars that its bays would park, less its average on open curb. If that's below
`min-gain`, compared exactly, the stretch is left open. An equal gain is enough. The stretch keeps
its tables, and the report says:

    Recommended: open curb, as 3 x 7 m + 1 x 5.5 m gains less than 0.25 cars

The street isn't planned afresh, so it may park less than it could, and **a stretch may be left open
though other bays would gain enough there.** That happens with an overall share, when its bays were
chosen to suit other stretches. The totals, the counts of bays and the plan all follow the final
advice.

**The required shares and beating open curb come before `min-gain`.** With an overall share, leaving
every small gain open could miss the share, or leave bays that together park no more than open curb.
Those stretches are then left open one at a time, starting with the ones that help the share least,
until the street can't spare another. The rest stay painted, and the report says "for the overall
share". Don't cross those off.

**Last, the whole street has to gain `min-gain` too.** If the bays that are left gain less than that
in all, compared exactly, every stretch is left open. An equal gain is enough. Each stretch that this
leaves open keeps its tables, and says:

    Recommended: open curb, as the whole street would gain less than 0.25 cars

## The painting plan

`--plan` prints the same advice for the crew, in place of the report.

    Mill Lane: 0 m to 29 m: paint 1 x 7 m + 4 x 5.5 m
      bay 1: 0 m to 7 m, holds van
      bay 2: 7 m to 12.5 m, holds family
      bay 3: 12.5 m to 18 m, holds family
      bay 4: 18 m to 23.5 m, holds family
      bay 5: 23.5 m to 29 m, holds family
    Mill Lane: 33.5 m to 61 m: leave open
    Bays for van (20%): 1 of 5
    Cars: 9.02, against 8.28 on open curb

Bays run end to end from the start of their stretch, longest first. They're measured from the start
of their curb, and numbered through the whole street. "Holds" names the longest vehicle that fits
with its maneuvering space, or the first listed of equally long ones. Each required share has a line
that counts the whole street's bays. With `--exact`, the last line's numbers are fractions.

## How long it takes

Exact fractions grow quickly, so even a stretch that's within the limit can be slow. With the
example's vehicles on four cores, an unbroken stretch of 200 m takes half a second, 300 m takes 3 s
and 500 m takes 45 s. Doubling a long stretch takes about 40 times as long. The report's totals for
50 stretches of up to 100 m take under a second, and for 300 of them 45 s. Short vehicles cost time
too: one that takes 1.5 m makes 300 m about 25 times as slow. A run that's still working after 3 s
says so on standard error.

`--plan` needs only the street's averages, so it's quick for a district. With no overall share, 300
stretches of 100 m, or 3,000 of up to 25 m, take under a second. One long stretch is as slow as in
the report.

With an overall share, 100 stretches of up to 60 m have taken about 2 s at worst, and 500 of them
about 10 s, or a minute with a share of 79%. `min-gain` adds little.

## What's proved, and what's only tested

The proofs cover every street, but say nothing of a run that doesn't finish. They have two gaps:

- **Reading and printing are only tested,** apart from two checks on what was read. The proofs start
  from the street as it was read, and end at the figures and advice that the report and the plan are
  written from. So they can't keep a bay off a driveway that wasn't read.
- **The chance of each case is only tested.** A case is one way that a stretch can fill up. So
  where a rule below compares bays with open curb, or speaks of a gain, it's proved for the average
  that the program works out. That this is the true average is only tested.

Proved:

- A street with no other mistake is refused just when one of its stretches is longer than 1000 m.
  Otherwise the check leaves it as it was read.
- No accepted name holds a keyword with a number after it, and that check refuses no other name.
- The stretches are exactly the curb that isn't driveway, none overlaps another, and each gets its
  own advice.
- Every chance and average is counted from a list of cases, each with its own vehicles and gaps. In
  each case the occupied and wasted lengths add up exactly to the stretch, and in the totals to the
  sum of the stretches. The chances add up to exactly 100%.
- In every case on open curb, each vehicle has its length and its maneuvering space to itself,
  inside the stretch, and there's no place left where any kind of vehicle would fit. The proof sets
  out a case's gaps and vehicles in turn, and doesn't follow where each driver stopped.
- A layout's bays never add up to more than their stretch. In every case, each bay that some vehicle
  fits has just one, with its maneuvering space inside the bay, and the other bays have none.
- A layout is recommended only if its bays have the chosen lengths and can all be used, and each
  ordinary share of them holds that vehicle with its maneuvering space.
- With no overall share, a recommended layout parks more cars than open curb. Of all the layouts of
  the chosen lengths that fit the stretch and meet the shares, shown in the report or not, the mixed
  one has the most usable bays. None of them parks more than the advice, unless `min-gain` has left
  the stretch open.
- With an overall share, the street's recommended bays meet it, and if anything is painted, the
  street parks more than on open curb. Both hold with `min-gain` too.
- With an overall share, no other choice of open curb or usable bays of the chosen lengths that
  meets every share parks more on the street, unless `min-gain` has left a stretch open. Ties go by
  the order in "A share of the whole street".
- If anything is painted, the whole street gains at least `min-gain`.
- `min-gain` changes the advice only by leaving open stretches that gain less than it, and then
  every other stretch, just when the street would gain less than it. Both are compared exactly. No
  other stretch is marked as gaining less, and one that was already open keeps its reason.
- With no overall share, every stretch that gains less than `min-gain` is left open. With one, they
  all are if the street then still meets the share, and beats open curb or has no bays. If not, each
  that stays painted is needed: leaving just that one open as well would break one of those two
  rules.
- The positions that are worked out for the plan are exactly the recommended bays, end to end from
  the start of their stretch. Each lies inside its stretch, and none overlaps another.
- A layout's average number of cars is the number that the recommendation went by. The street's
  average cars are the sum of the stretches', both on open curb and as recommended, in the report's
  totals and the plan alike. So are its occupied and wasted lengths on open curb.

Only tested:

- That each case is as likely as it should be, so that the chances and averages are the right ones.
  On open curb they're compared with a model that parks one car at a time (up to 21 m), with one
  that splits gaps (up to 150 m), with averages that are worked out another way at 362.5 m, and with
  Flory's result for pairs on a chain. The street's chances are compared with cases worked by hand,
  and a bay's occupied length with the weighted average for generated mixes.
- That the street's occupied and wasted lengths as recommended are each the sum of the stretches'.
- That the report has a row for each bay length by itself, which of two equally good layouts is
  recommended with no overall share, how leftover curb lengthens bays, and that each stretch has its
  own curb's name.
- Which lengths a stretch's bays get with an overall share, once their numbers are chosen. The
  advice is compared with a model that tries every choice, on up to four stretches of up to 24 m.
- The order in which small gains are left open when an overall share needs some of them, on a few
  examples. It doesn't always paint the fewest stretches possible.
- Printing the plan, with its bays' order and numbers, what each holds, and the counts for each
  share. Generated plans are read back and compared with the report, with and without `min-gain`.
- Reading the street, and rounding and printing the report. Generated streets are written out and
  read back. So are reports with up to three required shares, and their chances, each layout's row,
  the recommendation and the totals are checked. Reading `min-gain`, and the report's words for it,
  are checked on examples.
- Which `#` is part of a name, with generated names and comments.
- The spaces in a name, the refusal of one that starts with a unit or with meters, and which keyword
  a refusal names.
- That the refusal of a long stretch names the first one and its line, and comes before any figures
  and after any other mistake.
- That a run doesn't panic, that a slow one warns, and that 100 stretches of up to 60 m take under
  10 s, with the example's traffic and an overall share. With no overall share, so does the plan for
  300 stretches of 100 m, or 3,000 of up to 29 m.

Checked as it runs: dividing by a common factor leaves no remainder, a share is only required for a
vehicle in the mix, and no more than one is overall.
