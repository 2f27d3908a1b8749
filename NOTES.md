# Notes

## Open questions about the spec

There are none.

## Rules that must always hold

1. No vehicle or bay overlaps a driveway, or runs past the end of the curb.
2. No vehicle stands in another vehicle, or in its maneuvering space.
3. Occupied and wasted lengths add up exactly to the usable curb.
4. The chances are exact and add up to 100%, and parking stops only when nothing more fits.
5. The recommended bays meet every required share: an ordinary one on each stretch, and an overall
   one among all the bays that are painted on the street.
6. Bays are recommended only if they park more cars than open curb does on average. That holds for
   each stretch, or with an overall share, for the street as a whole.
7. No other choice of bays of the chosen lengths that meets every share parks more cars on the
   street than what's recommended, unless `min-gain` has left a stretch open.
8. The street's averages are the sums of its stretches'.
9. A `#` followed by a digit is never dropped from a curb's name, unless it's in a comment that
   another `#` began.
10. A street with no other mistake is refused just when one of its stretches is longer than 1000 m,
    and before any figures are worked out.
11. The plan's bays are exactly those recommended. Each lies inside its stretch, and none overlaps
    another.
12. A stretch or the street is said to gain less than `min-gain` only if its exact gain is less.
    A stretch that gains less is painted only if leaving just that one open too would break rule 5
    or 6. No other advice changes, except by rule 15, and the street is never planned afresh.
13. The report, its totals and the plan all give the same advice and the same cars.
14. No accepted name holds a keyword with a number after it, as README.md defines those.
15. If anything is painted, the whole street gains at least `min-gain` over open curb.

## Other rules

- An ordinary share is a share of the bays on each stretch, so with `require van 20%`, a stretch
  with two bays needs one that holds a van.
- A street has one overall share at most, and a vehicle has one share at most, of either kind. Only
  `overall`, in lower case, may follow a share's percentage.
- With an overall share, a tie in cars goes to the fewest painted stretches, then to the most bays
  that hold the share's vehicle, and then to more bays on the first stretch where the numbers
  differ. An open stretch has no bays. That goes for an overall share of 0% too.
- With an overall share, a stretch's bays are as short as its numbers of bays and its ordinary
  shares allow, before leftover curb lengthens them.
- If the stretches that gain less than `min-gain` can't all be left open, they're left open one at a
  time, until no other can be without breaking rule 5 or 6. Of those that can, the next is the one
  whose bays add least to the overall share (those that hold its vehicle, less the share of them
  all), then the one that gains least, and then the last. Any that stay painted are reported as "for
  the overall share".
- The whole street's gain is that of the bays that are left after that. If it's too little, every
  stretch is left open, even where the small gains that went first would have made it enough.
- `min-gain` has no upper limit.
- Each vehicle has its own maneuvering space, which lies inside the stretch and counts as occupied.
  A bay has to hold it too, so the comparison is like for like.
- The end of a stretch is a neighbor. A driver who pulls up stops at one end of the gap, whether a
  vehicle, a driveway or the corner is there.
- A driver who doesn't fit drives on, and the street fills until nothing fits. Each gap or bay goes
  to the next vehicle that fits it, however rare that vehicle is, and nobody leaves.
- Bays have to meet only the shares that are given, and every vehicle counts as one car.
- Drivers stop on whole half meters. One who stops anywhere is equally likely to take each position
  in the gap, including its two ends.
- What parks most is chosen, so the only thing that gives up a bay for longer ones is a required
  share.
- A bay that holds a longer vehicle counts toward a shorter vehicle's required share as well.
- Open curb wins a tie with bays, since it needs no paint. The comparison is exact, so bays can win
  by a margin that's too small to show in the rounded report, unless there's a `min-gain`.
- With no overall share, the mixed layout wins a tie with bays of one length.
- Curb that's left over from the mixed layout lengthens its shortest bays, where that lets another
  kind of vehicle use them.
- A bay that's too short for every vehicle parks nothing. It's shown, but never recommended.
- Driveways may overlap and come in any order. One that runs past the end of its curb is refused.
- Any of Unicode's line breaks ends a line, and a tab counts as a space.
- Unicode's other spaces count only within a curb's name, so one can't part the name from the
  length. They're its White_Space characters, which leave out the zero-width ones. A name that has
  nothing else is missing.
- If a name has several keywords, its refusal names the nearest one before the first number that
  follows any of them. Only the digits from 0 to 9 make a number.
- Percentages in the input are whole numbers. A `require` line comes after its vehicle.
- Printed numbers have two places, and a tie rounds to the even digit, so that the printed lengths
  add up too. A chance is never rounded to 0% or 100%, and chances below 0.01% share a row.
