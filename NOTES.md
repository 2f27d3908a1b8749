# Notes

## Open questions about the spec

1. **What is "the required share of longer vehicles"?** We take it as a share of the bays on each
   stretch: `require van 20%` means that at least 20% of a stretch's bays hold a van and its
   maneuvering space. So a stretch with two bays needs one for a van. It could also mean a share
   across the whole street, which would allow more short bays.
2. **Can two vehicles share maneuvering space?** We assume not. Each has its own, which lies inside
   the stretch and counts as occupied. A bay has to hold it too, so the comparison is like for like.
3. **Is the end of a stretch a "neighbor"?** We assume so. A driver who pulls up stops at one end of
   the gap, whether a vehicle, a driveway or the corner is there.
4. **What does a driver do whose vehicle doesn't fit?** Drives on. Each gap or bay goes to the next
   vehicle that fits it, however rare that vehicle is. So the figures are for a street that has
   filled up from empty, and nobody leaves. This can decide the advice: one 2 m motorcycle in 10,000
   vehicles takes the example's 29 m from 4.26 cars to 5.08, so open curb wins in place of bays. The
   alternative is to stop after some number of arrivals.
5. **Should bays have to suit the common car?** We only require the shares that are given, and every
   vehicle counts as one car. With that motorcycle and 3 m bays on offer, the advice for 29 m is two
   van bays and five motorcycle bays. The alternative is to require each vehicle's share of the mix.

## Rules that must always hold

1. No vehicle or bay overlaps a driveway, or runs past the end of the curb.
2. No vehicle stands in another vehicle, or in its maneuvering space.
3. Occupied and wasted lengths add up exactly to the usable curb.
4. The chances are exact and add up to 100%, and parking stops only when nothing more fits.
5. Bays are recommended only if the required share of them hold the longer vehicles.
6. Bays are recommended only if they park more cars than open curb does on average.
7. No bays of the chosen lengths that meet the required shares park more cars than what's
   recommended.
8. The street's averages are the sums of its stretches'.

## Other rules

- Drivers stop on whole half meters. One who stops anywhere is equally likely to take each position
  in the gap, including its two ends.
- The layout that parks most is chosen, so the only thing that makes bays longer is a required
  share. To keep bays from suiting just the smallest cars, require a share for the common car too.
- A bay that holds a longer vehicle counts toward a shorter vehicle's required share as well.
- Open curb wins a tie with bays, since it needs no paint. The comparison is exact, so bays can win
  by a margin that's too small to show in the rounded report.
- The mixed layout wins a tie with bays of one length.
- Curb that's left over from the mixed layout lengthens its shortest bays, where that lets another
  kind of vehicle use them.
- A bay that's too short for every vehicle parks nothing. It's shown, but never recommended.
- Driveways may overlap and come in any order. One that runs past the end of its curb is refused.
- Any of Unicode's line breaks ends a line. A `#` starts a comment, even in a name.
- A curb's name can't hide a measurement: one that holds `driveway START END` is refused. So is one
  that starts with a lower-case unit after a plain length, as in `curb 61 m Mill Lane`.
- Percentages in the input are whole numbers. A `require` line comes after its vehicle.
- Printed numbers have two places, and a tie rounds to the even digit, so that the printed lengths
  add up too. A chance is never rounded to 0% or 100%, and chances below 0.01% share a row.
