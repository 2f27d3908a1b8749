# Notes

## Open questions about the spec

There are none.

## Rules that must always hold

1. No vehicle or bay overlaps a driveway, or runs past the end of the curb.
2. No vehicle stands in another vehicle, or in its maneuvering space.
3. Occupied and wasted lengths add up exactly to the usable curb.
4. The chances are exact and add up to 100%, and parking stops only when nothing more fits.
5. The recommended bays meet every required share: an ordinary one on each stretch, and an overall
   one among all the bays that are painted on the street.
6. Bays are painted only if they park more cars than open curb does on average, and gain at least
   any `min-gain`, both compared exactly. That holds for the whole street. It holds for each stretch
   too, except that an overall share may need one that gains too little, or nothing. Under
   `min-gain`, such a stretch stays painted only if leaving just that one open as well would miss
   the share, or leave bays that together park no more than open curb.
7. No other choice of bays of the chosen lengths that meets every share parks more cars on the
   street than what's recommended, unless `min-gain` has left a stretch open. That is all that
   `min-gain` may do, and only where the stretch or the street, whichever the report names, gains
   less than it.
8. The report, its totals and the plan all give the same advice and the same cars, and the street's
   averages are the sums of its stretches'.
9. The plan's bays are exactly those recommended. Each lies inside its stretch, and none overlaps
   another.
10. A street with no other mistake is refused just when one of its stretches is longer than 1000 m,
    and before any figures are worked out.
11. A `#` followed by a digit is never dropped from a curb's name, unless it's in a comment that
    another `#` began.
12. No accepted name holds a keyword with a number after it, as "Curb names" defines those.

## Other rules

### How drivers park

- Each vehicle has its own maneuvering space, which lies inside the stretch. A bay has to hold it
  too, so the comparison is like for like.
- The end of a stretch is a neighbor. A driver who pulls up stops at one end of the gap, whether a
  vehicle, a driveway or the corner is there.
- Drivers stop on whole half meters. One who stops anywhere is equally likely to take each position
  in the gap, including its two ends.
- A driver who doesn't fit drives on, and nobody leaves. A bay, like a gap, goes to the next vehicle
  that fits it, however rare that vehicle is.

### Which bays are chosen

- A bay that holds a longer vehicle counts toward a shorter vehicle's required share as well.
- A bay that's too short for every vehicle parks nothing. It's shown, but never recommended.
- With no overall share, the mixed layout wins a tie with bays of one length.
- Curb that's left over from a mixed layout lengthens its shortest bays, where that lets another
  kind of vehicle use them.
- With an overall share, a stretch's bays are as short as its numbers of bays and its ordinary
  shares allow, before leftover curb lengthens them.
- An overall share of 0% breaks ties as any other does. In a tie, an open stretch has no bays.
- When small gains are left open one at a time, the next of those that the street can spare is the
  one whose bays add least to the overall share (those that hold its vehicle, less the share of them
  all), then the one that gains least, and then the last.
- A street that then gains less than `min-gain` is left open, even where the small gains that went
  first would have made it enough.

### Reading a street

- Any of Unicode's line breaks ends a line, and a tab counts as a space.
- Percentages are whole numbers.
- A `require` line comes after its vehicle, and a vehicle has one share at most, of either kind.
  Only `overall`, in lower case, may follow a share's percentage.
- Driveways may overlap and come in any order. One that runs past the end of its curb is refused.
- The refusal of a stretch that's too long gives the first one's length, and the line of its `curb`.

### Curb names

- A name starts after the curb's length and a space. Any `#` that doesn't start a label in it starts
  a comment, so `curb 29m Lot #B` is named "Lot". Only 0 to 9 count as digits.
- Within a name, every Unicode space counts as a plain one, and is printed as one. Those are its
  White_Space characters, which leave out the zero-width ones. A name that has nothing else is
  missing. Elsewhere only a plain space or a tab counts, so a no-break space can't part the name
  from the length.
- The keywords are the eight words that begin lines, and `driveways`, in any mix of capitals. One
  counts whatever comes before it, as in `Mill Lanecurb 20m`, but not if a letter from A to Z
  directly follows it, as in `Bayshore Road 2`. A number is a run of digits that doesn't directly
  follow `#`.
- If a name has several keywords, its refusal names the nearest one before the first number that
  follows any of them.
- A unit counts with a label after it, as in `curb 61 m#1`, but `curb 14 M Street` is valid. A
  number of meters is a digit, then any digits, `.`, `,` or `/`, and then `m`. So `curb 61 1/2m Oak`
  is refused, and `curb 22 5th Avenue` is valid.

### Printing

- Printed numbers have two places, and a tie rounds to the even digit, so that the printed lengths
  add up too. A chance is never rounded to 0% or 100%, and chances below 0.01% share a row.
- With an overall share, a stretch's table has the layout that was chosen for it, if any, in place
  of the mix. That share's column never says "too few", and the report ends with the street's count
  of bays for it.
- The plan numbers its bays through the whole street, and counts them all for each required share.
  Of equally long vehicles, "holds" names the first that's listed.
