# Reviews

## 2027-01-09, at a10338b

Two bugs were found. Neither is in `min-gain`, or in the figures for a street that was read as
meant. Each input below follows these lines, unless it gives another `require`:

    vehicle small 8 30
    vehicle family 9 55
    vehicle van 12 15
    maneuver 2
    pull-up 40%
    bays 5.5m 7m
    require van 20%

### Bug 1: a driveway in a curb's name is missed if punctuation follows it

    curb 61m Mill Lane (driveway 29m 33.5m)

**The right answer** is exit code 1 and "line 8: a driveway needs a line of its own". NOTES.md says
that a name can't hide a measurement, and that one that holds `driveway START END` is refused. The
same line is refused without the brackets, or with a space before the `)`.

**The program** exits with 0 and no warning, and advises one stretch of 61 m. `--plan` has "bay 5:
28 m to 33.5 m", which is across the driveway. It does the same for `curb 61m Mill Lane, driveway
29m 33.5m, north side`, and for a full stop after `33.5m`.

### Bug 2: `--plan` takes minutes for a district, where seconds would do

The input is `curb 100m B`, 300 times over, with `--plan`.

**The right answer** should come in seconds. With no overall share, the plan is each stretch's own
plan and two sums, and it prints no chances. One such stretch takes under 0.1 s. A few lines of
Python got the exact average for every length up to 1000 m in 0.9 s, and the same total, 4573.75.

**The program** gives the right plan after 164 s. README.md does say that `--plan` is no quicker
than the report, but its longest time for many stretches is about a minute, and a run warns after
3 s. These were run four at a time on four cores, except for the last:

| Stretches                 | `--plan`                 |
|---------------------------|--------------------------|
| 100 of 100 m              | 5 s                      |
| 200 of 100 m              | 39 s                     |
| 300 of 100 m              | 164 s                    |
| 500 of 100 m              | no answer after 400 s    |
| 700 of 10 m to 100 m      | 190 s                    |
| one of 1000 m (the limit) | no answer after 400 s    |

### For the owner to decide

These follow README.md and NOTES.md, but could hurt a user.

1. **With an overall share, `min-gain` can still have you paint for a tiny gain.** This is the open
   question in NOTES.md. With `require van 20% overall`, `min-gain 0.25`, `curb 12m A` and
   `curb 22.5m B`, the plan paints five bays for 0.02 of a car: A gains 0.28, and B, which has the
   van bays, loses 0.25. The ticket's words would leave B open, and miss the share. Leaving both
   open would keep every share, and paint no small gain. Of 15,000 random streets of two to five
   stretches with this traffic, an overall share and a `min-gain`, 46% kept a small gain painted,
   and 1.8% were painted though the whole street gained less than `min-gain`.
2. **"For the overall share" can be said of bays that work against the share.** With `require van
   50% overall`, `min-gain 0.5` and curbs of 19 m, 30.5 m, 24.5 m and 31.5 m, it's said of the
   first, where one bay in three holds a van. The share is met without them. They stay only to keep
   the street ahead of open curb. This was 1 of those 15,000 streets.
3. **A name can hide other measurements, with no warning.** `curb 61 Meters Oak` and
   `curb 61 M Oak` are read as 30.5 m. `curb 61m Oak driveway 29 m 33.5 m` and
   `curb 61m Oak Driveway 29m 33.5m` have no driveway. The only sign is the name in the output.
4. **A high overall share takes gigabytes,** which README.md doesn't say. At 79%, with stretches of
   10.5 m to 60 m, 500 of them took 43 s and 3.1 GB, and 700 took 167 s and 5.7 GB.

### What was tried, and found right

- About 35,000 random streets of up to seven curbs of up to 35 m, against a separate model in Python
  with exact fractions. They had driveways, up to four vehicles and three shares, and came with and
  without an overall share and `min-gain`. Chances, averages, numbers of bays, totals, and the
  agreement of plan and report all matched. So did the order in which small gains are left open, on
  the 884 streets where the rules kept some painted.
- The rounded report against the exact one, on 1,000 streets.
- Odd and malformed `min-gain` numbers, lengths and weights at their limits, names with control
  characters, a byte order mark, a curb that's all driveway, and the same curb or street twice.
- Empty input, a folder, the report piped back in, a full disk and a closed output.
- 100 stretches of 50 m to 60 m, at nine overall shares from 23% to 97%. The slowest took 1.6 s.

## 2027-01-09, second review, at f74ae67

The code is the same as in the review above, so its two bugs are still open. Two more were found,
both in reading a curb's line. None was found in the figures or the advice for a street that was
read as meant. Each input follows the same seven lines as above, unless it gives another `require`.

### Bug 3: a curb or a rule that's joined to a curb's line is lost, with no warning

This happens when a file ends in a `curb` line with no line break, as many editors save it, and more
is added by `cat` or `>>`. If mill.txt ends in `curb 29m Mill Lane`, and oak.txt has a curb and its
driveway, `cat mill.txt oak.txt` gives:

    curb 29m Mill Lanecurb 20m Oak Road
    driveway 3m 7m

**The right answer** is exit code 1, for line 8. NOTES.md says that a curb's name can't hide a
measurement. Its examples are only a driveway and a unit, but no owner would want a curb dropped,
and the same join with a driveway, `curb 29m Mill Lanedriveway 3m 7m`, is refused.

**The program** exits with 0. Oak Road's 20 m are gone, and its driveway is put on Mill Lane. The
plan paints nothing, and parks 3.17 cars. With the line break, it paints seven bays. The only sign
is the name in the output. Rules are lost in the same way:

- `echo 'min-gain 0.25' >> street` gives `curb 27m Mill Lanemin-gain 0.25`, and four bays are
  painted for 0.05 of a car. So they are with a space before `min-gain`.
- `curb 29m Mill Lanerequire family 100%` is accepted, and that share is left out.

### Bug 4: a no-break space gets a unit or a driveway past the check on names

Text that's pasted from a web page or a word processor can have U+00A0, which is shown here as `~`.
On a screen, these look just like lines that NOTES.md says are refused:

    curb 61 m~Mill Lane
    curb 61m Mill Lane driveway 29m 33.5m~

**The right answer** for each is exit code 1, as it is with a plain space.

**The program** exits with 0. It reads the first as 30.5 m, which is half of the curb. For the
second, `--plan` has "bay 5: 28 m to 33.5 m", which is across the driveway, as in bug 1. The same
goes for `curb 61 ~m Mill Lane`, and for `driveway 29m~33.5m` in the name.

### For the owner to decide

These follow README.md and NOTES.md, but could hurt a user. The first two are rare, and bear on the
open question in NOTES.md. Of 40,000 random streets that repeat two or three lengths, with an
overall share and a `min-gain`, 25 did the first and 35 the second. Of 35,000 with unrelated
lengths, none did either.

1. **With an overall share, `min-gain` can give up a gain that's large enough.** Take `require van
   20% overall`, `min-gain 0.5`, three curbs of 17.5 m and one of 29.5 m. Nothing is painted, and
   the last is left open "as 4 x 7 m gains less than 0.50 cars". Those van bays were chosen for the
   other three curbs, which are now open too. By itself it gets 1 x 7 m + 4 x 5.5 m, which meets
   the share and gains 0.66. The report doesn't show that layout.
2. **Small gains can stay painted only because they need each other.** Take `require van 40%
   overall`, `min-gain 0.5`, a curb of 11 m and three of 23 m. All are painted, three of them "for
   the overall share". The first and the last could be left open together: three of the seven other
   bays hold a van, and the street still beats open curb. So five bays are painted for 0.13 of a
   car. README.md admits this gap, but rule 12 in NOTES.md reads as if it couldn't happen.
3. **A file that's cut short can still be a street.** `driveway 10m 33.5m` cut to `driveway 10m 33`
   ends at 16.5 m, and bays are painted across the rest of it. One line may mix the two units.
4. **Commenting out a curb moves its driveways** to the curb above, if they fit there.
5. **A length with a space in it is cut at the space.** `curb 1 200m Long Road` is read as 0.5 m,
   and `curb 61 1/2m Oak` as 30.5 m.
6. **The report is slow for a town of short stretches too.** With stretches of 6 m to 25 m, 1,000
   took 3.5 s and 3,000 took 96 s, with other runs alongside.

### What was tried, and found right

- 8,000 random streets with up to eight vehicles, seven bay lengths and four shares, half of them
  with an overall share, against a separate model in Python. It checked what the first review didn't
  list: the recommended bays' lengths and how leftover curb lengthens them, the exact occupied and
  wasted lengths in every row and total, each share's column, and each bay's position and vehicle
  in the plan. Shuffling the vehicles and bays, and scaling the weights, changed no report.
- 64 streets of 100 stretches of up to 60 m, with overall shares from 1% to 99%, some with
  `min-gain` and some with a third bay length. The slowest took 2.1 s. With `--exact`, two more such
  streets took under 4 s.
- 5,000 vehicles on 200 m (12 s), 100,000 driveways (0.5 s), a curb of a million kilometers that's
  nearly all driveway, and ten stretches of 1000 m with `pull-up 100%` (3 s).
- A slow run on one core, and with standard error closed or full. 2,000 runs of one street all gave
  the same output.
- A link, a slow pipe, a file name that isn't UTF-8, UTF-16 text, closed input, wrong and repeated
  options, `#` in odd places, and names in other scripts.
