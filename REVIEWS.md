# Reviews

## 2027-01-09, at a10338b

Two bugs were found. Neither is in `min-gain`, or in the figures for a street that was read as
meant. Each input below follows these lines, unless it gives another `require`:

    vehicle small 8 30
    vehicle family 9 55
    vehicle van 12 15
    maneuver 2
    pull-up 40%
    bays 5.5m 7m
    require van 20%

### Bug 1: a driveway in a curb's name is missed if punctuation follows it

    curb 61m Mill Lane (driveway 29m 33.5m)

**The right answer** is exit code 1 and "line 8: a driveway needs a line of its own". NOTES.md says
that a name can't hide a measurement, and that one that holds `driveway START END` is refused. The
same line is refused without the brackets, or with a space before the `)`.

**The program** exits with 0 and no warning, and advises one stretch of 61 m. `--plan` has "bay 5:
28 m to 33.5 m", which is across the driveway. It does the same for `curb 61m Mill Lane, driveway
29m 33.5m, north side`, and for a full stop after `33.5m`.

### Bug 2: `--plan` takes minutes for a district, where seconds would do

The input is `curb 100m B`, 300 times over, with `--plan`.

**The right answer** should come in seconds. With no overall share, the plan is each stretch's own
plan and two sums, and it prints no chances. One such stretch takes under 0.1 s. A few lines of
Python got the exact average for every length up to 1000 m in 0.9 s, and the same total, 4573.75.

**The program** gives the right plan after 164 s. README.md does say that `--plan` is no quicker
than the report, but its longest time for many stretches is about a minute, and a run warns after
3 s. These were run four at a time on four cores, except for the last:

| Stretches                 | `--plan`                 |
|---------------------------|--------------------------|
| 100 of 100 m              | 5 s                      |
| 200 of 100 m              | 39 s                     |
| 300 of 100 m              | 164 s                    |
| 500 of 100 m              | no answer after 400 s    |
| 700 of 10 m to 100 m      | 190 s                    |
| one of 1000 m (the limit) | no answer after 400 s    |

### For the owner to decide

These follow README.md and NOTES.md, but could hurt a user.

1. **With an overall share, `min-gain` can still have you paint for a tiny gain.** This is the open
   question in NOTES.md. With `require van 20% overall`, `min-gain 0.25`, `curb 12m A` and
   `curb 22.5m B`, the plan paints five bays for 0.02 of a car: A gains 0.28, and B, which has the
   van bays, loses 0.25. The ticket's words would leave B open, and miss the share. Leaving both
   open would keep every share, and paint no small gain. Of 15,000 random streets of two to five
   stretches with this traffic, an overall share and a `min-gain`, 46% kept a small gain painted,
   and 1.8% were painted though the whole street gained less than `min-gain`.
2. **"For the overall share" can be said of bays that work against the share.** With `require van
   50% overall`, `min-gain 0.5` and curbs of 19 m, 30.5 m, 24.5 m and 31.5 m, it's said of the
   first, where one bay in three holds a van. The share is met without them. They stay only to keep
   the street ahead of open curb. This was 1 of those 15,000 streets.
3. **A name can hide other measurements, with no warning.** `curb 61 Meters Oak` and
   `curb 61 M Oak` are read as 30.5 m. `curb 61m Oak driveway 29 m 33.5 m` and
   `curb 61m Oak Driveway 29m 33.5m` have no driveway. The only sign is the name in the output.
4. **A high overall share takes gigabytes,** which README.md doesn't say. At 79%, with stretches of
   10.5 m to 60 m, 500 of them took 43 s and 3.1 GB, and 700 took 167 s and 5.7 GB.

### What was tried, and found right

- About 35,000 random streets of up to seven curbs of up to 35 m, against a separate model in Python
  with exact fractions. They had driveways, up to four vehicles and three shares, and came with and
  without an overall share and `min-gain`. Chances, averages, numbers of bays, totals, and the
  agreement of plan and report all matched. So did the order in which small gains are left open, on
  the 884 streets where the rules kept some painted.
- The rounded report against the exact one, on 1,000 streets.
- Odd and malformed `min-gain` numbers, lengths and weights at their limits, names with control
  characters, a byte order mark, a curb that's all driveway, and the same curb or street twice.
- Empty input, a folder, the report piped back in, a full disk and a closed output.
- 100 stretches of 50 m to 60 m, at nine overall shares from 23% to 97%. The slowest took 1.6 s.
