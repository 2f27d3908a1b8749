// Streets with min-gain and ordinary shares.
import server/scenarios { run_command }
import ../main { expect_output, refused, town_lines, town_street, with_tool }

// The 27 m stretch gains 0.05 cars, the 29 m one 0.74, and the 9 m one nothing.
fn elm_row(min_gain: Str = "0.25") -> Text {
  town_street("min-gain {min_gain}\ncurb 72m Elm Row\ndriveway 27m 30.5m\ndriveway 59.5m 63m")
}

test "the report and its totals leave a small gain open" with scenarios {
  expected = """
    == Elm Row: 0 m to 27 m (27 m usable) ==

    Cars on open curb  Chance
                    2  <0.01%
                    3  15.03%  ######
                    4  75.29%  ##############################
                    5   9.67%  ####

    On average           Cars  Occupied   Wasted  Bays for van (20%)
    open curb            3.95   21.80 m   5.20 m
    3 x 7 m + 1 x 5.5 m  4.00   22.05 m   4.95 m  3 of 4
    4 x 5.5 m            4.00   21.29 m   5.71 m  0 of 4, too few
    3 x 7 m              3.00   16.72 m  10.28 m  3 of 3

    Recommended: open curb, as 3 x 7 m + 1 x 5.5 m gains less than 0.25 cars

    == Elm Row: 30.5 m to 59.5 m (29 m usable) ==

    Cars on open curb  Chance
                    3   4.85%  ##
                    4  64.19%  ##########################
                    5  30.96%  ############

    On average           Cars  Occupied  Wasted  Bays for van (20%)
    open curb            4.26   23.55 m  5.45 m
    1 x 7 m + 4 x 5.5 m  5.00   26.87 m  2.13 m  1 of 5
    5 x 5.5 m            5.00   26.62 m  2.38 m  0 of 5, too few
    4 x 7 m              4.00   22.30 m  6.70 m  4 of 4

    Recommended: paint 1 x 7 m + 4 x 5.5 m

    == Elm Row: 63 m to 72 m (9 m usable) ==

    Cars on open curb   Chance
                    1  100.00%  ########################################

    On average  Cars  Occupied  Wasted  Bays for van (20%)
    open curb   1.00    5.58 m  3.42 m
    1 x 7 m     1.00    5.58 m  3.42 m  1 of 1
    1 x 5.5 m   1.00    5.32 m  3.68 m  0 of 1, too few

    Recommended: open curb, as no layout both meets the required shares and parks more

    == Whole street: 3 stretches (65 m usable) ==

    Cars on open curb  Chance
                    6  <0.01%
                    7   0.73%
                    8  13.30%  #####
                    9  53.45%  #####################
                   10  29.52%  ############
                   11   3.00%  #

    On average      Cars  Occupied   Wasted
    open curb       9.21   50.93 m  14.07 m
    as recommended  9.95   54.25 m  10.75 m

    """
  expect_output("", elm_row(), expected)
}

test "the plan leaves a small gain open" with scenarios {
  expected = """
    Elm Row: 0 m to 27 m: leave open
    Elm Row: 30.5 m to 59.5 m: paint 1 x 7 m + 4 x 5.5 m
      bay 1: 30.5 m to 37.5 m, holds van
      bay 2: 37.5 m to 43 m, holds family
      bay 3: 43 m to 48.5 m, holds family
      bay 4: 48.5 m to 54 m, holds family
      bay 5: 54 m to 59.5 m, holds family
    Elm Row: 63 m to 72 m: leave open
    Bays for van (20%): 1 of 5
    Cars: 9.95, against 9.21 on open curb

    """
  expect_output("--plan", elm_row(), expected)
}

test "min-gain goes by the exact gain, and the bays are numbered without those left open"
    with scenarios {
  street = """
    {town_lines}
    require van 20%
    min-gain 0.28
    curb 41m Ash Way
    driveway 19m 22.5m
    """
  expected = """
    Ash Way: 0 m to 19 m: leave open
    Ash Way: 22.5 m to 41 m: paint 1 x 7 m + 2 x 5.5 m
      bay 1: 22.5 m to 29.5 m, holds van
      bay 2: 29.5 m to 35 m, holds family
      bay 3: 35 m to 40.5 m, holds family
    Bays for van (20%): 1 of 3
    Cars: 5.72, against 5.38 on open curb

    """
  expect_output("--plan", street, expected)
}

test "a gain that equals min-gain is enough, and --exact shows min-gain as a fraction"
    with scenarios {
  street = """
    vehicle car 4.5m 1
    maneuver 0.5m
    pull-up 0%
    bays 5m
    require car 100%
    min-gain 0.25
    curb 29m Quay
    driveway 12.5m 16m
    """
  expected = """
    == Quay: 0 m to 12.5 m (12.5 m usable) ==

    Cars on open curb  Chance
                    1     1/4  ##########
                    2     3/4  ##############################

    On average  Cars  Occupied  Wasted  Bays for car (100%)
    open curb    7/4    35/4 m  15/4 m
    2 x 5 m        2      10 m   5/2 m  2 of 2

    Recommended: paint 2 x 5 m

    == Quay: 16 m to 29 m (13 m usable) ==

    Cars on open curb  Chance
                    1    3/17  #######
                    2   14/17  #################################

    On average   Cars  Occupied   Wasted  Bays for car (100%)
    open curb   31/17  155/17 m  66/17 m
    2 x 5 m         2      10 m      3 m  2 of 2

    Recommended: open curb, as 2 x 5 m gains less than 1/4 cars

    == Whole street: 2 stretches (25.5 m usable) ==

    Cars on open curb  Chance
                    2    3/68  ##
                    3   23/68  ##############
                    4   21/34  #########################

    On average        Cars   Occupied    Wasted
    open curb       243/68  1215/68 m  519/68 m
    as recommended   65/17   325/17 m  217/34 m

    """
  expect_output("--exact", street, expected)
}

test "min-gain may leave the whole street open" with scenarios {
  street = """
    {town_lines}
    require van 20%
    min-gain 1
    curb 61m Mill Lane
    driveway 29m 33.5m
    """
  expected = """
    Mill Lane: 0 m to 29 m: leave open
    Mill Lane: 33.5 m to 61 m: leave open
    Bays for van (20%): 0 of 0
    Cars: 8.28, against 8.28 on open curb

    """
  expect_output("--plan", street, expected)
}

test "a min-gain with three places, or a second one, is refused at its line" with scenarios {
  with_tool(() => {
    expect run_command("", input: elm_row("0.125"))
      == refused(1, "line 8: 0.125 isn't a number of cars with up to two places, such as 1 or 0.25")
    expect run_command("", input: "{elm_row()}min-gain 0.5\n")
      == refused(1, "line 12: min-gain is given twice")
  })
}
