// Streets with an overall share, and no min-gain.
import server/scenarios { run_command }
import ../main { expect_output, refused, town_lines, traffic_lines, with_tool }

test "an overall share that's just met lets a stretch do without a van bay" with scenarios {
  street = """
    {town_lines}
    require van 10% overall
    curb 61m Mill Lane
    driveway 29m 33.5m
    """
  expected = """
    Mill Lane: 0 m to 29 m: paint 1 x 7 m + 4 x 5.5 m
      bay 1: 0 m to 7 m, holds van
      bay 2: 7 m to 12.5 m, holds family
      bay 3: 12.5 m to 18 m, holds family
      bay 4: 18 m to 23.5 m, holds family
      bay 5: 23.5 m to 29 m, holds family
    Mill Lane: 33.5 m to 61 m: paint 5 x 5.5 m
      bay 6: 33.5 m to 39 m, holds family
      bay 7: 39 m to 44.5 m, holds family
      bay 8: 44.5 m to 50 m, holds family
      bay 9: 50 m to 55.5 m, holds family
      bay 10: 55.5 m to 61 m, holds family
    Bays for van (10% overall): 1 of 10
    Cars: 10.00, against 8.28 on open curb

    """
  expect_output("--plan", street, expected)
}

test "an overall share is never rounded down" with scenarios {
  street = """
    {town_lines}
    require van 11% overall
    curb 61m Mill Lane
    driveway 29m 33.5m
    """
  expected = """
    Mill Lane: 0 m to 29 m: paint 1 x 7 m + 4 x 5.5 m
      bay 1: 0 m to 7 m, holds van
      bay 2: 7 m to 12.5 m, holds family
      bay 3: 12.5 m to 18 m, holds family
      bay 4: 18 m to 23.5 m, holds family
      bay 5: 23.5 m to 29 m, holds family
    Mill Lane: 33.5 m to 61 m: leave open
    Bays for van (11% overall): 1 of 5
    Cars: 9.02, against 8.28 on open curb

    """
  expect_output("--plan", street, expected)
}

test "the report says which stretches are painted for the overall share" with scenarios {
  street = """
    {town_lines}
    require van 20% overall
    curb 45.5m Elm Row
    driveway 22m 25.5m
    driveway 33m 36.5m
    """
  expected = """
    == Elm Row: 0 m to 22 m (22 m usable) ==

    Cars on open curb  Chance
                    2   3.88%  ##
                    3  75.36%  ##############################
                    4  20.76%  ########

    On average  Cars  Occupied  Wasted  Bays for van (20% overall)
    open curb   3.17   17.50 m  4.50 m
    4 x 5.5 m   4.00   21.29 m  0.71 m  0 of 4
    3 x 7 m     3.00   16.72 m  5.28 m  3 of 3

    Recommended: paint 4 x 5.5 m

    == Elm Row: 25.5 m to 33 m (7.5 m usable) ==

    Cars on open curb   Chance
                    1  100.00%  ########################################

    On average  Cars  Occupied  Wasted  Bays for van (20% overall)
    open curb   1.00    5.58 m  1.92 m
    1 x 7 m     1.00    5.58 m  1.92 m  1 of 1
    1 x 5.5 m   1.00    5.32 m  2.18 m  0 of 1

    Recommended: paint 1 x 7 m, for the overall share

    == Elm Row: 36.5 m to 45.5 m (9 m usable) ==

    Cars on open curb   Chance
                    1  100.00%  ########################################

    On average  Cars  Occupied  Wasted  Bays for van (20% overall)
    open curb   1.00    5.58 m  3.42 m
    1 x 5.5 m   1.00    5.32 m  3.68 m  0 of 1
    1 x 7 m     1.00    5.58 m  3.42 m  1 of 1

    Recommended: open curb, in the best plan for the street

    == Whole street: 3 stretches (38.5 m usable) ==

    Cars on open curb  Chance
                    4   3.88%  ##
                    5  75.36%  ##############################
                    6  20.76%  ########

    On average      Cars  Occupied  Wasted
    open curb       5.17   28.65 m  9.85 m
    as recommended  6.00   32.44 m  6.06 m

    Bays for van (20% overall): 1 of 5

    """
  expect_output("", street, expected)
}

test "of equal stretches, the first is painted for the overall share" with scenarios {
  street = """
    {town_lines}
    require van 20% overall
    curb 52.5m Ash Way
    driveway 7.5m 11m
    driveway 18.5m 22m
    driveway 29.5m 30.5m
    """
  expected = """
    Ash Way: 0 m to 7.5 m: paint 1 x 7 m
      bay 1: 0 m to 7 m, holds van
    Ash Way: 11 m to 18.5 m: leave open
    Ash Way: 22 m to 29.5 m: leave open
    Ash Way: 30.5 m to 52.5 m: paint 4 x 5.5 m
      bay 2: 30.5 m to 36 m, holds family
      bay 3: 36 m to 41.5 m, holds family
      bay 4: 41.5 m to 47 m, holds family
      bay 5: 47 m to 52.5 m, holds family
    Bays for van (20% overall): 1 of 5
    Cars: 7.00, against 6.17 on open curb

    """
  expect_output("--plan", street, expected)
}

test "ordinary shares still hold on each stretch, beside an overall one" with scenarios {
  street = """
    {traffic_lines}
    bays 5m 5.5m 7m
    require family 50%
    require van 25% overall
    curb 21.5m Oak Street
    curb 34.5m Block #2
    driveway 15.5m 19m
    """
  expected = """
    Oak Street: 0 m to 21.5 m: paint 3 x 5.5 m + 1 x 5 m
      bay 1: 0 m to 5.5 m, holds family
      bay 2: 5.5 m to 11 m, holds family
      bay 3: 11 m to 16.5 m, holds family
      bay 4: 16.5 m to 21.5 m, holds small
    Block #2: 0 m to 15.5 m: paint 2 x 7 m
      bay 5: 0 m to 7 m, holds van
      bay 6: 7 m to 14 m, holds van
    Block #2: 19 m to 34.5 m: leave open
    Bays for family (50%): 5 of 6
    Bays for van (25% overall): 2 of 6
    Cars: 8.13, against 7.35 on open curb

    """
  expect_output("--plan", street, expected)
}

test "painting nothing meets an overall share, and --exact puts fractions in the plan"
    with scenarios {
  street = """
    {traffic_lines}
    bays 5.5m
    require van 1% overall
    curb 11m Quay
    """
  expected = """
    Quay: 0 m to 11 m: leave open
    Bays for van (1% overall): 0 of 0
    Cars: 1993/1300, against 1993/1300 on open curb

    """
  expect_output("--exact --plan", street, expected)
}

test "a second overall share is refused at its line" with scenarios {
  street = """
    {town_lines}
    require family 50% overall
    require van 20% overall
    curb 61m Mill Lane
    driveway 29m 33.5m
    """
  with_tool(() => {
    expect run_command("--plan", input: street)
      == refused(1, "line 8: there's already an overall share")
  })
}
