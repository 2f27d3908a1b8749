// Streets with both min-gain and an overall share.
import server/scenarios
import ../main { expect_output, town_lines }

// Which small gains stay painted.

test "a small gain is left open if the overall share can spare it" with scenarios {
  street = """
    {town_lines}
    require van 20% overall
    min-gain 0.5
    curb 29m Oak Street
    curb 14m Block #2
    """
  expected = """
    == Oak Street: 0 m to 29 m (29 m usable) ==

    Cars on open curb  Chance
                    3   4.85%  ##
                    4  64.19%  ##########################
                    5  30.96%  ############

    On average           Cars  Occupied  Wasted  Bays for van (20% overall)
    open curb            4.26   23.55 m  5.45 m
    1 x 7 m + 4 x 5.5 m  5.00   26.87 m  2.13 m  1 of 5
    5 x 5.5 m            5.00   26.62 m  2.38 m  0 of 5
    4 x 7 m              4.00   22.30 m  6.70 m  4 of 4

    Recommended: paint 1 x 7 m + 4 x 5.5 m

    == Block #2: 0 m to 14 m (14 m usable) ==

    Cars on open curb  Chance
                    1   7.61%  ###
                    2  92.39%  #####################################

    On average  Cars  Occupied  Wasted  Bays for van (20% overall)
    open curb   1.92   10.64 m  3.36 m
    2 x 7 m     2.00   11.15 m  2.85 m  2 of 2
    2 x 5.5 m   2.00   10.65 m  3.35 m  0 of 2

    Recommended: open curb, as 2 x 7 m gains less than 0.50 cars

    == Whole street: 2 stretches (43 m usable) ==

    Cars on open curb  Chance
                    4   0.37%
                    5   9.37%  ####
                    6  61.66%  #########################
                    7  28.60%  ###########

    On average      Cars  Occupied  Wasted
    open curb       6.18   34.18 m  8.82 m
    as recommended  6.92   37.50 m  5.50 m

    Bays for van (20% overall): 1 of 5

    """
  expect_output("", street, expected)
}

test "of two small gains, the one that helps the overall share more stays painted" with scenarios {
  street = """
    {town_lines}
    require van 10% overall
    min-gain 0.25
    curb 28m Ash Way
    curb 13.5m Elm Row
    curb 20.5m Quay
    """
  expected = """
    == Ash Way: 0 m to 28 m (28 m usable) ==

    Cars on open curb  Chance
                    3   8.90%  ####
                    4  71.75%  #############################
                    5  19.35%  ########

    On average  Cars  Occupied  Wasted  Bays for van (10% overall)
    open curb   4.10   22.68 m  5.32 m
    5 x 5.5 m   5.00   26.62 m  1.38 m  0 of 5
    4 x 7 m     4.00   22.30 m  5.70 m  4 of 4

    Recommended: paint 5 x 5.5 m

    == Elm Row: 0 m to 13.5 m (13.5 m usable) ==

    Cars on open curb  Chance
                    1  11.68%  #####
                    2  88.32%  ###################################

    On average           Cars  Occupied  Wasted  Bays for van (10% overall)
    open curb            1.88   10.39 m  3.11 m
    1 x 7 m + 1 x 5.5 m  2.00   10.90 m  2.60 m  1 of 2
    2 x 5.5 m            2.00   10.65 m  2.85 m  0 of 2
    1 x 7 m              1.00    5.58 m  7.92 m  1 of 1

    Recommended: open curb, as 1 x 7 m + 1 x 5.5 m gains less than 0.25 cars

    == Quay: 0 m to 20.5 m (20.5 m usable) ==

    Cars on open curb  Chance
                    2  11.33%  #####
                    3  85.12%  ##################################
                    4   3.54%  #

    On average           Cars  Occupied  Wasted  Bays for van (10% overall)
    open curb            2.92   16.14 m  4.36 m
    2 x 7 m + 1 x 5.5 m  3.00   16.47 m  4.03 m  2 of 3
    3 x 5.5 m            3.00   15.97 m  4.53 m  0 of 3
    2 x 7 m              2.00   11.15 m  9.35 m  2 of 2

    Recommended: paint 2 x 7 m + 1 x 5.5 m, for the overall share

    == Whole street: 3 stretches (62 m usable) ==

    Cars on open curb  Chance
                    6   0.12%
                    7   2.73%  #
                    8  21.30%  #########
                    9  58.38%  #######################
                   10  16.87%  #######
                   11   0.61%

    On average      Cars  Occupied   Wasted
    open curb       8.91   49.21 m  12.79 m
    as recommended  9.88   53.48 m   8.52 m

    Bays for van (10% overall): 2 of 8

    """
  expect_output("", street, expected)
}

test "of small gains that help the share alike, the first that gains most stays painted"
    with scenarios {
  street = """
    {town_lines}
    require van 10% overall
    min-gain 0.25
    curb 28m Ash Way
    curb 13.5m Elm Row
    curb 13m Quay
    curb 13m Oak Street
    """
  expected = """
    Ash Way: 0 m to 28 m: paint 5 x 5.5 m
      bay 1: 0 m to 5.5 m, holds family
      bay 2: 5.5 m to 11 m, holds family
      bay 3: 11 m to 16.5 m, holds family
      bay 4: 16.5 m to 22 m, holds family
      bay 5: 22 m to 27.5 m, holds family
    Elm Row: 0 m to 13.5 m: leave open
    Quay: 0 m to 13 m: paint 1 x 7 m + 1 x 5.5 m
      bay 6: 0 m to 7 m, holds van
      bay 7: 7 m to 12.5 m, holds family
    Oak Street: 0 m to 13 m: leave open
    Bays for van (10% overall): 1 of 7
    Cars: 10.72, against 9.66 on open curb

    """
  expect_output("--plan", street, expected)
}

test "a stretch is still painted at a loss if the street gains enough" with scenarios {
  street = """
    {town_lines}
    require van 50% overall
    min-gain 0.25
    curb 11m Ash Way
    curb 22m Elm Row
    """
  expected = """
    Ash Way: 0 m to 11 m: paint 2 x 5.5 m
      bay 1: 0 m to 5.5 m, holds family
      bay 2: 5.5 m to 11 m, holds family
    Elm Row: 0 m to 22 m: paint 3 x 7 m
      bay 3: 0 m to 7 m, holds van
      bay 4: 7 m to 14 m, holds van
      bay 5: 14 m to 21 m, holds van
    Bays for van (50% overall): 3 of 5
    Cars: 5.00, against 4.70 on open curb

    """
  expect_output("--plan", street, expected)
}

// When the whole street gains too little.

test "a street isn't painted for less than min-gain in all" with scenarios {
  street = """
    {town_lines}
    require van 20% overall
    min-gain 0.25
    curb 12m A
    curb 22.5m B
    """
  expected = """
    A: 0 m to 12 m: leave open
    B: 0 m to 22.5 m: leave open
    Bays for van (20% overall): 0 of 0
    Cars: 4.98, against 4.98 on open curb

    """
  expect_output("--plan", street, expected)
}

test "a street's gain that equals min-gain is enough" with scenarios {
  street = """
    vehicle family 4.5m 1
    vehicle van 6m 1
    maneuver 0.5m
    pull-up 100%
    bays 5m 6.5m
    require van 30% overall
    min-gain 0.5
    curb 10m Ash Way
    curb 6.5m Elm Row
    """
  expected = """
    Ash Way: 0 m to 10 m: paint 2 x 5 m
      bay 1: 0 m to 5 m, holds family
      bay 2: 5 m to 10 m, holds family
    Elm Row: 0 m to 6.5 m: paint 1 x 6.5 m
      bay 3: 0 m to 6.5 m, holds van
    Bays for van (30% overall): 1 of 3
    Cars: 3, against 5/2 on open curb

    """
  expect_output("--plan --exact", street, expected)
}

test "the report says which stretches are left open for the whole street" with scenarios {
  street = """
    {town_lines}
    require van 50% overall
    min-gain 0.25
    curb 22.5m Ash Way
    curb 18m Elm Row
    curb 13.5m Quay
    """
  expected = """
    == Ash Way: 0 m to 22.5 m (22.5 m usable) ==

    Cars on open curb  Chance
                    2   2.70%  #
                    3  69.22%  ############################
                    4  28.08%  ###########

    On average  Cars  Occupied  Wasted  Bays for van (50% overall)
    open curb   3.25   17.96 m  4.54 m
    3 x 7 m     3.00   16.72 m  5.78 m  3 of 3
    4 x 5.5 m   4.00   21.29 m  1.21 m  0 of 4

    Recommended: open curb, as the whole street would gain less than 0.25 cars

    == Elm Row: 0 m to 18 m (18 m usable) ==

    Cars on open curb  Chance
                    2  41.43%  #################
                    3  58.57%  #######################

    On average           Cars  Occupied  Wasted  Bays for van (50% overall)
    open curb            2.59   14.26 m  3.74 m
    1 x 7 m + 2 x 5.5 m  3.00   16.22 m  1.78 m  1 of 3
    3 x 5.5 m            3.00   15.97 m  2.03 m  0 of 3
    2 x 7 m              2.00   11.15 m  6.85 m  2 of 2

    Recommended: open curb, as the whole street would gain less than 0.25 cars

    == Quay: 0 m to 13.5 m (13.5 m usable) ==

    Cars on open curb  Chance
                    1  11.68%  #####
                    2  88.32%  ###################################

    On average           Cars  Occupied  Wasted  Bays for van (50% overall)
    open curb            1.88   10.39 m  3.11 m
    1 x 7 m + 1 x 5.5 m  2.00   10.90 m  2.60 m  1 of 2
    2 x 5.5 m            2.00   10.65 m  2.85 m  0 of 2
    1 x 7 m              1.00    5.58 m  7.92 m  1 of 1

    Recommended: open curb, as 1 x 7 m + 1 x 5.5 m gains less than 0.25 cars

    == Whole street: 3 stretches (54 m usable) ==

    Cars on open curb  Chance
                    5   0.13%
                    6   4.52%  ##
                    7  32.82%  #############
                    8  48.00%  ###################
                    9  14.53%  ######

    On average      Cars  Occupied   Wasted
    open curb       7.72   42.61 m  11.39 m
    as recommended  7.72   42.61 m  11.39 m

    Bays for van (50% overall): 0 of 0

    """
  expect_output("", street, expected)
}

test "a stretch that was open already keeps its reason when the street is left open"
    with scenarios {
  street = """
    {town_lines}
    require van 20% overall
    min-gain 0.25
    curb 12m Ash Way
    curb 22.5m Elm Row
    curb 6m Quay
    """
  expected = """
    == Ash Way: 0 m to 12 m (12 m usable) ==

    Cars on open curb     Chance
                    1  1059/3850  ###########
                    2  2791/3850  #############################

    On average       Cars            Occupied             Wasted  Bays for van (20% overall)
    open curb   6641/3850  30835793/3272500 m  8434207/3272500 m
    2 x 5.5 m           2            181/17 m            23/17 m  0 of 2
    1 x 7 m             1            223/40 m           257/40 m  1 of 1

    Recommended: open curb, as the whole street would gain less than 1/4 cars

    == Elm Row: 0 m to 22.5 m (22.5 m usable) ==

    Cars on open curb                               Chance
                    2           146566094803/5431826400000  #
                    3  12925235772941099/18671903250000000  ############################
                    4          1545878380119/5505500000000  ###########

    On average                                Cars                                      Occupied                                       Wasted  Bays for van (20% overall)
    open curb   15188683831322069/4667975812500000  380064673250104629177/21161490350000000000 m  96068859624895370823/21161490350000000000 m
    3 x 7 m                                      3                                      669/40 m                                     231/40 m  3 of 3
    4 x 5.5 m                                    4                                      362/17 m                                      41/34 m  0 of 4

    Recommended: open curb, as the whole street would gain less than 1/4 cars

    == Quay: 0 m to 6 m (6 m usable) ==

    Cars on open curb  Chance
                    1       1  ########################################

    On average  Cars  Occupied   Wasted  Bays for van (20% overall)
    open curb      1  181/34 m  23/34 m
    1 x 5.5 m      1  181/34 m  23/34 m  0 of 1

    Recommended: open curb, in the best plan for the street

    == Whole street: 3 stretches (40.5 m usable) ==

    Cars on open curb                                      Chance
                    4             51737831465459/6970843880000000
                    5    2322152147302389389/11059511925000000000  ########
                    6  83253015026992875061/143773655025000000000  #######################
                    7          4314546558912129/21196175000000000  ########

    On average                                    Cars                                      Occupied                                        Wasted
    open curb       27908614805072069/4667975812500000  692116911527884629177/21161490350000000000 m  164923447647115370823/21161490350000000000 m
    as recommended  27908614805072069/4667975812500000  692116911527884629177/21161490350000000000 m  164923447647115370823/21161490350000000000 m

    Bays for van (20% overall): 0 of 0

    """
  expect_output("--exact", street, expected)
}
