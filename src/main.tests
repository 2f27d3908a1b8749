// These tests run the real main on a simulated machine.
import server/scenarios { CommandResult, run_command, start_command }

const mill_lane: Str = embed "../examples/mill-lane.txt"
const mill_lane_report: Str = embed "../examples/mill-lane.out"

fn with_tool(scene: fn()) {
  scenarios.run(main, autostart: false, files: [("street", mill_lane)], scene)
}

fn refused(exit_code: u8, message: Str) -> CommandResult {
  CommandResult { exit_code, stderr: "curb: {message}\n" }
}

test "reports on a street from a file, or from standard input" with scenarios {
  with_tool(() => {
    expect run_command("street") == CommandResult { stdout: mill_lane_report }
    expect run_command("", input: mill_lane) == CommandResult { stdout: mill_lane_report }
  })
}

test "a mistake in the street exits with 1, and prints no report" with scenarios {
  with_tool(() => {
    expect run_command("", input: "{mill_lane}driveway 60m 62m")
      == refused(1, "line 13: the driveway runs past the end of its curb")
    expect run_command("", input: "")
      == refused(1, `a line is missing: "vehicle NAME LENGTH WEIGHT"`)
    scenarios.write_file("binary", [0xff])
    expect run_command("binary") == refused(1, "the input isn't UTF-8 text")
  })
}

test "a wrong command line exits with 2" with scenarios {
  with_tool(() => {
    expect run_command("x") == refused(2, `"x": no such file or folder`)
    expect run_command("--wrong").exit_code == 2
    expect run_command("--help").stdout.contains("usage")
  })
}

test "a reader that goes away ends the tool with 141" with scenarios {
  with_tool(() => {
    process = start_command("street")
    process.close_output()
    expect process.wait_for_exit(1m) == 141
  })
}

// The first car has 11 positions, and only the two at the ends leave room for another.
test "--exact prints fractions" with scenarios {
  street = "vehicle car 9 1\nmaneuver 1\npull-up 0%\nbays 10\nrequire car 100%\ncurb 20 Short Row"
  with_tool(() => {
    output = run_command("--exact", input: street).stdout
    lines = output.lines().map(line => line.words().list().join(" "))
    expect lines.has("2 2/11 #######")
    expect lines.has("open curb 13/11 65/11 m 45/11 m")
    expect lines.has("2 x 5 m 2 10 m 0 m 2 of 2")
  })
}

// The example's traffic and bays, which take 7 lines.
const town_lines = """
  vehicle small 8 30
  vehicle family 9 55
  vehicle van 12 15
  maneuver 2
  pull-up 40%
  bays 5.5m 7m
  require van 20%
  """

fn headings_in(output: Str) -> List<Str> { output.lines().filter(line => line.starts_with("==")) }

test "numbered curbs keep their numbers, and get the advice of any other" with scenarios {
  with_tool(() => {
    numbered = run_command("", input: "{town_lines}\ncurb 29m Block #1\ncurb 29m Block #2\n")
    expect headings_in(numbered.stdout) == [
      "== Block #1: 0 m to 29 m (29 m usable) ==",
      "== Block #2: 0 m to 29 m (29 m usable) ==",
      "== Whole street: 2 stretches (58 m usable) ==",
    ]

    plain = run_command("", input: "{town_lines}\ncurb 29m Block 1\ncurb 29m Block 2\n")
    expect numbered == CommandResult { stdout: plain.stdout.replace("Block ", "Block #") }
  })
}

test "every other # starts a comment" with scenarios {
  street = """
    #1 of 2 surveys
    {town_lines.replace("maneuver 2", "maneuver 2 #2 half meters")}
    curb 12m Lot#4 # beside #5
    curb 7m #7
    curb 10m Lot #B #9
    driveway 6m 10m #12
    """
  with_tool(() => {
    expect headings_in(run_command("", input: street).stdout) == [
      "== Lot#4: 0 m to 12 m (12 m usable) ==",
      "== #7: 0 m to 7 m (7 m usable) ==",
      "== Lot: 0 m to 6 m (6 m usable) ==",
      "== Whole street: 3 stretches (25 m usable) ==",
    ]
  })
}

test "a driveway after a curb's number is refused" with scenarios {
  with_tool(() => {
    expect run_command("", input: "{town_lines}\ncurb 61m Mill Lane #2 driveway 29m 33.5m\n")
      == refused_for_keyword("driveway")
  })
}

// These 5 lines make even the longest stretch quick to work out.
const tidy_lines = """
  vehicle car 4.5m 1
  maneuver 0.5m
  pull-up 100%
  bays 5.5m
  require car 100%
  """

fn refused_as_too_long(line: Int, length: Str) -> CommandResult {
  refused(1, "line {line}: this curb has a stretch of {length}, and the limit is 1000 m")
}

test "a stretch that's just over 1000 m is refused" with scenarios {
  with_tool(() => {
    expect run_command("", input: "{tidy_lines}\ncurb 1000.5m Promenade\n")
      == refused_as_too_long(6, "1000.5 m")
  })
}

test "a length in millimeters is refused" with scenarios {
  with_tool(() => {
    expect run_command("", input: "{town_lines}\ncurb 61000 Mill Lane\n")
      == refused_as_too_long(8, "30500 m")
  })
}

test "stretches of exactly 1000 m are accepted, on a curb that's longer" with scenarios {
  with_tool(() => {
    run = run_command("", input: "{tidy_lines}\ncurb 2005m Promenade\ndriveway 1000m 1005m\n")
    expect run.exit_code == 0
    expect headings_in(run.stdout) == [
      "== Promenade: 0 m to 1000 m (1000 m usable) ==",
      "== Promenade: 1005 m to 2005 m (1000 m usable) ==",
      "== Whole street: 2 stretches (2000 m usable) ==",
    ]
    expect run.stdout.count("open curb    200.00  1000.00 m   0.00 m\n") == 2
    expect run.stdout.count("181 x 5.5 m  181.00   905.00 m  95.00 m  181 of 181\n") == 2
    expect run.stdout.ends_with("as recommended  400.00  2000.00 m  0.00 m\n")
  })
}

test "the first stretch that's too long is named, unless there's another mistake" with scenarios {
  several = "curb 20m Quay\ncurb 2005m Promenade\ndriveway 1000m 1004.5m\ncurb 3000m Dike\n"
  mistaken = "curb 1500m Promenade\ncurb 20m Quay\ndriveway 18m 21m\n"
  with_tool(() => {
    expect run_command("", input: "{tidy_lines}\n{several}") == refused_as_too_long(7, "1000.5 m")
    expect run_command("", input: "{tidy_lines}\n{mistaken}")
      == refused(1, "line 8: the driveway runs past the end of its curb")
  })
}

fn expect_output(arguments: Str, street: Str, stdout: Str) {
  with_tool(() => {
    expect run_command(arguments, input: street) == CommandResult { stdout }
  })
}

// The example's traffic, which takes 5 lines.
const traffic_lines = """
  vehicle small 4m 30
  vehicle family 4.5m 55
  vehicle van 6m 15
  maneuver 1m
  pull-up 40%
  """

test "--plan says where to paint, in place of the report" with scenarios {
  street = """
    {traffic_lines}
    bays 5.5m 7m
    require van 20%
    curb 61m Mill Lane
    driveway 29m 33.5m
    """
  expected = """
    Mill Lane: 0 m to 29 m: paint 1 x 7 m + 4 x 5.5 m
      bay 1: 0 m to 7 m, holds van
      bay 2: 7 m to 12.5 m, holds family
      bay 3: 12.5 m to 18 m, holds family
      bay 4: 18 m to 23.5 m, holds family
      bay 5: 23.5 m to 29 m, holds family
    Mill Lane: 33.5 m to 61 m: leave open
    Bays for van (20%): 1 of 5
    Cars: 9.02, against 8.28 on open curb

    """
  expect_output("--plan", street, expected)
}

test "an overall share that's just met lets a stretch do without a van bay" with scenarios {
  street = """
    {traffic_lines}
    bays 5.5m 7m
    require van 10% overall
    curb 61m Mill Lane
    driveway 29m 33.5m
    """
  expected = """
    Mill Lane: 0 m to 29 m: paint 1 x 7 m + 4 x 5.5 m
      bay 1: 0 m to 7 m, holds van
      bay 2: 7 m to 12.5 m, holds family
      bay 3: 12.5 m to 18 m, holds family
      bay 4: 18 m to 23.5 m, holds family
      bay 5: 23.5 m to 29 m, holds family
    Mill Lane: 33.5 m to 61 m: paint 5 x 5.5 m
      bay 6: 33.5 m to 39 m, holds family
      bay 7: 39 m to 44.5 m, holds family
      bay 8: 44.5 m to 50 m, holds family
      bay 9: 50 m to 55.5 m, holds family
      bay 10: 55.5 m to 61 m, holds family
    Bays for van (10% overall): 1 of 10
    Cars: 10.00, against 8.28 on open curb

    """
  expect_output("--plan", street, expected)
}

test "an overall share is never rounded down" with scenarios {
  street = """
    {traffic_lines}
    bays 5.5m 7m
    require van 11% overall
    curb 61m Mill Lane
    driveway 29m 33.5m
    """
  expected = """
    Mill Lane: 0 m to 29 m: paint 1 x 7 m + 4 x 5.5 m
      bay 1: 0 m to 7 m, holds van
      bay 2: 7 m to 12.5 m, holds family
      bay 3: 12.5 m to 18 m, holds family
      bay 4: 18 m to 23.5 m, holds family
      bay 5: 23.5 m to 29 m, holds family
    Mill Lane: 33.5 m to 61 m: leave open
    Bays for van (11% overall): 1 of 5
    Cars: 9.02, against 8.28 on open curb

    """
  expect_output("--plan", street, expected)
}

test "the report says which stretches are painted for the overall share" with scenarios {
  street = """
    {traffic_lines}
    bays 5.5m 7m
    require van 20% overall
    curb 45.5m Elm Row
    driveway 22m 25.5m
    driveway 33m 36.5m
    """
  expected = """
    == Elm Row: 0 m to 22 m (22 m usable) ==

    Cars on open curb  Chance
                    2   3.88%  ##
                    3  75.36%  ##############################
                    4  20.76%  ########

    On average  Cars  Occupied  Wasted  Bays for van (20% overall)
    open curb   3.17   17.50 m  4.50 m
    4 x 5.5 m   4.00   21.29 m  0.71 m  0 of 4
    3 x 7 m     3.00   16.72 m  5.28 m  3 of 3

    Recommended: paint 4 x 5.5 m

    == Elm Row: 25.5 m to 33 m (7.5 m usable) ==

    Cars on open curb   Chance
                    1  100.00%  ########################################

    On average  Cars  Occupied  Wasted  Bays for van (20% overall)
    open curb   1.00    5.58 m  1.92 m
    1 x 7 m     1.00    5.58 m  1.92 m  1 of 1
    1 x 5.5 m   1.00    5.32 m  2.18 m  0 of 1

    Recommended: paint 1 x 7 m, for the overall share

    == Elm Row: 36.5 m to 45.5 m (9 m usable) ==

    Cars on open curb   Chance
                    1  100.00%  ########################################

    On average  Cars  Occupied  Wasted  Bays for van (20% overall)
    open curb   1.00    5.58 m  3.42 m
    1 x 5.5 m   1.00    5.32 m  3.68 m  0 of 1
    1 x 7 m     1.00    5.58 m  3.42 m  1 of 1

    Recommended: open curb, in the best plan for the street

    == Whole street: 3 stretches (38.5 m usable) ==

    Cars on open curb  Chance
                    4   3.88%  ##
                    5  75.36%  ##############################
                    6  20.76%  ########

    On average      Cars  Occupied  Wasted
    open curb       5.17   28.65 m  9.85 m
    as recommended  6.00   32.44 m  6.06 m

    Bays for van (20% overall): 1 of 5

    """
  expect_output("", street, expected)
}

test "of equal stretches, the first is painted for the overall share" with scenarios {
  street = """
    {traffic_lines}
    bays 5.5m 7m
    require van 20% overall
    curb 52.5m Ash Way
    driveway 7.5m 11m
    driveway 18.5m 22m
    driveway 29.5m 30.5m
    """
  expected = """
    Ash Way: 0 m to 7.5 m: paint 1 x 7 m
      bay 1: 0 m to 7 m, holds van
    Ash Way: 11 m to 18.5 m: leave open
    Ash Way: 22 m to 29.5 m: leave open
    Ash Way: 30.5 m to 52.5 m: paint 4 x 5.5 m
      bay 2: 30.5 m to 36 m, holds family
      bay 3: 36 m to 41.5 m, holds family
      bay 4: 41.5 m to 47 m, holds family
      bay 5: 47 m to 52.5 m, holds family
    Bays for van (20% overall): 1 of 5
    Cars: 7.00, against 6.17 on open curb

    """
  expect_output("--plan", street, expected)
}

test "ordinary shares still hold on each stretch, beside an overall one" with scenarios {
  street = """
    {traffic_lines}
    bays 5m 5.5m 7m
    require family 50%
    require van 25% overall
    curb 21.5m Oak Street
    curb 34.5m Block #2
    driveway 15.5m 19m
    """
  expected = """
    Oak Street: 0 m to 21.5 m: paint 3 x 5.5 m + 1 x 5 m
      bay 1: 0 m to 5.5 m, holds family
      bay 2: 5.5 m to 11 m, holds family
      bay 3: 11 m to 16.5 m, holds family
      bay 4: 16.5 m to 21.5 m, holds small
    Block #2: 0 m to 15.5 m: paint 2 x 7 m
      bay 5: 0 m to 7 m, holds van
      bay 6: 7 m to 14 m, holds van
    Block #2: 19 m to 34.5 m: leave open
    Bays for family (50%): 5 of 6
    Bays for van (25% overall): 2 of 6
    Cars: 8.13, against 7.35 on open curb

    """
  expect_output("--plan", street, expected)
}

test "painting nothing meets an overall share, and --exact puts fractions in the plan"
    with scenarios {
  street = """
    {traffic_lines}
    bays 5.5m
    require van 1% overall
    curb 11m Quay
    """
  expected = """
    Quay: 0 m to 11 m: leave open
    Bays for van (1% overall): 0 of 0
    Cars: 1993/1300, against 1993/1300 on open curb

    """
  expect_output("--exact --plan", street, expected)
}

test "a second overall share is refused at its line" with scenarios {
  street = """
    {traffic_lines}
    bays 5.5m 7m
    require family 50% overall
    require van 20% overall
    curb 61m Mill Lane
    driveway 29m 33.5m
    """
  with_tool(() => {
    expect run_command("--plan", input: street)
      == refused(1, "line 8: there's already an overall share")
  })
}

// The 27 m stretch gains 0.05 cars, the 29 m one 0.74, and the 9 m one nothing.
const elm_row = """
  vehicle small 4m 30
  vehicle family 4.5m 55
  vehicle van 6m 15
  maneuver 1m
  pull-up 40%
  bays 5.5m 7m
  require van 20%
  min-gain 0.25
  curb 72m Elm Row
  driveway 27m 30.5m
  driveway 59.5m 63m
  """

test "the report and its totals leave a small gain open" with scenarios {
  expected = """
    == Elm Row: 0 m to 27 m (27 m usable) ==

    Cars on open curb  Chance
                    2  <0.01%
                    3  15.03%  ######
                    4  75.29%  ##############################
                    5   9.67%  ####

    On average           Cars  Occupied   Wasted  Bays for van (20%)
    open curb            3.95   21.80 m   5.20 m
    3 x 7 m + 1 x 5.5 m  4.00   22.05 m   4.95 m  3 of 4
    4 x 5.5 m            4.00   21.29 m   5.71 m  0 of 4, too few
    3 x 7 m              3.00   16.72 m  10.28 m  3 of 3

    Recommended: open curb, as 3 x 7 m + 1 x 5.5 m gains less than 0.25 cars

    == Elm Row: 30.5 m to 59.5 m (29 m usable) ==

    Cars on open curb  Chance
                    3   4.85%  ##
                    4  64.19%  ##########################
                    5  30.96%  ############

    On average           Cars  Occupied  Wasted  Bays for van (20%)
    open curb            4.26   23.55 m  5.45 m
    1 x 7 m + 4 x 5.5 m  5.00   26.87 m  2.13 m  1 of 5
    5 x 5.5 m            5.00   26.62 m  2.38 m  0 of 5, too few
    4 x 7 m              4.00   22.30 m  6.70 m  4 of 4

    Recommended: paint 1 x 7 m + 4 x 5.5 m

    == Elm Row: 63 m to 72 m (9 m usable) ==

    Cars on open curb   Chance
                    1  100.00%  ########################################

    On average  Cars  Occupied  Wasted  Bays for van (20%)
    open curb   1.00    5.58 m  3.42 m
    1 x 7 m     1.00    5.58 m  3.42 m  1 of 1
    1 x 5.5 m   1.00    5.32 m  3.68 m  0 of 1, too few

    Recommended: open curb, as no layout both meets the required shares and parks more

    == Whole street: 3 stretches (65 m usable) ==

    Cars on open curb  Chance
                    6  <0.01%
                    7   0.73%
                    8  13.30%  #####
                    9  53.45%  #####################
                   10  29.52%  ############
                   11   3.00%  #

    On average      Cars  Occupied   Wasted
    open curb       9.21   50.93 m  14.07 m
    as recommended  9.95   54.25 m  10.75 m

    """
  expect_output("", elm_row, expected)
}

test "the plan leaves a small gain open" with scenarios {
  expected = """
    Elm Row: 0 m to 27 m: leave open
    Elm Row: 30.5 m to 59.5 m: paint 1 x 7 m + 4 x 5.5 m
      bay 1: 30.5 m to 37.5 m, holds van
      bay 2: 37.5 m to 43 m, holds family
      bay 3: 43 m to 48.5 m, holds family
      bay 4: 48.5 m to 54 m, holds family
      bay 5: 54 m to 59.5 m, holds family
    Elm Row: 63 m to 72 m: leave open
    Bays for van (20%): 1 of 5
    Cars: 9.95, against 9.21 on open curb

    """
  expect_output("--plan", elm_row, expected)
}

test "min-gain goes by the exact gain, and the bays are numbered without those left open"
    with scenarios {
  street = """
    {traffic_lines}
    bays 5.5m 7m
    require van 20%
    min-gain 0.28
    curb 41m Ash Way
    driveway 19m 22.5m
    """
  expected = """
    Ash Way: 0 m to 19 m: leave open
    Ash Way: 22.5 m to 41 m: paint 1 x 7 m + 2 x 5.5 m
      bay 1: 22.5 m to 29.5 m, holds van
      bay 2: 29.5 m to 35 m, holds family
      bay 3: 35 m to 40.5 m, holds family
    Bays for van (20%): 1 of 3
    Cars: 5.72, against 5.38 on open curb

    """
  expect_output("--plan", street, expected)
}

test "a gain that equals min-gain is enough, and --exact shows min-gain as a fraction"
    with scenarios {
  street = """
    vehicle car 4.5m 1
    maneuver 0.5m
    pull-up 0%
    bays 5m
    require car 100%
    min-gain 0.25
    curb 29m Quay
    driveway 12.5m 16m
    """
  expected = """
    == Quay: 0 m to 12.5 m (12.5 m usable) ==

    Cars on open curb  Chance
                    1     1/4  ##########
                    2     3/4  ##############################

    On average  Cars  Occupied  Wasted  Bays for car (100%)
    open curb    7/4    35/4 m  15/4 m
    2 x 5 m        2      10 m   5/2 m  2 of 2

    Recommended: paint 2 x 5 m

    == Quay: 16 m to 29 m (13 m usable) ==

    Cars on open curb  Chance
                    1    3/17  #######
                    2   14/17  #################################

    On average   Cars  Occupied   Wasted  Bays for car (100%)
    open curb   31/17  155/17 m  66/17 m
    2 x 5 m         2      10 m      3 m  2 of 2

    Recommended: open curb, as 2 x 5 m gains less than 1/4 cars

    == Whole street: 2 stretches (25.5 m usable) ==

    Cars on open curb  Chance
                    2    3/68  ##
                    3   23/68  ##############
                    4   21/34  #########################

    On average        Cars   Occupied    Wasted
    open curb       243/68  1215/68 m  519/68 m
    as recommended   65/17   325/17 m  217/34 m

    """
  expect_output("--exact", street, expected)
}

test "a small gain is left open if the overall share can spare it" with scenarios {
  street = """
    {traffic_lines}
    bays 5.5m 7m
    require van 20% overall
    min-gain 0.5
    curb 29m Oak Street
    curb 14m Block #2
    """
  expected = """
    == Oak Street: 0 m to 29 m (29 m usable) ==

    Cars on open curb  Chance
                    3   4.85%  ##
                    4  64.19%  ##########################
                    5  30.96%  ############

    On average           Cars  Occupied  Wasted  Bays for van (20% overall)
    open curb            4.26   23.55 m  5.45 m
    1 x 7 m + 4 x 5.5 m  5.00   26.87 m  2.13 m  1 of 5
    5 x 5.5 m            5.00   26.62 m  2.38 m  0 of 5
    4 x 7 m              4.00   22.30 m  6.70 m  4 of 4

    Recommended: paint 1 x 7 m + 4 x 5.5 m

    == Block #2: 0 m to 14 m (14 m usable) ==

    Cars on open curb  Chance
                    1   7.61%  ###
                    2  92.39%  #####################################

    On average  Cars  Occupied  Wasted  Bays for van (20% overall)
    open curb   1.92   10.64 m  3.36 m
    2 x 7 m     2.00   11.15 m  2.85 m  2 of 2
    2 x 5.5 m   2.00   10.65 m  3.35 m  0 of 2

    Recommended: open curb, as 2 x 7 m gains less than 0.50 cars

    == Whole street: 2 stretches (43 m usable) ==

    Cars on open curb  Chance
                    4   0.37%
                    5   9.37%  ####
                    6  61.66%  #########################
                    7  28.60%  ###########

    On average      Cars  Occupied  Wasted
    open curb       6.18   34.18 m  8.82 m
    as recommended  6.92   37.50 m  5.50 m

    Bays for van (20% overall): 1 of 5

    """
  expect_output("", street, expected)
}

test "min-gain may leave the whole street open" with scenarios {
  street = """
    {traffic_lines}
    bays 5.5m 7m
    require van 20%
    min-gain 1
    curb 61m Mill Lane
    driveway 29m 33.5m
    """
  expected = """
    Mill Lane: 0 m to 29 m: leave open
    Mill Lane: 33.5 m to 61 m: leave open
    Bays for van (20%): 0 of 0
    Cars: 8.28, against 8.28 on open curb

    """
  expect_output("--plan", street, expected)
}

test "a min-gain with three places, or a second one, is refused at its line" with scenarios {
  with_tool(() => {
    expect run_command("", input: elm_row.replace("0.25", "0.125"))
      == refused(1, "line 8: 0.125 isn't a number of cars with up to two places, such as 1 or 0.25")
    expect run_command("", input: "{elm_row}\nmin-gain 0.5\n")
      == refused(1, "line 12: min-gain is given twice")
  })
}

fn refused_for_keyword(keyword: Str) -> CommandResult {
  hint = "give it a line of its own, or put a # before the number"
  refused(1, "line 8: a name can't hold \"{keyword}\" with a number after it: {hint}")
}

test "a line that's run into a curb's name is refused" with scenarios {
  (lines, keyword) = each(
    ("curb 61m Mill Lane (driveway 29m 33.5m)", "driveway"),
    ("curb 29m Mill Lanecurb 20m Oak Road\ndriveway 3m 7m", "curb"),
    ("curb 27m Mill Lanemin-gain 0.25", "min-gain"),
  )
  with_tool(() => {
    expect run_command("--plan", input: "{town_lines}\n{lines}\n") == refused_for_keyword(keyword)
  })
}

test "a no-break space doesn't hide a unit" with scenarios {
  hint = "write half meters, as in 9, or meters with no space, as in 4.5m"
  with_tool(() => {
    expect run_command("--plan", input: "{town_lines}\ncurb 61 m\u{a0}Mill Lane\n")
      == refused(1, "line 8: \"61 m\" isn't a length: {hint}")
  })
}

test "names that only look like a slip are kept, and printed with plain spaces" with scenarios {
  street = """
    {town_lines}
    curb 12m Bayshore Road 2
    curb 22 5th Avenue, north curb #12
    curb 14m Lot 4\u{a0}by the driveway\u{a0}
    curb 14 M Street
    curb 6m 200m from Oak Road
    """
  expected = """
    Bayshore Road 2: 0 m to 12 m: leave open
    5th Avenue, north curb #12: 0 m to 11 m: leave open
    Lot 4 by the driveway: 0 m to 14 m: paint 2 x 7 m
      bay 1: 0 m to 7 m, holds van
      bay 2: 7 m to 14 m, holds van
    M Street: 0 m to 7 m: leave open
    200m from Oak Road: 0 m to 6 m: leave open
    Bays for van (20%): 2 of 2
    Cars: 7.26, against 7.18 on open curb

    """
  expect_output("--plan", street, expected)
}

test "a length that's cut at a space is refused" with scenarios {
  (line, length) = each(("curb 1 200m Long Road", "1 200m"), ("curb 61 1/2m Oak", "61 1/2m"))
  hint = "write half meters, as in 9, or meters with no space, as in 4.5m"
  with_tool(() => {
    expect run_command("--plan", input: "{town_lines}\n{line}\n")
      == refused(1, "line 8: \"{length}\" isn't a length: {hint}")
  })
}

test "a street isn't painted for less than min-gain in all" with scenarios {
  street = """
    {traffic_lines}
    bays 5.5m 7m
    require van 20% overall
    min-gain 0.25
    curb 12m A
    curb 22.5m B
    """
  expected = """
    A: 0 m to 12 m: leave open
    B: 0 m to 22.5 m: leave open
    Bays for van (20% overall): 0 of 0
    Cars: 4.98, against 4.98 on open curb

    """
  expect_output("--plan", street, expected)
}

test "the report says which stretches are left open for the whole street" with scenarios {
  street = """
    {traffic_lines}
    bays 5.5m 7m
    require van 50% overall
    min-gain 0.25
    curb 22.5m Ash Way
    curb 18m Elm Row
    curb 13.5m Quay
    """
  expected = """
    == Ash Way: 0 m to 22.5 m (22.5 m usable) ==

    Cars on open curb  Chance
                    2   2.70%  #
                    3  69.22%  ############################
                    4  28.08%  ###########

    On average  Cars  Occupied  Wasted  Bays for van (50% overall)
    open curb   3.25   17.96 m  4.54 m
    3 x 7 m     3.00   16.72 m  5.78 m  3 of 3
    4 x 5.5 m   4.00   21.29 m  1.21 m  0 of 4

    Recommended: open curb, as the whole street would gain less than 0.25 cars

    == Elm Row: 0 m to 18 m (18 m usable) ==

    Cars on open curb  Chance
                    2  41.43%  #################
                    3  58.57%  #######################

    On average           Cars  Occupied  Wasted  Bays for van (50% overall)
    open curb            2.59   14.26 m  3.74 m
    1 x 7 m + 2 x 5.5 m  3.00   16.22 m  1.78 m  1 of 3
    3 x 5.5 m            3.00   15.97 m  2.03 m  0 of 3
    2 x 7 m              2.00   11.15 m  6.85 m  2 of 2

    Recommended: open curb, as the whole street would gain less than 0.25 cars

    == Quay: 0 m to 13.5 m (13.5 m usable) ==

    Cars on open curb  Chance
                    1  11.68%  #####
                    2  88.32%  ###################################

    On average           Cars  Occupied  Wasted  Bays for van (50% overall)
    open curb            1.88   10.39 m  3.11 m
    1 x 7 m + 1 x 5.5 m  2.00   10.90 m  2.60 m  1 of 2
    2 x 5.5 m            2.00   10.65 m  2.85 m  0 of 2
    1 x 7 m              1.00    5.58 m  7.92 m  1 of 1

    Recommended: open curb, as 1 x 7 m + 1 x 5.5 m gains less than 0.25 cars

    == Whole street: 3 stretches (54 m usable) ==

    Cars on open curb  Chance
                    5   0.13%
                    6   4.52%  ##
                    7  32.82%  #############
                    8  48.00%  ###################
                    9  14.53%  ######

    On average      Cars  Occupied   Wasted
    open curb       7.72   42.61 m  11.39 m
    as recommended  7.72   42.61 m  11.39 m

    Bays for van (50% overall): 0 of 0

    """
  expect_output("", street, expected)
}

test "a stretch is still painted at a loss if the street gains enough" with scenarios {
  street = """
    {traffic_lines}
    bays 5.5m 7m
    require van 50% overall
    min-gain 0.25
    curb 11m Ash Way
    curb 22m Elm Row
    """
  expected = """
    Ash Way: 0 m to 11 m: paint 2 x 5.5 m
      bay 1: 0 m to 5.5 m, holds family
      bay 2: 5.5 m to 11 m, holds family
    Elm Row: 0 m to 22 m: paint 3 x 7 m
      bay 3: 0 m to 7 m, holds van
      bay 4: 7 m to 14 m, holds van
      bay 5: 14 m to 21 m, holds van
    Bays for van (50% overall): 3 of 5
    Cars: 5.00, against 4.70 on open curb

    """
  expect_output("--plan", street, expected)
}

test "of two small gains, the one that helps the overall share more stays painted" with scenarios {
  street = """
    {traffic_lines}
    bays 5.5m 7m
    require van 10% overall
    min-gain 0.25
    curb 28m Ash Way
    curb 13.5m Elm Row
    curb 20.5m Quay
    """
  expected = """
    == Ash Way: 0 m to 28 m (28 m usable) ==

    Cars on open curb  Chance
                    3   8.90%  ####
                    4  71.75%  #############################
                    5  19.35%  ########

    On average  Cars  Occupied  Wasted  Bays for van (10% overall)
    open curb   4.10   22.68 m  5.32 m
    5 x 5.5 m   5.00   26.62 m  1.38 m  0 of 5
    4 x 7 m     4.00   22.30 m  5.70 m  4 of 4

    Recommended: paint 5 x 5.5 m

    == Elm Row: 0 m to 13.5 m (13.5 m usable) ==

    Cars on open curb  Chance
                    1  11.68%  #####
                    2  88.32%  ###################################

    On average           Cars  Occupied  Wasted  Bays for van (10% overall)
    open curb            1.88   10.39 m  3.11 m
    1 x 7 m + 1 x 5.5 m  2.00   10.90 m  2.60 m  1 of 2
    2 x 5.5 m            2.00   10.65 m  2.85 m  0 of 2
    1 x 7 m              1.00    5.58 m  7.92 m  1 of 1

    Recommended: open curb, as 1 x 7 m + 1 x 5.5 m gains less than 0.25 cars

    == Quay: 0 m to 20.5 m (20.5 m usable) ==

    Cars on open curb  Chance
                    2  11.33%  #####
                    3  85.12%  ##################################
                    4   3.54%  #

    On average           Cars  Occupied  Wasted  Bays for van (10% overall)
    open curb            2.92   16.14 m  4.36 m
    2 x 7 m + 1 x 5.5 m  3.00   16.47 m  4.03 m  2 of 3
    3 x 5.5 m            3.00   15.97 m  4.53 m  0 of 3
    2 x 7 m              2.00   11.15 m  9.35 m  2 of 2

    Recommended: paint 2 x 7 m + 1 x 5.5 m, for the overall share

    == Whole street: 3 stretches (62 m usable) ==

    Cars on open curb  Chance
                    6   0.12%
                    7   2.73%  #
                    8  21.30%  #########
                    9  58.38%  #######################
                   10  16.87%  #######
                   11   0.61%

    On average      Cars  Occupied   Wasted
    open curb       8.91   49.21 m  12.79 m
    as recommended  9.88   53.48 m   8.52 m

    Bays for van (10% overall): 2 of 8

    """
  expect_output("", street, expected)
}

test "of small gains that help the share alike, the first that gains most stays painted"
    with scenarios {
  street = """
    {traffic_lines}
    bays 5.5m 7m
    require van 10% overall
    min-gain 0.25
    curb 28m Ash Way
    curb 13.5m Elm Row
    curb 13m Quay
    curb 13m Oak Street
    """
  expected = """
    Ash Way: 0 m to 28 m: paint 5 x 5.5 m
      bay 1: 0 m to 5.5 m, holds family
      bay 2: 5.5 m to 11 m, holds family
      bay 3: 11 m to 16.5 m, holds family
      bay 4: 16.5 m to 22 m, holds family
      bay 5: 22 m to 27.5 m, holds family
    Elm Row: 0 m to 13.5 m: leave open
    Quay: 0 m to 13 m: paint 1 x 7 m + 1 x 5.5 m
      bay 6: 0 m to 7 m, holds van
      bay 7: 7 m to 12.5 m, holds family
    Oak Street: 0 m to 13 m: leave open
    Bays for van (10% overall): 1 of 7
    Cars: 10.72, against 9.66 on open curb

    """
  expect_output("--plan", street, expected)
}

test "a stretch that was open already keeps its reason when the street is left open"
    with scenarios {
  street = """
    {traffic_lines}
    bays 5.5m 7m
    require van 20% overall
    min-gain 0.25
    curb 12m Ash Way
    curb 22.5m Elm Row
    curb 6m Quay
    """
  expected = """
    == Ash Way: 0 m to 12 m (12 m usable) ==

    Cars on open curb     Chance
                    1  1059/3850  ###########
                    2  2791/3850  #############################

    On average       Cars            Occupied             Wasted  Bays for van (20% overall)
    open curb   6641/3850  30835793/3272500 m  8434207/3272500 m
    2 x 5.5 m           2            181/17 m            23/17 m  0 of 2
    1 x 7 m             1            223/40 m           257/40 m  1 of 1

    Recommended: open curb, as the whole street would gain less than 1/4 cars

    == Elm Row: 0 m to 22.5 m (22.5 m usable) ==

    Cars on open curb                               Chance
                    2           146566094803/5431826400000  #
                    3  12925235772941099/18671903250000000  ############################
                    4          1545878380119/5505500000000  ###########

    On average                                Cars                                      Occupied                                       Wasted  Bays for van (20% overall)
    open curb   15188683831322069/4667975812500000  380064673250104629177/21161490350000000000 m  96068859624895370823/21161490350000000000 m
    3 x 7 m                                      3                                      669/40 m                                     231/40 m  3 of 3
    4 x 5.5 m                                    4                                      362/17 m                                      41/34 m  0 of 4

    Recommended: open curb, as the whole street would gain less than 1/4 cars

    == Quay: 0 m to 6 m (6 m usable) ==

    Cars on open curb  Chance
                    1       1  ########################################

    On average  Cars  Occupied   Wasted  Bays for van (20% overall)
    open curb      1  181/34 m  23/34 m
    1 x 5.5 m      1  181/34 m  23/34 m  0 of 1

    Recommended: open curb, in the best plan for the street

    == Whole street: 3 stretches (40.5 m usable) ==

    Cars on open curb                                      Chance
                    4             51737831465459/6970843880000000
                    5    2322152147302389389/11059511925000000000  ########
                    6  83253015026992875061/143773655025000000000  #######################
                    7          4314546558912129/21196175000000000  ########

    On average                                    Cars                                      Occupied                                        Wasted
    open curb       27908614805072069/4667975812500000  692116911527884629177/21161490350000000000 m  164923447647115370823/21161490350000000000 m
    as recommended  27908614805072069/4667975812500000  692116911527884629177/21161490350000000000 m  164923447647115370823/21161490350000000000 m

    Bays for van (20% overall): 0 of 0

    """
  expect_output("--exact", street, expected)
}

test "a street's gain that equals min-gain is enough" with scenarios {
  street = """
    vehicle family 4.5m 1
    vehicle van 6m 1
    maneuver 0.5m
    pull-up 100%
    bays 5m 6.5m
    require van 30% overall
    min-gain 0.5
    curb 10m Ash Way
    curb 6.5m Elm Row
    """
  expected = """
    Ash Way: 0 m to 10 m: paint 2 x 5 m
      bay 1: 0 m to 5 m, holds family
      bay 2: 5 m to 10 m, holds family
    Elm Row: 0 m to 6.5 m: paint 1 x 6.5 m
      bay 3: 0 m to 6.5 m, holds van
    Bays for van (30% overall): 1 of 3
    Cars: 3, against 5/2 on open curb

    """
  expect_output("--plan --exact", street, expected)
}

test "tiny chances share a row, and bays that nothing fits are shown" with scenarios {
  street = """
    {traffic_lines}
    bays 4.5m 5.5m 7m
    require van 20%
    curb 87.5m Long Road
    driveway 80m 83m
    """
  expected = """
    == Long Road: 0 m to 80 m (80 m usable) ==

    Cars on open curb  Chance
       each of 7 to 8  <0.01%
                    9   0.04%
                   10   1.89%  #
                   11  18.38%  #######
                   12  46.14%  ##################
                   13  29.77%  ############
                   14   3.75%  ##
                   15   0.03%
                   16  <0.01%

    On average            Cars  Occupied   Wasted  Bays for van (20%)
    open curb            12.15   67.26 m  12.74 m
    5 x 7 m + 8 x 5.5 m  13.00   70.46 m   9.54 m  5 of 13
    17 x 4.5 m            0.00    0.00 m  80.00 m  0 of 17, too few
    14 x 5.5 m           14.00   74.53 m   5.47 m  0 of 14, too few
    11 x 7 m             11.00   61.32 m  18.68 m  11 of 11

    Recommended: paint 5 x 7 m + 8 x 5.5 m

    == Long Road: 83 m to 87.5 m (4.5 m usable) ==

    Cars on open curb   Chance
                    0  100.00%  ########################################

    On average  Cars  Occupied  Wasted  Bays for van (20%)
    open curb   0.00    0.00 m  4.50 m
    1 x 4.5 m   0.00    0.00 m  4.50 m  0 of 1, too few

    Recommended: open curb, as no layout both meets the required shares and parks more

    == Whole street: 2 stretches (84.5 m usable) ==

    Cars on open curb  Chance
       each of 7 to 8  <0.01%
                    9   0.04%
                   10   1.89%  #
                   11  18.38%  #######
                   12  46.14%  ##################
                   13  29.77%  ############
                   14   3.75%  ##
                   15   0.03%
                   16  <0.01%

    On average       Cars  Occupied   Wasted
    open curb       12.15   67.26 m  17.24 m
    as recommended  13.00   70.46 m  14.04 m

    """
  expect_output("", street, expected)
}

test "reads a file from Windows, whose driveways overlap and are out of order" with scenarios {
  street = """
    {traffic_lines.replace("maneuver", "vehicle pickup 6m 5\nmaneuver")}
    bays 5m 5.5m 7m
    require van 0%
    curb 52m Mill Lane
    driveway\t30m 33m
    driveway\t0m 3m
    driveway\t19m 26m
    driveway\t24m 31m
    curb 4.5m Yard
    driveway\t0m 4.5m

    """
  expected = """
    Mill Lane: 3 m to 19 m: paint 2 x 5.5 m + 1 x 5 m
      bay 1: 3 m to 8.5 m, holds family
      bay 2: 8.5 m to 14 m, holds family
      bay 3: 14 m to 19 m, holds small
    Mill Lane: 33 m to 52 m: paint 1 x 7 m + 2 x 5.5 m
      bay 4: 33 m to 40 m, holds van
      bay 5: 40 m to 45.5 m, holds family
      bay 6: 45.5 m to 51 m, holds family
    Bays for van (0%): 1 of 6
    Cars: 6.00, against 4.94 on open curb

    """
  with_tool(() => {
    scenarios.write_file("street.txt", street.replace("\n", "\r\n"))
    expect run_command("--plan street.txt") == CommandResult { stdout: expected }
  })
}

test "of several keywords in a name, the nearest before the number is named" with scenarios {
  with_tool(() => {
    expect run_command("", input: "{town_lines}\ncurb 61m north curb #1min-gain 0.25 bays 9\n")
      == refused_for_keyword("min-gain")
  })
}

test "a missing line is reported before a stretch that's too long" with scenarios {
  with_tool(() => {
    expect run_command("", input: town_lines.replace("maneuver 2\n", "") + "\ncurb 1500m Promenade")
      == refused(1, `a line is missing: "maneuver LENGTH"`)
  })
}
