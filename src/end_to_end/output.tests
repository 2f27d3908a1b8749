// The report and the plan, with ordinary shares and no min-gain.
import server/scenarios { CommandResult, run_command }
import ../main { expect_output, town_lines, traffic_lines, with_tool }

// The first car has 11 positions, and only the two at the ends leave room for another.
test "--exact prints fractions" with scenarios {
  street = "vehicle car 9 1\nmaneuver 1\npull-up 0%\nbays 10\nrequire car 100%\ncurb 20 Short Row"
  with_tool(() => {
    output = run_command("--exact", input: street).stdout
    lines = output.lines().map(line => line.words().list().join(" "))
    expect lines.has("2 2/11 #######")
    expect lines.has("open curb 13/11 65/11 m 45/11 m")
    expect lines.has("2 x 5 m 2 10 m 0 m 2 of 2")
  })
}

test "tiny chances share a row, and bays that nothing fits are shown" with scenarios {
  street = """
    {traffic_lines}
    bays 4.5m 5.5m 7m
    require van 20%
    curb 87.5m Long Road
    driveway 80m 83m
    """
  expected = """
    == Long Road: 0 m to 80 m (80 m usable) ==

    Cars on open curb  Chance
       each of 7 to 8  <0.01%
                    9   0.04%
                   10   1.89%  #
                   11  18.38%  #######
                   12  46.14%  ##################
                   13  29.77%  ############
                   14   3.75%  ##
                   15   0.03%
                   16  <0.01%

    On average            Cars  Occupied   Wasted  Bays for van (20%)
    open curb            12.15   67.26 m  12.74 m
    5 x 7 m + 8 x 5.5 m  13.00   70.46 m   9.54 m  5 of 13
    17 x 4.5 m            0.00    0.00 m  80.00 m  0 of 17, too few
    14 x 5.5 m           14.00   74.53 m   5.47 m  0 of 14, too few
    11 x 7 m             11.00   61.32 m  18.68 m  11 of 11

    Recommended: paint 5 x 7 m + 8 x 5.5 m

    == Long Road: 83 m to 87.5 m (4.5 m usable) ==

    Cars on open curb   Chance
                    0  100.00%  ########################################

    On average  Cars  Occupied  Wasted  Bays for van (20%)
    open curb   0.00    0.00 m  4.50 m
    1 x 4.5 m   0.00    0.00 m  4.50 m  0 of 1, too few

    Recommended: open curb, as no layout both meets the required shares and parks more

    == Whole street: 2 stretches (84.5 m usable) ==

    Cars on open curb  Chance
       each of 7 to 8  <0.01%
                    9   0.04%
                   10   1.89%  #
                   11  18.38%  #######
                   12  46.14%  ##################
                   13  29.77%  ############
                   14   3.75%  ##
                   15   0.03%
                   16  <0.01%

    On average       Cars  Occupied   Wasted
    open curb       12.15   67.26 m  17.24 m
    as recommended  13.00   70.46 m  14.04 m

    """
  expect_output("", street, expected)
}

test "--plan says where to paint, in place of the report" with scenarios {
  street = """
    {town_lines}
    require van 20%
    curb 61m Mill Lane
    driveway 29m 33.5m
    """
  expected = """
    Mill Lane: 0 m to 29 m: paint 1 x 7 m + 4 x 5.5 m
      bay 1: 0 m to 7 m, holds van
      bay 2: 7 m to 12.5 m, holds family
      bay 3: 12.5 m to 18 m, holds family
      bay 4: 18 m to 23.5 m, holds family
      bay 5: 23.5 m to 29 m, holds family
    Mill Lane: 33.5 m to 61 m: leave open
    Bays for van (20%): 1 of 5
    Cars: 9.02, against 8.28 on open curb

    """
  expect_output("--plan", street, expected)
}

test "reads a file from Windows, whose driveways overlap and are out of order" with scenarios {
  street = """
    {traffic_lines.replace("maneuver", "vehicle pickup 6m 5\nmaneuver")}
    bays 5m 5.5m 7m
    require van 0%
    curb 52m Mill Lane
    driveway\t30m 33m
    driveway\t0m 3m
    driveway\t19m 26m
    driveway\t24m 31m
    curb 4.5m Yard
    driveway\t0m 4.5m

    """
  expected = """
    Mill Lane: 3 m to 19 m: paint 2 x 5.5 m + 1 x 5 m
      bay 1: 3 m to 8.5 m, holds family
      bay 2: 8.5 m to 14 m, holds family
      bay 3: 14 m to 19 m, holds small
    Mill Lane: 33 m to 52 m: paint 1 x 7 m + 2 x 5.5 m
      bay 4: 33 m to 40 m, holds van
      bay 5: 40 m to 45.5 m, holds family
      bay 6: 45.5 m to 51 m, holds family
    Bays for van (0%): 1 of 6
    Cars: 6.00, against 4.94 on open curb

    """
  with_tool(() => {
    scenarios.write_file("street.txt", street.replace("\n", "\r\n"))
    expect run_command("--plan street.txt") == CommandResult { stdout: expected }
  })
}
