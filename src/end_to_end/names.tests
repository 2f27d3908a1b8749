// Which curbs' names the command keeps, and which it refuses.
import server/scenarios { CommandResult, run_command }
import ../main { expect_output, headings_in, refused, town_lines, town_street, with_tool }

fn refused_for_keyword(keyword: Str) -> CommandResult {
  hint = "give it a line of its own, or put a # before the number"
  refused(1, "line 8: a name can't hold \"{keyword}\" with a number after it: {hint}")
}

test "labeled curbs keep their labels, and get the advice of any other" with scenarios {
  with_tool(() => {
    labeled = run_command("", input: town_street("curb 29m Block #1\ncurb 29m Block #2"))
    expect headings_in(labeled.stdout) == [
      "== Block #1: 0 m to 29 m (29 m usable) ==",
      "== Block #2: 0 m to 29 m (29 m usable) ==",
      "== Whole street: 2 stretches (58 m usable) ==",
    ]

    plain = run_command("", input: town_street("curb 29m Block 1\ncurb 29m Block 2"))
    expect labeled == CommandResult { stdout: plain.stdout.replace("Block ", "Block #") }
  })
}

test "every other # starts a comment" with scenarios {
  street = """
    #1 of 2 surveys
    {town_lines.replace("maneuver 1m", "maneuver 2 #2 half meters")}
    require van 20%
    curb 12m Lot#4 # beside #5
    curb 7m #7
    curb 10m Lot #B #9
    driveway 6m 10m #12
    """
  with_tool(() => {
    expect headings_in(run_command("", input: street).stdout) == [
      "== Lot#4: 0 m to 12 m (12 m usable) ==",
      "== #7: 0 m to 7 m (7 m usable) ==",
      "== Lot: 0 m to 6 m (6 m usable) ==",
      "== Whole street: 3 stretches (25 m usable) ==",
    ]
  })
}

test "names that only look like a slip are kept, and printed with plain spaces" with scenarios {
  street = """
    {town_lines}
    require van 20%
    curb 12m Bayshore Road 2
    curb 22 5th Avenue, north curb #12
    curb 14m Lot 4\u{a0}by the driveway\u{a0}
    curb 14 M Street
    curb 6m 200m from Oak Road
    """
  expected = """
    Bayshore Road 2: 0 m to 12 m: leave open
    5th Avenue, north curb #12: 0 m to 11 m: leave open
    Lot 4 by the driveway: 0 m to 14 m: paint 2 x 7 m
      bay 1: 0 m to 7 m, holds van
      bay 2: 7 m to 14 m, holds van
    M Street: 0 m to 7 m: leave open
    200m from Oak Road: 0 m to 6 m: leave open
    Bays for van (20%): 2 of 2
    Cars: 7.26, against 7.18 on open curb

    """
  expect_output("--plan", street, expected)
}

test "a line that's run into a curb's name is refused" with scenarios {
  (lines, keyword) = each(
    ("curb 61m Mill Lane (driveway 29m 33.5m)", "driveway"),
    ("curb 29m Mill Lanecurb 20m Oak Road\ndriveway 3m 7m", "curb"),
    ("curb 27m Mill Lanemin-gain 0.25", "min-gain"),
  )
  with_tool(() => {
    expect run_command("--plan", input: town_street(lines)) == refused_for_keyword(keyword)
  })
}

test "a driveway after a curb's label is refused" with scenarios {
  with_tool(() => {
    expect run_command("", input: town_street("curb 61m Mill Lane #2 driveway 29m 33.5m"))
      == refused_for_keyword("driveway")
  })
}

test "of several keywords in a name, the nearest before the number is named" with scenarios {
  with_tool(() => {
    expect run_command("", input: town_street("curb 61m north curb #1min-gain 0.25 bays 9"))
      == refused_for_keyword("min-gain")
  })
}

test "a length that's cut at a space is refused" with scenarios {
  (line, length) = each(("curb 1 200m Long Road", "1 200m"), ("curb 61 1/2m Oak", "61 1/2m"))
  hint = "write half meters, as in 9, or meters with no space, as in 4.5m"
  with_tool(() => {
    expect run_command("--plan", input: town_street(line))
      == refused(1, "line 8: \"{length}\" isn't a length: {hint}")
  })
}

test "a no-break space doesn't hide a unit" with scenarios {
  hint = "write half meters, as in 9, or meters with no space, as in 4.5m"
  with_tool(() => {
    expect run_command("--plan", input: town_street("curb 61 m\u{a0}Mill Lane"))
      == refused(1, "line 8: \"61 m\" isn't a length: {hint}")
  })
}
