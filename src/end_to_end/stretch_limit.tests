// The limit of 1000 m on a stretch.
import server/scenarios { CommandResult, run_command }
import ../main { headings_in, refused, town_street, with_tool }

// These 5 lines make even the longest stretch quick to work out.
const tidy_lines = """
  vehicle car 4.5m 1
  maneuver 0.5m
  pull-up 100%
  bays 5.5m
  require car 100%
  """

fn refused_as_too_long(line: Int, length: Str) -> CommandResult {
  refused(1, "line {line}: this curb has a stretch of {length}, and the limit is 1000 m")
}

test "stretches of exactly 1000 m are accepted, on a curb that's longer" with scenarios {
  with_tool(() => {
    run = run_command("", input: "{tidy_lines}\ncurb 2005m Promenade\ndriveway 1000m 1005m\n")
    expect run.exit_code == 0
    expect headings_in(run.stdout) == [
      "== Promenade: 0 m to 1000 m (1000 m usable) ==",
      "== Promenade: 1005 m to 2005 m (1000 m usable) ==",
      "== Whole street: 2 stretches (2000 m usable) ==",
    ]
    expect run.stdout.count("open curb    200.00  1000.00 m   0.00 m\n") == 2
    expect run.stdout.count("181 x 5.5 m  181.00   905.00 m  95.00 m  181 of 181\n") == 2
    expect run.stdout.ends_with("as recommended  400.00  2000.00 m  0.00 m\n")
  })
}

test "a stretch that's just over 1000 m is refused" with scenarios {
  with_tool(() => {
    expect run_command("", input: "{tidy_lines}\ncurb 1000.5m Promenade\n")
      == refused_as_too_long(6, "1000.5 m")
  })
}

test "a length in millimeters is refused" with scenarios {
  with_tool(() => {
    expect run_command("", input: town_street("curb 61000 Mill Lane"))
      == refused_as_too_long(8, "30500 m")
  })
}

test "the first stretch that's too long is named, unless there's another mistake" with scenarios {
  several = "curb 20m Quay\ncurb 2005m Promenade\ndriveway 1000m 1004.5m\ncurb 3000m Dike\n"
  mistaken = "curb 1500m Promenade\ncurb 20m Quay\ndriveway 18m 21m\n"
  with_tool(() => {
    expect run_command("", input: "{tidy_lines}\n{several}") == refused_as_too_long(7, "1000.5 m")
    expect run_command("", input: "{tidy_lines}\n{mistaken}")
      == refused(1, "line 8: the driveway runs past the end of its curb")
  })
}

test "a missing line is reported before a stretch that's too long" with scenarios {
  with_tool(() => {
    expect run_command("", input: town_street("curb 1500m Promenade").replace("maneuver 1m\n", ""))
      == refused(1, `a line is missing: "maneuver LENGTH"`)
  })
}
