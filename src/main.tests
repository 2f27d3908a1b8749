// These tests run the real main on a simulated machine, and check its input and exit codes. Those
// in end_to_end/ do the same for one subject each, with the helpers that come first here.
import server/scenarios { CommandResult, run_command, start_command }

const mill_lane: Str = embed "../examples/mill-lane.txt"
const mill_lane_report: Str = embed "../examples/mill-lane.out"

// The example's traffic, in meters, which takes 5 lines.
pub const traffic_lines = """
  vehicle small 4m 30
  vehicle family 4.5m 55
  vehicle van 6m 15
  maneuver 1m
  pull-up 40%
  """

// With its bays, it takes 6.
pub const town_lines = traffic_lines + "\nbays 5.5m 7m"

// The example's street with other curbs, which start at line 8.
pub fn town_street(curbs: Str) -> Text { "{town_lines}\nrequire van 20%\n{curbs}\n" }

pub fn with_tool(scene: fn()) {
  scenarios.run(main, autostart: false, files: [("street", mill_lane)], scene)
}

pub fn expect_output(arguments: Str, street: Str, stdout: Str) {
  with_tool(() => {
    expect run_command(arguments, input: street) == CommandResult { stdout }
  })
}

pub fn refused(exit_code: u8, message: Str) -> CommandResult {
  CommandResult { exit_code, stderr: "curb: {message}\n" }
}

pub fn headings_in(output: Str) -> List<Str> {
  output.lines().filter(line => line.starts_with("=="))
}

test "reports on a street from a file, or from standard input" with scenarios {
  with_tool(() => {
    expect run_command("street") == CommandResult { stdout: mill_lane_report }
    expect run_command("", input: mill_lane) == CommandResult { stdout: mill_lane_report }
  })
}

test "a mistake in the street exits with 1, and prints no report" with scenarios {
  with_tool(() => {
    expect run_command("", input: "{mill_lane}driveway 60m 62m")
      == refused(1, "line 13: the driveway runs past the end of its curb")
    expect run_command("", input: "")
      == refused(1, `a line is missing: "vehicle NAME LENGTH WEIGHT"`)
    scenarios.write_file("binary", [0xff])
    expect run_command("binary") == refused(1, "the input isn't UTF-8 text")
  })
}

test "a wrong command line exits with 2" with scenarios {
  with_tool(() => {
    expect run_command("x") == refused(2, `"x": no such file or folder`)
    expect run_command("--wrong").exit_code == 2
    expect run_command("--help").stdout.contains("usage")
  })
}

test "a reader that goes away ends the tool with 141" with scenarios {
  with_tool(() => {
    process = start_command("street")
    process.close_output()
    expect process.wait_for_exit(1m) == 141
  })
}
