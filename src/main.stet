// The `curb` command, which reads a street and prints its report or its painting plan.
import cli
import io
import system
import ./plan
import ./report
import ./slow_runs { warn_if_slow }
import ./street_advice { advise }
import ./survey

// Compares open curb with painted bays, for each stretch of a street.
data Options {
  file: cli.File?,  // the street's description, or else standard input
  exact: Bool,      // print fractions in place of rounded numbers
  plan: Bool,       // print where to paint each bay, in place of the report
}

Options is cli.Cli { file as "FILE" }

fn read_input(file: cli.File?) -> List<u8> { io.reader_or_stdin(file?.path()).read_all() }

fn report_error(exit_code: u8, message: Str) -> u8 {
  io.report(exit_code, "curb: {system.unquoted_line(message)}")
}

fn main() -> u8 {
  options = cli.read<Options>("curb") catch e { return cli.report(e) }
  input = read_input(options.file) catch e { return report_error(2, "{e}") }
  text = input.utf8() else return report_error(1, "the input isn't UTF-8 text")
  street = survey.parse(text) catch mistake {
    place = if mistake.line is some(line) { "line {line}: " } else { "" }
    return report_error(1, "{place}{mistake.message}")
  }

  precision: report.Precision = if options.exact { :exact } else { :rounded }
  output = warn_if_slow(() => {
    all_advice = advise(street)
    if options.plan {
      plan.write(street, all_advice, precision)
    } else {
      report.write(street, all_advice, precision)
    }
  })

  io.with_stdout(print => print(output)) catch e {
    return report_error(3, "the output is incomplete: {e.text()}")
  }

  0
}
