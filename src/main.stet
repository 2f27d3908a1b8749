// The `curb` command. It's the only module that reads or prints anything.
import cli
import io
import system
import ./advice { Street }
import ./report
import ./survey

// Compares open curb with painted bays, for each stretch of a street.
data Options {
  file: cli.File?,  // the street's description, or else standard input
  exact: Bool,      // print fractions in place of rounded numbers
}

Options is cli.Cli { file as "FILE" }

fn read_input(file: cli.File?) -> List<u8> { io.reader_or_stdin(file?.path()).read_all() }

fn report_error(exit_code: u8, message: Str) -> u8 {
  io.report(exit_code, "curb: {system.unquoted_line(message)}")
}

// Past these sizes, a run takes more than a few seconds, and its time climbs steeply.
const longest_quick_stretch = 600
const most_quick_stretches = 150

fn warn_if_slow(street: Street) {
  if street.longest_stretch() > longest_quick_stretch {
    Log.line("curb: a stretch this long may take minutes or even hours to work out exactly")
  } else if street.curbs.sum(curb => curb.stretches().size) > most_quick_stretches {
    Log.line("curb: the totals for this many stretches may take minutes or even hours")
  }
}

fn main() -> u8 {
  options = cli.read<Options>("curb") catch e { return cli.report(e) }
  input = read_input(options.file) catch e { return report_error(2, "{e}") }
  text = input.utf8() else return report_error(1, "the input isn't UTF-8 text")
  street = survey.parse(text) catch mistake {
    place = if mistake.line is some(line) { "line {line}: " } else { "" }
    return report_error(1, "{place}{mistake.message}")
  }

  warn_if_slow(street)
  output = report.write(street, street.advise(), if options.exact { :exact } else { :rounded })
  io.with_stdout(print => print(output)) catch e {
    return report_error(3, "the output is incomplete: {e.text()}")
  }

  0
}
