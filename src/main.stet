import cli
import io
import system
import time { Date }
import ./folder { BadInput }
import ./text_output

// Groups a web console's error reports by stack trace, and ranks them by users affected.
type Command =
  | report(folder: cli.File, ReportOptions)  // print a day's ranking

data ReportOptions {
  day: Date?,  // the day, in UTC (default: the last one in sessions.csv)
  top: Size?,  // list only the first N groups
}

Command is cli.Cli
ReportOptions is cli.Cli { day as "--day YYYY-MM-DD", top as "--top N" }

const exit_skipped_input: u8 = 1
const exit_bad_input: u8 = 2
const exit_lost_output: u8 = 3

fn run(command: Command) -> u8 {
  :report(input, options) = command
  loaded = folder.load(input.path(), options.day)
  for warning in loaded.warnings { print_message("warning: {warning}") }
  output = text_output.daily_report(loaded.history.daily(), options.top)
  io.with_stdout(print => print(output)) catch e {
    return complain(exit_lost_output, "the output is incomplete: {e}")
  }

  if loaded.has_skipped_input { exit_skipped_input } else { 0 }
}

// Prints on standard error. Control characters are escaped, since a message may quote a report.
fn print_message(message: Str) {
  io.print_error("error-groups: {system.unquoted_line(message)}")
}

fn complain(exit_code: u8, message: Str) -> u8 {
  print_message(message)
  exit_code
}

fn main() -> u8 {
  command = cli.read<Command>("error-groups") catch e { return cli.report(e) }
  run(command) catch failure {
    match failure {
      BadInput(bad) => complain(exit_bad_input, bad.message)
      io.Error(e) => complain(exit_bad_input, e.unquoted())
    }
  }
}
