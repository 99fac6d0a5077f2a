import cli
import io
import system
import time { Date }
import ./daily { History }
import ./folder { BadInput }
import ./json_output
import ./suggestions { suggest }
import ./text_output

// Groups a web console's error reports by stack trace, and ranks them by users affected.
data Options {
  day: Date?,  // the day, in UTC (default: the last one in sessions.csv)
  json: Bool,  // print JSON
  command: Command,
}

type Command =
  | report(folder: cli.File, ReportOptions)  // print a day's ranking
  | show(folder: cli.File, group: Text)      // print one group, with its trace
  | suggest(folder: cli.File)                // print rows to check and add to merges.csv

data ReportOptions {
  top: Size?,  // list only the first N groups
}

Options is cli.Cli { day as "--day YYYY-MM-DD", command as "COMMAND" }
ReportOptions is cli.Cli { top as "--top N" }

const exit_skipped_input: u8 = 1
const exit_bad_input: u8 = 2
const exit_lost_output: u8 = 3

fn answer(options: Options, history: History) -> Text {
  match options.command {
    :report(_, report) => {
      if options.json { return json_output.daily_report(history.daily(), report.top) }
      text_output.daily_report(history.daily(), report.top)
    }
    :show(_, id) => {
      entry = history.find(id)
        else fail BadInput { message: "there's no group {id} up to {history.day}" }
      if options.json { return json_output.group_details(entry) }
      text_output.group_details(entry, history.day)
    }
    :suggest(_) => {
      rows = suggest(history.groups)
      if options.json { json_output.merge_rows(rows) } else { text_output.merge_rows(rows) }
    }
  }
}

fn run(options: Options) -> u8 {
  loaded = match options.command {
    :report(input, _) | :show(input, _) | :suggest(input) => folder.load(input.path(), options.day)
  }

  for warning in loaded.warnings { print_message("warning: {warning}") }
  output = answer(options, loaded.history)
  io.with_stdout(print => print(output)) catch e {
    return complain(exit_lost_output, "the output is incomplete: {e}")
  }

  if loaded.has_skipped_input { exit_skipped_input } else { 0 }
}

// Prints on standard error. Control characters are escaped, since a message may quote a report.
fn print_message(message: Str) {
  io.print_error("error-groups: {system.unquoted_line(message)}")
}

fn complain(exit_code: u8, message: Str) -> u8 {
  print_message(message)
  exit_code
}

fn main() -> u8 {
  options = cli.read<Options>("error-groups") catch e { return cli.report(e) }
  run(options) catch failure {
    match failure {
      BadInput(bad) => complain(exit_bad_input, bad.message)
      io.Error(e) => complain(exit_bad_input, e.unquoted())
    }
  }
}
