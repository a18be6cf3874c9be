// The command that drives the library, on a fleet that's kept in a JSON file.
import cli
import io
import json
import system
import time { Date }
import ./fleet { Finding, Fleet }
import ./report

// Rewrites the maintenance contracts of taxis that run more or less than agreed.
type Command =
  | review(fleet: cli.File, Options)  // show the rewrites that are due, and change nothing

data Options {
  date: Date,     // the day of the review, such as 2026-01-01
  as_json: Bool,  // print JSON in place of a table
}

Command is cli.Cli
Options is cli.Cli { date as "--on DATE", as_json as "--json" }

fn render(findings: List<Finding>, options: Options) -> Text {
  if options.as_json { json.encode(findings) + "\n" } else { report.as_table(findings) }
}

fn review(path: Path, date: Date) -> List<Finding> {
  json.decode_strict<Fleet>(io.read(path)).review(date)
}

fn run(command: Command) -> Text {
  match command {
    :review(file, options) => render(review(file.path(), options.date), options)
  }
}

fn report_error(exit_code: u8, message: Str) -> u8 {
  io.report(exit_code, "mileage: {system.unquoted_line(message)}")
}

fn main() -> u8 {
  command = cli.read<Command>("mileage") catch e { return cli.report(e) }
  output = run(command) catch e {
    return report_error(if e is io.Error(_) { 2 } else { 1 }, "{e}")
  }

  io.write_stdout(output) catch e { return report_error(3, "the report is incomplete: {e}") }

  0
}
