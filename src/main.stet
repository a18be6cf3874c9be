// The command that drives the library, on a fleet that's kept in a JSON file.
import cli
import io
import json
import system
import time { Date }
import ./fleet { Finding, Fleet }
import ./report

// Rewrites the maintenance contracts of taxis that run more or less than agreed.
type Command =
  | review(fleet: cli.File, Options)  // show the rewrites that are due, and change nothing
  | settle(fleet: cli.File, Options)  // show them, and record them in the fleet's file

data Options {
  date: Date,     // the day of the review, such as 2026-01-01
  as_json: Bool,  // print JSON in place of a table
}

Command is cli.Cli
Options is cli.Cli { date as "--on DATE", as_json as "--json" }

// A save can fail after the new file has taken the old one's place.
data UnconfirmedSave { cause: io.Error }

UnconfirmedSave is Shown {
  fn text(self) -> Text {
    "the save failed, but the rewrites may be in the fleet's file, so check it: {@cause}"
  }
}

data FutureDate { date: Date, today: Date }

FutureDate is Shown {
  fn text(self) -> Text {
    "can't settle on {@date}, which is more than a day after today, {@today} in UTC"
  }
}

// No command settles on a date that's later than tomorrow.
claim before Fleet.settle(_, date) {
  last Clock.now returned now and date.day_number() <= time.date(now).day_number() + 1
}

fn render(findings: List<Finding>, options: Options) -> Text {
  if options.as_json { json.encode(findings) + "\n" } else { report.as_table(findings) }
}

fn review(path: Path, date: Date) -> List<Finding> {
  claim never uses files except [files.read]

  json.decode_strict<Fleet>(io.read(path)).review(date)
}

// The rewrites are saved before they're printed, so that no catch-up can be printed twice.
fn settle(path: Path, date: Date) -> List<Finding> {
  claim if succeeds { io.update returned _ }
  claim never uses files except [io.update]

  // East of Greenwich, it may be tomorrow already.
  today = time.date(Clock.now())
  if time.days_between(today, date) > 1 { fail FutureDate { date, today } }

  var findings = List<Finding>()
  io.update(path, contents => {
    saved = contents else fail io.error(path, :missing)
    var taxis = json.decode_strict<Fleet>(saved)
    findings = taxis.settle(date)
    if findings.all(finding => finding.repricing is none) { return copy saved }
    concat([json.pretty(json.encode(taxis)), "\n"])
  }) catch io.Error(cause) {
    if findings.all(finding => finding.repricing is none) { fail cause }
    fail UnconfirmedSave { cause }
  }

  findings
}

fn run(command: Command) -> Text {
  claim never uses files except [files.read, settle]
  claim if command is :review(_, _) { settle never called }
  claim if succeeds and command is :settle(_, _) { settle returned _ }

  match command {
    :review(file, options) => render(review(file.path(), options.date), options)
    :settle(file, options) => render(settle(file.path(), options.date), options)
  }
}

fn report_error(exit_code: u8, message: Str) -> u8 {
  io.report(exit_code, "mileage: {system.unquoted_line(message)}")
}

fn main() -> u8 {
  claim never uses files except [run]
  claim never uses Stdout except [io.write_stdout, cli.read, cli.report]
  claim before io.write_stdout(_) { run returned _ }

  command = cli.read<Command>("mileage") catch e { return cli.report(e) }
  output = run(command) catch e {
    exit_code: u8 = if e is io.Error(_) | UnconfirmedSave(_) | FutureDate(_) { 2 } else { 1 }
    return report_error(exit_code, "{e}")
  }

  io.write_stdout(output) catch e {
    note = if command is :settle(_, _) { ", but the rewrites are in the fleet's file" } else { "" }
    return report_error(3, "the report is incomplete{note}: {e}")
  }

  0
}
