// The command that drives the library, on a fleet that's kept in a JSON file.
import cli
import io
import json
import system
import time { Date }
import ./fleet { Finding, Fleet, Statement }
import ./report

// Rewrites the maintenance contracts of taxis that run more or less than agreed.
type Command =
  | review(fleet: cli.File, Options)      // show the rewrites that are due, and change nothing
  | settle(fleet: cli.File, Options)      // show them, and record them in the fleet's file
  | close(fleet: cli.File, CloseOptions)  // close a car's earliest open contract with a final bill

data Options {
  date: Date,        // the day of the review, such as 2026-01-01
  held: List<Text>,  // leave this car for a later settlement
  as_json: Bool,     // print JSON in place of a table
}

data CloseOptions {
  car: Text,         // the car whose contract is closed
  date: Date,        // the day of the closing
  ended: Date?,      // end the contract early, on the day of its last reading
  is_preview: Bool,  // show the final bill, and change nothing
  as_json: Bool,     // print JSON in place of a table
}

Command is cli.Cli

Options is cli.Cli {
  date as "--on DATE", held as "--hold CAR", as_json as "--json"
}

CloseOptions is cli.Cli {
  car as "--car CAR",
  date as "--on DATE",
  ended as "--ended DATE",
  is_preview as "--preview",
  as_json as "--json"
}

// A save can fail after the new file has taken the old one's place.
data UnconfirmedSave { records: Text, cause: io.Error }

UnconfirmedSave is Shown {
  fn text(self) -> Text {
    "the save failed, but {@records} may be in the fleet's file, so check it: {@cause}"
  }
}

data FutureDate { action: Text, date: Date, today: Date }

FutureDate is Shown {
  fn text(self) -> Text {
    "can't {@action} on {@date}, which is more than a day after today, {@today} in UTC"
  }
}

// No command settles on a date that's later than tomorrow.
claim before Fleet.settle(_, date, _) {
  last Clock.now returned now and date.day_number() <= time.date(now).day_number() + 1
}

fn render(findings: List<Finding>, options: Options) -> Text {
  if options.as_json { json.encode(findings) + "\n" } else { report.as_table(findings) }
}

fn render_closing(statement: Statement, options: CloseOptions) -> Text {
  if options.as_json { json.encode(statement) + "\n" } else { report.as_bill(statement) }
}

fn refuse_future(action: Str, date: Date) {
  // East of Greenwich, it may be tomorrow already.
  today = time.date(Clock.now())
  if time.days_between(today, date) > 1 { fail FutureDate { action, date, today } }
}

fn file_contents(taxis: Fleet) -> List<u8> {
  var text = json.pretty(json.encode(taxis))
  text.push('\n')
  text.into_bytes()
}

fn review(path: Path, date: Date, held: [Text]) -> List<Finding> {
  claim never uses files except [files.read]

  json.decode_strict<Fleet>(io.read(path)).review(date, held)
}

// The rewrites are saved before they're printed, so that no catch-up can be printed twice.
fn settle(path: Path, date: Date, held: [Text]) -> List<Finding> {
  claim if succeeds { io.update returned _ }
  claim never uses files except [io.update]

  refuse_future("settle", date)

  var findings = List<Finding>()
  io.update(path, contents => {
    saved = contents else fail io.error(path, :missing)
    var taxis = json.decode_strict<Fleet>(saved)
    findings = taxis.settle(date, held)
    if findings.all(finding => finding.repricing is none) { return copy saved }
    file_contents(taxis)
  }) catch io.Error(cause) {
    if findings.all(finding => finding.repricing is none) { fail cause }
    fail UnconfirmedSave { records: "the rewrites", cause }
  }

  findings
}

fn preview_close(path: Path, options: CloseOptions) -> Statement {
  claim never uses files except [files.read]

  json.decode_strict<Fleet>(io.read(path)).preview_close(options.car, options.date, options.ended)
}

// As with a settlement, the closing is saved before it's printed.
fn close(path: Path, options: CloseOptions) -> Statement {
  claim if succeeds { io.update returned _ }
  claim never uses files except [io.update]

  // This isn't a rule for the whole program, since a preview closes a copy, on any date.
  claim before Fleet.close(_, _, date, _) {
    last Clock.now returned now and date.day_number() <= time.date(now).day_number() + 1
  }

  refuse_future("close", options.date)

  var statement: Statement? = none
  io.update(path, contents => {
    saved = contents else fail io.error(path, :missing)
    var taxis = json.decode_strict<Fleet>(saved)
    statement = taxis.close(options.car, options.date, options.ended)
    file_contents(taxis)
  }) catch io.Error(cause) {
    if statement is none { fail cause }
    fail UnconfirmedSave { records: "the closing", cause }
  }

  statement else panic("the update made the closing")
}

fn run(command: Command) -> Text {
  claim never uses files except [files.read, settle, close]
  claim if command is not :settle(_, _) { settle never called }
  claim if command is not :close(_, _) { close never called }
  claim if command is :close(_, options) and options.is_preview { close never called }
  claim if succeeds and command is :settle(_, _) { settle returned _ }
  claim if succeeds and command is :close(_, options) and not options.is_preview {
    close returned _
  }

  match command {
    :review(file, options) => render(review(file.path(), options.date, options.held), options)
    :settle(file, options) => render(settle(file.path(), options.date, options.held), options)
    :close(file, options) if options.is_preview =>
      render_closing(preview_close(file.path(), options), options)
    :close(file, options) => render_closing(close(file.path(), options), options)
  }
}

fn report_error(exit_code: u8, message: Str) -> u8 {
  io.report(exit_code, "mileage: {system.unquoted_line(message)}")
}

fn main() -> u8 {
  claim never uses files except [run]
  claim never uses Stdout except [io.write_stdout, cli.read, cli.report]
  claim before io.write_stdout(_) { run returned _ }

  command = cli.read<Command>("mileage", reject_repeats: true) catch e { return cli.report(e) }
  output = run(command) catch e {
    exit_code: u8 = if e is io.Error(_) | UnconfirmedSave(_) | FutureDate(_) { 2 } else { 1 }
    return report_error(exit_code, "{e}")
  }

  io.write_stdout(output) catch e {
    note = match command {
      :settle(_, _) => ", but the rewrites are in the fleet's file"
      :close(_, options) if not options.is_preview => ", but the closing is in the fleet's file"
      else => ""
    }

    return report_error(3, "the report is incomplete{note}: {e}")
  }

  0
}
