// The command that drives the library, on a fleet that's kept in a JSON file.
import cli
import io
import json
import system
import time { Date }
import ./fleet { Finding, Fleet, Statement }
import ./report

// Rewrites the maintenance contracts of taxis that run more or less than agreed.
type Command =
  | review(fleet: cli.File, Options)      // show the rewrites that are due, and change nothing
  | settle(fleet: cli.File, Options)      // show them, and record them in the fleet's file
  | close(fleet: cli.File, CloseOptions)  // close a car's earliest open contract with a final bill

data Options {
  date: Date,        // the day of the review, such as 2026-01-01
  held: List<Text>,  // leave this car for a later settlement
  as_json: Bool,     // print JSON in place of a table
}

data CloseOptions {
  car: Text,         // the car whose contract is closed
  date: Date,        // the day of the closing
  ended: Date?,      // end the contract early, on the day of its last reading
  is_preview: Bool,  // show the final bill, and change nothing
  as_json: Bool,     // print JSON in place of a table
}

Command is cli.Cli

Options is cli.Cli {
  date as "--on DATE", held as "--hold CAR", as_json as "--json"
}

CloseOptions is cli.Cli {
  car as "--car CAR",
  date as "--on DATE",
  ended as "--ended DATE",
  is_preview as "--preview",
  as_json as "--json"
}

// The ways that a command can change the fleet's file, with the words that messages use for each.
table Change | action: Str | records: Str   | verb: Str {
  settlement | "settle"    | "the rewrites" | "are"
  closing    | "close"     | "the closing"  | "is"
}

// What the library answered.
type Answer = findings(List<Finding>) | statement(Statement)

// What's left to print once a command has run, and the change that it has saved by then, if any.
data Output { text: Text, saved: Change? }

// A save can fail after the new file has taken the old one's place.
data UnconfirmedSave { change: Change, cause: io.Error }

UnconfirmedSave is Shown {
  fn text(self) -> Text {
    "the save failed, but {@change.records} may be in the fleet's file, so check it: {@cause}"
  }
}

data FutureDate { change: Change, date: Date, today: Date }

FutureDate is Shown {
  fn text(self) -> Text {
    "can't {@change.action} on {@date}, which is more than a day after today, {@today} in UTC"
  }
}

// No command settles on a date that's later than tomorrow.
claim before Fleet.settle(_, date, _) {
  last Clock.now returned now and date.day_number() <= time.date(now).day_number() + 1
}

fn Answer.has_records(self) -> Bool {
  match self {
    :findings(findings) => findings.any(finding => finding.repricing is not none)
    :statement(_) => true
  }
}

fn Answer.render(self, as_json: Bool) -> Text {
  match self {
    :findings(findings) if as_json => json.encode(findings) + "\n"
    :statement(statement) if as_json => json.encode(statement) + "\n"
    :findings(findings) => report.as_table(findings)
    :statement(statement) => report.as_bill(statement)
  }
}

fn refuse_future(change: Change, date: Date) {
  // East of Greenwich, it may be tomorrow already.
  today = time.date(Clock.now())
  if time.days_between(today, date) > 1 { fail FutureDate { change, date, today } }
}

fn file_contents(taxis: Fleet) -> List<u8> {
  var text = json.pretty(json.encode(taxis))
  text.push('\n')
  text.into_bytes()
}

fn read_fleet(path: Path) -> Fleet { json.decode_strict<Fleet>(io.read(path)) }

// Has `apply` make a change on this date, and saves the fleet unless that recorded nothing. The
// answer is only returned after the save, so that no bill can be printed twice.
fn update_fleet<E>(
  path: Path,
  change: Change,
  date: Date,
  apply: readonly fn(edit Fleet) -> Answer fails E,
) -> Answer {
  refuse_future(change, date)

  var answer: Answer? = none, has_records = false
  io.update(path, contents => {
    saved = contents else fail io.error(path, :missing)
    var taxis = json.decode_strict<Fleet>(saved)
    made = apply(edit taxis)
    has_records = made.has_records()
    answer = made
    if has_records { file_contents(taxis) } else { copy saved }
  }) catch io.Error(cause) {
    if has_records { fail UnconfirmedSave { change, cause } }
    fail cause
  }

  answer else panic("the update made the change")
}

fn review(path: Path, options: Options) -> Answer {
  claim never uses files except [files.read]

  :findings(read_fleet(path).review(options.date, options.held))
}

fn settle(path: Path, options: Options) -> Answer {
  claim if succeeds { io.update returned _ }
  claim never uses files except [io.update]

  update_fleet(path, :settlement, options.date, (edit taxis) => {
    :findings(taxis.settle(options.date, options.held))
  })
}

fn preview_close(path: Path, options: CloseOptions) -> Answer {
  claim never uses files except [files.read]

  :statement(read_fleet(path).preview_close(options.car, options.date, options.ended))
}

fn close(path: Path, options: CloseOptions) -> Answer {
  claim if succeeds { io.update returned _ }
  claim never uses files except [io.update]

  // This isn't a rule for the whole program, since a preview closes a copy, on any date.
  claim before Fleet.close(_, _, date, _) {
    last Clock.now returned now and date.day_number() <= time.date(now).day_number() + 1
  }

  update_fleet(path, :closing, options.date, (edit taxis) => {
    :statement(taxis.close(options.car, options.date, options.ended))
  })
}

fn run(command: Command) -> Output {
  claim never uses files except [files.read, settle, close]
  claim if command is not :settle(_, _) { settle never called }
  claim if command is not :close(_, _) { close never called }
  claim if command is :close(_, options) and options.is_preview { close never called }
  claim if succeeds and command is :settle(_, _) { settle returned _ }
  claim if succeeds and command is :close(_, options) and not options.is_preview {
    close returned _
  }

  (answer, as_json, saved): (Answer, Bool, Change?) = match command {
    :review(file, options) => (review(file.path(), options), options.as_json, none)
    :settle(file, options) => (settle(file.path(), options), options.as_json, :settlement)
    :close(file, options) if options.is_preview =>
      (preview_close(file.path(), options), options.as_json, none)
    :close(file, options) => (close(file.path(), options), options.as_json, :closing)
  }

  Output { text: answer.render(as_json), saved }
}

fn report_error(exit_code: u8, message: Str) -> u8 {
  io.report(exit_code, "mileage: {system.unquoted_line(message)}")
}

fn main() -> u8 {
  claim never uses files except [run]
  claim never uses Stdout except [io.write_stdout, cli.read, cli.report]
  claim before io.write_stdout(_) { run returned _ }

  command = cli.read<Command>("mileage", reject_repeats: true) catch e { return cli.report(e) }
  output = run(command) catch e {
    exit_code: u8 = if e is io.Error(_) | UnconfirmedSave(_) | FutureDate(_) { 2 } else { 1 }
    return report_error(exit_code, "{e}")
  }

  io.write_stdout(output.text) catch e {
    note = if output.saved is some(change) {
      ", but {change.records} {change.verb} in the fleet's file"
    } else {
      ""
    }

    return report_error(3, "the report is incomplete{note}: {e}")
  }

  0
}
