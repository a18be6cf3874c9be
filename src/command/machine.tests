// Runs the real command on a simulated machine, for the tests in this folder.
import json
import time
import server/scenarios {
  CommandResult, checkpoint, move_clock, read_file, run_command, write_file,
}
import ../fleet { Fleet }
import ../helpers { example }
import ../main

pub const settle_example = "settle fleet.json --on 2026-01-01"
pub const close_example = "close fleet.json --car TX-103 --on 2026-01-01 --ended 2026-01-01"

// What `settle_example` prints the first time.
pub const example_report = """
  car     outcome    agreed km  projected  pooled  services  tires  catch-up  monthly  months left
  TX-101  rewritten     100000     146000  +27000        +3     +1   1137.50   387.50           11
  TX-102  rewritten     100000      73000  -27000        -2     -1   -487.50   262.50           11
  TX-103  in band       100000     104000
  TX-104  too early     180000

  Rewritten: 2 of 4. Total catch-up: 650.00

  """

// What it prints the second time.
pub const settled_report = """
  car     outcome    agreed km  projected  pooled  services  tires  catch-up  monthly  months left
  TX-101  in band       146000     146000
  TX-102  in band        73000      73000
  TX-103  in band       100000     104000
  TX-104  too early     180000

  Rewritten: 0 of 4. Total catch-up: 0.00

  """

// What `close_example` prints.
pub const example_bill = """
  car     ended       months used  driven km  final price   billed  final bill
  TX-103  2026-01-01           12      52000      3600.00  3900.00     -300.00

  No rebate.

  """

// The machine starts with the example in fleet.json, at noon on 2027-01-09.
pub fn with_example(scene: fn()) {
  scenarios.run(main.main, autostart: false, files: [("fleet.json", example)], () => {
    set_clock(moment("2027-01-09T12:00:00Z"))
    scene()
  })
}

pub fn set_clock(now: Moment) { move_clock(now - Moment.from_ms(checkpoint().at)) }

pub fn moment(text: Str) -> Moment { time.parse(text) else panic("a test has a bad time") }

pub fn saved_text() -> Text { read_file("fleet.json") else panic("nothing removes it") }

pub fn saved_fleet() -> Fleet { json.decode<Fleet>(saved_text()) }

pub fn write_fleet(taxis: Fleet) { write_file("fleet.json", json.encode(taxis)) }

pub fn run_review(taxis: Fleet, date: Str) -> CommandResult {
  write_fleet(taxis)
  run_command("review fleet.json --on {date}")
}

// The result of a command that stops with this message, and prints no report.
pub fn failure(exit_code: Int, message: Str) -> CommandResult {
  CommandResult { exit_code, stderr: "mileage: {message}\n" }
}

pub fn too_far_ahead(action: Str, date: Str, today: Str = "2027-01-09") -> CommandResult {
  failure(2, "can't {action} on {date}, which is more than a day after today, {today} in UTC")
}

// Returns the message that a review refuses this file with. Settling has to refuse it in the same
// way, and leave it alone.
pub fn why_refused(contents: Str) -> Text {
  write_file("fleet.json", contents)
  outcome = run_command("review fleet.json --on 2026-01-01")
  expect outcome.exit_code == 1 and outcome.stdout == ""
  expect run_command(settle_example) == outcome and saved_text() == contents
  outcome.stderr.trim_prefix("mileage: ").trim_end()
}

// Every command has to refuse this fleet with this message, even if the car is held, and leave the
// file alone.
pub fn check_no_command_accepts(taxis: Fleet, car: Str, date: Str, message: Str) {
  write_fleet(taxis)
  for command in [
    "review",
    "review --hold {car}",
    "settle",
    "settle --hold {car}",
    "close --car {car}",
    "close --car {car} --preview",
  ] {
    expect run_command("{command} fleet.json --on {date}") == failure(1, "car {car}: {message}")
    expect saved_text() == json.encode(taxis)
  }
}
