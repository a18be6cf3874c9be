// Tests of which dates a command takes, by the computer's clock.
import json
import server/scenarios { CommandResult, run_command }
import ../fleet { Finding }
import ../helpers { day, days_after, example, example_fleet }
import ./machine {
  example_report, failure, moment, saved_fleet, saved_text, set_clock, settle_example,
  too_far_ahead, with_example,
}

type DaysAhead = Int where -400 <= it <= 400
type SecondOfDay = Int where 0 <= it < 86_400

test "a mistyped year isn't settled, so the right one still can be" with scenarios {
  with_example(() => {
    expect run_command("settle fleet.json --on 2062-01-01{each("", " --json")}")
      == too_far_ahead("settle", "2062-01-01")
    expect saved_text() == example
    expect run_command(settle_example) == CommandResult { stdout: example_report }
  })
}

test "settle takes tomorrow but not the day after, all day long" with scenarios {
  with_example(() => {
    set_clock(moment("2027-01-09T{each("00:00:00", "23:59:59")}Z"))
    expect run_command("settle fleet.json --on 2027-01-11") == too_far_ahead("settle", "2027-01-11")
    expect saved_text() == example

    printed = run_command("settle fleet.json --on 2027-01-10 --json").stdout
    expect json.decode<List<Finding>>(printed).map(finding => finding.repricing?.rewrite.catch_up)
      == [2100, -900, none, none]
  })
}

test "whenever it's run, settle records any date up to tomorrow, and no later one" (
  days_waited: u16,
  second: SecondOfDay,
  days_ahead: DaysAhead,
) with scenarios {
  // On any of these dates, TX-101 is due a rewrite.
  today = days_after(day("2027-12-31"), days_waited)
  date = days_after(today, days_ahead)
  with_example(() => {
    set_clock(today.start_of_day() + 1s * second)
    outcome = run_command("settle fleet.json --on {date}")
    if days_ahead <= 1 {
      expect outcome.exit_code == 0
      expect saved_fleet().contracts[0].rewrites.map(rewrite => rewrite.date) == [date]
    } else {
      expect outcome == too_far_ahead("settle", "{date}", "{today}") and saved_text() == example
    }
  })
}

test "review and the library take any date" with scenarios {
  with_example(() => {
    outcome = run_command("review fleet.json --on 2062-01-01")
    expect outcome.exit_code == 0 and outcome.stdout.ends_with("Total catch-up: 1200.00\n")

    var taxis = example_fleet()
    _ = taxis.settle(day("2062-01-01"))
    expect taxis.contracts[0].rewrites.map(rewrite => (rewrite.date, rewrite.catch_up))
      == [(day("2062-01-01"), 2100)]
  })
}

test "close takes tomorrow but no later date, and a preview takes any" with scenarios {
  with_example(() => {
    command = "close fleet.json --car TX-103 --ended 2026-01-01 --on"
    date = each("2027-01-11", "2062-01-01")
    expect run_command("{command} {date}") == too_far_ahead("close", date)

    preview = run_command("{command} {date} --preview")
    expect preview.stdout.contains("3600.00  7200.00    -3600.00\n")
    expect saved_text() == example
    expect run_command("{command} 2027-01-10") == preview
  })
}

test "a future date is refused before the file is read, except in a preview" with scenarios {
  closing = "close x --car TX-103 --on 2062-01-01"
  with_example(() => {
    expect run_command("settle x --on 2062-01-01") == too_far_ahead("settle", "2062-01-01")
    expect run_command(closing) == too_far_ahead("close", "2062-01-01")
    expect run_command("{closing} --preview") == failure(2, "\"x\": no such file or folder")
  })
}
