// These tests run the real main on a simulated machine.
import server/scenarios {
  CommandResult, check_all_or_nothing, check_concurrent, read_file, run_command, start_command,
  write_file,
}

const example: Str = embed "../examples/fleet.json"

const example_report = """
  car     outcome    agreed km  projected  pooled  services  tires  catch-up  monthly  months left
  TX-101  rewritten     100000     146000  +27000        +3     +1   1137.50   387.50           11
  TX-102  rewritten     100000      73000  -27000        -2     -1   -487.50   262.50           11
  TX-103  in band       100000     104000
  TX-104  too early     180000

  Rewritten: 2 of 4. Total catch-up: 650.00

  """

fn with_example(scene: fn()) {
  scenarios.run(main, autostart: false, files: [("fleet.json", example)], scene)
}

test "review prints the rewrites, and leaves the file alone" with scenarios {
  with_example(() => {
    expect run_command("review fleet.json --on 2026-01-01")
      == CommandResult { stdout: example_report }
    expect read_file("fleet.json") == example
  })
}

test "the JSON report has the library's findings" with scenarios {
  with_example(() => {
    printed = run_command("review fleet.json --on 2026-01-01 --json").stdout
    expect json.decode<List<Finding>>(printed)
      == json.decode<Fleet>(example).review(Date { year: 2026, month: 1, day: 1 })
  })
}

// Reviews the example with a mistake in it, and returns the message that refuses it.
fn refusal(right: Text, wrong: Text) -> Text {
  write_file("fleet.json", example.replace(right, wrong))
  outcome = run_command("review fleet.json --on 2026-01-01")
  expect outcome.exit_code == 1 and outcome.stdout == ""
  outcome.stderr.trim_prefix("mileage: ").trim_end()
}

test "a mistake in the file is named" with scenarios {
  with_example(() => {
    expect refusal("48500", "4850")
      == "car TX-102: the odometer runs backward on 2026-01-01, with no replacement recorded"
    expect refusal("TX-102", "TX-101") == "car TX-101: two of its contracts overlap"
    expect refusal("new_odometer_km", "new_km")
      == `"contracts[0].readings[0]": line 19: the name at column 46 isn't allowed here`
    expect refusal("40000", "0") == `"plans.*.tires.every_km, line 5": must be at least 1`
    expect refusal("345.50", "345.505")
      == `"contracts[3].monthly_charge": must have at most 2 digits after the point`
    expect refusal("2025-12-15", "9999-12-15")
      == `"contracts[3].term": the term has to end by the year 9999`
  })
}

test "a missing file or date exits with 2" with scenarios {
  with_example(() => {
    expect run_command("{each("review", "settle")} x --on 2026-01-01")
      == CommandResult { exit_code: 2, stderr: "mileage: \"x\": no such file or folder\n" }
    expect run_command("review fleet.json").exit_code == 2
    expect run_command("review fleet.json --on 2026-02-30").exit_code == 2
  })
}

const settled_report = """
  car     outcome    agreed km  projected  pooled  services  tires  catch-up  monthly  months left
  TX-101  in band       146000     146000
  TX-102  in band        73000      73000
  TX-103  in band       100000     104000
  TX-104  too early     180000

  Rewritten: 0 of 4. Total catch-up: 0.00

  """

const settle_example = "settle fleet.json --on 2026-01-01"

test "settle bills once, and its file keeps the whole fleet" with scenarios {
  var expected = json.decode<Fleet>(example)
  _ = expected.settle(Date { year: 2026, month: 1, day: 1 })
  with_example(() => {
    expect run_command(settle_example) == CommandResult { stdout: example_report }
    expect run_command(settle_example) == CommandResult { stdout: settled_report }
    expect read_file("fleet.json") is some(saved) and json.decode<Fleet>(saved) == expected
    expect run_command("settle fleet.json --on 2025-12-31") == CommandResult {
      exit_code: 1,
      stderr: "mileage: car TX-101: it was settled on 2026-01-01, which is after this review\n",
    }
  })
}

test "settle leaves the file alone if nothing is due" with scenarios {
  with_example(() => {
    expect run_command("settle fleet.json --on 2025-02-01").exit_code == 0
    expect read_file("fleet.json") == example
  })
}

test "two commands at once act as if one ran after the other" with scenarios {
  other = each(settle_example, "review fleet.json --on 2026-01-01")
  with_example(() => check_concurrent(settle_example, other))
}

test "whatever fails, all of a settlement is saved or none of it" with scenarios {
  with_example(() => check_all_or_nothing(settle_example))
}

test "a lost report exits with 3, and the settlement stands" with scenarios {
  with_example(() => {
    process = start_command(settle_example)
    process.close_output()
    expect process.wait_for_exit(1m) == 3
    expect run_command(settle_example) == CommandResult { stdout: settled_report }
  })
}
