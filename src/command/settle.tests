// Tests of what `review` and `settle` print and save.
import json
import server/scenarios { CommandResult, run_command, write_file }
import ../contract { Band, Contract }
import ../fleet { Finding }
import ../helpers { day, example, example_fleet, halfway, reading, settled_example }
import ./machine {
  example_report, failure, saved_fleet, saved_text, settle_example, settled_report, with_example,
  write_fleet,
}

test "review prints the rewrites, and leaves the file alone" with scenarios {
  with_example(() => {
    expect run_command("review fleet.json --on 2026-01-01")
      == CommandResult { stdout: example_report }
    expect saved_text() == example
  })
}

test "the JSON report has the library's findings" with scenarios {
  with_example(() => {
    printed = run_command("review fleet.json --on 2026-01-01 --json").stdout
    expect json.decode<List<Finding>>(printed) == example_fleet().review(day("2026-01-01"))
  })
}

test "the JSON report keeps the names that other programs read" with scenarios {
  with_example(() => {
    printed = run_command("settle fleet.json --on 2026-01-01 --json").stdout
    expect printed.starts_with(
      `[{"car":"TX-101","agreed_km":100000,"projected_km":146000,"repricing":{"rewrite":{`
        + `"date":"2026-01-01","distance_km":146000,"pooled_km":27000,"catch_up":1137.50,`
        + `"monthly_charge":387.50,"months_left":11,"price":9300.00},"adjustment":{`
        + `"extra_services":3,"extra_tire_changes":1,"charged_km":19000,"amount":2100.00},`
        + `"old_price":7200.00,"new_price":9300.00}},`
    )
    expect printed.ends_with(`"projected_km":104000},{"car":"TX-104","agreed_km":180000}]` + "\n")
  })
}

test "settle bills once, and its file keeps the whole fleet" with scenarios {
  with_example(() => {
    expect run_command(settle_example) == CommandResult { stdout: example_report }
    expect run_command(settle_example) == CommandResult { stdout: settled_report }
    expect saved_fleet() == settled_example()
    expect run_command("settle fleet.json --on 2025-12-31")
      == failure(1, "car TX-101: it was settled on 2026-01-01, which is after this review")
  })
}

test "settle leaves the file alone if nothing is due" with scenarios {
  with_example(() => {
    expect run_command("settle fleet.json --on 2025-02-01").exit_code == 0
    expect saved_text() == example
  })
}

test "every rewrite that's printed is saved, even if it moves no money" with scenarios {
  var taxis = example_fleet()
  taxis.contracts = List.filled_by(3, at => {
    // A car at 50,500 km and one at 49,500 offset each other, with no change in work.
    Contract {
      ..halfway("car {at}", each(50_000, 50_500, 49_500), "city"),
      band: Band { under_percent: 0, over_percent: 0 },
    }
  })

  original = json.encode(taxis)
  findings = taxis.settle(day("2026-01-01"))
  with_example(() => {
    write_file("fleet.json", original)
    expect json.decode<List<Finding>>(run_command("{settle_example} --json").stdout) == findings
    expect saved_fleet() == taxis
  })
}

test "a later settlement starts from the one in the file" with scenarios {
  with_example(() => {
    _ = run_command(settle_example)
    var taxis = saved_fleet()
    taxis.contracts[0].readings.push(reading("2027-01-01", 132_000))
    taxis.contracts[1].readings.push(reading("2027-01-01", 72_000))
    write_fleet(taxis)

    // TX-101 pays for 11,000 km more, 2 services and a tire change. TX-102 gives the other 13,000.
    expect run_command("settle fleet.json --on 2027-01-01").stdout == """
      car     outcome    agreed km  projected  pooled  services  tires  catch-up  monthly  months left
      TX-101  rewritten     146000     170000  +40000        +5     +2   1450.00   447.91            0
      TX-102  rewritten      73000      60000  -40000        -2     -1      0.00   262.50            0
      TX-103  in band       100000     104000
      TX-104  too early     180000

      Rewritten: 2 of 4. Total catch-up: 1450.00

      """
  })
}
