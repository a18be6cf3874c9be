// These tests run the real main on a simulated machine.
import server/scenarios { CommandResult, run_command, write_file }
import ./command/machine {
  close_example, example_bill, example_report, failure, saved_fleet, saved_text, settle_example,
  settled_report, too_far_ahead, with_example, write_fleet,
}
import ./contract { Band, Contract }
import ./helpers { day, example, example_fleet, halfway, reading, settled_example }
import ./term { Term }

test "review prints the rewrites, and leaves the file alone" with scenarios {
  with_example(() => {
    expect run_command("review fleet.json --on 2026-01-01")
      == CommandResult { stdout: example_report }
    expect saved_text() == example
  })
}

test "the JSON report has the library's findings" with scenarios {
  with_example(() => {
    printed = run_command("review fleet.json --on 2026-01-01 --json").stdout
    expect json.decode<List<Finding>>(printed) == example_fleet().review(day("2026-01-01"))
  })
}

test "the JSON report keeps the names that other programs read" with scenarios {
  with_example(() => {
    printed = run_command("settle fleet.json --on 2026-01-01 --json").stdout
    expect printed.starts_with(
      `[{"car":"TX-101","agreed_km":100000,"projected_km":146000,"repricing":{"rewrite":{`
        + `"date":"2026-01-01","distance_km":146000,"pooled_km":27000,"catch_up":1137.50,`
        + `"monthly_charge":387.50,"months_left":11,"price":9300.00},"adjustment":{`
        + `"extra_services":3,"extra_tire_changes":1,"charged_km":19000,"amount":2100.00},`
        + `"old_price":7200.00,"new_price":9300.00}},`
    )
    expect printed.ends_with(`"projected_km":104000},{"car":"TX-104","agreed_km":180000}]` + "\n")
  })
}

test "a missing file or date exits with 2" with scenarios {
  with_example(() => {
    expect run_command("{each("review", "settle")} x --on 2026-01-01")
      == failure(2, "\"x\": no such file or folder")
    expect run_command("review fleet.json").exit_code == 2
    expect run_command("review fleet.json --on 2026-02-30").exit_code == 2
  })
}

test "settle bills once, and its file keeps the whole fleet" with scenarios {
  with_example(() => {
    expect run_command(settle_example) == CommandResult { stdout: example_report }
    expect run_command(settle_example) == CommandResult { stdout: settled_report }
    expect saved_fleet() == settled_example()
    expect run_command("settle fleet.json --on 2025-12-31")
      == failure(1, "car TX-101: it was settled on 2026-01-01, which is after this review")
  })
}

test "every rewrite that's printed is saved, even if it moves no money" with scenarios {
  var taxis = example_fleet()
  taxis.contracts = List.filled_by(3, at => {
    // A car at 50,500 km and one at 49,500 offset each other, with no change in work.
    Contract {
      ..halfway("car {at}", each(50_000, 50_500, 49_500), "city"),
      band: Band { under_percent: 0, over_percent: 0 },
    }
  })

  original = json.encode(taxis)
  findings = taxis.settle(day("2026-01-01"))
  with_example(() => {
    write_file("fleet.json", original)
    expect json.decode<List<Finding>>(run_command("{settle_example} --json").stdout) == findings
    expect saved_fleet() == taxis
  })
}

test "a later settlement starts from the one in the file" with scenarios {
  with_example(() => {
    _ = run_command(settle_example)
    var taxis = saved_fleet()
    taxis.contracts[0].readings.push(reading("2027-01-01", 132_000))
    taxis.contracts[1].readings.push(reading("2027-01-01", 72_000))
    write_fleet(taxis)

    // TX-101 pays for 11,000 km more, 2 services and a tire change. TX-102 gives the other 13,000.
    expect run_command("settle fleet.json --on 2027-01-01").stdout == """
      car     outcome    agreed km  projected  pooled  services  tires  catch-up  monthly  months left
      TX-101  rewritten     146000     170000  +40000        +5     +2   1450.00   447.91            0
      TX-102  rewritten      73000      60000  -40000        -2     -1      0.00   262.50            0
      TX-103  in band       100000     104000
      TX-104  too early     180000

      Rewritten: 2 of 4. Total catch-up: 1450.00

      """
  })
}

test "settle leaves the file alone if nothing is due" with scenarios {
  with_example(() => {
    expect run_command("settle fleet.json --on 2025-02-01").exit_code == 0
    expect saved_text() == example
  })
}

test "a preview prints the final bill, and close also saves it" with scenarios {
  var expected = example_fleet()
  _ = expected.close("TX-103", day("2026-01-01"), day("2026-01-01"))
  with_example(() => {
    expect run_command("{close_example} --preview") == CommandResult { stdout: example_bill }
    expect saved_text() == example
    expect run_command(close_example) == CommandResult { stdout: example_bill }
    expect saved_fleet() == expected
  })
}

fn close_in_march(car: Str) -> Text {
  "close fleet.json --car {car} --on 2026-03-15 --ended 2026-01-01"
}

test "a closing prints its rebates, and later commands start from it" with scenarios {
  with_example(() => {
    _ = run_command(settle_example)
    _ = run_command(close_in_march("TX-102"))
    expect run_command(close_in_march("TX-101")).stdout == """
      car     ended       months used  driven km  final price   billed  final bill
      TX-101  2026-01-01           12      73000      3770.00  5812.50    -2042.50

      matched with    km  rebate
      TX-102        4000  120.00

      """

    closed = saved_text()
    expect run_command("settle fleet.json --on 2027-01-01").stdout == """
      car     outcome    agreed km  projected  pooled  services  tires  catch-up  monthly  months left
      TX-101  closed        146000
      TX-102  closed         73000
      TX-103  in band       100000     104000
      TX-104  too early     180000

      Rewritten: 0 of 4. Total catch-up: 0.00

      """
    expect run_command("review fleet.json --on 2026-03-14")
      == failure(1, "car TX-101: it was closed on 2026-03-15, which is after this review")
    for car in ["TX-101", "TX-102"] {
      expect run_command(close_in_march(car)) == failure(1, "car {car}: it has no open contract")
    }

    expect saved_text() == closed
  })
}

test "a closing's JSON keeps the names that other programs read" with scenarios {
  with_example(() => {
    _ = run_command(settle_example)
    _ = run_command(close_in_march("TX-102"))
    expect run_command("{close_in_march("TX-101")} --json{each("", " --preview")}").stdout
      == `{"car":"TX-101","term":{"start":"2025-01-01","months":24},"closing":{"date":"2026-03-15",`
        + `"ended_early":"2026-01-01","figures":{"months_used":12,"driven_km":73000,`
        + `"charged_km":-4000,"rate_per_km":0.0200,"final_price":3770.00,"billed":5812.50,`
        + `"final_bill":-2042.50},"unmatched_km":0,"rebates":[{"car":"TX-102",`
        + `"start":"2025-01-01","km":4000,"amount":120.00}]}}`
        + "\n"
    expect run_command("review fleet.json --on 2026-03-15 --json").stdout
      .contains(`{"car":"TX-102","agreed_km":73000,"closed_on":"2026-03-15"}`)
  })
}

test "a closing that can't be made says why, and changes nothing" with scenarios {
  (arguments, reason) = each(
    (
      "TX-103 --on 2026-06-01",
      "TX-103: its term ends on 2027-01-01, and it has no reading from then up to this closing",
    ),
    (
      "TX-103 --on 2026-06-01 --ended 2026-02-01",
      "TX-103: it can't end on 2026-02-01, which isn't the day of its last reading",
    ),
    (
      "TX-103 --on 2025-12-31 --ended 2026-01-01",
      "TX-103: it can't end on 2026-01-01, which is after this closing",
    ),
    (
      "TX-103 --on 2027-01-01 --ended 2027-01-01",
      "TX-103: it can't end early on 2027-01-01, which isn't after its term's start and before its end",
    ),
    ("TX-999 --on 2026-01-01 --ended 2026-01-01", "TX-999: it has no open contract"),
  )
  with_example(() => {
    expect run_command("close fleet.json --car {arguments}{each("", " --preview")}")
      == failure(1, "car {reason}")
    expect saved_text() == example
  })
}

test "a closing with no file, car or date exits with 2" with scenarios {
  with_example(() => {
    expect run_command("close x --car TX-103 --on 2026-01-01{each("", " --preview")}")
      == failure(2, "\"x\": no such file or folder")
    expect run_command("close fleet.json --on 2026-01-01").exit_code == 2
    expect run_command("close fleet.json --car TX-103").exit_code == 2
  })
}

const hold_example = "settle fleet.json --on 2026-01-01 --hold TX-103"

test "a car with a mistyped reading is held, and is in band once that's corrected" with scenarios {
  mistyped = example.replace("52000", "520000")
  held_report = """
    car     outcome    agreed km  projected  pooled  services  tires  catch-up  monthly  months left
    TX-101  rewritten     100000     146000  +27000        +3     +1   1137.50   387.50           11
    TX-102  rewritten     100000      73000  -27000        -2     -1   -487.50   262.50           11
    TX-103  held          100000    1040000
    TX-104  too early     180000

    Rewritten: 2 of 4. Total catch-up: 650.00

    """
  with_example(() => {
    write_file("fleet.json", mistyped)
    expect run_command(hold_example.replace("settle", "review"))
      == CommandResult { stdout: held_report }
    expect saved_text() == mistyped
    expect run_command(hold_example) == CommandResult { stdout: held_report }

    var taxis = saved_fleet()
    expect taxis.contracts.map(contract => contract.rewrites.size) == [1, 1, 0, 0]
    taxis.contracts[2].readings[0].km = 52_000
    write_fleet(taxis)
    expect run_command(settle_example) == CommandResult { stdout: settled_report }
    expect saved_text() == json.encode(taxis)
  })
}

test "a hold isn't saved, so a later settlement catches the car up" with scenarios {
  with_example(() => {
    write_file("fleet.json", example.replace("52000", "60000"))
    expect run_command(hold_example).exit_code == 0
    settled = saved_text()
    expect run_command(hold_example).stdout.ends_with("Rewritten: 0 of 4. Total catch-up: 0.00\n")
    expect saved_text() == settled

    expect run_command("settle fleet.json --on 2026-03-01").stdout == """
      car     outcome    agreed km  projected  pooled  services  tires  catch-up  monthly  months left
      TX-101  in band       146000     146000
      TX-102  in band        73000      73000
      TX-103  rewritten     100000     120000       0        +2     +1   1187.56   379.16            9
      TX-104  too early     180000

      Rewritten: 1 of 4. Total catch-up: 1187.56

      """
    contract = saved_fleet().contracts[2]
    expect contract.agreed_km() == 120_000 and contract.price() == 9100
  })
}

test "only held contracts have that field in JSON" with scenarios {
  review = "review fleet.json --on 2026-01-01 --json"
  with_example(() => {
    expect run_command("{review} --hold TX-103 --hold TX-104 --hold TX-103").stdout
      == run_command(review).stdout.replace(
        `"projected_km":104000},{"car":"TX-104","agreed_km":180000}]`,
        `"projected_km":104000,"held":true},{"car":"TX-104","agreed_km":180000,"held":true}]`,
      )
    expect run_command("{review} --hold TX-103 --hold TX-104").stdout.count(`"held"`) == 2
  })
}

test "a pool is settled without its held cars" with scenarios {
  with_example(() => {
    (km, projected) = each(("72000", "120000"), ("48500", " 73000"))
    write_file("fleet.json", example.replace("48500", km))
    expect run_command("{settle_example} --hold TX-102").stdout == """
      car     outcome    agreed km  projected  pooled  services  tires  catch-up  monthly  months left
      TX-101  rewritten     100000     146000       0        +3     +1   1868.75   443.75           11
      TX-102  held          100000     {projected}
      TX-103  in band       100000     104000
      TX-104  too early     180000

      Rewritten: 1 of 4. Total catch-up: 1868.75

      """
  })
}

test "a held car that's too early to project is shown as held" with scenarios {
  with_example(() => {
    expect run_command("{settle_example} --hold TX-104").stdout
      == example_report.replace("too early", "held     ")
  })
}

test "a held car's closed contract is shown as closed, and its renewal as held" with scenarios {
  with_example(() => {
    _ = run_command(close_example)
    expect run_command("review fleet.json --on 2026-01-01 --hold TX-103").stdout
      == example_report.replace("in band       100000     104000", "closed        100000")

    var taxis = saved_fleet()
    taxis.contracts.push(Contract {
      ..taxis.contracts[2],
      term: Term { start: day("2026-01-01"), months: 24 },
      start_odometer_km: 52_000,
      readings: [reading("2026-07-01", 88_200)],
      closing: none,
    })

    write_fleet(taxis)
    lines = run_command("settle fleet.json --on 2026-07-01 --hold TX-103").stdout.lines()
    expect lines[3..].join("\n") == """
      TX-103  closed        100000
      TX-104  too early     180000
      TX-103  held          100000     146000

      Rewritten: 2 of 5. Total catch-up: 950.00
      """
  })
}

test "a held name that isn't a car is named, and nothing changes" with scenarios {
  (holds, name) =
    each(("TX-999", "TX-999"), ("tx-103", "tx-103"), ("TX-103 --hold TX-999", "TX-999"))
  with_example(() => {
    expect run_command("{each("review", "settle")} fleet.json --on 2026-01-01 --hold {holds}")
      == failure(1, "can't hold \"{name}\", which isn't a car in the fleet")
    expect saved_text() == example
  })
}

test "a hold doesn't excuse an odometer that runs backward" with scenarios {
  mistaken = example.replace("52000 }", `52000 }, { "date": "2026-01-02", "km": 51000 }`)
  with_example(() => {
    write_file("fleet.json", mistaken)
    expect run_command(hold_example) == failure(
      1,
      "car TX-103: the odometer runs backward on 2026-01-02, with no replacement recorded",
    )
    expect saved_text() == mistaken
  })
}

test "a hold doesn't excuse a future date, and close doesn't take one" with scenarios {
  with_example(() => {
    expect run_command("settle fleet.json --on 2062-01-01 --hold TX-103")
      == too_far_ahead("settle", "2062-01-01")
    expect run_command("{close_example} --hold TX-104").exit_code == 2
    expect saved_text() == example
  })
}

test "an option that's given twice is named, and nothing changes" with scenarios {
  two_cars = "close --car TX-101 --car TX-102 --on 2026-01-01 --ended 2026-01-01"
  (command, option) = each(
    (two_cars, "--car"),
    ("{two_cars} --preview", "--car"),
    ("close --car TX-103 --car TX-103 --on 2026-01-01 --ended 2026-01-01", "--car"),
    ("close --car TX-103 --on 2026-01-01 --ended 2025-06-01 --ended 2026-01-01", "--ended"),
    ("close --car TX-103 --on 2026-01-01 --ended 2026-01-01 --on 2026-01-01", "--on"),
    ("settle --on 2026-01-01 --on 2026-11-01", "--on"),
    ("review --on=2026-01-01 --on 2026-01-01", "--on"),
  )
  with_example(() => {
    expect run_command("{command} fleet.json")
      == failure(2, "{option} was given twice (see --help)")
    expect saved_text() == example
  })
}

test "a hold or a flag may be given twice" with scenarios {
  (command, repeated) = each(
    ("review fleet.json --on 2026-01-01", "--hold TX-103"),
    ("review fleet.json --on 2026-01-01", "--json"),
    (close_example, "--preview"),
    ("{close_example} --preview", "--json"),
  )
  with_example(() => {
    once = run_command("{command} {repeated}")
    expect once.exit_code == 0 and run_command("{command} {repeated} {repeated}") == once
    expect saved_text() == example
  })
}
