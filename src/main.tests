// These tests run the real main on a simulated machine.
import server/scenarios { CommandResult, run_command, write_file }
import ./command/machine {
  check_no_command_accepts, close_example, example_bill, example_report, failure, saved_fleet,
  saved_text, settle_example, settled_report, too_far_ahead, why_refused, with_example, write_fleet,
}
import ./contract { Band, Contract }
import ./helpers { day, example, example_fleet, halfway, reading, renewed_example, settled_example }
import ./term { Term }

test "review prints the rewrites, and leaves the file alone" with scenarios {
  with_example(() => {
    expect run_command("review fleet.json --on 2026-01-01")
      == CommandResult { stdout: example_report }
    expect saved_text() == example
  })
}

test "the JSON report has the library's findings" with scenarios {
  with_example(() => {
    printed = run_command("review fleet.json --on 2026-01-01 --json").stdout
    expect json.decode<List<Finding>>(printed) == example_fleet().review(day("2026-01-01"))
  })
}

test "the JSON report keeps the names that other programs read" with scenarios {
  with_example(() => {
    printed = run_command("settle fleet.json --on 2026-01-01 --json").stdout
    expect printed.starts_with(
      `[{"car":"TX-101","agreed_km":100000,"projected_km":146000,"repricing":{"rewrite":{`
        + `"date":"2026-01-01","distance_km":146000,"pooled_km":27000,"catch_up":1137.50,`
        + `"monthly_charge":387.50,"months_left":11,"price":9300.00},"adjustment":{`
        + `"extra_services":3,"extra_tire_changes":1,"charged_km":19000,"amount":2100.00},`
        + `"old_price":7200.00,"new_price":9300.00}},`
    )
    expect printed.ends_with(`"projected_km":104000},{"car":"TX-104","agreed_km":180000}]` + "\n")
  })
}

test "a mistake in the file is named" with scenarios {
  with_example(() => {
    expect why_refused(example.replace("48500", "4850"))
      == "car TX-102: the odometer runs backward on 2026-01-01, with no replacement recorded"
    expect why_refused(example.replace("TX-102", "TX-101"))
      == "car TX-101: two of its contracts overlap"
    expect why_refused(example.replace("new_odometer_km", "new_km"))
      == `"contracts[0].readings[0]": line 19: the name at column 46 isn't allowed here`
    expect why_refused(example.replace("40000", "0"))
      == `"plans.*.tires.every_km, line 5": must be at least 1`
    expect why_refused(example.replace("345.50", "345.505"))
      == `"contracts[3].monthly_charge": must have at most 2 digits after the point`
    expect why_refused(example.replace("2025-12-15", "9999-12-15"))
      == `"contracts[3].term": the term has to end by the year 9999`
  })
}

test "a contract that can't be worked out is named" with scenarios {
  with_example(() => {
    expect why_refused(example.replace(`"sedan": {`, `"van": {`))
      == "car TX-101: there's no plan named sedan"
    expect why_refused(example.replace("2025-07-10", "2024-12-31"))
      == "car TX-101: the reading of 2024-12-31 is from before the contract's start"
    expect why_refused(example.replace("2025-07-10", "2026-01-01"))
      == "car TX-101: the replacement on 2026-01-01 has to be that day's only reading"
    expect why_refused(example.replace("52000", "5000000"))
      == "car TX-103: the projection is above 9,999,999 km"
    expect why_refused(example.replace("0.05", "60000"))
      == "car TX-101: the new price or the catch-up is above 1,000,000,000"
  })
}

test "a renewal that doesn't follow from the old contract is named" with scenarios {
  var taxis = example_fleet()
  taxis.contracts[2].readings.push(reading("2026-12-31", 104_000))
  taxis.contracts.push(Contract {
    ..taxis.contracts[2],
    term: Term { start: day("2027-01-01"), months: 24 },
    readings: [reading("2027-06-01", 125_000)],
  })

  renewed = json.encode(taxis)
  with_example(() => {
    expect why_refused(renewed.replace("2026-12-31", "2026-12-30"))
      == "car TX-103: it's been renewed, so its contract that ends on 2027-01-01 needs a closing reading"
    expect why_refused(renewed.replace("2026-12-31", "2027-01-02"))
      == "car TX-103: the reading of 2027-01-02 belongs in its renewal, and not in the old contract"
    expect why_refused(renewed.replace("2026-12-31", "2027-01-01"))
      == "car TX-103: its start_odometer_km on 2027-01-01 doesn't follow from the old contract's readings"
  })
}

test "a second list of readings can't hide the first" with scenarios {
  with_example(() => {
    expect why_refused(example.replace(`52000 }]`, `52000 }], "readings": []`))
      == `"contracts[2].readings": appears twice`
  })
}

test "a number is read up to its limit, and no further" with scenarios {
  (right, at_limit, too_large, range) = each(
    ("5100 ", "9999999 ", "10000000 ", "0 to 9999999"),
    ("345.50", "1000000000", "1000000000.01", "0 to 1000000000"),
    ("0.02", "1000000", "1000000.0001", "0 to 1000000"),
    ("7.5", "1000000", "1000000.01", "0 to 1000000"),
    (": 36 ", ": 1200 ", ": 1201 ", "1 to 1200"),
  )
  with_example(() => {
    write_file("fleet.json", example.replace(right, at_limit))
    expect run_command("review fleet.json --on 2026-01-01").exit_code == 0
    expect why_refused(example.replace(right, too_large)).ends_with(": must be {range}")
  })
}

test "an edit that contradicts a settlement is named" with scenarios {
  with_example(() => {
    _ = run_command(settle_example)
    settled = saved_text()
    expect why_refused(settled.replace("0.0500", "0.0600"))
      == "car TX-101: its plan or its figures have changed since it was settled"
    expect why_refused(settled.replace(`"months_left": 11`, `"months_left": 12`))
      == "car TX-101: the rewrite of 2026-01-01 is out of order, or doesn't fit the term"
    expect why_refused(settled.replace(`"pool": "city",`, ""))
      == "car TX-101: it has pooled distance, so it has to stay in its pool"
    expect why_refused(settled.replace("-27000", "-28000"))
      == "pool city: what its cars have given and received differs by 1000 km"
  })
}

test "a missing file or date exits with 2" with scenarios {
  with_example(() => {
    expect run_command("{each("review", "settle")} x --on 2026-01-01")
      == failure(2, "\"x\": no such file or folder")
    expect run_command("review fleet.json").exit_code == 2
    expect run_command("review fleet.json --on 2026-02-30").exit_code == 2
  })
}

test "settle bills once, and its file keeps the whole fleet" with scenarios {
  with_example(() => {
    expect run_command(settle_example) == CommandResult { stdout: example_report }
    expect run_command(settle_example) == CommandResult { stdout: settled_report }
    expect saved_fleet() == settled_example()
    expect run_command("settle fleet.json --on 2025-12-31")
      == failure(1, "car TX-101: it was settled on 2026-01-01, which is after this review")
  })
}

test "every rewrite that's printed is saved, even if it moves no money" with scenarios {
  var taxis = example_fleet()
  taxis.contracts = List.filled_by(3, at => {
    // A car at 50,500 km and one at 49,500 offset each other, with no change in work.
    Contract {
      ..halfway("car {at}", each(50_000, 50_500, 49_500), "city"),
      band: Band { under_percent: 0, over_percent: 0 },
    }
  })

  original = json.encode(taxis)
  findings = taxis.settle(day("2026-01-01"))
  with_example(() => {
    write_file("fleet.json", original)
    expect json.decode<List<Finding>>(run_command("{settle_example} --json").stdout) == findings
    expect saved_fleet() == taxis
  })
}

test "a later settlement starts from the one in the file" with scenarios {
  with_example(() => {
    _ = run_command(settle_example)
    var taxis = saved_fleet()
    taxis.contracts[0].readings.push(reading("2027-01-01", 132_000))
    taxis.contracts[1].readings.push(reading("2027-01-01", 72_000))
    write_fleet(taxis)

    // TX-101 pays for 11,000 km more, 2 services and a tire change. TX-102 gives the other 13,000.
    expect run_command("settle fleet.json --on 2027-01-01").stdout == """
      car     outcome    agreed km  projected  pooled  services  tires  catch-up  monthly  months left
      TX-101  rewritten     146000     170000  +40000        +5     +2   1450.00   447.91            0
      TX-102  rewritten      73000      60000  -40000        -2     -1      0.00   262.50            0
      TX-103  in band       100000     104000
      TX-104  too early     180000

      Rewritten: 2 of 4. Total catch-up: 1450.00

      """
  })
}

test "any fleet reads back as it was saved" (taxis: Fleet) {
  expect json.decode_strict<Fleet>(json.pretty(json.encode(taxis))) == taxis
}

test "settle leaves the file alone if nothing is due" with scenarios {
  with_example(() => {
    expect run_command("settle fleet.json --on 2025-02-01").exit_code == 0
    expect saved_text() == example
  })
}

// The example, with these pools for TX-101 and TX-102, as JSON. None leaves the field out.
fn with_pools(first: Str?, second: Str?) -> Text {
  var text: Text = example
  for (car, pool) in [("TX-101", first), ("TX-102", second)] {
    start = `"car": "` + car + `", "plan": "sedan",`
    field = if pool is some(value) { ` "pool": ` + value + "," } else { "" }
    text = text.replace(start + ` "pool": "city",`, start + field)
  }

  text
}

const empty_pool = `car TX-101: its "pool" is empty, so leave "pool" out if the car has none`

test "cars with a blank pool can't offset each other" with scenarios {
  with_example(() => { expect why_refused(with_pools(`""`, `""`)) == empty_pool })
}

test "a pool that's left out or null is no pool" with scenarios {
  no_pool: Str? = each(none, "null")
  with_example(() => {
    write_file("fleet.json", with_pools(no_pool, no_pool))
    printed = run_command("{each("review", "settle")} fleet.json --on 2026-01-01 --json").stdout
    rewrites = json.decode<List<Finding>>(printed).filter_map(finding => finding.repricing?.rewrite)
    expect rewrites.map(rewrite => (rewrite.pooled_km, rewrite.catch_up))
      == [(0, 1868.75), (0, -780)]
  })
}

test "a blank or padded car is named by its place in the list" with scenarios {
  var taxis = example_fleet()
  taxis.contracts.push(Contract { ..taxis.contracts[1], car: "TX-102 " })
  with_example(() => {
    expect why_refused(json.encode(taxis))
      == `contract 5: its "car" is empty, or begins or ends with white space`
    expect why_refused(example.replace("TX-101", ""))
      == `contract 1: its "car" is empty, or begins or ends with white space`
  })
}

test "a padded pool is named by its car, even one that's too early to project" with scenarios {
  (at, car) = each((1, "TX-102"), (3, "TX-104"))
  var taxis = example_fleet()
  taxis.contracts[at].pool = each("city ", "city\t", "city\u{a0}", " city")
  with_example(() => {
    expect why_refused(json.encode(taxis))
      == "car {car}: its \"pool\" begins or ends with white space"
  })
}

test "other names are compared exactly" with scenarios {
  (first, second, total) =
    each((`"city north"`, `"city north"`, "650.00"), (`"city"`, `"City"`, "1088.75"))
  with_example(() => {
    write_file("fleet.json", with_pools(first, second))
    outcome = run_command("{each("review", "settle")} fleet.json --on 2026-01-01")
    expect outcome.exit_code == 0 and outcome.stdout.ends_with("Total catch-up: {total}\n")
  })
}

test "a file that was settled with a blank pool is refused until that has a name" with scenarios {
  with_example(() => {
    _ = run_command(settle_example)
    var taxis = saved_fleet()
    for at in 0..2 { taxis.contracts[at].pool = "" }
    expect why_refused(json.encode(taxis)) == empty_pool

    for at in 0..2 { taxis.contracts[at].pool = "north" }
    write_fleet(taxis)
    expect run_command(settle_example) == CommandResult { stdout: settled_report }
    expect saved_text() == json.encode(taxis)
  })
}

test "a preview prints the final bill, and close also saves it" with scenarios {
  var expected = example_fleet()
  _ = expected.close("TX-103", day("2026-01-01"), day("2026-01-01"))
  with_example(() => {
    expect run_command("{close_example} --preview") == CommandResult { stdout: example_bill }
    expect saved_text() == example
    expect run_command(close_example) == CommandResult { stdout: example_bill }
    expect saved_fleet() == expected
  })
}

fn close_in_march(car: Str) -> Text {
  "close fleet.json --car {car} --on 2026-03-15 --ended 2026-01-01"
}

test "a closing prints its rebates, and later commands start from it" with scenarios {
  with_example(() => {
    _ = run_command(settle_example)
    _ = run_command(close_in_march("TX-102"))
    expect run_command(close_in_march("TX-101")).stdout == """
      car     ended       months used  driven km  final price   billed  final bill
      TX-101  2026-01-01           12      73000      3770.00  5812.50    -2042.50

      matched with    km  rebate
      TX-102        4000  120.00

      """

    closed = saved_text()
    expect run_command("settle fleet.json --on 2027-01-01").stdout == """
      car     outcome    agreed km  projected  pooled  services  tires  catch-up  monthly  months left
      TX-101  closed        146000
      TX-102  closed         73000
      TX-103  in band       100000     104000
      TX-104  too early     180000

      Rewritten: 0 of 4. Total catch-up: 0.00

      """
    expect run_command("review fleet.json --on 2026-03-14")
      == failure(1, "car TX-101: it was closed on 2026-03-15, which is after this review")
    for car in ["TX-101", "TX-102"] {
      expect run_command(close_in_march(car)) == failure(1, "car {car}: it has no open contract")
    }

    expect saved_text() == closed
  })
}

test "a closing's JSON keeps the names that other programs read" with scenarios {
  with_example(() => {
    _ = run_command(settle_example)
    _ = run_command(close_in_march("TX-102"))
    expect run_command("{close_in_march("TX-101")} --json{each("", " --preview")}").stdout
      == `{"car":"TX-101","term":{"start":"2025-01-01","months":24},"closing":{"date":"2026-03-15",`
        + `"ended_early":"2026-01-01","figures":{"months_used":12,"driven_km":73000,`
        + `"charged_km":-4000,"rate_per_km":0.0200,"final_price":3770.00,"billed":5812.50,`
        + `"final_bill":-2042.50},"unmatched_km":0,"rebates":[{"car":"TX-102",`
        + `"start":"2025-01-01","km":4000,"amount":120.00}]}}`
        + "\n"
    expect run_command("review fleet.json --on 2026-03-15 --json").stdout
      .contains(`{"car":"TX-102","agreed_km":73000,"closed_on":"2026-03-15"}`)
  })
}

test "a closing that can't be made says why, and changes nothing" with scenarios {
  (arguments, reason) = each(
    (
      "TX-103 --on 2026-06-01",
      "TX-103: its term ends on 2027-01-01, and it has no reading from then up to this closing",
    ),
    (
      "TX-103 --on 2026-06-01 --ended 2026-02-01",
      "TX-103: it can't end on 2026-02-01, which isn't the day of its last reading",
    ),
    (
      "TX-103 --on 2025-12-31 --ended 2026-01-01",
      "TX-103: it can't end on 2026-01-01, which is after this closing",
    ),
    (
      "TX-103 --on 2027-01-01 --ended 2027-01-01",
      "TX-103: it can't end early on 2027-01-01, which isn't after its term's start and before its end",
    ),
    ("TX-999 --on 2026-01-01 --ended 2026-01-01", "TX-999: it has no open contract"),
  )
  with_example(() => {
    expect run_command("close fleet.json --car {arguments}{each("", " --preview")}")
      == failure(1, "car {reason}")
    expect saved_text() == example
  })
}

test "an edit that contradicts a closing is named" with scenarios {
  with_example(() => {
    _ = run_command(settle_example)
    for car in ["TX-102", "TX-101"] { _ = run_command(close_example.replace("TX-103", car)) }
    closed = saved_text()
    expect why_refused(closed.replace("48500", "49500"))
      == "car TX-102: its plan, readings or figures have changed since it was closed"
    expect why_refused(closed.replace(`"ended_early": "2026`, `"ended_early": "2024`))
      == "car TX-101: the closing of 2026-01-01 is before a rewrite, or doesn't fit the term"
    expect why_refused(closed.replace("9500,", "13500,"))
      == "car TX-102: its matched and unmatched kilometers don't add up to its closing's"
    expect why_refused(closed.replace("120.00", "130.00"))
      == "car TX-102: its rebate with TX-101 has been changed, or one of them has left the list or the pool"
  })
}

test "a closing with no file, car or date exits with 2" with scenarios {
  with_example(() => {
    expect run_command("close x --car TX-103 --on 2026-01-01{each("", " --preview")}")
      == failure(2, "\"x\": no such file or folder")
    expect run_command("close fleet.json --on 2026-01-01").exit_code == 2
    expect run_command("close fleet.json --car TX-103").exit_code == 2
  })
}

const hold_example = "settle fleet.json --on 2026-01-01 --hold TX-103"

test "a car with a mistyped reading is held, and is in band once that's corrected" with scenarios {
  mistyped = example.replace("52000", "520000")
  held_report = """
    car     outcome    agreed km  projected  pooled  services  tires  catch-up  monthly  months left
    TX-101  rewritten     100000     146000  +27000        +3     +1   1137.50   387.50           11
    TX-102  rewritten     100000      73000  -27000        -2     -1   -487.50   262.50           11
    TX-103  held          100000    1040000
    TX-104  too early     180000

    Rewritten: 2 of 4. Total catch-up: 650.00

    """
  with_example(() => {
    write_file("fleet.json", mistyped)
    expect run_command(hold_example.replace("settle", "review"))
      == CommandResult { stdout: held_report }
    expect saved_text() == mistyped
    expect run_command(hold_example) == CommandResult { stdout: held_report }

    var taxis = saved_fleet()
    expect taxis.contracts.map(contract => contract.rewrites.size) == [1, 1, 0, 0]
    taxis.contracts[2].readings[0].km = 52_000
    write_fleet(taxis)
    expect run_command(settle_example) == CommandResult { stdout: settled_report }
    expect saved_text() == json.encode(taxis)
  })
}

test "a hold isn't saved, so a later settlement catches the car up" with scenarios {
  with_example(() => {
    write_file("fleet.json", example.replace("52000", "60000"))
    expect run_command(hold_example).exit_code == 0
    settled = saved_text()
    expect run_command(hold_example).stdout.ends_with("Rewritten: 0 of 4. Total catch-up: 0.00\n")
    expect saved_text() == settled

    expect run_command("settle fleet.json --on 2026-03-01").stdout == """
      car     outcome    agreed km  projected  pooled  services  tires  catch-up  monthly  months left
      TX-101  in band       146000     146000
      TX-102  in band        73000      73000
      TX-103  rewritten     100000     120000       0        +2     +1   1187.56   379.16            9
      TX-104  too early     180000

      Rewritten: 1 of 4. Total catch-up: 1187.56

      """
    contract = saved_fleet().contracts[2]
    expect contract.agreed_km() == 120_000 and contract.price() == 9100
  })
}

test "only held contracts have that field in JSON" with scenarios {
  review = "review fleet.json --on 2026-01-01 --json"
  with_example(() => {
    expect run_command("{review} --hold TX-103 --hold TX-104 --hold TX-103").stdout
      == run_command(review).stdout.replace(
        `"projected_km":104000},{"car":"TX-104","agreed_km":180000}]`,
        `"projected_km":104000,"held":true},{"car":"TX-104","agreed_km":180000,"held":true}]`,
      )
    expect run_command("{review} --hold TX-103 --hold TX-104").stdout.count(`"held"`) == 2
  })
}

test "a pool is settled without its held cars" with scenarios {
  with_example(() => {
    (km, projected) = each(("72000", "120000"), ("48500", " 73000"))
    write_file("fleet.json", example.replace("48500", km))
    expect run_command("{settle_example} --hold TX-102").stdout == """
      car     outcome    agreed km  projected  pooled  services  tires  catch-up  monthly  months left
      TX-101  rewritten     100000     146000       0        +3     +1   1868.75   443.75           11
      TX-102  held          100000     {projected}
      TX-103  in band       100000     104000
      TX-104  too early     180000

      Rewritten: 1 of 4. Total catch-up: 1868.75

      """
  })
}

test "a held car that's too early to project is shown as held" with scenarios {
  with_example(() => {
    expect run_command("{settle_example} --hold TX-104").stdout
      == example_report.replace("too early", "held     ")
  })
}

test "a held car's closed contract is shown as closed, and its renewal as held" with scenarios {
  with_example(() => {
    _ = run_command(close_example)
    expect run_command("review fleet.json --on 2026-01-01 --hold TX-103").stdout
      == example_report.replace("in band       100000     104000", "closed        100000")

    var taxis = saved_fleet()
    taxis.contracts.push(Contract {
      ..taxis.contracts[2],
      term: Term { start: day("2026-01-01"), months: 24 },
      start_odometer_km: 52_000,
      readings: [reading("2026-07-01", 88_200)],
      closing: none,
    })

    write_fleet(taxis)
    lines = run_command("settle fleet.json --on 2026-07-01 --hold TX-103").stdout.lines()
    expect lines[3..].join("\n") == """
      TX-103  closed        100000
      TX-104  too early     180000
      TX-103  held          100000     146000

      Rewritten: 2 of 5. Total catch-up: 950.00
      """
  })
}

test "a held name that isn't a car is named, and nothing changes" with scenarios {
  (holds, name) =
    each(("TX-999", "TX-999"), ("tx-103", "tx-103"), ("TX-103 --hold TX-999", "TX-999"))
  with_example(() => {
    expect run_command("{each("review", "settle")} fleet.json --on 2026-01-01 --hold {holds}")
      == failure(1, "can't hold \"{name}\", which isn't a car in the fleet")
    expect saved_text() == example
  })
}

test "a hold doesn't excuse an odometer that runs backward" with scenarios {
  mistaken = example.replace("52000 }", `52000 }, { "date": "2026-01-02", "km": 51000 }`)
  with_example(() => {
    write_file("fleet.json", mistaken)
    expect run_command(hold_example) == failure(
      1,
      "car TX-103: the odometer runs backward on 2026-01-02, with no replacement recorded",
    )
    expect saved_text() == mistaken
  })
}

test "a hold doesn't excuse a future date, and close doesn't take one" with scenarios {
  with_example(() => {
    expect run_command("settle fleet.json --on 2062-01-01 --hold TX-103")
      == too_far_ahead("settle", "2062-01-01")
    expect run_command("{close_example} --hold TX-104").exit_code == 2
    expect saved_text() == example
  })
}

test "a renewal takes no reading on the day of the old contract's replacement" with scenarios {
  replaced = reading("2026-01-01", 100_000, 0)
  (first, km) = each(
    (replaced, 50_000),
    (reading("2026-01-01", 100_000), 150_000),
    (reading("2026-01-01", 0), 50_000),
  )
  var taxis = renewed_example([replaced], 0, [reading("2027-01-01", km), first])
  renewal = taxis.contracts.remove(1)
  match each("open", "closed", "ended early") {
    "open" => {}
    "closed" => _ = taxis.close("TX-103", day("2026-01-01"))
    else => {
      taxis.contracts[0].term.months = 36
      _ = taxis.close("TX-103", day("2026-01-01"), day("2026-01-01"))
    }
  }

  taxis.contracts.insert(each(0, 1), renewal)
  with_example(() => {
    check_no_command_accepts(
      taxis,
      "TX-103",
      "2027-01-01",
      "its old contract has a replacement on 2026-01-01, so its renewal can't have a reading of that day",
    )
  })
}

test "a reading that belongs in a renewal is refused as soon as that's entered" with scenarios {
  (date, taxis) = each(
    (
      "2027-01-01",
      renewed_example(
        [reading("2026-01-01", 100_000), reading("2027-01-01", 220_000)],
        100_000,
        [],
      ),
    ),
    ("2026-01-10", renewed_example([reading("2026-01-10", 131_000)], 128_000, [])),
  )
  with_example(() => {
    check_no_command_accepts(
      taxis,
      "TX-103",
      date,
      "the reading of {date} belongs in its renewal, and not in the old contract",
    )
  })
}

const edited = "its plan or its figures have changed since it was settled"

// The example's rewrites, as they were saved before a rewrite had its price.
fn older_settlement(date: Str, catch_ups: (Str, Str), months_left: Int) -> Fleet {
  var text: Text = example
  for (last_read, km, pooled_km, catch_up, charge) in [
    ("35000 }\n      ]", 146_000, 27_000, catch_ups.0, "387.50"),
    ("48500 }]", 73_000, -27_000, catch_ups.1, "262.50"),
  ] {
    text = text.replace(last_read, """
      {last_read}, "rewrites": [\{ "date": "{date}", "distance_km": {km}, "pooled_km": {pooled_km},
        "catch_up": {catch_up}, "monthly_charge": {charge}, "months_left": {months_left} }]
      """)
  }

  json.decode_strict<Fleet>(text)
}

test "a settled term can't be changed, even if its end stays the same" with scenarios {
  var taxis = each(settled_example(), older_settlement("2026-01-01", ("1137.50", "-487.50"), 11))
  taxis.contracts[1].readings.push(reading("2026-07-01", 66_600))

  // TX-103 has no rewrite, and so no settled price.
  taxis.contracts[2].monthly_charge = 350
  with_example(() => {
    write_fleet(taxis)
    expect run_command("review fleet.json --on 2026-07-01")
      == CommandResult { stdout: settled_report }

    (at, start, months) = each((1, "2026-01-01", 12), (0, "2024-01-01", 36))
    taxis.contracts[at].term = Term { start: day(start), months }
    check_no_command_accepts(taxis, taxis.contracts[at].car, "2026-07-01", edited)
  })
}

test "a settled term can't be changed, even if the rewrite moved no money" with scenarios {
  var taxis = example_fleet()
  for at, km in [52_000, 60_000] {
    taxis.contracts[at].readings = [reading("2026-01-01", km)]
    taxis.contracts[at].band = Band { under_percent: 1, over_percent: 1 }
  }

  repricings = taxis.settle(day("2026-01-01")).filter_map(finding => finding.repricing)
  expect repricings.map(made => (made.rewrite.distance_km, made.rewrite.catch_up, made.new_price))
    == [(104_000, 0, 7200), (96_000, 0, 7200)]

  taxis.contracts[1].term = Term { start: day("2026-01-01"), months: 12 }
  with_example(() => {
    check_no_command_accepts(taxis, "TX-102", "2026-07-01", edited)
  })
}

test "what was signed can't be changed after a settlement with no months left" with scenarios {
  var taxis = example_fleet()
  _ = taxis.settle(day("2026-12-01"))
  if each(false, true) {
    taxis = older_settlement("2026-12-01", ("2100.00", "-900.00"), 0)
  }

  closing = "close fleet.json --car TX-101 --on 2026-12-15 --ended 2026-01-01"
  with_example(() => {
    write_fleet(taxis)
    expect run_command("{closing} --preview").stdout.contains("3770.00  9300.00    -5530.00\n")

    match each("charge", "months") {
      "charge" => taxis.contracts[0].monthly_charge = 387.50
      else => taxis.contracts[0].term.months = 12
    }

    check_no_command_accepts(taxis, "TX-101", "2026-12-01", edited)
    expect run_command(closing) == failure(1, "car TX-101: {edited}")
    expect saved_fleet() == taxis
  })
}

test "an option that's given twice is named, and nothing changes" with scenarios {
  two_cars = "close --car TX-101 --car TX-102 --on 2026-01-01 --ended 2026-01-01"
  (command, option) = each(
    (two_cars, "--car"),
    ("{two_cars} --preview", "--car"),
    ("close --car TX-103 --car TX-103 --on 2026-01-01 --ended 2026-01-01", "--car"),
    ("close --car TX-103 --on 2026-01-01 --ended 2025-06-01 --ended 2026-01-01", "--ended"),
    ("close --car TX-103 --on 2026-01-01 --ended 2026-01-01 --on 2026-01-01", "--on"),
    ("settle --on 2026-01-01 --on 2026-11-01", "--on"),
    ("review --on=2026-01-01 --on 2026-01-01", "--on"),
  )
  with_example(() => {
    expect run_command("{command} fleet.json")
      == failure(2, "{option} was given twice (see --help)")
    expect saved_text() == example
  })
}

test "a hold or a flag may be given twice" with scenarios {
  (command, repeated) = each(
    ("review fleet.json --on 2026-01-01", "--hold TX-103"),
    ("review fleet.json --on 2026-01-01", "--json"),
    (close_example, "--preview"),
    ("{close_example} --preview", "--json"),
  )
  with_example(() => {
    once = run_command("{command} {repeated}")
    expect once.exit_code == 0 and run_command("{command} {repeated} {repeated}") == once
    expect saved_text() == example
  })
}
