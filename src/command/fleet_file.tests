// Tests of reading the fleet's file, and of the messages that name a mistake in it.
import json
import server/scenarios { run_command, write_file }
import ../contract { Contract }
import ../fleet { Fleet }
import ../helpers { day, example, example_fleet, reading }
import ../term { Term }
import ./machine { failure, run_review, why_refused, with_example, write_fleet }

test "any fleet reads back as it was saved" (taxis: Fleet) {
  expect json.decode_strict<Fleet>(json.pretty(json.encode(taxis))) == taxis
}

test "a mistake in the file is named" with scenarios {
  with_example(() => {
    expect why_refused(example.replace("48500", "4850"))
      == "car TX-102: the odometer runs backward on 2026-01-01, with no replacement recorded"
    expect why_refused(example.replace("TX-102", "TX-101"))
      == "car TX-101: two of its contracts overlap"
    expect why_refused(example.replace("new_odometer_km", "new_km"))
      == `"contracts[0].readings[0]": line 19: the name at column 46 isn't allowed here`
    expect why_refused(example.replace("40000", "0"))
      == `"plans.*.tires.every_km, line 5": must be at least 1`
    expect why_refused(example.replace("345.50", "345.505"))
      == `"contracts[3].monthly_charge": must have at most 2 digits after the point`
    expect why_refused(example.replace("2025-12-15", "9999-12-15"))
      == `"contracts[3].term": the term has to end by the year 9999`
  })
}

test "a second list of readings can't hide the first" with scenarios {
  with_example(() => {
    expect why_refused(example.replace(`52000 }]`, `52000 }], "readings": []`))
      == `"contracts[2].readings": appears twice`
  })
}

test "a number is read up to its limit, and no further" with scenarios {
  (right, at_limit, too_large, range) = each(
    ("5100 ", "9999999 ", "10000000 ", "0 to 9999999"),
    ("345.50", "1000000000", "1000000000.01", "0 to 1000000000"),
    ("0.02", "1000000", "1000000.0001", "0 to 1000000"),
    ("7.5", "1000000", "1000000.01", "0 to 1000000"),
    (": 36 ", ": 1200 ", ": 1201 ", "1 to 1200"),
  )
  with_example(() => {
    write_file("fleet.json", example.replace(right, at_limit))
    expect run_command("review fleet.json --on 2026-01-01").exit_code == 0
    expect why_refused(example.replace(right, too_large)).ends_with(": must be {range}")
  })
}

test "a contract that can't be worked out is named" with scenarios {
  with_example(() => {
    expect why_refused(example.replace(`"sedan": {`, `"van": {`))
      == "car TX-101: there's no plan named sedan"
    expect why_refused(example.replace("2025-07-10", "2024-12-31"))
      == "car TX-101: the reading of 2024-12-31 is from before the contract's start"
    expect why_refused(example.replace("2025-07-10", "2026-01-01"))
      == "car TX-101: the replacement on 2026-01-01 has to be that day's only reading"
    expect why_refused(example.replace("52000", "5000000"))
      == "car TX-103: the projection is above 9,999,999 km"
    expect why_refused(example.replace("0.05", "60000"))
      == "car TX-101: the new price or the catch-up is above 1,000,000,000"
  })
}

test "several mistakes are named one at a time, as each is corrected" with scenarios {
  var taxis = example_fleet()
  taxis.contracts[0].plan = "van"
  taxis.contracts[1].readings.push(reading("2027-02-01", 90_000))
  taxis.contracts.push(Contract {
    ..taxis.contracts[1],
    term: Term { start: day("2027-01-01"), months: 24 },
    readings: [],
  })

  taxis.contracts[2].pool = ""
  taxis.contracts.push(taxis.contracts[3])
  with_example(() => {
    write_fleet(taxis)
    expect run_command("review fleet.json --on 2027-01-01 --hold TX-999")
      == failure(1, `can't hold "TX-999", which isn't a car in the fleet`)
    expect run_review(taxis, "2027-01-01")
      == failure(1, `car TX-103: its "pool" is empty, so leave "pool" out if the car has none`)

    taxis.contracts[2].pool = none
    expect run_review(taxis, "2027-01-01") == failure(1, "car TX-104: two of its contracts overlap")

    _ = taxis.contracts.pop()
    expect run_review(taxis, "2027-01-01") == failure(
      1,
      "car TX-102: the reading of 2027-02-01 belongs in its renewal, and not in the old contract",
    )

    _ = taxis.contracts[1].readings.pop()
    expect run_review(taxis, "2027-01-01") == failure(1, "car TX-101: there's no plan named van")

    taxis.contracts[0].plan = "sedan"
    expect run_review(taxis, "2027-01-01").exit_code == 0
  })
}
