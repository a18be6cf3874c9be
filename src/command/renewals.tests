// Tests of how the command refuses a renewal that doesn't follow from the old contract.
import json
import server/scenarios { run_command }
import ../contract { Contract }
import ../fleet { Statement }
import ../helpers { day, example_fleet, reading, renewed_example }
import ../term { Term }
import ./machine {
  check_no_command_accepts, failure, run_review, saved_fleet, why_refused, with_example,
  write_fleet,
}

test "a renewal that doesn't follow from the old contract is named" with scenarios {
  var taxis = example_fleet()
  taxis.contracts[2].readings.push(reading("2026-12-31", 104_000))
  taxis.contracts.push(Contract {
    ..taxis.contracts[2],
    term: Term { start: day("2027-01-01"), months: 24 },
    readings: [reading("2027-06-01", 125_000)],
  })

  renewed = json.encode(taxis)
  with_example(() => {
    expect why_refused(renewed.replace("2026-12-31", "2026-12-30"))
      == "car TX-103: it's been renewed, so its contract that ends on 2027-01-01 needs a closing reading"
    expect why_refused(renewed.replace("2026-12-31", "2027-01-02"))
      == "car TX-103: the reading of 2027-01-02 belongs in its renewal, and not in the old contract"
    expect why_refused(renewed.replace("2026-12-31", "2027-01-01"))
      == "car TX-103: its start_odometer_km on 2027-01-01 doesn't follow from the old contract's readings"
  })
}

test "a reading that belongs in a renewal is refused as soon as that's entered" with scenarios {
  (date, taxis) = each(
    (
      "2027-01-01",
      renewed_example(
        [reading("2026-01-01", 100_000), reading("2027-01-01", 220_000)],
        100_000,
        [],
      ),
    ),
    ("2026-01-10", renewed_example([reading("2026-01-10", 131_000)], 128_000, [])),
  )
  with_example(() => {
    check_no_command_accepts(
      taxis,
      "TX-103",
      date,
      "the reading of {date} belongs in its renewal, and not in the old contract",
    )
  })
}

test "a renewal takes no reading on the day of the old contract's replacement" with scenarios {
  replaced = reading("2026-01-01", 100_000, 0)
  (first, km) = each(
    (replaced, 50_000),
    (reading("2026-01-01", 100_000), 150_000),
    (reading("2026-01-01", 0), 50_000),
  )
  var taxis = renewed_example([replaced], 0, [reading("2027-01-01", km), first])
  renewal = taxis.contracts.remove(1)
  match each("open", "closed", "ended early") {
    "open" => {}
    "closed" => _ = taxis.close("TX-103", day("2026-01-01"))
    else => {
      taxis.contracts[0].term.months = 36
      _ = taxis.close("TX-103", day("2026-01-01"), day("2026-01-01"))
    }
  }

  taxis.contracts.insert(each(0, 1), renewal)
  with_example(() => {
    check_no_command_accepts(
      taxis,
      "TX-103",
      "2027-01-01",
      "its old contract has a replacement on 2026-01-01, so its renewal can't have a reading of that day",
    )
  })
}

test "a renewal's mistakes are named one at a time, as each is corrected" with scenarios {
  replaced = reading("2026-01-01", 100_000, 0)
  var taxis = renewed_example([replaced, reading("2026-02-01", 4000)], 100_000, [replaced])
  with_example(() => {
    expect run_review(taxis, "2027-01-01") == failure(
      1,
      "car TX-103: the reading of 2026-02-01 belongs in its renewal, and not in the old contract",
    )

    taxis.contracts[0].readings = [replaced]
    expect run_review(taxis, "2027-01-01") == failure(
      1,
      "car TX-103: its start_odometer_km on 2026-01-01 doesn't follow from the old contract's readings",
    )

    taxis.contracts[1].start_odometer_km = 0
    expect run_review(taxis, "2027-01-01") == failure(
      1,
      "car TX-103: its old contract has a replacement on 2026-01-01, so its renewal can't have a reading of that day",
    )
  })
}

test "after a replacement, a contract that was closed on a late reading is renewed from the dial"
    with scenarios {
  (replaced, late) = (reading("2025-01-01", 60_000, 0), reading("2026-01-10", 71_000))
  var taxis = renewed_example([replaced, late], 69_291, [late])
  renewal = taxis.contracts.remove(1)
  with_example(() => {
    write_fleet(taxis)
    printed = run_command("close fleet.json --car TX-103 --on 2026-01-10 --json").stdout
    figures = json.decode<Statement>(printed).closing.figures
    expect (figures.driven_km, figures.final_bill) == (129_291, 2364.55)

    taxis = saved_fleet()
    taxis.contracts[0].readings[1] = reading("2026-01-01", 69_291)
    taxis.contracts.push(renewal)
    expect run_review(taxis, "2026-01-10").stdout.lines()[1..3]
      == ["TX-103  closed        100000", "TX-103  too early     100000"]

    taxis.contracts[0].readings[1].km = 69_292
    taxis.contracts[1].start_odometer_km = 69_292
    expect run_review(taxis, "2026-01-10")
      == failure(1, "car TX-103: its plan, readings or figures have changed since it was closed")
  })
}
