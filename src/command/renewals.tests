// Tests of how the command refuses a renewal that doesn't follow from the old contract.
import json
import server/scenarios
import ../contract { Contract }
import ../helpers { day, example_fleet, reading, renewed_example }
import ../term { Term }
import ./machine { check_no_command_accepts, why_refused, with_example }

test "a renewal that doesn't follow from the old contract is named" with scenarios {
  var taxis = example_fleet()
  taxis.contracts[2].readings.push(reading("2026-12-31", 104_000))
  taxis.contracts.push(Contract {
    ..taxis.contracts[2],
    term: Term { start: day("2027-01-01"), months: 24 },
    readings: [reading("2027-06-01", 125_000)],
  })

  renewed = json.encode(taxis)
  with_example(() => {
    expect why_refused(renewed.replace("2026-12-31", "2026-12-30"))
      == "car TX-103: it's been renewed, so its contract that ends on 2027-01-01 needs a closing reading"
    expect why_refused(renewed.replace("2026-12-31", "2027-01-02"))
      == "car TX-103: the reading of 2027-01-02 belongs in its renewal, and not in the old contract"
    expect why_refused(renewed.replace("2026-12-31", "2027-01-01"))
      == "car TX-103: its start_odometer_km on 2027-01-01 doesn't follow from the old contract's readings"
  })
}

test "a reading that belongs in a renewal is refused as soon as that's entered" with scenarios {
  (date, taxis) = each(
    (
      "2027-01-01",
      renewed_example(
        [reading("2026-01-01", 100_000), reading("2027-01-01", 220_000)],
        100_000,
        [],
      ),
    ),
    ("2026-01-10", renewed_example([reading("2026-01-10", 131_000)], 128_000, [])),
  )
  with_example(() => {
    check_no_command_accepts(
      taxis,
      "TX-103",
      date,
      "the reading of {date} belongs in its renewal, and not in the old contract",
    )
  })
}

test "a renewal takes no reading on the day of the old contract's replacement" with scenarios {
  replaced = reading("2026-01-01", 100_000, 0)
  (first, km) = each(
    (replaced, 50_000),
    (reading("2026-01-01", 100_000), 150_000),
    (reading("2026-01-01", 0), 50_000),
  )
  var taxis = renewed_example([replaced], 0, [reading("2027-01-01", km), first])
  renewal = taxis.contracts.remove(1)
  match each("open", "closed", "ended early") {
    "open" => {}
    "closed" => _ = taxis.close("TX-103", day("2026-01-01"))
    else => {
      taxis.contracts[0].term.months = 36
      _ = taxis.close("TX-103", day("2026-01-01"), day("2026-01-01"))
    }
  }

  taxis.contracts.insert(each(0, 1), renewal)
  with_example(() => {
    check_no_command_accepts(
      taxis,
      "TX-103",
      "2027-01-01",
      "its old contract has a replacement on 2026-01-01, so its renewal can't have a reading of that day",
    )
  })
}
