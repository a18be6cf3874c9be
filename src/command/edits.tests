// Tests of what the command does with a file that's edited after a settlement or a closing.
import json
import server/scenarios { CommandResult, run_command, write_file }
import ../contract { Band }
import ../fleet { Fleet }
import ../helpers { day, example, example_fleet, reading, settled_example }
import ../term { Term }
import ./machine {
  check_no_command_accepts, close_example, failure, run_review, saved_fleet, saved_text,
  settle_example, settled_report, why_refused, with_example, write_fleet,
}

const edited = "its plan or its figures have changed since it was settled"

// The example's rewrites, as they were saved before a rewrite had its price.
fn older_settlement(date: Str, catch_ups: (Str, Str), months_left: Int) -> Fleet {
  var text: Text = example
  for (last_read, km, pooled_km, catch_up, charge) in [
    ("35000 }\n      ]", 146_000, 27_000, catch_ups.0, "387.50"),
    ("48500 }]", 73_000, -27_000, catch_ups.1, "262.50"),
  ] {
    text = text.replace(last_read, """
      {last_read}, "rewrites": [\{ "date": "{date}", "distance_km": {km}, "pooled_km": {pooled_km},
        "catch_up": {catch_up}, "monthly_charge": {charge}, "months_left": {months_left} }]
      """)
  }

  json.decode_strict<Fleet>(text)
}

test "an edit that contradicts a settlement is named" with scenarios {
  with_example(() => {
    _ = run_command(settle_example)
    settled = saved_text()
    expect why_refused(settled.replace("0.0500", "0.0600"))
      == "car TX-101: its plan or its figures have changed since it was settled"
    expect why_refused(settled.replace(`"months_left": 11`, `"months_left": 12`))
      == "car TX-101: the rewrite of 2026-01-01 is out of order, or doesn't fit the term"
    expect why_refused(settled.replace(`"pool": "city",`, ""))
      == "car TX-101: it has pooled distance, so it has to stay in its pool"
    expect why_refused(settled.replace("-27000", "-28000"))
      == "pool city: what its cars have given and received differs by 1000 km"
  })
}

test "an edit that contradicts a closing is named" with scenarios {
  with_example(() => {
    _ = run_command(settle_example)
    for car in ["TX-102", "TX-101"] { _ = run_command(close_example.replace("TX-103", car)) }
    closed = saved_text()
    expect why_refused(closed.replace("48500", "49500"))
      == "car TX-102: its plan, readings or figures have changed since it was closed"
    expect why_refused(closed.replace(`"ended_early": "2026`, `"ended_early": "2024`))
      == "car TX-101: the closing of 2026-01-01 is before a rewrite, or doesn't fit the term"
    expect why_refused(closed.replace("9500,", "13500,"))
      == "car TX-102: its matched and unmatched kilometers don't add up to its closing's"
    expect why_refused(closed.replace("120.00", "130.00"))
      == "car TX-102: its rebate with TX-101 has been changed, or one of them has left the list or the pool"
  })
}

test "a settled term can't be changed, even if its end stays the same" with scenarios {
  var taxis = each(settled_example(), older_settlement("2026-01-01", ("1137.50", "-487.50"), 11))
  taxis.contracts[1].readings.push(reading("2026-07-01", 66_600))

  // TX-103 has no rewrite, and so no settled price.
  taxis.contracts[2].monthly_charge = 350
  with_example(() => {
    write_fleet(taxis)
    expect run_command("review fleet.json --on 2026-07-01")
      == CommandResult { stdout: settled_report }

    (at, start, months) = each((1, "2026-01-01", 12), (0, "2024-01-01", 36))
    taxis.contracts[at].term = Term { start: day(start), months }
    check_no_command_accepts(taxis, taxis.contracts[at].car, "2026-07-01", edited)
  })
}

test "a settled term can't be changed, even if the rewrite moved no money" with scenarios {
  var taxis = example_fleet()
  for at, km in [52_000, 60_000] {
    taxis.contracts[at].readings = [reading("2026-01-01", km)]
    taxis.contracts[at].band = Band { under_percent: 1, over_percent: 1 }
  }

  repricings = taxis.settle(day("2026-01-01")).filter_map(finding => finding.repricing)
  expect repricings.map(made => (made.rewrite.distance_km, made.rewrite.catch_up, made.new_price))
    == [(104_000, 0, 7200), (96_000, 0, 7200)]

  taxis.contracts[1].term = Term { start: day("2026-01-01"), months: 12 }
  with_example(() => {
    check_no_command_accepts(taxis, "TX-102", "2026-07-01", edited)
  })
}

test "what was signed can't be changed after a settlement with no months left" with scenarios {
  var taxis = example_fleet()
  _ = taxis.settle(day("2026-12-01"))
  if each(false, true) {
    taxis = older_settlement("2026-12-01", ("2100.00", "-900.00"), 0)
  }

  closing = "close fleet.json --car TX-101 --on 2026-12-15 --ended 2026-01-01"
  with_example(() => {
    write_fleet(taxis)
    expect run_command("{closing} --preview").stdout.contains("3770.00  9300.00    -5530.00\n")

    match each("charge", "months") {
      "charge" => taxis.contracts[0].monthly_charge = 387.50
      else => taxis.contracts[0].term.months = 12
    }

    check_no_command_accepts(taxis, "TX-101", "2026-12-01", edited)
    expect run_command(closing) == failure(1, "car TX-101: {edited}")
    expect saved_fleet() == taxis
  })
}

test "in an older file, only new rewrites have a price, which can't be changed" with scenarios {
  with_example(() => {
    _ = run_command(settle_example)
    var taxis = saved_fleet()
    for at, km in [132_000, 72_000] {
      taxis.contracts[at].rewrites[0].price = none
      taxis.contracts[at].readings.push(reading("2027-01-01", km))
    }

    write_fleet(taxis)
    expect run_command("settle fleet.json --on 2027-01-01").exit_code == 0
    expect saved_fleet().contracts[..2].map(contract => contract.rewrites.map(made => made.price))
      == [[none, 10_750], [none, 6300]]

    write_file("fleet.json", saved_text().replace("10750.00", "10750.01"))
    expect run_command("review fleet.json --on 2027-01-01") == failure(1, "car TX-101: {edited}")
  })
}

test "an edited price is named before a mistake in the same contract's readings" with scenarios {
  var taxis = settled_example()
  taxis.contracts[1].monthly_charge = 310
  taxis.contracts[1].readings[0].km = 4850
  with_example(() => {
    expect run_review(taxis, "2027-01-01") == failure(1, "car TX-102: {edited}")

    taxis.contracts[1].monthly_charge = 300
    expect run_review(taxis, "2027-01-01") == failure(
      1,
      "car TX-102: the odometer runs backward on 2026-01-01, with no replacement recorded",
    )
  })
}
