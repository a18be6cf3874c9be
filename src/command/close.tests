// Tests of what `close` prints and saves.
import json
import server/scenarios { CommandResult, run_command }
import ../fleet { Statement }
import ../helpers { day, example, example_fleet, reading }
import ./machine {
  close_example, example_bill, failure, saved_fleet, saved_text, settle_example, with_example,
  write_fleet,
}

fn close_in_march(car: Str) -> Text {
  "close fleet.json --car {car} --on 2026-03-15 --ended 2026-01-01"
}

test "a preview prints the final bill, and close also saves it" with scenarios {
  var expected = example_fleet()
  _ = expected.close("TX-103", day("2026-01-01"), day("2026-01-01"))
  with_example(() => {
    expect run_command("{close_example} --preview") == CommandResult { stdout: example_bill }
    expect saved_text() == example
    expect run_command(close_example) == CommandResult { stdout: example_bill }
    expect saved_fleet() == expected
  })
}

test "a closing prints its rebates, and later commands start from it" with scenarios {
  with_example(() => {
    _ = run_command(settle_example)
    _ = run_command(close_in_march("TX-102"))
    expect run_command(close_in_march("TX-101")).stdout == """
      car     ended       months used  driven km  final price   billed  final bill
      TX-101  2026-01-01           12      73000      3770.00  5812.50    -2042.50

      matched with    km  rebate
      TX-102        4000  120.00

      """

    closed = saved_text()
    expect run_command("settle fleet.json --on 2027-01-01").stdout == """
      car     outcome    agreed km  projected  pooled  services  tires  catch-up  monthly  months left
      TX-101  closed        146000
      TX-102  closed         73000
      TX-103  in band       100000     104000
      TX-104  too early     180000

      Rewritten: 0 of 4. Total catch-up: 0.00

      """
    expect run_command("review fleet.json --on 2026-03-14")
      == failure(1, "car TX-101: it was closed on 2026-03-15, which is after this review")
    for car in ["TX-101", "TX-102"] {
      expect run_command(close_in_march(car)) == failure(1, "car {car}: it has no open contract")
    }

    expect saved_text() == closed
  })
}

test "a closing's JSON keeps the names that other programs read" with scenarios {
  with_example(() => {
    _ = run_command(settle_example)
    _ = run_command(close_in_march("TX-102"))
    expect run_command("{close_in_march("TX-101")} --json{each("", " --preview")}").stdout
      == `{"car":"TX-101","term":{"start":"2025-01-01","months":24},"closing":{"date":"2026-03-15",`
        + `"ended_early":"2026-01-01","figures":{"months_used":12,"driven_km":73000,`
        + `"charged_km":-4000,"rate_per_km":0.0200,"final_price":3770.00,"billed":5812.50,`
        + `"final_bill":-2042.50},"unmatched_km":0,"rebates":[{"car":"TX-102",`
        + `"start":"2025-01-01","km":4000,"amount":120.00}]}}`
        + "\n"
    expect run_command("review fleet.json --on 2026-03-15 --json").stdout
      .contains(`{"car":"TX-102","agreed_km":73000,"closed_on":"2026-03-15"}`)
  })
}

test "a closing that can't be made says why, and changes nothing" with scenarios {
  (arguments, reason) = each(
    (
      "TX-103 --on 2026-06-01",
      "TX-103: its term ends on 2027-01-01, and it has no reading from then up to this closing",
    ),
    (
      "TX-103 --on 2026-06-01 --ended 2026-02-01",
      "TX-103: it can't end on 2026-02-01, which isn't the day of its last reading",
    ),
    (
      "TX-103 --on 2025-12-31 --ended 2026-01-01",
      "TX-103: it can't end on 2026-01-01, which is after this closing",
    ),
    (
      "TX-103 --on 2027-01-01 --ended 2027-01-01",
      "TX-103: it can't end early on 2027-01-01, which isn't after its term's start and before its end",
    ),
    ("TX-999 --on 2026-01-01 --ended 2026-01-01", "TX-999: it has no open contract"),
  )
  with_example(() => {
    expect run_command("close fleet.json --car {arguments}{each("", " --preview")}")
      == failure(1, "car {reason}")
    expect saved_text() == example
  })
}

test "a contract that ran its whole term is billed up to that term's end" with scenarios {
  var taxis = example_fleet()
  taxis.contracts[2].readings.push(reading("2027-01-03", 125_400))
  command = "close fleet.json --car TX-103 --on 2027-01-05"
  with_example(() => {
    write_fleet(taxis)
    expect run_command(command).stdout == """
      car     ended       months used  driven km  final price   billed  final bill
      TX-103  2027-01-01           24     125000      9350.00  7200.00     2150.00

      No rebate.

      """

    write_fleet(taxis)
    printed = run_command("{command} --json").stdout
    expect not printed.contains("ended_early")
    expect json.decode<Statement>(printed).closing.unmatched_km == 25_000
  })
}
