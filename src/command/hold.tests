// Tests of `--hold`.
import json
import server/scenarios { CommandResult, run_command, write_file }
import ../contract { Contract }
import ../helpers { day, example, reading }
import ../term { Term }
import ./machine {
  close_example, example_report, failure, saved_fleet, saved_text, settle_example, settled_report,
  too_far_ahead, with_example, write_fleet,
}

const hold_example = "settle fleet.json --on 2026-01-01 --hold TX-103"

test "a car with a mistyped reading is held, and is in band once that's corrected" with scenarios {
  mistyped = example.replace("52000", "520000")
  held_report = """
    car     outcome    agreed km  projected  pooled  services  tires  catch-up  monthly  months left
    TX-101  rewritten     100000     146000  +27000        +3     +1   1137.50   387.50           11
    TX-102  rewritten     100000      73000  -27000        -2     -1   -487.50   262.50           11
    TX-103  held          100000    1040000
    TX-104  too early     180000

    Rewritten: 2 of 4. Total catch-up: 650.00

    """
  with_example(() => {
    write_file("fleet.json", mistyped)
    expect run_command(hold_example.replace("settle", "review"))
      == CommandResult { stdout: held_report }
    expect saved_text() == mistyped
    expect run_command(hold_example) == CommandResult { stdout: held_report }

    var taxis = saved_fleet()
    expect taxis.contracts.map(contract => contract.rewrites.size) == [1, 1, 0, 0]
    taxis.contracts[2].readings[0].km = 52_000
    write_fleet(taxis)
    expect run_command(settle_example) == CommandResult { stdout: settled_report }
    expect saved_text() == json.encode(taxis)
  })
}

test "a hold isn't saved, so a later settlement catches the car up" with scenarios {
  with_example(() => {
    write_file("fleet.json", example.replace("52000", "60000"))
    expect run_command(hold_example).exit_code == 0
    settled = saved_text()
    expect run_command(hold_example).stdout.ends_with("Rewritten: 0 of 4. Total catch-up: 0.00\n")
    expect saved_text() == settled

    expect run_command("settle fleet.json --on 2026-03-01").stdout == """
      car     outcome    agreed km  projected  pooled  services  tires  catch-up  monthly  months left
      TX-101  in band       146000     146000
      TX-102  in band        73000      73000
      TX-103  rewritten     100000     120000       0        +2     +1   1187.56   379.16            9
      TX-104  too early     180000

      Rewritten: 1 of 4. Total catch-up: 1187.56

      """
    contract = saved_fleet().contracts[2]
    expect contract.agreed_km() == 120_000 and contract.price() == 9100
  })
}

test "a pool is settled without its held cars" with scenarios {
  with_example(() => {
    (km, projected) = each(("72000", "120000"), ("48500", " 73000"))
    write_file("fleet.json", example.replace("48500", km))
    expect run_command("{settle_example} --hold TX-102").stdout == """
      car     outcome    agreed km  projected  pooled  services  tires  catch-up  monthly  months left
      TX-101  rewritten     100000     146000       0        +3     +1   1868.75   443.75           11
      TX-102  held          100000     {projected}
      TX-103  in band       100000     104000
      TX-104  too early     180000

      Rewritten: 1 of 4. Total catch-up: 1868.75

      """
  })
}

test "a held car that's too early to project is shown as held" with scenarios {
  with_example(() => {
    expect run_command("{settle_example} --hold TX-104").stdout
      == example_report.replace("too early", "held     ")
  })
}

test "a held car's closed contract is shown as closed, and its renewal as held" with scenarios {
  with_example(() => {
    _ = run_command(close_example)
    expect run_command("review fleet.json --on 2026-01-01 --hold TX-103").stdout
      == example_report.replace("in band       100000     104000", "closed        100000")

    var taxis = saved_fleet()
    taxis.contracts.push(Contract {
      ..taxis.contracts[2],
      term: Term { start: day("2026-01-01"), months: 24 },
      start_odometer_km: 52_000,
      readings: [reading("2026-07-01", 88_200)],
      closing: none,
    })

    write_fleet(taxis)
    lines = run_command("settle fleet.json --on 2026-07-01 --hold TX-103").stdout.lines()
    expect lines[3..].join("\n") == """
      TX-103  closed        100000
      TX-104  too early     180000
      TX-103  held          100000     146000

      Rewritten: 2 of 5. Total catch-up: 950.00
      """
  })
}

test "only held contracts have that field in JSON" with scenarios {
  review = "review fleet.json --on 2026-01-01 --json"
  with_example(() => {
    expect run_command("{review} --hold TX-103 --hold TX-104 --hold TX-103").stdout
      == run_command(review).stdout.replace(
        `"projected_km":104000},{"car":"TX-104","agreed_km":180000}]`,
        `"projected_km":104000,"held":true},{"car":"TX-104","agreed_km":180000,"held":true}]`,
      )
    expect run_command("{review} --hold TX-103 --hold TX-104").stdout.count(`"held"`) == 2
  })
}

test "a held name that isn't a car is named, and nothing changes" with scenarios {
  (holds, name) =
    each(("TX-999", "TX-999"), ("tx-103", "tx-103"), ("TX-103 --hold TX-999", "TX-999"))
  with_example(() => {
    expect run_command("{each("review", "settle")} fleet.json --on 2026-01-01 --hold {holds}")
      == failure(1, "can't hold \"{name}\", which isn't a car in the fleet")
    expect saved_text() == example
  })
}

test "a hold doesn't excuse an odometer that runs backward" with scenarios {
  mistaken = example.replace("52000 }", `52000 }, { "date": "2026-01-02", "km": 51000 }`)
  with_example(() => {
    write_file("fleet.json", mistaken)
    expect run_command(hold_example) == failure(
      1,
      "car TX-103: the odometer runs backward on 2026-01-02, with no replacement recorded",
    )
    expect saved_text() == mistaken
  })
}

test "a hold doesn't excuse a future date, and close doesn't take one" with scenarios {
  with_example(() => {
    expect run_command("settle fleet.json --on 2062-01-01 --hold TX-103")
      == too_far_ahead("settle", "2062-01-01")
    expect run_command("{close_example} --hold TX-104").exit_code == 2
    expect saved_text() == example
  })
}
