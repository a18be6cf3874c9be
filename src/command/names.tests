// Tests of what the command does with a blank or padded car or pool.
import json
import server/scenarios { CommandResult, run_command, write_file }
import ../contract { Contract }
import ../fleet { Finding }
import ../helpers { example, example_fleet }
import ./machine {
  saved_fleet, saved_text, settle_example, settled_report, why_refused, with_example, write_fleet,
}

const empty_pool = `car TX-101: its "pool" is empty, so leave "pool" out if the car has none`

// The example, with these pools for TX-101 and TX-102, as JSON. None leaves the field out.
fn with_pools(first: Str?, second: Str?) -> Text {
  var text: Text = example
  for (car, pool) in [("TX-101", first), ("TX-102", second)] {
    start = `"car": "` + car + `", "plan": "sedan",`
    field = if pool is some(value) { ` "pool": ` + value + "," } else { "" }
    text = text.replace(start + ` "pool": "city",`, start + field)
  }

  text
}

test "cars with a blank pool can't offset each other" with scenarios {
  with_example(() => { expect why_refused(with_pools(`""`, `""`)) == empty_pool })
}

test "a pool that's left out or null is no pool" with scenarios {
  no_pool: Str? = each(none, "null")
  with_example(() => {
    write_file("fleet.json", with_pools(no_pool, no_pool))
    printed = run_command("{each("review", "settle")} fleet.json --on 2026-01-01 --json").stdout
    rewrites = json.decode<List<Finding>>(printed).filter_map(finding => finding.repricing?.rewrite)
    expect rewrites.map(rewrite => (rewrite.pooled_km, rewrite.catch_up))
      == [(0, 1868.75), (0, -780)]
  })
}

test "a blank or padded car is named by its place in the list" with scenarios {
  var taxis = example_fleet()
  taxis.contracts.push(Contract { ..taxis.contracts[1], car: "TX-102 " })
  with_example(() => {
    expect why_refused(json.encode(taxis))
      == `contract 5: its "car" is empty, or begins or ends with white space`
    expect why_refused(example.replace("TX-101", ""))
      == `contract 1: its "car" is empty, or begins or ends with white space`
  })
}

test "a padded pool is named by its car, even one that's too early to project" with scenarios {
  (at, car) = each((1, "TX-102"), (3, "TX-104"))
  var taxis = example_fleet()
  taxis.contracts[at].pool = each("city ", "city\t", "city\u{a0}", " city")
  with_example(() => {
    expect why_refused(json.encode(taxis))
      == "car {car}: its \"pool\" begins or ends with white space"
  })
}

test "other names are compared exactly" with scenarios {
  (first, second, total) =
    each((`"city north"`, `"city north"`, "650.00"), (`"city"`, `"City"`, "1088.75"))
  with_example(() => {
    write_file("fleet.json", with_pools(first, second))
    outcome = run_command("{each("review", "settle")} fleet.json --on 2026-01-01")
    expect outcome.exit_code == 0 and outcome.stdout.ends_with("Total catch-up: {total}\n")
  })
}

test "a file that was settled with a blank pool is refused until that has a name" with scenarios {
  with_example(() => {
    _ = run_command(settle_example)
    var taxis = saved_fleet()
    for at in 0..2 { taxis.contracts[at].pool = "" }
    expect why_refused(json.encode(taxis)) == empty_pool

    for at in 0..2 { taxis.contracts[at].pool = "north" }
    write_fleet(taxis)
    expect run_command(settle_example) == CommandResult { stdout: settled_report }
    expect saved_text() == json.encode(taxis)
  })
}
