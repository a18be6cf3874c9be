// Tests of `Fleet.review` and `Fleet.settle`.
import ./helpers { day, days_after, fleet_of, halfway, reading, sedan, signed }
import ./odometer { Reading }

fn review_halfway(take contracts: List<Contract>) -> List<Finding> {
  fleet_of(contracts).review(day("2026-01-01"))
}

test "only the cars that leave their band are rewritten" {
  findings = review_halfway([
    halfway("a", 44_999),
    halfway("b", 45_000),
    halfway("c", 55_000),
    halfway("d", 55_001),
    signed("e"),
  ])
  expect findings.map(finding => finding.projected_km) == [89_998, 90_000, 110_000, 110_002, none]
  expect findings.map(finding => finding.repricing?.new_price)
    == [6749.96, none, none, 7950.10, none]
  expect review_halfway([]) == []
}

test "only rewritten cars of the same pool offset each other" {
  findings = review_halfway([
    halfway("high", 73_000, "city"),
    halfway("low", 36_500, "city"),
    halfway("in band", 46_000, "city"),
    halfway("elsewhere", 36_500, "airport"),
    halfway("alone", 36_500),
  ])
  expect findings.map(finding => finding.repricing?.rewrite.pooled_km)
    == [27_000, -27_000, none, 0, 0]
  expect findings.map(finding => finding.repricing?.new_price) == [9300, 6300, none, 5760, 5760]
}

test "a plan can ask for a longer history" {
  var fleet = fleet_of([halfway("a", 73_000)])
  fleet.plans["sedan"] = Plan { ..sedan(), min_history_days: 366 }
  expect fleet.review(day("2026-06-01"))[0].projected_km is none
}

test "a contract that can't be worked out is refused" {
  expect review_halfway([signed("a"), Contract { ..signed("b"), plan: "bus" }]) fails BadContract {
    car: "b",
    problem: :unknown_plan("bus"),
  }

  expect review_halfway([
    Contract { ..halfway("a", 10), start_odometer_km: 11 },
  ]) fails BadContract { car: "a", problem: :bad_readings(:runs_backward(_)) }
  expect review_halfway([halfway("a", 5_000_000)]) fails BadContract {
    car: "a",
    problem: :projection_too_large,
  }

  expect review_halfway([
    Contract { ..halfway("a", 0), monthly_charge: 1_000_000_000 },
  ]) fails BadContract { car: "a", problem: :price_too_large }
}

test "settling again with no new readings changes nothing" {
  var fleet = fleet_of([halfway("a", 73_000, "city"), halfway("b", 36_500, "city")])
  expect fleet.settle(day("2026-01-01")).all(finding => finding.repricing is not none)

  settled = copy fleet
  later = day(each("2026-01-01", "2026-07-01", "9999-12-31"))
  expect fleet.settle(later).all(finding => finding.repricing is none)
  expect fleet == settled
}

test "a car that gave its unused distance away pays if it drives it after all" {
  var fleet = fleet_of([halfway("a", 73_000, "city"), halfway("b", 36_500, "city")])
  _ = fleet.settle(day("2026-01-01"))
  fleet.contracts[1].readings.push(reading("2027-01-01", 100_000))

  findings = fleet.settle(day("2027-01-01"))
  expect findings.map(finding => finding.repricing?.adjustment.charged_km) == [none, 27_000]
}

test "unused distance that was credited can't offset another car's excess as well" {
  var fleet = fleet_of([halfway("a", 50_000, "city"), halfway("b", 35_000, "city")])
  _ = fleet.settle(day("2026-01-01"))
  fleet.contracts[0].readings.push(reading("2027-01-01", 150_000))
  fleet.contracts[1].readings.push(reading("2027-01-01", 60_000))

  findings = fleet.settle(day("2027-01-01"))
  expect findings.map(finding => finding.repricing?.rewrite.pooled_km) == [10_000, -10_000]
}

test "an edit that would reprice settled distance is refused" {
  var fleet = fleet_of([halfway("a", 73_000)])
  _ = fleet.settle(day("2026-01-01"))
  match each("rate", "charge", "distance") {
    "rate" => fleet.plans["sedan"] = Plan { ..sedan(), excess_per_km: 0.06 }
    "charge" => fleet.contracts[0].monthly_charge = 443.75
    else => fleet.contracts[0].distance_km = 146_000
  }

  expect fleet.review(day("2026-02-01")) fails BadContract { problem: :edited_since_settled, .. }
}

test "distance that only undoes an earlier charge or credit isn't pooled" {
  var fleet = fleet_of([halfway("a", 73_000, "city"), halfway("b", 50_000, "city")])
  _ = fleet.settle(day("2026-01-01"))
  fleet.contracts[0].readings.push(reading("2027-01-01", 120_000))
  fleet.contracts[1].readings.push(reading("2027-01-01", 130_000))

  findings = fleet.settle(day("2027-01-01"))
  expect findings.map(finding => finding.repricing?.rewrite.pooled_km) == [0, 0]
  expect findings.map(finding => finding.repricing?.rewrite.catch_up) == [-1550, 2400]

  // The same the other way around: b's credit is taken back, and a gets none of that distance.
  fleet = fleet_of([halfway("a", 50_000, "city"), halfway("b", 30_000, "city")])
  _ = fleet.settle(day("2026-01-01"))
  fleet.contracts[0].readings.push(reading("2027-01-01", 80_000))
  fleet.contracts[1].readings.push(reading("2027-01-01", 85_000))
  expect fleet.settle(day("2027-01-01")).map(finding => finding.repricing?.rewrite.catch_up)
    == [-650, 1150]
}

test "each contract takes its prices and its shortest history from its own plan" {
  var fleet = fleet_of([
    Contract { ..halfway("a", 73_000), plan: "van" },
    halfway("b", 73_000),
    Contract { ..halfway("c", 73_000), plan: "patient" },
  ])
  fleet.plans["patient"] = Plan { ..sedan(), min_history_days: 366 }

  // The van pays 7,200 + 2 × 380 + 46,000 × 0.0725.
  expect fleet.settle(day("2026-01-01")).map(finding => finding.repricing?.new_price)
    == [11_295, 10_650, none]
  expect fleet.settle(day("2026-01-01")).all(finding => finding.repricing is none)
}

test "every reading of a long history counts, in either order" {
  // The car drives 200 km a day, and the odometer is replaced after every 100 days.
  var contract = signed("a")
  for days in 1..=700 {
    contract.readings.push(Reading {
      date: days_after(contract.term.start, days),
      km: ((days - 1) % 100 + 1) * 200,
      new_odometer_km: if days % 100 == 0 { 0 } else { none },
    })
  }

  contract.readings.push(reading("2027-01-01", 1234))
  if each(false, true) { contract.readings.reverse() }
  expect fleet_of([contract]).review(day("2027-01-01"))[0].projected_km == 141_234
}
