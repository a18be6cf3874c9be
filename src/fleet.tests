import ./helpers { day, halfway, sedan, signed }
import ./odometer { Reading }

fn fleet_of(take contracts: List<Contract>) -> Fleet {
  Fleet { plans: Map.of_pairs([("sedan", sedan())]), contracts }
}

fn review_halfway(take contracts: List<Contract>) -> List<Finding> {
  fleet_of(contracts).review(day("2026-01-01"))
}

test "only the cars that leave their band are rewritten" {
  findings = review_halfway([
    halfway("a", 44_999),
    halfway("b", 45_000),
    halfway("c", 55_000),
    halfway("d", 55_001),
    signed("e"),
  ])
  expect findings.map(finding => finding.projected_km) == [89_998, 90_000, 110_000, 110_002, none]
  expect findings.map(finding => finding.repricing?.new_price)
    == [6749.96, none, none, 7950.10, none]
  expect review_halfway([]) == []
}

test "only rewritten cars of the same pool offset each other" {
  findings = review_halfway([
    halfway("high", 73_000, "city"),
    halfway("low", 36_500, "city"),
    halfway("in band", 46_000, "city"),
    halfway("elsewhere", 36_500, "airport"),
    halfway("alone", 36_500),
  ])
  expect findings.map(finding => finding.repricing?.rewrite.pooled_km)
    == [27_000, -27_000, none, 0, 0]
  expect findings.map(finding => finding.repricing?.new_price) == [9300, 6300, none, 5760, 5760]
}

test "a plan can ask for a longer history" {
  var fleet = fleet_of([halfway("a", 73_000)])
  fleet.plans["sedan"] = Plan { ..sedan(), min_history_days: 366 }
  expect fleet.review(day("2026-06-01"))[0].projected_km is none
}

test "a contract that can't be worked out is refused" {
  expect review_halfway([signed("a"), Contract { ..signed("b"), plan: "van" }]) fails BadContract {
    car: "b",
    problem: :unknown_plan("van"),
  }

  expect review_halfway([
    Contract { ..halfway("a", 10), start_odometer_km: 11 },
  ]) fails BadContract { car: "a", problem: :bad_readings(:runs_backward(_)) }
  expect review_halfway([halfway("a", 5_000_000)]) fails BadContract {
    car: "a",
    problem: :projection_too_large,
  }

  expect review_halfway([
    Contract { ..halfway("a", 0), monthly_charge: 1_000_000_000 },
  ]) fails BadContract { car: "a", problem: :price_too_large }
}
