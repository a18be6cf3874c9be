// These tests import the library by its name, and so see only what another program would.
import mileage {
  BadContract, Band, CannotClose, Contract, Fleet, Inconsistency, Job, Plan, Reading, Term,
}
import time { Date }

const new_year = Date { year: 2026, month: 1, day: 1 }

fn one_busy_car() -> Fleet {
  sedan = Plan {
    service: Job { price: 250, every_km: 15_000 },
    tires: Job { price: 400, every_km: 40_000 },
    excess_per_km: 0.05,
    unused_per_km: 0.02,
  }

  contract = Contract {
    car: "TX-101",
    plan: "sedan",
    term: Term { start: Date { year: 2025, month: 1, day: 1 }, months: 24 },
    distance_km: 100_000,
    monthly_charge: 300,
    band: Band { under_percent: 10, over_percent: 10 },
    start_odometer_km: 0,
    readings: [Reading { date: new_year, km: 73_000 }],
  }

  Fleet { plans: Map.of_pairs([("sedan", sedan)]), contracts: [contract] }
}

test "another program can build a fleet and settle it" {
  var taxis = one_busy_car()
  expect taxis.settle(new_year).map(finding => finding.repricing?.rewrite.catch_up) == [1868.75]
  expect taxis.contracts[0].current_charge() == 443.75
}

test "another program can hold a car back" {
  var taxis = one_busy_car()
  expect taxis.review(new_year, held: ["TX-101"])[0].held
  expect taxis.settle(new_year, held: ["TX-101"])[0].held and taxis == one_busy_car()
  expect taxis.settle(new_year, held: ["TX-110"]) fails Inconsistency.unknown_held_car("TX-110")
}

test "another program can tell why a fleet is refused" {
  var rolled_back = one_busy_car(), doubled = one_busy_car()
  rolled_back.contracts[0].start_odometer_km = 80_000
  expect rolled_back.review(new_year) fails BadContract {
    problem: :bad_readings(:runs_backward(_)),
    ..,
  }

  doubled.contracts.append(one_busy_car().contracts)
  expect doubled.review(new_year) fails Inconsistency.overlapping_contracts("TX-101")

  doubled.contracts[1].car = "TX-101 "
  expect doubled.settle(new_year) fails Inconsistency.bad_car_name(2)
}

test "another program can preview a closing, and then close the contract" {
  var taxis = one_busy_car()
  preview = taxis.preview_close("TX-101", new_year, new_year)
  expect preview.closing.figures.final_bill == 1100 and taxis == one_busy_car()
  expect taxis.close("TX-101", new_year, new_year) == preview
  expect taxis.close("TX-101", new_year) fails CannotClose { obstacle: :no_open_contract, .. }
}
