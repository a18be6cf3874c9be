// The plans, contracts and fleets that the tests share.
import json
import time { Date }
import ./contract { Band, Contract }
import ./fleet { Fleet, Statement }
import ./odometer { Reading }
import ./plan { Job, Plan }
import ./term { Term }
import ./units { Km }

pub fn day(text: Text) -> Date { Date.read(text) else panic("a test has a bad date") }

pub fn days_after(date: Date, days: Int) -> Date {
  date.plus_days(days) else panic("a test's date is beyond the calendar")
}

pub fn reading(date: Text, km: Km, new_odometer_km: Km? = none) -> Reading {
  Reading { date: day(date), km, new_odometer_km }
}

pub fn sedan() -> Plan {
  Plan {
    service: Job { price: 250, every_km: 15_000, every_months: 12 },
    tires: Job { price: 400, every_km: 40_000 },
    excess_per_km: 0.05,
    unused_per_km: 0.02,
  }
}

// This shares no figure with the sedan, and its rates have fractions of a cent.
pub fn van() -> Plan {
  Plan {
    service: Job { price: 380, every_km: 20_000 },
    tires: Job { price: 700, every_km: 50_000, every_months: 18 },
    excess_per_km: 0.0725,
    unused_per_km: 0.0315,
    min_history_days: 75,
  }
}

// A contract for 100,000 km in 730 days, which costs 7,200 in all.
pub fn signed(car: Text, pool: Text? = none) -> Contract {
  Contract {
    car,
    plan: "sedan",
    pool,
    term: Term { start: day("2025-01-01"), months: 24 },
    distance_km: 100_000,
    monthly_charge: 300,
    band: Band { under_percent: 10, over_percent: 10 },
    start_odometer_km: 0,
  }
}

// The same contract with a reading on 2026-01-01, which is halfway, so it projects to twice `km`.
pub fn halfway(car: Text, km: Km, pool: Text? = none) -> Contract {
  Contract { ..signed(car, pool), readings: [reading("2026-01-01", km)] }
}

pub fn fleet_of(take contracts: List<Contract>) -> Fleet {
  Fleet { plans: Map.of_pairs([("sedan", sedan()), ("van", van())]), contracts }
}

pub const example: Str = embed "../examples/fleet.json"

// TX-101 to TX-104, in that order.
pub fn example_fleet() -> Fleet { json.decode<Fleet>(example) }

pub fn settled_example() -> Fleet {
  var taxis = example_fleet()
  _ = taxis.settle(day("2026-01-01"))
  taxis
}

// Two copies of the example's TX-103, alone in a fleet. The first starts on 2024-01-01 at 0 km, and
// its renewal on 2026-01-01.
pub fn renewed_example(
  take old_readings: List<Reading>,
  start_odometer_km: Km,
  take readings: List<Reading>,
) -> Fleet {
  var taxis = example_fleet()
  car = taxis.contracts[2]
  taxis.contracts = [
    Contract { ..car, term: Term { start: day("2024-01-01"), months: 24 }, readings: old_readings },
    Contract {
      ..car,
      term: Term { start: day("2026-01-01"), months: 24 },
      start_odometer_km,
      readings,
    },
  ]

  taxis
}

// Closes a contract, and checks that the preview said the same and that the result is accepted.
pub fn close(edit taxis: Fleet, car: Str, date: Text, early_end: Text? = none) -> Statement {
  ended = early_end.map(text => day(text))
  before = copy taxis
  statement = taxis.close(car, day(date), ended)
  expect before.preview_close(car, day(date), ended) == statement
  expect taxis.review(day(date)).size == before.contracts.size
  statement
}
