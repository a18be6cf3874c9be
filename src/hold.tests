// Tests of holding a car back from a settlement.
import ./contract { Contract }
import ./fleet { BadContract, Finding, Fleet }
import ./helpers { close, day, example_fleet, fleet_of, halfway, reading, settled_example, signed }
import ./units { SignedPrice }

const new_year = day("2026-01-01")

fn catch_ups(findings: [Finding]) -> List<SignedPrice?> {
  findings.map(finding => finding.repricing?.rewrite.catch_up)
}

test "a held car is projected but not rewritten, whatever its projection" {
  km = each(0, 52_000, 520_000, 4_999_999)
  var taxis = example_fleet(), expected = settled_example()
  taxis.contracts[2].readings[0].km = km
  expected.contracts[2].readings[0].km = km

  expect taxis.settle(new_year, held: ["TX-103"])[2] == Finding {
    car: "TX-103",
    agreed_km: 100_000,
    projected_km: km * 2,
    repricing: none,
    held: true,
  }

  expect taxis == expected
}

test "a held car neither gives to its pool nor receives, then or when it's settled later" {
  var taxis = example_fleet()
  if each(true, false) {
    expect catch_ups(taxis.settle(new_year, held: ["TX-102"])) == [1868.75, none, none, none]
    expect catch_ups(taxis.settle(new_year)) == [none, -780, none, none]
  } else {
    expect catch_ups(taxis.settle(new_year, held: ["TX-101"])) == [none, -780, none, none]
    expect catch_ups(taxis.settle(new_year)) == [1868.75, none, none, none]
  }

  expect taxis.contracts.map(contract => (contract.pooled_km(), contract.price()))[..2]
    == [(0, 10_650), (0, 5760)]
}

test "cars that are held together offset each other when they're settled" {
  var taxis = example_fleet()
  _ = taxis.settle(new_year, held: ["TX-101", "TX-102"])
  expect taxis == example_fleet()

  _ = taxis.settle(new_year)
  expect taxis == settled_example()
}

test "a held car keeps its earlier offset, and its rewritten distance" {
  var taxis = settled_example()
  taxis.contracts[0].readings.push(reading("2027-01-01", 132_000))
  taxis.contracts[1].readings.push(reading("2027-01-01", 72_000))
  findings = taxis.settle(day("2027-01-01"), held: ["TX-102"])
  expect (findings[1].agreed_km, findings[1].projected_km) == (73_000, 60_000)
  expect taxis.contracts.map(contract => contract.pooled_km()) == [27_000, -27_000, 0, 0]
  expect catch_ups(taxis.settle(day("2027-01-01"))) == [none, -260, none, none]
}

test "each of a held car's open contracts is held, and a closed one isn't" {
  var old_contract = signed("A"), renewal = Contract { ..signed("A"), start_odometer_km: 130_000 }
  old_contract.readings.push(reading("2027-01-01", 130_000))
  renewal.term.start = day("2027-01-01")
  renewal.readings.push(reading("2029-01-01", 210_000))
  var taxis = fleet_of([renewal, old_contract])

  findings = taxis.settle(day("2029-01-01"), held: ["A"])
  expect findings.map(finding => finding.held) == [true, true]
  expect taxis.contracts == [renewal, old_contract]

  _ = close(edit taxis, "A", "2029-01-01")
  expect taxis.review(day("2029-01-01"), held: ["A"]).map(finding => finding.held) == [true, false]
}

test "a held name has to be exactly a car's" {
  name: Text = each("TX-999", "tx-103", "TX-103 ", "TX-10", "", "city", "TX-101,TX-102")
  var taxis = example_fleet()
  expect taxis.settle(new_year, held: ["TX-103", name, "TX-998"]) fails :unknown_held_car(named)
    and named == name
  expect taxis == example_fleet()
}

test "a held car's records and projection are still checked" {
  var taxis = example_fleet()
  taxis.contracts[2].readings[0].km = 5_000_000
  expect taxis.review(new_year, held: ["TX-103"]) fails BadContract {
    problem: :projection_too_large,
    ..,
  }

  taxis.contracts[2].plan = "van"
  expect taxis.review(new_year, held: ["TX-103"]) fails BadContract {
    problem: :unknown_plan(_),
    ..,
  }

  taxis = settled_example()
  expect taxis.review(day("2025-12-31"), held: ["TX-101", "TX-102"]) fails :settled_later(
    "TX-101",
    _,
  )
  taxis.contracts[0].monthly_charge = 310
  expect taxis.review(new_year, held: ["TX-101"]) fails BadContract {
    problem: :edited_since_settled,
    ..,
  }
}

test "a price that's never worked out can't be too large" {
  var taxis = example_fleet()
  taxis.plans["sedan"].excess_per_km = 60_000
  expect taxis.review(new_year) fails BadContract { car: "TX-101", problem: :price_too_large }
  expect catch_ups(taxis.review(new_year, held: ["TX-101"])) == [none, -780, none, none]
}

type Pool = city | airport
type HalfwayKm = Int where 0 <= it <= 100_000
data Car { km: HalfwayKm, pool: Pool?, is_held: Bool }

test "the other cars are settled as if the held ones weren't in the fleet" (cars: [Car; 8]) {
  var whole = fleet_of([]), rest = fleet_of([]), held = List<Text>()
  for at, car in cars {
    contract = halfway("car {at}", car.km, car.pool?.name)
    whole.contracts.push(contract)
    if car.is_held { held.push(contract.car) } else { rest.contracts.push(contract) }
  }

  expect whole.settle(new_year, held).filter(finding => not finding.held) == rest.settle(new_year)
}
