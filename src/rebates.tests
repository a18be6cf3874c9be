import ./fleet { Fleet, Statement }
import ./helpers { close, day, example_fleet, fleet_of, reading, sedan, settled_example, signed }
import ./plan { Plan }
import ./units { Km }

// The final price and bill, and then each rebate.
fn summary(statement: Statement) -> Text {
  Closing { figures, rebates, .. } = statement.closing
  listed = rebates.map(rebate => ", {rebate.amount} for {rebate.km} with {rebate.car}")
  "{figures.final_price} {figures.final_bill}{listed.join("")}"
}

fn close_early(edit taxis: Fleet, cars: [Text]) -> List<Text> {
  cars.map(car => summary(close(edit taxis, car, "2026-03-15", "2026-01-01")))
}

fn close_at_the_end(edit taxis: Fleet, cars: [Text]) -> List<Text> {
  cars.map(car => summary(close(edit taxis, car, "2027-01-01")))
}

// A contract that was signed for 100,000 km, and ends its term on `km`.
fn finished(car: Text, km: Km, pool: Text? = "city", plan: Text = "sedan") -> Contract {
  Contract { ..signed(car, pool), plan, readings: [reading("2027-01-01", km)] }
}

fn six_cars() -> Fleet {
  fleet_of([
    finished("A", 130_000),
    finished("B", 80_000),
    finished("C", 85_000),
    finished("D", 112_000),
    finished("E", 60_000, "airport"),
    finished("F", 91_000),
  ])
}

test "the rebate comes with whichever contract is closed second" {
  var taxis = settled_example(), reversed = settled_example()
  expect close_early(edit taxis, ["TX-102", "TX-101"])
    == ["3625.00 -312.50", "3770.00 -2042.50, 120.00 for 4000 with TX-102"]
  expect close_early(edit reversed, ["TX-101", "TX-102"])
    == ["3770.00 -2042.50", "3625.00 -312.50, 120.00 for 4000 with TX-101"]
  expect taxis == reversed
}

test "two cars that end on their signed distances cost what was signed" {
  var taxis = settled_example()
  taxis.contracts[0].readings.push(reading("2027-01-01", 62_000))
  taxis.contracts[1].readings.push(reading("2027-01-03", 112_348))
  expect summary(close(edit taxis, "TX-101", "2027-01-01")) == "6660.00 -2640.00"
  expect taxis.close("TX-102", day("2027-01-02")) fails fleet.CannotClose {
    obstacle: :no_final_reading(_),
    ..,
  }

  expect summary(close(edit taxis, "TX-102", "2027-01-03"))
    == "8550.00 2250.00, 810.00 for 27000 with TX-101"
  expect taxis.contracts[0].price() + taxis.contracts[1].price() - 810 == 14_400
}

test "kilometers wait for later closings in their own pool" {
  var taxis = six_cars()
  expect close_at_the_end(edit taxis, ["E", "F", "A", "B", "C", "D"]) == [
    "5500.00 -1700.00",
    "7200.00 0.00",
    "9600.00 2400.00",
    "6550.00 -650.00, 600.00 for 20000 with A",
    "6650.00 -550.00, 300.00 for 10000 with A",
    "8050.00 850.00, 150.00 for 5000 with C",
  ]
}

test "matches go by the list's order, and not the order of closing" {
  var taxis = six_cars()
  expect close_at_the_end(edit taxis, ["C", "B", "A"])[2]
    == "9600.00 2400.00, 600.00 for 20000 with B, 300.00 for 10000 with C"
}

test "a pair that would earn nothing isn't matched" {
  var taxis = fleet_of([
    finished("V", 80_000, plan: "dear"),
    finished("A", 130_000),
    finished("W", 115_000, plan: "dear"),
  ])

  // Its credit is as high as the sedan's charge.
  taxis.plans["dear"] = Plan { ..sedan(), excess_per_km: 0.08, unused_per_km: 0.05 }
  expect close_at_the_end(edit taxis, ["V", "A", "W"])
    == ["5950.00 -1250.00", "9600.00 2400.00", "8650.00 1450.00, 450.00 for 15000 with V"]
}

test "cars with no pool have no rebates" {
  var taxis = fleet_of([finished("A", 130_000, none), finished("B", 80_000, none)])
  expect close_at_the_end(edit taxis, ["A", "B"]) == ["9600.00 2400.00", "6550.00 -650.00"]
}

test "each pair's rebate is rounded to the nearest cent, halves up" {
  var taxis = fleet_of([finished("A", 130_000), finished("B", 89_950), finished("C", 89_951)])
  taxis.plans["sedan"].unused_per_km = 0.0499
  _ = close_at_the_end(edit taxis, ["B", "C"])
  rebates = close(edit taxis, "A", "2027-01-01").closing.rebates
  expect rebates.map(rebate => (rebate.km, rebate.amount)) == [(10_050, 1.01), (10_049, 1)]
}

// The example, settled with TX-102 at 5.00 a month.
fn discounted() -> Fleet {
  var taxis = example_fleet()
  taxis.contracts[1].monthly_charge = 5
  _ = taxis.settle(day("2026-01-01"))
  taxis
}

test "a charged contract's rebates stop at its final price, and its kilometers still match" {
  var taxis = discounted()
  expect close_early(edit taxis, ["TX-102", "TX-101"])
    == ["85.00 85.00", "3770.00 -2042.50, 85.00 for 4000 with TX-102"]

  taxis.contracts.push(finished("B", 80_000))
  expect close_at_the_end(edit taxis, ["B"]) == ["6550.00 -650.00, 0.00 for 9500 with TX-102"]
}

test "a car's contracts can be matched with each other, and are told apart by their starts" {
  var renewal = Contract { ..signed("A", "city"), start_odometer_km: 130_000 }
  renewal.term.start = day("2027-01-01")
  renewal.readings.push(reading("2029-01-01", 210_000))
  var taxis = fleet_of([renewal, finished("A", 130_000)])
  _ = close(edit taxis, "A", "2029-01-01")
  expect close(edit taxis, "A", "2029-01-01").closing.rebates
    == [Rebate { car: "A", start: day("2025-01-01"), km: 20_000, amount: 600 }]
}

// A is matched with B and then C, and C with D. E and F have no match.
fn six_closed() -> Fleet {
  var taxis = six_cars()
  _ = close_at_the_end(edit taxis, ["E", "F", "A", "B", "C", "D"])
  taxis
}

test "one side of a match can't leave the list or the pool, or be reopened" {
  var taxis = six_closed()
  at = each(0..4)
  match each(0..5) {
    0 => _ = taxis.contracts.remove(at)
    1 => taxis.contracts[at].pool = "airport"
    2 => taxis.contracts[at].pool = none
    3 => taxis.contracts[at].car = "G"
    else => taxis.contracts[at].closing = none
  }

  expect taxis.review(day("2027-01-01")) fails :broken_match(_, _)
}

test "contracts can be reordered, leave with their matches, or have their pool renamed" {
  var taxis = six_closed()
  match each(0..4) {
    0 => taxis.contracts.reverse()
    1 => taxis.contracts.remove_range(0, 4)
    2 => taxis.contracts.remove_range(4, 6)
    else => for at in 0..4 { taxis.contracts[at].pool = "north" }
  }

  expect taxis.review(day("2027-01-01")).size == taxis.contracts.size
}

test "a closed contract with no match can change pools, and its waiting kilometers go along" {
  var taxis = fleet_of([
    finished("E", 60_000, "airport"),
    finished("G", 130_000, "airport"),
    finished("A", 130_000),
    finished("D", 112_000),
  ])
  _ = close_at_the_end(edit taxis, ["E", "A"])
  taxis.contracts[0].pool = "city"

  // The old pool has lost them, and A was closed before they came.
  expect close_at_the_end(edit taxis, ["G", "D"])
    == ["9600.00 2400.00", "8050.00 850.00, 360.00 for 12000 with E"]
  expect taxis.contracts.map(contract => contract.closing?.unmatched_km)
    == [28_000, 30_000, 30_000, 0]
}

test "a closed contract can only change pools if both still balance" {
  var taxis = settled_example()
  _ = close_early(edit taxis, ["TX-102"])
  taxis.contracts[1].pool = "airport"
  expect taxis.review(day("2026-03-15")) fails :unbalanced_pool("city", 27_000)

  taxis.contracts[0].pool = "airport"
  expect close_early(edit taxis, ["TX-101"]) == ["3770.00 -2042.50, 120.00 for 4000 with TX-102"]
}

test "a rebate can't be changed, on one side or on both" {
  var taxis = six_closed()
  sides: List<Int> = each([0], [1], [0, 1])
  change = each(0..3)
  for at in sides {
    edit closing = taxis.contracts[at].closing else panic("all are closed")
    match change {
      0 => closing.rebates[0].amount += 0.01
      1 => closing.rebates[0].amount -= 0.01
      else => {
        closing.rebates[0].km -= 1
        closing.unmatched_km += 1
      }
    }
  }

  expect taxis.review(day("2027-01-01")) fails :broken_match(_, _)
}

test "matched kilometers can't be freed to match again" {
  var taxis = six_closed()
  edit closing = taxis.contracts[0].closing else panic("all are closed")
  match each(0..3) {
    0 => closing.rebates.clear()
    1 => closing.rebates[0].km -= 1
    else => closing.unmatched_km += 1
  }

  expect taxis.review(day("2027-01-01")) fails :unbalanced_closing("A")
}

test "one match can't be listed twice" {
  var taxis = discounted()
  _ = close_early(edit taxis, ["TX-102", "TX-101"])
  edit closing = taxis.contracts[1].closing else panic("it was just closed")
  closing.rebates.push(Rebate { ..closing.rebates[0], amount: 0 })
  closing.unmatched_km -= 4000
  expect taxis.review(day("2027-01-01")) fails :broken_match("TX-101", "TX-102")
}
