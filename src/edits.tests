// Tests of editing a contract or its plan after a settlement.
import ./contract { Band }
import ./fleet { BadContract, Fleet }
import ./helpers { day, fleet_of, reading, signed }
import ./odometer { Reading }
import ./term { Term }
import ./units { FineMoney, Money }

// A car is read and settled this many months after the last time.
data Settlement { months: MonthsLater, km_per_month: KmPerMonth }

type MonthsLater = Int where 1 <= it <= 26
type KmPerMonth = Int where 0 <= it <= 9000
type TermMonths = Int where 1 <= it <= 48

type Edit =
  | months_from_the_start(TermMonths)
  | months_to_the_end(TermMonths)
  | start(months_after_2023: TermMonths)
  | monthly_charge(u16)
  | distance(hundreds_of_km: u16)
  | service_price(u8)
  | excess_rate(cents: u8)

fn settled(settlements: [Settlement]) -> Fleet {
  var taxis = fleet_of([signed("a")])
  taxis.contracts[0].band = Band { under_percent: 0, over_percent: 0 }

  var date = day("2025-01-01"), km = 0
  for settlement in settlements {
    date = date.plus_months(settlement.months) else panic("it's in range")
    km += settlement.months * settlement.km_per_month
    taxis.contracts[0].readings.push(Reading { date, km })
    _ = taxis.settle(date)
  }

  taxis
}

fn term_from(date: Text, months_later: Int, months: TermMonths) -> Term {
  Term { start: day(date).plus_months(months_later) else panic("it's in range"), months }
}

fn apply(edit taxis: Fleet, change: Edit) {
  edit contract = taxis.contracts[0]
  match change {
    :months_from_the_start(months) => contract.term.months = months
    :months_to_the_end(months) => contract.term = term_from("2027-01-01", -months, months)
    :start(months) => contract.term = term_from("2023-01-01", months, contract.term.months)
    :monthly_charge(charge) => contract.monthly_charge = Money(charge)
    :distance(hundreds) => contract.distance_km = Int(hundreds) * 100
    :service_price(price) => taxis.plans["sedan"].service.price = Money(price)
    :excess_rate(cents) => taxis.plans["sedan"].excess_per_km = FineMoney(0.01) * Int(cents)
  }
}

test "whenever a contract was settled, an edit leaves its price alone or is refused" (
  first: Settlement,
  second: Settlement?,
  change: Edit,
  other_change: Edit?,
) {
  var taxis = if second is some(next) { settled([first, next]) } else { settled([first]) }
  if taxis.contracts[0].rewrites.is_empty() { return }
  price = taxis.contracts[0].price()

  apply(edit taxis, change)
  apply(edit taxis, other_change else change)
  _ = taxis.review(day("2030-01-01"), held: ["a"]) catch _ { return }
  expect taxis.contracts[0].price() == price
}

// Leaves the fleet as it would have been saved before a rewrite had its price.
fn forget_prices(edit taxis: Fleet) {
  for edit rewrite in taxis.contracts[0].rewrites { rewrite.price = none }
}

test "an older file is settled just as a new one is" (settlements: [Settlement; 3], km: u16) {
  var taxis = settled(settlements)
  last = taxis.contracts[0].readings[2]
  taxis.contracts[0].readings = [reading("2025-06-01", km)]

  var older = copy taxis
  forget_prices(edit older)
  expect older.settle(last.date) == taxis.settle(last.date)
  expect older.settle(last.date)[0].repricing is none
}

test "in an older file, a new monthly charge is always refused" (
  first: Settlement,
  second: Settlement?,
  cents: u16,
) {
  var taxis = if second is some(next) { settled([first, next]) } else { settled([first]) }
  forget_prices(edit taxis)
  if taxis.contracts[0].rewrites.is_empty() or cents == 30_000 { return }

  taxis.contracts[0].monthly_charge = Money(0.01) * Int(cents)
  expect taxis.review(day("2030-01-01")) fails BadContract { problem: :edited_since_settled, .. }
}

// Rewritten to 146,000 km on 2026-01-01, and then back to what was signed.
fn back_to_signed() -> Fleet {
  var taxis = settled([])
  for (date, km) in [("2026-01-01", 73_000), ("2027-01-01", 100_000)] {
    taxis.contracts[0].readings.push(reading(date, km))
    _ = taxis.settle(day(date))
  }

  expect taxis.contracts[0].rewrites.map(rewrite => rewrite.price) == [10_650, 7200]
  taxis
}

test "in an older file, an earlier rewrite shows an edit that the last one can't" {
  var taxis = back_to_signed()
  forget_prices(edit taxis)
  apply(edit taxis, :months_to_the_end(36))
  expect taxis.review(day("2027-01-01")) fails BadContract { problem: :edited_since_settled, .. }
}

test "a rate that the contract's price no longer depends on may be changed" {
  var taxis = back_to_signed()
  if each(false, true) { forget_prices(edit taxis) }
  apply(edit taxis, :excess_rate(6))
  expect taxis.review(day("2027-01-01"))[0].repricing is none
  expect taxis.contracts[0].price() == 7200
}
