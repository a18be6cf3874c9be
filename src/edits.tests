// Tests of editing a contract or its plan after a settlement.
import ./contract { Band }
import ./fleet { Fleet }
import ./helpers { day, sedan, signed }
import ./odometer { Reading }
import ./term { Term }
import ./units { FineMoney, Money }

// A car is read and settled this many months after the last time.
data Settlement { months: MonthsLater, km_per_month: KmPerMonth }

type MonthsLater = Int where 1 <= it <= 26
type KmPerMonth = Int where 0 <= it <= 9000
type TermMonths = Int where 1 <= it <= 48

type Edit =
  | months_from_the_start(TermMonths)
  | months_to_the_end(TermMonths)
  | start(months_after_2023: TermMonths)
  | monthly_charge(u16)
  | distance(hundreds_of_km: u16)
  | service_price(u8)
  | excess_rate(cents: u8)

fn settled(settlements: [Settlement]) -> Fleet {
  var taxis = Fleet { plans: Map.of_pairs([("sedan", sedan())]), contracts: [signed("a")] }
  taxis.contracts[0].band = Band { under_percent: 0, over_percent: 0 }

  var date = day("2025-01-01"), km = 0
  for settlement in settlements {
    date = date.plus_months(settlement.months) else panic("it's in range")
    km += settlement.months * settlement.km_per_month
    taxis.contracts[0].readings.push(Reading { date, km })
    _ = taxis.settle(date)
  }

  taxis
}

fn term_from(date: Text, months_later: Int, months: TermMonths) -> Term {
  Term { start: day(date).plus_months(months_later) else panic("it's in range"), months }
}

fn apply(edit taxis: Fleet, change: Edit) {
  edit contract = taxis.contracts[0]
  match change {
    :months_from_the_start(months) => contract.term.months = months
    :months_to_the_end(months) => contract.term = term_from("2027-01-01", -months, months)
    :start(months) => contract.term = term_from("2023-01-01", months, contract.term.months)
    :monthly_charge(charge) => contract.monthly_charge = Money(charge)
    :distance(hundreds) => contract.distance_km = Int(hundreds) * 100
    :service_price(price) => taxis.plans["sedan"].service.price = Money(price)
    :excess_rate(cents) => taxis.plans["sedan"].excess_per_km = FineMoney(0.01) * Int(cents)
  }
}

test "whenever a contract was settled, an edit leaves its price alone or is refused" (
  first: Settlement,
  second: Settlement?,
  change: Edit,
  other_change: Edit?,
) {
  var taxis = if second is some(next) { settled([first, next]) } else { settled([first]) }
  if taxis.contracts[0].rewrites.is_empty() { return }
  price = taxis.contracts[0].price()

  apply(edit taxis, change)
  apply(edit taxis, other_change else change)
  _ = taxis.review(day("2030-01-01"), held: ["a"]) catch _ { return }
  expect taxis.contracts[0].price() == price
}
