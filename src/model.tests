// Runs fleets through their whole terms, a month at a time, beside a bookkeeper who knows the true
// distances and writes down every bill. The bookkeeper uses none of the library's arithmetic.
import time { Date }
import ./closing { Figures }
import ./contract { Contract, Rewrite }
import ./fleet { Fleet }
import ./helpers { day, fleet_of, signed }
import ./odometer { Reading }

type Pool = city | airport
type KmPerMonth = Int where 0 <= it <= 9000

// The numbers are those of `signed`, `sedan` and `van`. Money is in cents, and a rate is for 100
// km.
table Kind | excess_rate: Int | unused_rate: Int | min_days: Int {
  sedan    | 500              | 200              | 0
  van      | 725              | 315              | 75
}

data Account {
  kind: Kind,
  driven_km: Int = 0,
  agreed_km: Int = 100_000,
  pooled_km: Int = 0,
  monthly_charge: Int = 30_000,
  paid: Int = 30_000,
  days_read: Int = 0,
  is_closed: Bool = false,
  waiting_km: Int = 0,  // Once it's closed, what's charged and unmatched. Credits are negative.
  rebated: Int = 0,
}

fn Account.work_cost(self, km: Int, months: Int = 24) -> Int {
  var services = 0, tire_changes = 0
  match @kind {
    :sedan => {
      while (services + 1) * 15_000 <= km or (services + 1) * 12 <= months { services += 1 }
      while (tire_changes + 1) * 40_000 <= km { tire_changes += 1 }
      services * 25_000 + tire_changes * 40_000
    }
    :van => {
      while (services + 1) * 20_000 <= km { services += 1 }
      while (tire_changes + 1) * 50_000 <= km or (tire_changes + 1) * 18 <= months {
        tire_changes += 1
      }

      services * 38_000 + tire_changes * 70_000
    }
  }
}

fn Account.fair_price(self) -> Int { @price_for(24, 100_000, @agreed_km) }

fn Account.price_for(self, months: Int, signed_km: Int, priced_km: Int) -> Int {
  km = priced_km - signed_km - @pooled_km
  distance = if km > 0 {
    (km * @kind.excess_rate + 50) / 100
  } else {
    (km * @kind.unused_rate - 50) / 100
  }

  max(30_000 * months + @work_cost(priced_km, months) - @work_cost(signed_km, months) + distance, 0)
}

// The part of a move to this distance that's left once it has undone any earlier charge or credit.
fn Account.new_km(self, projected_km: Int) -> Int {
  moved_km = projected_km - @agreed_km
  settled_km = @agreed_km - 100_000 - @pooled_km
  if moved_km * settled_km >= 0 { return moved_km }
  if moved_km.abs() > settled_km.abs() { moved_km + settled_km } else { 0 }
}

// Checks and books a rewrite, and returns the distance that it took from the pool.
fn Account.book(edit self, rewrite: Rewrite, projected_km: Int) -> Int {
  moved_km = projected_km - @agreed_km
  received_km = rewrite.pooled_km - @pooled_km
  expect min(moved_km, 0) <= received_km <= max(moved_km, 0)
  expect received_km.abs() <= @new_km(projected_km).abs()

  // The price moves by no more than the new distance alone is worth, and never the other way.
  worth = @work_cost(projected_km)
    - @work_cost(@agreed_km)
    + moved_km.sign() * (moved_km.abs() * @kind.excess_rate).ceil_div(100)
  change =
    rewrite.catch_up.units + (rewrite.monthly_charge.units - @monthly_charge) * rewrite.months_left
  expect min(worth, 0) <= change <= max(worth, 0)

  @agreed_km = projected_km
  @pooled_km += received_km
  @monthly_charge = rewrite.monthly_charge.units
  @paid += rewrite.catch_up.units
  expect @monthly_charge == @fair_price() / 24
  expect @paid >= 0
  received_km
}

// Checks and books a final bill.
fn Account.close(edit self, months: Int, figures: Figures) {
  signed_km = 100_000 * months / 24
  agreed_km = @agreed_km * months / 24
  priced_km = if agreed_km * 9 <= @driven_km * 10 <= agreed_km * 11 {
    agreed_km
  } else {
    @driven_km
  }

  expect (figures.months_used, figures.driven_km, figures.billed.units)
    == (months, @driven_km, @paid)

  @paid += figures.final_bill.units
  expect @paid == @price_for(months, signed_km, priced_km) and @paid == figures.final_price.units
  @is_closed = true
  @waiting_km = priced_km - signed_km - @pooled_km
}

// The car, kilometers and cents of each rebate that's due when the account at `at` is closed.
fn book_rebates(edit accounts: List<Account>, cars: [Car], at: Int) -> List<(Text, Int, Int)> {
  var rebates = List<(Text, Int, Int)>()
  for other in 0..cars.size {
    if cars[at].pool is none or cars[at].pool != cars[other].pool { continue }
    if accounts[at].waiting_km * accounts[other].waiting_km >= 0 { continue }
    (high, low) = if accounts[at].waiting_km > 0 { (at, other) } else { (other, at) }
    rate = cars[high].kind.excess_rate - cars[low].kind.unused_rate
    if rate <= 0 { continue }

    km = min(accounts[high].waiting_km, -accounts[low].waiting_km)
    cents = min((km * rate + 50) / 100, accounts[high].paid - accounts[high].rebated)
    accounts[high].waiting_km -= km
    accounts[low].waiting_km += km
    accounts[high].rebated += cents
    rebates.push(("car {other}", km, cents))
  }

  rebates
}

fn close_car(
  edit fleet: Fleet,
  edit accounts: List<Account>,
  cars: [Car],
  at: Int,
  months: Int,
  date: Date,
) {
  early_end = if months < 24 { day("2025-01-01").plus_months(months) } else { none }
  closing = fleet.close("car {at}", date, early_end).closing
  accounts[at].close(months, closing.figures)
  expect closing.rebates.map(rebate => (rebate.car, Int(rebate.km), rebate.amount.units))
    == book_rebates(edit accounts, cars, at)
}

data Trade { pool: Pool, new_km: Int, received_km: Int }

// The pool's cars receive just what they give, and that's all of the smaller side's new distance.
fn check_pool(trades: [Trade]) {
  excess_km = trades.sum(trade => max(trade.new_km, 0))
  unused_km = trades.sum(trade => max(-trade.new_km, 0))
  expect trades.sum(trade => trade.received_km) == 0
  expect trades.sum(trade => max(trade.received_km, 0)) == min(excess_km, unused_km)
}

// How a car is driven for four months. Its odometer may be replaced in the first of them.
data Season { km_per_month: KmPerMonth, fitted_km: u16? }
data Car { kind: Kind, pool: Pool?, seasons: [Season; 6] }

type SaleMonth = Int where 1 <= it <= 23
type Delay = Int where 0 <= it <= 3

// A car is sold after this many months, and is billed and reviewed until its closing is entered.
data Sale { months: SaleMonth, months_late: Delay }

// For each month, which of the cars are held back from its settlement.
type Holds = [[Bool; 6]; 24]

fn run_fleet(
  cars: [Car],
  skips_review: [Bool; 24],
  sales: [Sale?; 6] = [none; 6],
  holds: Holds = [[false; 6]; 24],
) {
  var fleet = fleet_of(List.filled_by(cars.size, at => {
    Contract { ..signed("car {at}", cars[at].pool?.name), plan: cars[at].kind.name }
  }))

  var accounts = cars.map(car => Account { kind: car.kind }), dials = List.filled(cars.size, 0)

  start = day("2025-01-01")
  for month in 0..24 {
    date = start.plus_months(month + 1) else panic("it's in range")
    for at, car in cars {
      if month < 23 and not accounts[at].is_closed {
        accounts[at].paid += accounts[at].monthly_charge
      }

      if sales[at] is some(sale) and month >= sale.months { continue }

      season = car.seasons[month / 4]
      dials[at] += season.km_per_month
      var reading = Reading { date, km: dials[at] }
      if month % 4 == 0 and season.fitted_km is some(km) {
        dials[at] = km
        reading.new_odometer_km = dials[at]
      }

      fleet.contracts[at].readings.push(reading)

      accounts[at].driven_km += season.km_per_month
      accounts[at].days_read = time.days_between(start, date)
    }

    for at in reverse 0..cars.size {
      if sales[at] is some(sale) and min(sale.months + sale.months_late, 24) == month + 1 {
        close_car(edit fleet, edit accounts, cars, at, sale.months, date)
      }
    }

    if skips_review[month] { continue }

    var held = List<Text>()
    for at in 0..cars.size {
      if holds[month][at] { held.push("car {at}") }
    }

    var trades = List<Trade>()
    for at, finding in fleet.settle(date, held) {
      edit account = accounts[at]
      days = account.days_read
      expect (finding.closed_on is not none) == account.is_closed
      expect finding.held == (holds[month][at] and not account.is_closed)
      if account.is_closed or days < account.kind.min_days {
        expect finding.projected_km is none and finding.repricing is none
        continue
      }

      km = account.driven_km * 730 / days
      is_in_band = account.agreed_km * 9 <= km * 10 <= account.agreed_km * 11
      expect finding.projected_km == km
      expect (finding.repricing is none) == (is_in_band or holds[month][at])

      repricing = finding.repricing else continue
      new_km = account.new_km(km)
      received_km = account.book(repricing.rewrite, km)
      match cars[at].pool {
        some(pool) => trades.push(Trade { pool, new_km, received_km })
        none => expect received_km == 0
      }
    }

    for pool in Pool.all { check_pool(trades.filter(trade => trade.pool == pool)) }
  }

  for at in 0..cars.size {
    if accounts[at].is_closed { continue }
    expect accounts[at].paid == accounts[at].fair_price()
    close_car(edit fleet, edit accounts, cars, at, 24, day("2027-01-01"))
  }

  expect fleet.settle(day("2027-01-01")).all(finding => finding.repricing is none)
}

test "each car pays for its distance once, whenever it's reviewed" (
  cars: [Car; 6],
  skips_review: [Bool; 24],
) {
  run_fleet(cars, skips_review)
}

test "each car's bills come to its final price, and its pool is rebated, whenever it's sold" (
  cars: [Car; 6],
  skips_review: [Bool; 24],
  sales: [Sale?; 6],
) {
  run_fleet(cars, skips_review, sales)
}

test "a held car isn't billed, and its bills still add up in the end" (
  cars: [Car; 6],
  sales: [Sale?; 6],
  holds: Holds,
) {
  run_fleet(cars, [false; 24], sales, holds)
}

fn city_car(kind: Kind, paces: [KmPerMonth; 6]) -> Car {
  var seasons = [Season { km_per_month: 0, fitted_km: 0 }; 6]
  for at, pace in paces { seasons[at].km_per_month = pace }
  Car { kind, pool: :city, seasons }
}

test "each car pays for its distance once, as a pool's busy and idle cars keep changing places" {
  kind = each(Kind.all)
  run_fleet(
    [
      city_car(:sedan, [9000, 0, 0, 0, 9000, 9000]),
      city_car(kind, [500, 9000, 9000, 9000, 0, 0]),
      city_car(kind, [2001, 7003, 101, 8999, 303, 9000]),
    ],
    [false; 24],
  )
}

test "the bills and rebates add up when a pool's cars are sold at different times" {
  kind = each(Kind.all)
  run_fleet(
    [
      city_car(:sedan, [9000, 0, 0, 0, 9000, 9000]),
      city_car(kind, [500, 9000, 9000, 9000, 0, 0]),
      city_car(kind, [2001, 7003, 101, 8999, 303, 9000]),
      city_car(:van, [1001; 6]),
    ],
    [each(false, true); 24],
    [
      Sale { months: each(3, 14, 23), months_late: 2 },
      Sale { months: each(7, 18), months_late: 0 },
      none,
      Sale { months: 11, months_late: 1 },
      none,
      none,
    ],
  )
}

test "the bills add up when a pool's cars take turns to be held" {
  months_each = each(1, 3, 8)
  var holds = [[false; 6]; 24]
  for month in 0..24 { holds[month][month / months_each % 3] = true }
  run_fleet(
    [
      city_car(:sedan, [9000, 0, 0, 0, 9000, 9000]),
      city_car(:van, [500, 9000, 9000, 9000, 0, 0]),
      city_car(:sedan, [2001, 7003, 101, 8999, 303, 9000]),
    ],
    [false; 24],
    holds: holds,
  )
}

test "the bills add up when a car's credits come to more than its price" {
  run_fleet([city_car(:van, [0; 6]), city_car(:van, [7844, 0, 0, 0, 0, 0])], [false; 24])
}
