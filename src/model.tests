// Runs fleets through their whole terms, a month at a time, beside a bookkeeper who knows the true
// distances and writes down every bill. The bookkeeper uses none of the library's arithmetic.
import time { Date }
import ./contract { Contract, Rewrite }
import ./fleet { Fleet }
import ./helpers { day, sedan, signed, van }
import ./odometer { Reading }

type Pool = city | airport
type KmPerMonth = Int where 0 <= it <= 9000

// The numbers are those of `signed`, `sedan` and `van`. Money is in cents, and a rate is for 100
// km.
table Kind | excess_rate: Int | unused_rate: Int | min_days: Int {
  sedan    | 500              | 200              | 0
  van      | 725              | 315              | 75
}

data Account {
  kind: Kind,
  driven_km: Int = 0,
  agreed_km: Int = 100_000,
  pooled_km: Int = 0,
  monthly_charge: Int = 30_000,
  paid: Int = 30_000,
}

fn Account.work_cost(self, km: Int) -> Int {
  var services = 0, tire_changes = 0
  match @kind {
    :sedan => {
      while (services + 1) * 15_000 <= km or (services + 1) * 12 <= 24 { services += 1 }
      while (tire_changes + 1) * 40_000 <= km { tire_changes += 1 }
      services * 25_000 + tire_changes * 40_000
    }
    :van => {
      while (services + 1) * 20_000 <= km { services += 1 }
      while (tire_changes + 1) * 50_000 <= km or (tire_changes + 1) * 18 <= 24 { tire_changes += 1 }
      services * 38_000 + tire_changes * 70_000
    }
  }
}

fn Account.fair_price(self) -> Int {
  km = @agreed_km - 100_000 - @pooled_km
  distance = if km > 0 {
    (km * @kind.excess_rate + 50) / 100
  } else {
    (km * @kind.unused_rate - 50) / 100
  }

  max(720_000 + @work_cost(@agreed_km) - @work_cost(100_000) + distance, 0)
}

// The part of a move to this distance that's left once it has undone any earlier charge or credit.
fn Account.new_km(self, projected_km: Int) -> Int {
  moved_km = projected_km - @agreed_km
  settled_km = @agreed_km - 100_000 - @pooled_km
  if moved_km * settled_km >= 0 { return moved_km }
  if moved_km.abs() > settled_km.abs() { moved_km + settled_km } else { 0 }
}

// Checks and books a rewrite, and returns the distance that it took from the pool.
fn Account.book(edit self, rewrite: Rewrite, projected_km: Int) -> Int {
  moved_km = projected_km - @agreed_km
  received_km = rewrite.pooled_km - @pooled_km
  expect min(moved_km, 0) <= received_km <= max(moved_km, 0)
  expect received_km.abs() <= @new_km(projected_km).abs()

  // The price moves by no more than the new distance alone is worth, and never the other way.
  worth = @work_cost(projected_km)
    - @work_cost(@agreed_km)
    + moved_km.sign() * (moved_km.abs() * @kind.excess_rate).ceil_div(100)
  change =
    rewrite.catch_up.units + (rewrite.monthly_charge.units - @monthly_charge) * rewrite.months_left
  expect min(worth, 0) <= change <= max(worth, 0)

  @agreed_km = projected_km
  @pooled_km += received_km
  @monthly_charge = rewrite.monthly_charge.units
  @paid += rewrite.catch_up.units
  expect @monthly_charge == @fair_price() / 24
  expect @paid >= 0
  received_km
}

data Trade { pool: Pool, new_km: Int, received_km: Int }

// The pool's cars receive just what they give, and that's all of the smaller side's new distance.
fn check_pool(trades: [Trade]) {
  excess_km = trades.sum(trade => max(trade.new_km, 0))
  unused_km = trades.sum(trade => max(-trade.new_km, 0))
  expect trades.sum(trade => trade.received_km) == 0
  expect trades.sum(trade => max(trade.received_km, 0)) == min(excess_km, unused_km)
}

// How a car is driven for four months. Its odometer may be replaced in the first of them.
data Season { km_per_month: KmPerMonth, fitted_km: u16? }
data Car { kind: Kind, pool: Pool?, seasons: [Season; 6] }

fn run_fleet(cars: [Car], skips_review: [Bool; 24]) {
  var fleet = Fleet {
    plans: Map.of_pairs([("sedan", sedan()), ("van", van())]),
    contracts: List.filled_by(cars.size, at => {
      Contract { ..signed("car {at}", cars[at].pool?.name), plan: cars[at].kind.name }
    }),
  }

  var accounts = cars.map(car => Account { kind: car.kind }), dials = List.filled(cars.size, 0)

  start = day("2025-01-01")
  for month in 0..24 {
    date = start.plus_months(month + 1) else panic("it's in range")
    for at, car in cars {
      season = car.seasons[month / 4]
      dials[at] += season.km_per_month
      var reading = Reading { date, km: dials[at] }
      if month % 4 == 0 and season.fitted_km is some(km) {
        dials[at] = km
        reading.new_odometer_km = dials[at]
      }

      fleet.contracts[at].readings.push(reading)

      accounts[at].driven_km += season.km_per_month
      if month < 23 { accounts[at].paid += accounts[at].monthly_charge }
    }

    if skips_review[month] { continue }

    var trades = List<Trade>()
    for at, finding in fleet.settle(date) {
      edit account = accounts[at]
      days = time.days_between(start, date)
      if days < account.kind.min_days {
        expect finding.projected_km is none and finding.repricing is none
        continue
      }

      km = account.driven_km * 730 / days
      is_in_band = account.agreed_km * 9 <= km * 10 <= account.agreed_km * 11
      expect finding.projected_km == km
      expect (finding.repricing is none) == is_in_band

      repricing = finding.repricing else continue
      new_km = account.new_km(km)
      received_km = account.book(repricing.rewrite, km)
      match cars[at].pool {
        some(pool) => trades.push(Trade { pool, new_km, received_km })
        none => expect received_km == 0
      }
    }

    for pool in Pool.all { check_pool(trades.filter(trade => trade.pool == pool)) }
  }

  for account in accounts { expect account.paid == account.fair_price() }
}

test "each car pays for its distance once, whenever it's reviewed" (
  cars: [Car; 6],
  skips_review: [Bool; 24],
) {
  run_fleet(cars, skips_review)
}

fn city_car(kind: Kind, paces: [KmPerMonth; 6]) -> Car {
  var seasons = [Season { km_per_month: 0, fitted_km: 0 }; 6]
  for at, pace in paces { seasons[at].km_per_month = pace }
  Car { kind, pool: :city, seasons }
}

test "that holds when a pool's busy and idle cars keep changing places" {
  kind = each(Kind.all)
  run_fleet(
    [
      city_car(:sedan, [9000, 0, 0, 0, 9000, 9000]),
      city_car(kind, [500, 9000, 9000, 9000, 0, 0]),
      city_car(kind, [2001, 7003, 101, 8999, 303, 9000]),
    ],
    [false; 24],
  )
}

test "that holds when a car's credits come to more than its price" {
  run_fleet([city_car(:van, [0; 6]), city_car(:van, [7844, 0, 0, 0, 0, 0])], [false; 24])
}
