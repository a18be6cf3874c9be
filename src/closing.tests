// Tests of the sums in one contract's final bill. Closing a contract in a fleet is tested in
// fleet_close.tests.
import ./helpers { day, halfway, reading, sedan, signed, van }

fn figures_of(contract: Contract, date: Text, early_end: Text?, plan: Plan = sedan()) -> Figures {
  milestones =
    odometer.milestones(contract.term.start, contract.start_odometer_km, contract.readings)
  final_figures(contract, plan, milestones, day(date), early_end.map(ended => day(ended)))
}

fn read_on(readings: [(Text, Km)]) -> Contract {
  Contract { ..signed("a"), readings: readings.map(((date, km)) => reading(date, km)) }
}

test "an early end inside the scaled band pays for just the months used" {
  km = each(45_000, 52_000, 55_000)
  expect figures_of(halfway("a", km), "2026-01-01", "2026-01-01") == Figures {
    months_used: 12,
    driven_km: km,
    charged_km: 0,
    rate_per_km: 0,
    final_price: 3600,
    billed: 3900,
    final_bill: -300,
  }
}

test "outside that band, distance counts from the scaled signed distance" {
  // 44,999 km is a service short of 50,000.
  (km, charged_km, rate, price) =
    each((55_001, 5001, "0.0500", "3850.05"), (44_999, -5001, "0.0200", "3249.98"))
  figures = figures_of(halfway("a", km), "2026-01-01", "2026-01-01")
  expect (figures.charged_km, "{figures.rate_per_km}", "{figures.final_price}")
    == (charged_km, rate, price)
}

test "the scaled distance is rounded down, and work falls due by the months used" {
  // 13 months are 54,166 km. They reach one service by time, and the whole term reaches two.
  figures = figures_of(read_on([("2026-01-02", 0)]), "2026-01-02", "2026-01-02")
  expect (figures.months_used, figures.charged_km) == (13, -54_166)
  expect figures.final_price == 1916.68  // 3,900 - 2 × 250 - 400 - 1,083.32
}

test "after a rewrite, the band is around the new distance, and pooled distance isn't scaled" {
  var contract = halfway("a", 75_000)
  contract.rewrites.push(contract.reprice(sedan(), day("2026-01-01"), 146_000, 27_000).rewrite)
  figures = figures_of(contract, "2026-03-15", "2026-01-01")
  expect (figures.charged_km, figures.final_price, figures.billed) == (-4000, 3770, 5812.50)
}

test "no minimum history applies, and a final price is never below zero" {
  contract = Contract { ..read_on([("2025-01-02", 0)]), monthly_charge: 10 }
  figures = figures_of(contract, "2025-01-02", "2025-01-02", van())
  expect (figures.months_used, figures.final_price, figures.final_bill) == (1, 0, -10)
}

test "an early end counts the highest of its day's readings" {
  contract = read_on([("2026-01-01", 60_000), ("2026-01-01", 59_900)])
  expect figures_of(contract, "2026-01-01", "2026-01-01").driven_km == 60_000
}

test "a whole term is interpolated from a reading up to the closing" {
  contract = read_on([("2026-12-31", 119_900), ("2027-01-03", 120_200)])
  expect figures_of(contract, "2027-01-02", none) fails :no_final_reading(_)
  figures = figures_of(contract, "2027-01-03", none)
  expect (figures.months_used, figures.driven_km, figures.final_bill) == (24, 120_000, 1900)
}

test "an early end has to be inside the term, by the closing, and on the last reading" {
  edge: Text = each("2025-01-01", "2027-01-01", "2027-01-02")
  expect figures_of(read_on([(edge, 0)]), "2028-01-01", edge) fails :end_outside_term(_)

  contract = read_on([("2025-06-01", 20_000), ("2026-01-01", 50_000)])
  expect figures_of(contract, "2025-12-31", "2026-01-01") fails :end_after_closing(_)
  expect figures_of(contract, "2025-06-01", "2025-06-01") fails :end_not_last_read(_)
  expect figures_of(contract, "2026-06-01", "2026-02-01") fails :end_not_last_read(_)
  expect figures_of(signed("a"), "2026-01-01", "2026-01-01") fails :end_not_last_read(_)
}

test "a distance or a final price above its limit is refused" {
  var far = halfway("a", 1)
  far.readings.push(reading("2025-06-01", 9_999_999, 0))
  expect figures_of(far, "2026-01-01", "2026-01-01") fails :distance_too_large

  dear = Contract { ..halfway("a", 50_000), monthly_charge: 100_000_000 }
  expect figures_of(dear, "2026-01-01", "2026-01-01") fails :price_too_large
}
