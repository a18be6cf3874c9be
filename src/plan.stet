// The garage's price list, and what a change of distance costs under it.
import ./term { Months }
import ./units { Km, Money, Price, PricePerKm, SignedKm }

// Work that falls due by distance, or by time if that comes first.
pub data Job { price: Price, every_km: Interval, every_months: Months? = none }

pub type Interval = Km where it >= 1

pub data Plan {
  service: Job,
  tires: Job,
  excess_per_km: PricePerKm,
  unused_per_km: PricePerKm,
  min_history_days: Size = 0,  // A car isn't projected until its readings cover this many days.
}

// How a new distance changes a contract, compared with the one that was signed. Each number is
// negative if there's less to do or to pay.
pub data Adjustment {
  extra_services: Int,
  extra_tire_changes: Int,
  charged_km: Int,  // The change in distance that no pool has offset.
  amount: Money,
}

// How many times the job falls inside a term. One that's due on the very last kilometer counts.
pub fn Job.times_due(self, months: Months, km: Km) -> Km {
  claim @is_reached(result, months, km) and not @is_reached(result + 1, months, km)

  by_distance = km / @every_km
  if @every_months is some(interval) { max(by_distance, months / interval) } else { by_distance }
}

spec fn Job.is_reached(self, visit: Int, months: Int, km: Int) -> Bool {
  visit * @every_km <= km or (@every_months is some(interval) and visit * interval <= months)
}

// Prices a move from `signed_km` to `km`. `pooled_km` is the excess that other cars have covered,
// or if it's negative, the unused distance that went to them.
pub fn Plan.adjustment(
  self,
  months: Months,
  signed_km: Km,
  km: Km,
  pooled_km: SignedKm,
) -> Adjustment {
  claim result.extra_services == @service.extra_visits(months, signed_km, km)
  claim result.extra_tire_changes == @tires.extra_visits(months, signed_km, km)
  claim result.amount.units == @cents_to_move(months, signed_km, km, pooled_km)

  // A kilometer is either pooled or priced, and never both.
  claim result.charged_km + pooled_km == km - signed_km
  claim if km == signed_km and pooled_km == 0 { result.amount == 0 }

  extra_services = @service.times_due(months, km) - @service.times_due(months, signed_km)
  extra_tire_changes = @tires.times_due(months, km) - @tires.times_due(months, signed_km)
  work = @service.price * extra_services + @tires.price * extra_tire_changes

  charged_km = km - signed_km - pooled_km
  rate = if charged_km > 0 { @excess_per_km } else { @unused_per_km }
  distance = Money.from_decimal(rate * charged_km, :half_up) else panic("fewer places always fit")

  Adjustment { extra_services, extra_tire_changes, charged_km, amount: work + distance }
}

pub spec fn Job.extra_visits(self, months: Months, signed_km: Km, km: Km) -> Int {
  @times_due(months, km) - @times_due(months, signed_km)
}

// Work is at list price, and distance that isn't pooled is priced to the nearest cent.
pub spec fn Plan.cents_to_move(self, months: Months, signed_km: Km, km: Km, pooled_km: Int) -> Int {
  excess_km = max(km - signed_km - pooled_km, 0)
  unused_km = max(signed_km + pooled_km - km, 0)
  @service.price.units * @service.extra_visits(months, signed_km, km)
    + @tires.price.units * @tires.extra_visits(months, signed_km, km)
    + (excess_km * @excess_per_km.units + 50) / 100
    - (unused_km * @unused_per_km.units + 50) / 100
}

pub proof fn driving_less_never_costs_more(
  plan: Plan,
  months: Months,
  signed_km: Km,
  pooled_km: SignedKm,
  less: Km,
  more: Km,
) {
  require less <= more

  claim plan.adjustment(months, signed_km, less, pooled_km).amount
    <= plan.adjustment(months, signed_km, more, pooled_km).amount
}
