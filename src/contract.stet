// One car's contract: what was signed, how it has been rewritten since, and how to reprice it.
import time { Date }
import ./closing { Closing }
import ./odometer { Reading }
import ./plan { Adjustment, Plan }
import ./term { Months, MonthsLeft, Term }
import ./units { Km, Money, Price, SignedKm, SignedPrice }

pub type Hundredths = Decimal(2)
pub type Percent = Hundredths where 0 <= it <= 1_000_000

// How far a projection may be from the agreed distance. Both edges are inside the band.
pub data Band { under_percent: Percent, over_percent: Percent }

// `distance_km` and `monthly_charge` stay as they were signed. The last rewrite has today's.
pub data Contract {
  car: Text,
  plan: Text,
  pool: Text? = none,
  term: Term,
  distance_km: Km,
  monthly_charge: Price,
  band: Band,
  start_odometer_km: Km,
  readings: List<Reading> = [],
  rewrites: List<Rewrite> = [],
  closing: Closing? = none,
}

pub data Rewrite {
  date: Date,
  distance_km: Km,
  pooled_km: SignedKm,    // All that the car has received from its pool so far, less what it gave.
  catch_up: SignedPrice,  // Billed once. It's a refund if it's negative.
  monthly_charge: Price,
  months_left: MonthsLeft,  // The months that hadn't been billed yet, and so take the new charge.
  price: Price? = none,     // The whole term's, as it was settled. Older files don't have it.
}

// A rewrite, with the figures that explain it. The prices are for the whole term.
pub data Repricing { rewrite: Rewrite, adjustment: Adjustment, old_price: Money, new_price: Price }

pub data PriceTooLarge {}

pub fn Band.allows(self, agreed_km: Km, projected_km: Km) -> Bool {
  claim result == is_in_band(self, agreed_km, projected_km)

  // A contract that has just been rewritten is left alone.
  claim if projected_km == agreed_km { result }

  percent = if projected_km > agreed_km { @over_percent } else { @under_percent }
  Hundredths((projected_km - agreed_km).abs() * 100) <= percent * agreed_km
}

pub spec fn is_in_band(band: Band, agreed_km: Int, km: Int) -> Bool {
  agreed_km * (10_000 - band.under_percent.units)
    <= km * 10_000
    <= agreed_km * (10_000 + band.over_percent.units)
}

// The first day that the contract no longer covers.
pub fn Contract.end(self) -> Date { @early_end() else @term.end() }

internal fn Contract.early_end(self) -> Date? { @closing?.ended_early }

// What's billed for each month that's still to come.
pub fn Contract.current_charge(self) -> Price {
  claim result == if @closing is none { @agreed_charge() } else { 0 }

  if @closing is none { @agreed_charge() } else { 0 }
}

// What the contract costs in all, as things stand. Rebates are the pool's, and aren't taken off.
pub fn Contract.price(self) -> Money {
  claim result.units == (@closing?.figures.final_price.units else @cents_billed_in_all(@rewrites))

  closing = @closing else return @agreed_price()
  closing.figures.final_price
}

// Claims read a contract through these three, so each has a claim of its own.
pub fn Contract.agreed_km(self) -> Km {
  claim result
    == if @rewrites.size == 0 { @distance_km } else { @rewrites[@rewrites.size - 1].distance_km }

  @rewrites.last()?.distance_km else @distance_km
}

pub fn Contract.pooled_km(self) -> SignedKm {
  claim result == if @rewrites.size == 0 { 0 } else { @rewrites[@rewrites.size - 1].pooled_km }

  @rewrites.last()?.pooled_km else 0
}

internal fn Contract.agreed_charge(self) -> Price {
  claim result
    == if @rewrites.size == 0 {
      @monthly_charge
    } else {
      @rewrites[@rewrites.size - 1].monthly_charge
    }

  @rewrites.last()?.monthly_charge else @monthly_charge
}

// What the whole term costs, leaving any closing aside: every monthly charge and every catch-up.
internal fn Contract.agreed_price(self) -> Money {
  claim result.units == @cents_billed_in_all(@rewrites)

  @add_up_bills((_, _) => true) else panic("every total was accepted")
}

// Adds up the whole term's bills, and shows `accepts` each rewrite with the total as that left it.
// Returns none as soon as one isn't accepted.
fn Contract.add_up_bills(self, accepts: fn(Rewrite, Money) -> Bool) -> Money? {
  var total: Money = @monthly_charge * @term.months, charge = @monthly_charge
  for at, rewrite in @rewrites {
    invariant charge == (@rewrites[..at].last()?.monthly_charge else @monthly_charge)
    invariant total.units == @cents_billed_in_all(@rewrites[..at])

    total += rewrite.catch_up + (rewrite.monthly_charge - charge) * rewrite.months_left
    charge = rewrite.monthly_charge
    if not accepts(rewrite, total) { return none }
  }

  total
}

// All that's billed up to and including this date, which can't be before the last rewrite.
internal fn Contract.billed_by(self, date: Date) -> Money {
  claim result.units == @cents_billed_by(date)

  @agreed_price() - @agreed_charge() * @term.months_left(date)
}

pub spec fn Contract.cents_billed_by(self, date: Date) -> Int {
  @cents_billed_in_all(@rewrites) - @agreed_charge().units * @term.bills_after(date)
}

// What the garage bills from the start to the end of the term, if these are the rewrites.
pub spec fn Contract.cents_billed_in_all(self, rewrites: [Rewrite]) -> Int {
  last = rewrites.last() else return @monthly_charge.units * @term.months
  earlier = rewrites[..rewrites.size - 1]
  replaced_charge = earlier.last()?.monthly_charge else @monthly_charge
  billed_before = @cents_billed_in_all(earlier) - replaced_charge.units * last.months_left
  billed_before + last.catch_up.units + last.monthly_charge.units * last.months_left
}

// The excess that a rewrite to `km` would newly charge for, or if it's negative, the unused
// distance that it would newly credit. Only this may be pooled, since the rest is settled, or just
// undoes an earlier charge or credit.
internal fn Contract.unsettled_km(self, km: Km) -> SignedKm {
  claim min(km - @agreed_km(), 0) <= result <= max(km - @agreed_km(), 0)
  claim result == @newly_priced_km(km, @pooled_km())

  covered_km = @distance_km + @pooled_km()
  new_excess = km - max(@agreed_km(), covered_km)
  new_unused = min(@agreed_km(), covered_km) - km
  if new_excess > 0 { new_excess } else if new_unused > 0 { -new_unused } else { 0 }
}

// The kilometers that are charged for at this distance, or credited if it's negative.
pub spec fn Contract.priced_km(self, km: Int, pooled_km: Int) -> Int {
  km - @distance_km - pooled_km
}

// How far such a charge goes beyond any that's settled, or if it's negative, such a credit.
pub spec fn Contract.newly_priced_km(self, km: Int, pooled_km: Int) -> Int {
  settled = @priced_km(@agreed_km(), @pooled_km())
  priced = @priced_km(km, pooled_km)
  max(priced - max(settled, 0), 0) + min(priced - min(settled, 0), 0)
}

// Prices the contract as if it had been for `km` from the start. `offset_km` is the part of
// `unsettled_km(km)` that its pool offsets.
internal fn Contract.reprice(
  self,
  plan: Plan,
  date: Date,
  km: Km,
  offset_km: SignedKm,
) -> Repricing {
  claim succeeds == @fits_money_limit(plan, date, km, @pooled_km() + offset_km)
  claim if succeeds {
    result.rewrite.date == date
      and result.rewrite.months_left == @term.bills_after(date)
      and result.rewrite.distance_km == km
      and result.rewrite.pooled_km == @pooled_km() + offset_km
  }

  // Earlier charges have no part in the new price, so nothing that they covered is in it twice.
  claim if succeeds { @is_priced_by(plan, result) }

  // Past and future bills add up to the new price.
  claim if succeeds {
    @cents_billed_in_all(@rewrites + [result.rewrite]) == result.new_price.units
  }

  // A refund is never more than has been billed.
  claim if succeeds { @can_refund(result.rewrite) }

  pooled_km: SignedKm = @pooled_km() + offset_km
  adjustment = plan.adjustment(@term.months, @distance_km, km, pooled_km)
  new_price = Price.of(@adjusted_price(@term.months, adjustment)) else fail PriceTooLarge {}

  // The catch-up takes the cents that don't divide evenly among the months.
  monthly_charge = new_price.div(@term.months, :down)
  months_left = @term.months_left(date)
  catch_up = SignedPrice.of(new_price - @billed_by(date) - monthly_charge * months_left)
    else fail PriceTooLarge {}

  rewrite = Rewrite {
    date,
    distance_km: km,
    pooled_km,
    catch_up,
    monthly_charge,
    months_left,
    price: new_price,
  }

  Repricing { rewrite, adjustment, old_price: @agreed_price(), new_price }
}

// What the whole term costs at this distance, with this much of it pooled.
pub spec fn Contract.cents_due(self, plan: Plan, km: Km, pooled_km: Int) -> Int {
  change = plan.cents_to_move(@term.months, @distance_km, km, pooled_km)
  max(@monthly_charge.units * @term.months + change, 0)
}

// The new charge, and every figure that explains it, follow from this plan.
pub spec fn Contract.is_priced_by(self, plan: Plan, repricing: Repricing) -> Bool {
  Repricing { rewrite, adjustment, old_price, new_price } = repricing
  km = rewrite.distance_km
  new_price.units == @cents_due(plan, km, rewrite.pooled_km)
    and rewrite.price == new_price
    and rewrite.monthly_charge.units == new_price.units / @term.months
    and old_price.units == @cents_billed_in_all(@rewrites)
    and adjustment.extra_services == plan.service.extra_visits(@term.months, @distance_km, km)
    and adjustment.extra_tire_changes == plan.tires.extra_visits(@term.months, @distance_km, km)
    and adjustment.charged_km == @priced_km(km, rewrite.pooled_km)
    and adjustment.amount.units
      == plan.cents_to_move(@term.months, @distance_km, km, rewrite.pooled_km)
}

// Neither the new price nor the catch-up would be above 1,000,000,000.
pub spec fn Contract.fits_money_limit(
  self,
  plan: Plan,
  date: Date,
  km: Km,
  pooled_km: Int,
) -> Bool {
  opaque
  price = @cents_due(plan, km, pooled_km)
  later_bills = (price / @term.months - @agreed_charge().units) * @term.bills_after(date)
  catch_up = price - @cents_billed_in_all(@rewrites) - later_bills
  price <= 100_000_000_000 and catch_up.abs() <= 100_000_000_000
}

// If the rewrite's catch-up is a refund, it's no more than has been billed.
pub spec fn Contract.can_refund(self, rewrite: Rewrite) -> Bool {
  opaque
  -rewrite.catch_up.units
    <= @cents_billed_in_all(@rewrites) - @agreed_charge().units * rewrite.months_left
}

// Whether the price that was settled is still the one that the bills add up to, and the one that
// this plan gives. If the signed figures or the plan have been edited since, repricing from the
// start would bill settled distance again.
pub fn Contract.matches_settled_price(self, plan: Plan) -> Bool {
  claim result
    == (@rewrites_record_the_bills()
      and @cents_billed_in_all(@rewrites) == @cents_due(plan, @agreed_km(), @pooled_km()))

  settled_price = @recorded_price() else return false
  adjustment = plan.adjustment(@term.months, @distance_km, @agreed_km(), @pooled_km())
  settled_price == @adjusted_price(@term.months, adjustment)
}

// The agreed price, or none if the bills no longer come to what a rewrite recorded. They're worked
// out from the signed figures too, so an edit can move them along with the plan's price, and only
// the rewrites show that.
fn Contract.recorded_price(self) -> Money? {
  claim (result is not none) == @rewrites_record_the_bills()
  claim if result is some(price) { price.units == @cents_billed_in_all(@rewrites) }

  @add_up_bills((rewrite, total) => rewrite.records(total, @term.months))
}

// If a rewrite has no price, its monthly charge still gives that to within a cent a month.
fn Rewrite.records(self, total: Money, months: Months) -> Bool {
  (@price else total) == total and @monthly_charge == total.div(months, :down)
}

// As each rewrite left them, the bills add up to its price, and give its monthly charge.
internal spec fn Contract.rewrites_record_the_bills(self) -> Bool {
  every at, rewrite in @rewrites {
    rewrite.is_for(@cents_billed_in_all(@rewrites[..at + 1]), @term.months)
  }
}

// The name that other programs' claims know that by.
pub spec fn Contract.has_settled_bills(self) -> Bool { @rewrites_record_the_bills() }

spec fn Rewrite.is_for(self, cents: Int, months: Months) -> Bool {
  @monthly_charge.units == cents / months and if @price is some(price) { price.units == cents }
}

// The signed charge for these months, with the adjustment. Credits at list prices can outweigh a
// discounted contract, which then costs nothing.
internal fn Contract.adjusted_price(self, months: Months, adjustment: Adjustment) -> Money {
  max(@monthly_charge * months + adjustment.amount, 0)
}
