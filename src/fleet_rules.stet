// The terms that the claims on the library's calls are stated in. None of this runs.
part of fleet

// The records agree with each other, and each contract is fit to review.
pub spec fn Fleet.is_sound(self, date: Date) -> Bool {
  audit.are_consistent(@contracts, date) and every contract in @contracts { @can_review(contract) }
}

// The fleet is sound, it has the held cars, and no other car's projection is outside its band.
pub spec fn Fleet.is_settled(self, date: Date, held: [Text]) -> Bool {
  @is_sound(date)
    and names.has_cars(@contracts, held)
    and every contract in @contracts { @is_up_to_date(contract, date, held) }
}

spec fn Fleet.is_up_to_date(self, contract: Contract, date: Date, held: [Text]) -> Bool {
  km = @expected_km(contract, date) else return true
  0 <= km <= 9_999_999
    and (held.has(contract.car) or is_in_band(contract.band, contract.agreed_km(), km))
}

// The contract has sound readings, and a plan that still gives the price that was settled, and
// the figures of any closing.
pub spec fn Fleet.can_review(self, contract: Contract) -> Bool {
  opaque
  plan = @plans.get(contract.plan) else return false
  contract.rewrites_record_the_bills()
    and contract.cents_billed_in_all(contract.rewrites)
      == contract.cents_due(plan, contract.agreed_km(), contract.pooled_km())
    and odometer.are_sound(contract.term.start, contract.start_odometer_km, contract.readings)
    and if contract.closing is some(recorded) { closing.is_due(recorded, contract, plan) }
}

// The projection is within its limit, and so is any rewrite, however much of it the pool offsets.
pub spec fn Fleet.fits_limits(self, contract: Contract, date: Date, held: [Text]) -> Bool {
  plan = @plans.get(contract.plan) else return false
  km = @expected_km(contract, date) else return true
  if not (0 <= km <= 9_999_999) { return false }
  offered = contract.newly_priced_km(km, contract.pooled_km())
  held.has(contract.car)
    or is_in_band(contract.band, contract.agreed_km(), km)
    or every drawn in min(offered, 0)..=max(offered, 0) {
      contract.fits_money_limit(plan, date, km, contract.pooled_km() + drawn)
    }
}

// The finding has the contract's car, its distance before the review, and the day of any closing.
pub spec fn describes(contract: Contract, finding: Finding) -> Bool {
  finding.car == contract.car
    and finding.agreed_km == contract.agreed_km()
    and finding.closed_on == contract.closing?.date
}

// The projection that all of the contract's readings and its own plan give, if it's open.
pub spec fn Fleet.expected_km(self, contract: Contract, date: Date) -> Int? {
  opaque
  if contract.closing is not none { return none }
  plan = try @plans.get(contract.plan)
  history = odometer.history(contract.start_odometer_km, contract.readings)
  projection.expected_km(contract.term, history, date, plan.min_history_days)
}

// Whatever the pace, a projection can't contradict a reading from on or before the review.
pub spec fn erases_no_distance(contract: Contract, date: Date, projected_km: Km?) -> Bool {
  opaque
  km = projected_km else return true
  every (day, driven_km) in odometer.history(contract.start_odometer_km, contract.readings) {
    day > date or projection.is_consistent(km, contract.term, day, driven_km)
  }
}

// No kilometer on a car's odometer is counted in both a contract and its renewal.
pub spec fn counts_no_km_twice(contracts: [Contract], findings: [Finding]) -> Bool {
  opaque
  findings.size == contracts.size and every i in 0..findings.size {
    every j in 0..findings.size {
      if renewals.is_renewal(contracts, contracts[i], contracts[j])
          and counted_km(contracts[j], findings[j].projected_km) is not none {
        counted_km(contracts[i], findings[i].projected_km) is some(km)
          and km <= km_before_renewal(contracts[i], contracts[j])
      }
    }
  }
}

// The distance that a contract was closed with, or else its projection.
spec fn counted_km(contract: Contract, projected_km: Km?) -> Km? {
  if contract.closing is some(recorded) { recorded.figures.driven_km } else { projected_km }
}

// The distance from a contract's start to the point on the odometer that its renewal counts from.
spec fn km_before_renewal(contract: Contract, renewal: Contract) -> Int {
  so_far = contract.readings.filter(reading => reading.date <= renewal.term.start)
  renewal.start_odometer_km
    - contract.start_odometer_km
    + so_far.sum(reading => reading.km_taken_off())
}

// A contract is rewritten just when it isn't held and its projection is outside its band, and then
// to that distance.
pub spec fn follows_band(contract: Contract, finding: Finding) -> Bool {
  if not finding.held
      and finding.projected_km is some(km)
      and not is_in_band(contract.band, contract.agreed_km(), km) {
    finding.repricing is some(repricing) and repricing.rewrite.distance_km == km
  } else {
    finding.repricing is none
  }
}

// A held car's open contracts are marked as held, and no others are. None of its contracts is
// rewritten.
pub spec fn respects_holds(contract: Contract, finding: Finding, held: [Text]) -> Bool {
  finding.held == (held.has(contract.car) and contract.closing is none)
    and if held.has(finding.car) { finding.repricing is none }
}

// A closed contract is neither projected nor rewritten.
pub spec fn leaves_closed_alone(contract: Contract, finding: Finding) -> Bool {
  if contract.closing is not none { finding.projected_km is none and finding.repricing is none }
}

// With the rewrite, the contract's bills add up to the new price, and no more is refunded than was
// billed.
pub spec fn bills_add_up(contract: Contract, finding: Finding) -> Bool {
  repricing = finding.repricing else return true
  contract.cents_billed_in_all(contract.rewrites + [repricing.rewrite]) == repricing.new_price.units
    and contract.can_refund(repricing.rewrite)
}

// If the contract has this finding's rewrite, its bills as they then stood add up to the reported
// price. Until there's another rewrite, that's also the price that its plan gives.
spec fn Fleet.keeps_price(self, contract: Contract, finding: Finding) -> Bool {
  Repricing { rewrite, new_price, .. } = finding.repricing else return true
  plan = @plans.get(contract.plan) else return false
  (every at, recorded in contract.rewrites {
    if recorded == rewrite {
      contract.cents_billed_in_all(contract.rewrites[..at + 1]) == new_price.units
    }
  })
    and if contract.rewrites.last() == rewrite {
      contract.cents_due(plan, rewrite.distance_km, rewrite.pooled_km) == new_price.units
    }
}

// The new monthly charge is for just the bills that fall due after the review.
pub spec fn takes_effect_after(date: Date, contract: Contract, finding: Finding) -> Bool {
  opaque
  rewrite = finding.repricing?.rewrite else return true
  rewrite.date == date and rewrite.months_left == contract.term.bills_after(date)
}

// A rewrite is priced by the plan that its contract names, and so were the bills before it.
pub spec fn Fleet.follows_plan(self, contract: Contract, finding: Finding) -> Bool {
  opaque
  repricing = finding.repricing else return true
  plan = @plans.get(contract.plan) else return false
  contract.is_priced_by(plan, repricing)
    and repricing.old_price.units
      == contract.cents_due(plan, contract.agreed_km(), contract.pooled_km())
}

// A rewrite pools only distance that's new since the last one, and only if the car has a pool.
pub spec fn pools_only_new_km(contract: Contract, finding: Finding) -> Bool {
  rewrite = finding.repricing?.rewrite else return true
  moved_km = rewrite.distance_km - contract.agreed_km()
  received_km = rewrite.pooled_km - contract.pooled_km()
  min(moved_km, 0) <= received_km <= max(moved_km, 0)
    and (contract.pool is not none or received_km == 0)
}

// A car that receives distance is still charged for all that it was, and isn't left with a credit.
// A car that gives some keeps all its credit, and isn't left with a charge. So a kilometer that's
// been paid for in money is never pooled as well.
pub spec fn leaves_settled_km_alone(contract: Contract, finding: Finding) -> Bool {
  rewrite = finding.repricing?.rewrite else return true
  settled = contract.priced_km(contract.agreed_km(), contract.pooled_km())
  priced = contract.priced_km(rewrite.distance_km, rewrite.pooled_km)
  (rewrite.pooled_km <= contract.pooled_km() or priced >= max(settled, 0))
    and (rewrite.pooled_km >= contract.pooled_km() or priced <= min(settled, 0))
}

// In each pool, what the rewrites give some cars is what they take from others.
pub spec fn pools_give_what_they_get(contracts: [Contract], findings: [Finding]) -> Bool {
  findings.size == contracts.size and every pool: Text {
    range_list(0, findings.size).sum(i => km_received(contracts[i], findings[i], pool)) == 0
  }
}

// A pool offsets all that it can, and in proportion.
pub spec fn pools_share_fairly(contracts: [Contract], findings: [Finding]) -> Bool {
  findings.size == contracts.size and every i in 0..findings.size {
    every j in 0..findings.size {
      if contracts[i].pool is not none and contracts[i].pool == contracts[j].pool {
        pooling.is_fair_pair(
          offered_km(contracts[i], findings[i]),
          drawn_km(contracts[i], findings[i]),
          offered_km(contracts[j], findings[j]),
          drawn_km(contracts[j], findings[j]),
        )
      }
    }
  }
}

// What a rewrite would newly charge for or credit, if the car had no pool.
pub spec fn offered_km(contract: Contract, finding: Finding) -> Int {
  rewrite = finding.repricing?.rewrite else return 0
  contract.newly_priced_km(rewrite.distance_km, contract.pooled_km())
}

// What a rewrite takes from the car's pool, or gives to it if it's negative.
pub spec fn drawn_km(contract: Contract, finding: Finding) -> Int {
  rewrite = finding.repricing?.rewrite else return 0
  rewrite.pooled_km - contract.pooled_km()
}

pub spec fn km_received(contract: Contract, finding: Finding, pool: Text) -> Int {
  if contract.pool == pool { drawn_km(contract, finding) } else { 0 }
}

pub spec fn is_recorded(before: Contract, finding: Finding, after: Contract) -> Bool {
  repricing = finding.repricing else return after == before
  after == Contract { ..before, rewrites: after.rewrites }
    and after.rewrites == before.rewrites + [repricing.rewrite]
}

// This is the place of the car's open contract that starts first, or none if it has no open one.
pub spec fn is_earliest_open(contracts: [Contract], car: Str, place: Int?) -> Bool {
  at = place else return every contract in contracts { not is_open_for(contract, car) }
  0 <= at < contracts.size and is_open_for(contracts[at], car) and every contract in contracts {
    if is_open_for(contract, car) { contracts[at].term.start <= contract.term.start }
  }
}

spec fn is_open_for(contract: Contract, car: Str) -> Bool {
  contract.car == car and contract.closing is none
}

pub spec fn Fleet.is_ready_to_close(
  self,
  contract: Contract,
  date: Date,
  early_end: Date?,
) -> Bool {
  plan = @plans.get(contract.plan) else return false
  closing.can_close(contract, date, early_end)
    and closing.fits_limits(contract, plan, date, early_end)
}

pub spec fn is_closed_by(before: Contract, statement: Statement, after: Contract) -> Bool {
  statement.car == before.car
    and statement.term == before.term
    and after == Contract { ..before, closing: statement.closing }
}

// If the contract is closed, its bills add up to its final price, and none is from after the
// closing. Its refund and the rebates on its charge come to no more than it was billed.
pub spec fn is_paid_up(contract: Contract) -> Bool {
  opaque
  Closing { date, figures, .. } = contract.closing else return true
  billed = contract.cents_billed_by(date)
  rebated = if figures.charged_km > 0 { rebates.cents_of(rebates.rebates_of(contract)) } else { 0 }
  billed + figures.final_bill.units == figures.final_price.units
    and (every rewrite in contract.rewrites { rewrite.date <= date })
    and rebated - figures.final_bill.units <= billed
}
