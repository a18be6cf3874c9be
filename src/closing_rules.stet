// The terms that the claims on a final bill are stated in. None of this runs.
part of closing

// The closing could have been made on its date, and has the figures that the rules give.
pub spec fn is_due(closing: Closing, contract: Contract, plan: Plan) -> Bool {
  can_close(contract, closing.date, closing.ended_early)
    and are_final(closing.figures, contract, plan, closing.date, closing.ended_early)
}

// An early end is inside the term, by the closing, and on the day of the last reading. Otherwise
// there's a reading from the term's end up to the closing.
pub spec fn can_close(contract: Contract, date: Date, early_end: Date?) -> Bool {
  ended = early_end
    else return any reading in contract.readings { contract.term.end() <= reading.date <= date }
  contract.term.start < ended < contract.term.end()
    and ended <= date
    and (any reading in contract.readings { reading.date == ended })
    and every reading in contract.readings { reading.date <= ended }
}

// If the contract ended early, that was after its term's start and before its end.
pub spec fn ends_in_term(contract: Contract) -> Bool {
  if contract.closing?.ended_early is some(ended) {
    contract.term.start < ended < contract.term.end()
  }
}

pub spec fn are_final(
  figures: Figures,
  contract: Contract,
  plan: Plan,
  date: Date,
  early_end: Date?,
) -> Bool {
  Figures { months_used, driven_km, charged_km, rate_per_km, final_price, billed, final_bill } =
    figures
  months_used == contract.term.months_begun(early_end else contract.term.end())
    and driven_km == km_driven(contract, date, early_end)
    and charged_km
      == km_priced(contract, months_used, driven_km)
        - scaled(contract, contract.distance_km, months_used)
        - contract.pooled_km()
    and (charged_km <= 0 or rate_per_km == plan.excess_per_km)
    and (charged_km >= 0 or rate_per_km == plan.unused_per_km)
    and (charged_km != 0 or rate_per_km == 0)
    and final_price.units == final_cents(contract, plan, months_used, driven_km)
    and billed.units == contract.cents_billed_by(date)
    and billed.units + final_bill.units == final_price.units
}

// The distance driven is at most 9,999,999 km, and the final price at most 1,000,000,000.
pub spec fn fits_limits(contract: Contract, plan: Plan, date: Date, early_end: Date?) -> Bool {
  months = contract.term.months_begun(early_end else contract.term.end())
  km = km_driven(contract, date, early_end)
  1 <= months <= contract.term.months
    and 0 <= km <= 9_999_999
    and final_cents(contract, plan, months, km) <= 100_000_000_000
}

// An early end has all that was read, and a whole term is interpolated as in a review.
pub spec fn km_driven(contract: Contract, date: Date, early_end: Date?) -> Int {
  if early_end is not none { return projection.latest_of(history_of(contract))?.1 else 0 }
  projection.expected_km(contract.term, history_of(contract), date, 0) else 0
}

spec fn scaled(contract: Contract, km: Km, months: Months) -> Int {
  claim 0 <= result <= km

  km * min(months, contract.term.months) / contract.term.months
}

spec fn km_priced(contract: Contract, months: Months, driven_km: Km) -> Int {
  agreed_km = scaled(contract, contract.agreed_km(), months)
  if is_in_band(contract.band, agreed_km, driven_km) { agreed_km } else { driven_km }
}

// A rewrite's price, had the contract been signed for just these months.
spec fn final_cents(contract: Contract, plan: Plan, months: Months, driven_km: Km) -> Int {
  signed_km = scaled(contract, contract.distance_km, months)
  priced_km = km_priced(contract, months, driven_km)
  change = plan.cents_to_move(months, signed_km, priced_km, contract.pooled_km())
  max(contract.monthly_charge.units * months + change, 0)
}

pub spec fn history_of(contract: Contract) -> [(Date, Int)] {
  odometer.history(contract.start_odometer_km, contract.readings)
}

pub spec fn are_milestones_of(milestones: [Milestone], contract: Contract) -> Bool {
  odometer.is_in_order(milestones)
    and is_permutation(odometer.as_points(milestones), history_of(contract))
}
