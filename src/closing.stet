// The final bill of a contract that has ended, early or at the end of its term.
import time { Date }
import ./contract { Contract, is_in_band }
import ./odometer { Milestone }
import ./plan { Plan }
import ./projection
import ./term { Months }
import ./units { Km, Money, Price, PricePerKm, max_km }

part closing_rules, proofs/closing

// Pooled distance isn't scaled, so this can be more than the car has driven.
pub type ChargedKm = Int where -2 * max_km <= it <= 2 * max_km
pub type UnmatchedKm = ChargedKm where it >= 0
pub type MatchedKm = ChargedKm where it >= 1

// The last two fields change as later closings are matched with this one.
pub data Closing {
  date: Date,
  ended_early: Date? = none,  // This is none if the contract ran its whole term.
  figures: Figures,
  unmatched_km: UnmatchedKm,  // The charged or credited kilometers that are still waiting.
  rebates: List<Rebate>,      // Oldest first.
}

// A match with the contract for `car` that starts on `start`. Both contracts list it, so that
// neither can be removed unnoticed, but the garage pays it once.
pub data Rebate { car: Text, start: Date, km: MatchedKm, amount: Price }

pub data Figures {
  months_used: Months,
  driven_km: Km,
  charged_km: ChargedKm,    // Charged as excess, or if it's negative, credited as unused.
  rate_per_km: PricePerKm,  // What those are priced at, or zero if there are none.
  final_price: Price,
  billed: Money,      // All that was billed up to and including the closing's date.
  final_bill: Money,  // It's a refund if it's negative.
}

// Why a contract can't be closed.
pub type Obstacle =
  | no_open_contract
  | end_outside_term(ended: Date)
  | end_after_closing(ended: Date)
  | end_not_last_read(ended: Date)
  | no_final_reading(end: Date)
  | distance_too_large
  | price_too_large

pub Obstacle is Shown {
  fn text(self) -> Text {
    match self {
      :no_open_contract => "it has no open contract"
      :end_outside_term(ended) =>
        "it can't end early on {ended}, which isn't after its term's start and before its end"
      :end_after_closing(ended) => "it can't end on {ended}, which is after this closing"
      :end_not_last_read(ended) =>
        "it can't end on {ended}, which isn't the day of its last reading"
      :no_final_reading(end) =>
        "its term ends on {end}, and it has no reading from then up to this closing"
      :distance_too_large => "the distance driven is above 9,999,999 km"
      :price_too_large => "the final price is above 1,000,000,000"
    }
  }
}

// Works out a closing on `date`. The milestones are all of the contract's, oldest first.
pub fn final_figures(
  contract: Contract,
  plan: Plan,
  milestones: [Milestone],
  date: Date,
  early_end: Date?,
) -> Figures {
  claim if are_milestones_of(milestones, contract) {
    succeeds
      == (can_close(contract, date, early_end) and fits_limits(contract, plan, date, early_end))
  }

  claim if are_milestones_of(milestones, contract) and succeeds {
    are_final(result, contract, plan, date, early_end)
  }

  term = contract.term
  driven_km = Km.of(distance_driven(contract, milestones, date, early_end))
    else fail Obstacle.distance_too_large

  months_used = term.months_begun_before(early_end else term.end())
  signed_km: Km = contract.distance_km * months_used / term.months
  agreed_km: Km = contract.agreed_km() * months_used / term.months
  priced_km = if contract.band.allows(agreed_km, driven_km) { agreed_km } else { driven_km }

  adjustment = plan.adjustment(months_used, signed_km, priced_km, contract.pooled_km())
  final_price =
    Price.of(contract.adjusted_price(months_used, adjustment)) else fail Obstacle.price_too_large

  billed = contract.billed_by(date)
  Figures {
    months_used,
    driven_km,
    charged_km: adjustment.charged_km,
    rate_per_km: rate_for(plan, adjustment.charged_km),
    final_price,
    billed,
    final_bill: final_price - billed,
  }
}

// Whether the contract and its plan still give the figures that it was closed with.
internal fn Closing.still_holds(
  self,
  contract: Contract,
  plan: Plan,
  milestones: [Milestone],
) -> Bool {
  claim if are_milestones_of(milestones, contract) { result == is_due(self, contract, plan) }

  figures = final_figures(contract, plan, milestones, @date, @ended_early) catch _ { return false }
  figures == @figures
}

fn distance_driven(
  contract: Contract,
  milestones: [Milestone],
  date: Date,
  early_end: Date?,
) -> Int {
  claim if are_milestones_of(milestones, contract) {
    succeeds == can_close(contract, date, early_end)
  }

  claim if are_milestones_of(milestones, contract) and succeeds {
    result == km_driven(contract, date, early_end)
  }

  proof projection.order_is_ignored(
    contract.term,
    odometer.as_points(milestones),
    history_of(contract),
    date,
    0,
  )
  end = contract.term.end()
  if early_end is some(ended) {
    if not (contract.term.start < ended < end) { fail Obstacle.end_outside_term(ended) }
    if ended > date { fail Obstacle.end_after_closing(ended) }
    if milestones.last() is some(last) and last.date == ended { return last.driven_km }
    fail Obstacle.end_not_last_read(ended)
  }

  if not milestones.any(milestone => end <= milestone.date <= date) {
    fail Obstacle.no_final_reading(end)
  }

  projection.project(contract.term, milestones, date, 0) else panic("a finished term is projected")
}

fn rate_for(plan: Plan, charged_km: Int) -> PricePerKm {
  if charged_km > 0 { plan.excess_per_km } else if charged_km < 0 { plan.unused_per_km } else { 0 }
}
