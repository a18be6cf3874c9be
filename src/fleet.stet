// The library's entry point, which reviews a fleet's contracts, settles rewrites and closes them.
import json { Json }
import time { Date }
import ./audit { pool_balance }
import ./closing { Closing, Obstacle, final_figures }
import ./contract { Contract, Repricing, Rewrite, is_in_band }
import ./inconsistency { Inconsistency }
import ./names
import ./odometer { Milestone }
import ./plan { Plan }
import ./pooling { Position }
import ./projection
import ./rebates
import ./renewals
import ./term { Term }
import ./units { Km, SignedKm }

part fleet_rules, proofs/fleet

pub data Fleet { plans: Map<Text, Plan>, contracts: List<Contract> }

pub Fleet is Json { is_saved = true }

// What a review found for one contract.
pub data Finding {
  car: Text,
  agreed_km: Km,          // The distance before this review.
  projected_km: Km?,      // This is none if the history is too short, or the contract is closed.
  repricing: Repricing?,  // This is none if the contract stays as it is.
  closed_on: Date? = none,
  held: Bool = false,  // The contract is open, and its car was held back from this review.
}

pub Finding is Json { omits_defaults = true }

// A closing, and the contract that it's for.
pub data Statement { car: Text, term: Term, closing: Closing }

pub Statement is Json

// One bad contract stops the whole review, since its pool's other cars may depend on it.
pub data BadContract { car: Text, problem: Problem }

pub type Problem =
  | unknown_plan(Text)
  | edited_since_settled
  | edited_since_closed
  | bad_readings(odometer.Problem)
  | projection_too_large
  | price_too_large

pub BadContract is Shown {
  fn text(self) -> Text {
    reason = match @problem {
      :unknown_plan(name) => "there's no plan named {name}"
      :edited_since_settled => "its plan or its figures have changed since it was settled"
      :edited_since_closed => "its plan, readings or figures have changed since it was closed"
      :bad_readings(problem) => problem.text()
      :projection_too_large => "the projection is above 9,999,999 km"
      :price_too_large => "the new price or the catch-up is above 1,000,000,000"
    }

    "car {@car}: {reason}"
  }
}

pub data CannotClose { car: Text, obstacle: Obstacle }

pub CannotClose is Shown {
  fn text(self) -> Text { "car {@car}: {@obstacle.text()}" }
}

// Works out what settling on this date would do. Returns a finding for each contract, in order.
// The cars in `held` are checked and projected, but aren't rewritten, and so offset no others.
pub fn Fleet.review(self, date: Date, held: [Text] = []) -> List<Finding>
    fails Inconsistency | BadContract {
  // A fleet is refused if it has a mistake, and otherwise only for a number that's above its limit.
  claim if succeeds { @is_sound(date) and names.has_cars(@contracts, held) }
  claim if @is_sound(date)
      and names.has_cars(@contracts, held)
      and every contract in @contracts { @fits_limits(contract, date, held) } {
    succeeds
  }

  // Nothing is offset or billed while a name could be taken for another, or for none.
  claim if succeeds { names.are_clean(@contracts) }

  claim if @is_settled(date, held) {
    succeeds and every finding in result { finding.repricing is none }
  }

  claim if succeeds { result.size == @contracts.size }
  claim if succeeds {
    every i in 0..result.size {
      result[i].car == @contracts[i].car and result[i].agreed_km == @contracts[i].agreed_km()
    }
  }

  claim if succeeds {
    every i in 0..result.size { result[i].projected_km == @expected_km(@contracts[i], date) }
  }

  claim if succeeds {
    every i in 0..result.size {
      erases_no_distance(@contracts[i], date, result[i].projected_km)
    }
  }

  // A closed contract is shown as closed, and is never billed again.
  claim if succeeds {
    every i in 0..result.size {
      result[i].closed_on == @contracts[i].closing?.date
        and if @contracts[i].closing is not none {
          result[i].projected_km is none and result[i].repricing is none
        }
    }
  }

  claim if succeeds {
    every contract in @contracts { is_paid_up(contract) }
  }

  claim if succeeds {
    every i in 0..result.size {
      result[i].held == (held.has(@contracts[i].car) and @contracts[i].closing is none)
    }
  }

  // Nothing is billed for a held car.
  claim if succeeds {
    every finding in result {
      if held.has(finding.car) { finding.repricing is none }
    }
  }

  claim if succeeds { counts_no_km_twice(@contracts, result) }

  claim if succeeds {
    every i in 0..result.size { follows_band(@contracts[i], result[i]) }
  }

  claim if succeeds {
    every i in 0..result.size { is_billed_once(@contracts[i], result[i]) }
  }

  claim if succeeds {
    every i in 0..result.size { @follows_plan(@contracts[i], result[i]) }
  }

  claim if succeeds {
    every i in 0..result.size { takes_effect_after(date, @contracts[i], result[i]) }
  }

  // In each pool, what the rewrites give some cars is what they take from others.
  claim if succeeds {
    every pool: Text {
      range_list(0, result.size).sum(i => km_received(@contracts[i], result[i], pool)) == 0
    }
  }

  claim if succeeds {
    every i in 0..result.size { leaves_settled_km_alone(@contracts[i], result[i]) }
  }

  // A pool offsets all that it can, and in proportion.
  claim if succeeds {
    every i in 0..result.size {
      every j in 0..result.size {
        if @contracts[i].pool is not none and @contracts[i].pool == @contracts[j].pool {
          pooling.is_fair_pair(
            offered_km(@contracts[i], result[i]),
            drawn_km(@contracts[i], result[i]),
            offered_km(@contracts[j], result[j]),
            drawn_km(@contracts[j], result[j]),
          )
        }
      }
    }
  }

  names.check_held(@contracts, held)
  audit.check_records(@contracts, date)
  held_cars = Set.of(held)
  holds = @contracts.map(contract => held_cars.has(contract.car) and contract.closing is none)
  projections = @contracts.map(contract => @project(contract, date))
  positions =
    List.filled_by(@contracts.size, at => position(@contracts[at], projections[at], holds[at]))
  offsets = pooling.offsets(positions)

  var findings = List<Finding>()
  for at, contract in @contracts {
    invariant every i in 0..at {
      offered_km(@contracts[i], findings[i]) == positions[i].km
        and drawn_km(@contracts[i], findings[i]) == offsets[i].km
    }

    invariant every pool: Text {
      range_list(0, at).sum(i => km_received(@contracts[i], findings[i], pool))
        == pooling.total_km(offsets[..at], pool, true)
          - pooling.total_km(offsets[..at], pool, false)
    }

    finding = @finding(contract, date, projections[at], holds[at], offsets[at].km)
    prove pooling.is_part_of(offsets[at], positions[at])
    prove every pool: Text {
      km_received(contract, finding, pool)
        == if offsets[at].pool == pool { offsets[at].km } else { 0 }
    }

    spec earlier = findings
    findings.push(finding)
    prove every pool: Text {
      range_list(0, at).sum(i => km_received(@contracts[i], findings[i], pool))
        == range_list(0, at).sum(i => km_received(@contracts[i], earlier[i], pool))
    }
  }

  proof renewals_count_new_km(self, findings, date)
  proof closed_contracts_are_paid_up(self, date)
  findings
}

// Reviews the fleet and records the rewrites, so that later reviews start from them. A hold
// isn't recorded.
pub fn Fleet.settle(edit self, date: Date, held: [Text] = []) -> List<Finding>
    fails Inconsistency | BadContract {
  spec before = old @contracts

  claim if fails { identical(self, old self) }
  claim identical(@plans, old @plans)
  claim succeeds == ((old self).review(date, held) succeeds)
  claim if succeeds {
    result == (old self).review(date, held) and @contracts.size == before.size
  }

  // Each contract gains the rewrite that was reported for it, and nothing else in it changes.
  claim if succeeds {
    every i in 0..before.size { is_recorded(before[i], result[i], @contracts[i]) }
  }

  // Nothing is recorded for a held car.
  claim every i in 0..before.size {
    if held.has(before[i].car) { @contracts[i] == before[i] }
  }

  // No pool gains or loses a kilometer.
  claim every pool: Text { pool_balance(@contracts, pool) == pool_balance(before, pool) }

  // So the next review with the same holds accepts what's saved, and finds nothing more to bill.
  claim if succeeds { @is_settled(date, held) }

  findings = @review(date, held)
  for at, finding in findings {
    invariant @contracts.size == before.size
    invariant every i in 0..at { is_recorded(before[i], findings[i], @contracts[i]) }
    invariant every i in at..before.size { @contracts[i] == before[i] }
    invariant every pool: Text {
      pool_balance(@contracts, pool) - pool_balance(before, pool)
        == range_list(0, at).sum(i => km_received(before[i], findings[i], pool))
    }

    if finding.repricing is some(repricing) { @contracts[at].rewrites.push(repricing.rewrite) }
  }

  proof nothing_is_left_to_bill(old self, findings, self, date, held)
  findings
}

// Closes the car's earliest open contract, and records that with the rebates that it earns. With no
// `early_end`, the contract has to have run its whole term.
pub fn Fleet.close(edit self, car: Str, date: Date, early_end: Date? = none) -> Statement
    fails Inconsistency | BadContract | CannotClose {
  spec before = old @contracts
  spec place = (old self).earliest_open(car)

  claim if fails { identical(self, old self) }
  claim identical(@plans, old @plans)
  claim succeeds
    == ((old self).review(date) succeeds
      and place is some(at)
      and (old self).is_ready_to_close(before[at], date, early_end))

  // That contract gains the closing that's reported, and nothing else in it changes.
  claim if succeeds {
    result.closing.date == date and result.closing.ended_early == early_end
  }

  claim if succeeds {
    place is some(at) and at < @contracts.size and is_closed_by(before[at], result, @contracts[at])
  }

  // The others only gain their matches with it.
  claim if succeeds {
    place is some(at) and rebates.is_matched_up(before, @contracts, at)
  }

  // So each closing, this one included, has the figures and rebates that the rules give.
  claim if succeeds { @is_sound(date) }
  claim if succeeds {
    every contract in @contracts { is_paid_up(contract) }
  }

  _ = @review(date)
  at = @earliest_open(car) else fail CannotClose { car, obstacle: :no_open_contract }
  contract = @contracts[at]
  plan = @plan_for(contract)
  milestones = milestones_of(contract)
  figures = final_figures(contract, plan, milestones, date, early_end) catch obstacle {
    fail CannotClose { car, obstacle }
  }

  unmatched_km = figures.charged_km.abs()
  @contracts[at].closing = Closing {
    date,
    ended_early: early_end,
    figures,
    unmatched_km,
    rebates: [],
  }

  spec unmatched = @contracts
  proof rebates.open_contracts_have_no_part(before, unmatched)
  proof audit.starts_are_distinct(before, date)
  rebates.match_up(edit @contracts, at)
  proof closing_keeps_it_sound(old self, self, at, date)
  proof closed_contracts_are_paid_up(self, date)
  closing = @contracts[at].closing else panic("it was just closed")
  Statement { car, term: @contracts[at].term, closing }
}

// Works out what `close` would do. A caller that goes on using its fleet gets it back unchanged.
pub fn Fleet.preview_close(take self, car: Str, date: Date, early_end: Date? = none) -> Statement
    fails Inconsistency | BadContract | CannotClose {
  var scratch = self
  scratch.close(car, date, early_end)
}

fn Fleet.earliest_open(self, car: Str) -> Size? {
  claim is_earliest_open(@contracts, car, result)

  var earliest: Size? = none
  for at, contract in @contracts {
    if contract.car != car or contract.closing is not none { continue }
    if earliest is not some(other) or contract.term.start < @contracts[other].term.start {
      earliest = at
    }
  }

  earliest
}

fn Fleet.plan_for(self, contract: Contract) -> Plan {
  plan = @plans.get(contract.plan) else fail bad(contract, :unknown_plan(contract.plan))
  if not contract.matches_settled_price(plan) { fail bad(contract, :edited_since_settled) }
  plan
}

fn milestones_of(contract: Contract) -> List<Milestone> {
  claim succeeds
    == odometer.are_sound(contract.term.start, contract.start_odometer_km, contract.readings)
  claim if succeeds { closing.are_milestones_of(result, contract) }

  odometer.milestones(
    contract.term.start, contract.start_odometer_km, contract.readings,
  ) catch problem {
    fail bad(contract, :bad_readings(problem))
  }
}

fn Fleet.project(self, contract: Contract, date: Date) -> Km? {
  claim succeeds
    == (@can_review(contract) and 0 <= (@expected_km(contract, date) else 0) <= 9_999_999)
  claim if succeeds { result == @expected_km(contract, date) }
  claim if succeeds { erases_no_distance(contract, date, result) }

  plan = @plan_for(contract)
  milestones = milestones_of(contract)
  if contract.closing is some(closing) {
    if not closing.still_holds(contract, plan, milestones) {
      fail bad(contract, :edited_since_closed)
    }

    return none
  }

  min_days = plan.min_history_days
  proof projection.order_is_ignored(
    contract.term,
    odometer.as_points(milestones),
    odometer.history(contract.start_odometer_km, contract.readings),
    date,
    min_days,
  )
  projected = try projection.project(contract.term, milestones, date, min_days)
  km = Km.of(projected) else fail bad(contract, :projection_too_large)
  km
}

// The distance to rewrite the contract to, if it's to be rewritten.
fn new_distance(contract: Contract, projected_km: Km?, is_held: Bool) -> Km? {
  km = try projected_km
  if is_held or contract.band.allows(contract.agreed_km(), km) { none } else { km }
}

fn position(contract: Contract, projected_km: Km?, is_held: Bool) -> Position {
  km = if new_distance(contract, projected_km, is_held) is some(new_km) {
    contract.unsettled_km(new_km)
  } else {
    0
  }

  Position { pool: contract.pool, km }
}

fn Fleet.finding(
  self,
  contract: Contract,
  date: Date,
  projected_km: Km?,
  is_held: Bool,
  offset_km: SignedKm,
) -> Finding {
  claim if @can_review(contract) and @plans.get(contract.plan) is some(plan) and fails {
    projected_km is some(km)
      and not is_held
      and not is_in_band(contract.band, contract.agreed_km(), km)
      and not contract.fits_money_limit(plan, date, km, contract.pooled_km() + offset_km)
  }

  claim if succeeds {
    result.car == contract.car
      and result.agreed_km == contract.agreed_km()
      and result.closed_on == contract.closing?.date
      and result.held == is_held
  }

  claim if succeeds {
    result.projected_km == projected_km and follows_band(contract, result)
  }

  claim if succeeds {
    @follows_plan(contract, result) and takes_effect_after(date, contract, result)
  }

  claim if succeeds and result.repricing is some(repriced) {
    repriced.rewrite.pooled_km == contract.pooled_km() + offset_km
      and contract.cents_billed_in_all(contract.rewrites + [repriced.rewrite])
        == repriced.new_price.units
      and contract.can_refund(repriced.rewrite)
  }

  var repricing: Repricing? = none
  if new_distance(contract, projected_km, is_held) is some(km) {
    plan = @plan_for(contract)
    repricing = contract.reprice(plan, date, km, offset_km) catch _ {
      fail bad(contract, :price_too_large)
    }
  }

  Finding {
    car: contract.car,
    agreed_km: contract.agreed_km(),
    projected_km,
    repricing,
    closed_on: contract.closing?.date,
    held: is_held,
  }
}

fn bad(contract: Contract, take problem: Problem) -> BadContract {
  BadContract { car: contract.car, problem }
}
