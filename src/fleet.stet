// The library's entry point, which reviews a fleet's contracts, settles rewrites and closes them.
import json { Json }
import time { Date }
import ./audit { pool_balance }
import ./closing { Closing, Obstacle, final_figures }
import ./contract { Contract, Repricing, Rewrite, is_in_band }
import ./inconsistency { Inconsistency }
import ./names
import ./odometer { Milestone }
import ./plan { Plan }
import ./pooling { Position }
import ./projection
import ./rebates
import ./renewals
import ./term { Term }
import ./units { Km, SignedKm }

part fleet_rules, fleet_steps, proofs/fleet

pub data Fleet { plans: Map<Text, Plan>, contracts: List<Contract> }

pub Fleet is Json { is_saved = true }

// What a review found for one contract.
pub data Finding {
  car: Text,
  agreed_km: Km,          // The distance before this review.
  projected_km: Km?,      // This is none if the history is too short, or the contract is closed.
  repricing: Repricing?,  // This is none if the contract stays as it is.
  closed_on: Date? = none,
  held: Bool = false,  // The contract is open, and its car was held back from this review.
}

pub Finding is Json { omits_defaults = true }

// A closing, and the contract that it's for.
pub data Statement { car: Text, term: Term, closing: Closing }

pub Statement is Json

// One bad contract stops the whole review, since its pool's other cars may depend on it.
pub data BadContract { car: Text, problem: Problem }

pub type Problem =
  | unknown_plan(Text)
  | edited_since_settled
  | edited_since_closed
  | bad_readings(odometer.Problem)
  | projection_too_large
  | price_too_large

pub BadContract is Shown {
  fn text(self) -> Text {
    reason = match @problem {
      :unknown_plan(name) => "there's no plan named {name}"
      :edited_since_settled => "its plan or its figures have changed since it was settled"
      :edited_since_closed => "its plan, readings or figures have changed since it was closed"
      :bad_readings(problem) => problem.text()
      :projection_too_large => "the projection is above 9,999,999 km"
      :price_too_large => "the new price or the catch-up is above 1,000,000,000"
    }

    "car {@car}: {reason}"
  }
}

pub data CannotClose { car: Text, obstacle: Obstacle }

pub CannotClose is Shown {
  fn text(self) -> Text { "car {@car}: {@obstacle.text()}" }
}

// Works out what settling on this date would do. Returns a finding for each contract, in order.
// The cars in `held` are checked and projected, but aren't rewritten, and so offset no others.
pub fn Fleet.review(self, date: Date, held: [Text] = []) -> List<Finding>
    fails Inconsistency | BadContract {
  // Refusals. A fleet is refused if it has a mistake, such as a blank or padded name, and otherwise
  // only for a number that's above its limit.
  claim if succeeds {
    @is_sound(date) and names.are_clean(@contracts) and names.has_cars(@contracts, held)
  }

  claim if @is_sound(date)
      and names.has_cars(@contracts, held)
      and every contract in @contracts { @fits_limits(contract, date, held) } {
    succeeds
  }

  // Findings. There's one for each contract, in the same order.
  claim if succeeds {
    result.size == @contracts.size
      and every i, finding in result { describes(@contracts[i], finding) }
  }

  // Distance. Each projection follows from all the readings, and no replacement erases any.
  claim if succeeds {
    every i, finding in result {
      finding.projected_km == @expected_km(@contracts[i], date)
        and erases_no_distance(@contracts[i], date, finding.projected_km)
    }
  }

  // Renewals. No kilometer is counted in two contracts.
  claim if succeeds { counts_no_km_twice(@contracts, result) }

  // The band. A contract is rewritten just when its projection leaves it.
  claim if succeeds {
    every i, finding in result { follows_band(@contracts[i], finding) }
  }

  // Holds. Nothing is billed for a held car.
  claim if succeeds {
    every i, finding in result { respects_holds(@contracts[i], finding, held) }
  }

  // Pools. An unused kilometer offsets at most one excess kilometer, within the same pool.
  claim if succeeds {
    pools_give_what_they_get(@contracts, result) and pools_share_fairly(@contracts, result)
  }

  // Settled distance. It's never pooled or charged again.
  claim if succeeds {
    every i, finding in result {
      pools_only_new_km(@contracts[i], finding) and leaves_settled_km_alone(@contracts[i], finding)
    }
  }

  claim if @is_settled(date, held) {
    succeeds and every finding in result { finding.repricing is none }
  }

  // Prices and bills. The plan gives the new price, and the bills add up to it.
  claim if succeeds {
    every i, finding in result {
      @follows_plan(@contracts[i], finding)
        and takes_effect_after(date, @contracts[i], finding)
        and bills_add_up(@contracts[i], finding)
    }
  }

  // Final bills. A closed contract is paid up, and is never billed again.
  claim if succeeds {
    every contract in @contracts { is_paid_up(contract) }
  }

  claim if succeeds {
    every i, finding in result { leaves_closed_alone(@contracts[i], finding) }
  }

  names.check_held(@contracts, held)
  audit.check_records(@contracts, date)
  held_cars = Set.of(held)
  var decisions = List<Decision>()
  decisions.reserve(@contracts.size)
  for at, contract in @contracts {
    invariant decisions.size == at
    invariant every i in 0..at {
      @can_review(@contracts[i])
        and decisions[i].projected_km == @expected_km(@contracts[i], date)
        and erases_no_distance(@contracts[i], date, decisions[i].projected_km)
        and decisions[i] == decide(@contracts[i], decisions[i].projected_km, held_cars)
    }

    decisions.push(decide(contract, @check_and_project(contract, date), held_cars))
  }

  positions = List.filled_by(@contracts.size, at => position(@contracts[at], decisions[at]))
  offsets = pooling.offsets(positions)

  var findings = List<Finding>()
  for at, contract in @contracts {
    invariant findings.size == at

    findings.push(@finding(contract, date, decisions[at], offsets[at].km))
  }

  proof pools_pass_on_their_offsets(@contracts, findings, offsets)
  proof renewals_count_new_km(self, findings, date)
  proof closed_contracts_are_paid_up(self, date)
  findings
}

// Reviews the fleet and records the rewrites, so that later reviews start from them. A hold
// isn't recorded.
pub fn Fleet.settle(edit self, date: Date, held: [Text] = []) -> List<Finding>
    fails Inconsistency | BadContract {
  spec before = old @contracts

  claim if fails { identical(self, old self) }
  claim identical(@plans, old @plans)
  claim succeeds == ((old self).review(date, held) succeeds)
  claim if succeeds {
    result == (old self).review(date, held) and @contracts.size == before.size
  }

  // Each contract gains the rewrite that was reported for it, and nothing else in it changes.
  claim if succeeds {
    every i in 0..before.size { is_recorded(before[i], result[i], @contracts[i]) }
  }

  // Nothing is recorded for a held car.
  claim every i in 0..before.size {
    if held.has(before[i].car) { @contracts[i] == before[i] }
  }

  // No pool gains or loses a kilometer.
  claim every pool: Text { pool_balance(@contracts, pool) == pool_balance(before, pool) }

  // So the next review with the same holds accepts what's saved, and finds nothing more to bill.
  claim if succeeds { @is_settled(date, held) }

  findings = @review(date, held)
  for at, finding in findings {
    invariant @contracts.size == before.size
    invariant every i in 0..at { is_recorded(before[i], findings[i], @contracts[i]) }
    invariant every i in at..before.size { @contracts[i] == before[i] }
    invariant every pool: Text {
      pool_balance(@contracts, pool) - pool_balance(before, pool)
        == range_list(0, at).sum(i => km_received(before[i], findings[i], pool))
    }

    if finding.repricing is some(repricing) { @contracts[at].rewrites.push(repricing.rewrite) }
  }

  proof nothing_is_left_to_bill(old self, findings, self, date, held)
  findings
}

// Closes the car's earliest open contract, and records that with the rebates that it earns. With no
// `early_end`, the contract has to have run its whole term.
pub fn Fleet.close(edit self, car: Str, date: Date, early_end: Date? = none) -> Statement
    fails Inconsistency | BadContract | CannotClose {
  spec before = old @contracts
  spec place = (old self).earliest_open(car)

  claim if fails { identical(self, old self) }
  claim identical(@plans, old @plans)
  claim succeeds
    == ((old self).review(date) succeeds
      and place is some(at)
      and (old self).is_ready_to_close(before[at], date, early_end))

  // That contract gains the closing that's reported, and nothing else in it changes.
  claim if succeeds {
    result.closing.date == date and result.closing.ended_early == early_end
  }

  claim if succeeds {
    place is some(at) and at < @contracts.size and is_closed_by(before[at], result, @contracts[at])
  }

  // The others only gain their matches with it.
  claim if succeeds {
    place is some(at) and rebates.is_matched_up(before, @contracts, at)
  }

  // So each closing, this one included, has the figures and rebates that the rules give.
  claim if succeeds { @is_sound(date) }
  claim if succeeds {
    every contract in @contracts { is_paid_up(contract) }
  }

  _ = @review(date)
  at = @earliest_open(car) else fail CannotClose { car, obstacle: :no_open_contract }
  contract = @contracts[at]
  plan = @plan_of(contract)
  milestones = milestones_of(contract)
  figures = final_figures(contract, plan, milestones, date, early_end) catch obstacle {
    fail CannotClose { car, obstacle }
  }

  unmatched_km = figures.charged_km.abs()
  @contracts[at].closing = Closing {
    date,
    ended_early: early_end,
    figures,
    unmatched_km,
    rebates: [],
  }

  spec unmatched = @contracts
  proof rebates.open_contracts_have_no_part(before, unmatched)
  proof audit.starts_are_distinct(before, date)
  rebates.match_up(edit @contracts, at)
  proof closing_keeps_it_sound(old self, self, at, date)
  proof closed_contracts_are_paid_up(self, date)
  closing = @contracts[at].closing else panic("it was just closed")
  Statement { car, term: @contracts[at].term, closing }
}

// Works out what `close` would do. A caller that goes on using its fleet gets it back unchanged.
pub fn Fleet.preview_close(take self, car: Str, date: Date, early_end: Date? = none) -> Statement
    fails Inconsistency | BadContract | CannotClose {
  var scratch = self
  scratch.close(car, date, early_end)
}

// However a fleet is edited after a settlement, it's only accepted if the price is still the one
// that was reported.
pub proof fn no_edit_changes_a_settled_price(
  original: Fleet,
  date: Date,
  held: [Text],
  edited: Fleet,
  later_date: Date,
  later_held: [Text],
) {
  claim if original.review(date, held) succeeds and edited.review(later_date, later_held) succeeds {
    every finding in original.review(date, held) {
      every contract in edited.contracts { edited.keeps_price(contract, finding) }
    }
  } by {
    findings = original.review(date, held)
    prove every i in 0..findings.size {
      if findings[i].repricing is some(repricing) { repricing.rewrite.price == repricing.new_price }
    } by {
      prove original.follows_plan(original.contracts[i], findings[i])
    }

    prove every contract in edited.contracts { edited.can_review(contract) }
    prove every contract in edited.contracts { contract.rewrites_record_the_bills() }
  }
}

fn Fleet.earliest_open(self, car: Str) -> Size? {
  claim is_earliest_open(@contracts, car, result)

  var earliest: Size? = none
  for at, contract in @contracts {
    if contract.car != car or contract.closing is not none { continue }
    if earliest is not some(other) or contract.term.start < @contracts[other].term.start {
      earliest = at
    }
  }

  earliest
}
