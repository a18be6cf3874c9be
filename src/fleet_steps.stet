// The steps that a review takes for each contract, before and after its pool's offsets are known.
part of fleet

// What a review decides about a contract, before its pool has any say.
data Decision {
  projected_km: Km?,
  is_held: Bool,
  new_km: Km?,  // The distance to rewrite it to, if it's to be rewritten.
}

// Refuses a contract that doesn't fit its plan or its readings, and projects one that's open.
fn Fleet.check_and_project(self, contract: Contract, date: Date) -> Km? {
  claim succeeds
    == (@can_review(contract) and 0 <= (@expected_km(contract, date) else 0) <= 9_999_999)
  claim if succeeds { result == @expected_km(contract, date) }
  claim if succeeds { erases_no_distance(contract, date, result) }

  plan = @plan_of(contract)
  if not contract.matches_settled_price(plan) { fail bad(contract, :edited_since_settled) }

  milestones = milestones_of(contract)
  if contract.closing is some(closing) {
    if not closing.still_holds(contract, plan, milestones) {
      fail bad(contract, :edited_since_closed)
    }

    return none
  }

  min_days = plan.min_history_days
  proof projection.order_is_ignored(
    contract.term,
    odometer.as_points(milestones),
    odometer.history(contract.start_odometer_km, contract.readings),
    date,
    min_days,
  )
  projected = try projection.project(contract.term, milestones, date, min_days)
  km = Km.of(projected) else fail bad(contract, :projection_too_large)
  km
}

fn decide(contract: Contract, projected_km: Km?, held_cars: Set<Text>) -> Decision {
  is_held = held_cars.has(contract.car) and contract.closing is none
  is_rewritten =
    not is_held and projected_km is some(km) and not contract.band.allows(contract.agreed_km(), km)
  Decision { projected_km, is_held, new_km: if is_rewritten { projected_km } else { none } }
}

// What the contract offers its pool.
fn position(contract: Contract, decision: Decision) -> Position {
  km = if decision.new_km is some(new_km) { contract.unsettled_km(new_km) } else { 0 }
  Position { pool: contract.pool, km }
}

// Prices the rewrite, if there's to be one. `offset_km` is what the pool made of its position.
fn Fleet.finding(
  self,
  contract: Contract,
  date: Date,
  decision: Decision,
  offset_km: SignedKm,
) -> Finding {
  claim if is_decided_by_band(contract, decision)
      and @plans.get(contract.plan) is some(plan)
      and fails {
    decision.projected_km is some(km)
      and not decision.is_held
      and not is_in_band(contract.band, contract.agreed_km(), km)
      and not contract.fits_money_limit(plan, date, km, contract.pooled_km() + offset_km)
  }

  claim if succeeds {
    result.car == contract.car
      and result.agreed_km == contract.agreed_km()
      and result.closed_on == contract.closing?.date
      and result.held == decision.is_held
      and result.projected_km == decision.projected_km
  }

  claim if is_decided_by_band(contract, decision) and succeeds { follows_band(contract, result) }
  claim if @can_review(contract) and succeeds { @follows_plan(contract, result) }
  claim if succeeds { takes_effect_after(date, contract, result) }

  claim if succeeds and result.repricing is some(repriced) {
    repriced.rewrite.pooled_km == contract.pooled_km() + offset_km
      and contract.cents_billed_in_all(contract.rewrites + [repriced.rewrite])
        == repriced.new_price.units
      and contract.can_refund(repriced.rewrite)
  }

  var repricing: Repricing? = none
  if decision.new_km is some(km) {
    plan = @plan_of(contract)
    repricing = contract.reprice(plan, date, km, offset_km) catch _ {
      fail bad(contract, :price_too_large)
    }
  }

  Finding {
    car: contract.car,
    agreed_km: contract.agreed_km(),
    projected_km: decision.projected_km,
    repricing,
    closed_on: contract.closing?.date,
    held: decision.is_held,
  }
}

spec fn is_decided_by_band(contract: Contract, decision: Decision) -> Bool {
  if not decision.is_held
      and decision.projected_km is some(km)
      and not is_in_band(contract.band, contract.agreed_km(), km) {
    decision.new_km == km
  } else {
    decision.new_km is none
  }
}

fn Fleet.plan_of(self, contract: Contract) -> Plan {
  @plans.get(contract.plan) else fail bad(contract, :unknown_plan(contract.plan))
}

fn milestones_of(contract: Contract) -> List<Milestone> {
  claim succeeds
    == odometer.are_sound(contract.term.start, contract.start_odometer_km, contract.readings)
  claim if succeeds { closing.are_milestones_of(result, contract) }

  odometer.milestones(
    contract.term.start, contract.start_odometer_km, contract.readings,
  ) catch problem {
    fail bad(contract, :bad_readings(problem))
  }
}

fn bad(contract: Contract, take problem: Problem) -> BadContract {
  BadContract { car: contract.car, problem }
}
