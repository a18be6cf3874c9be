// Why a fleet that has just been settled has nothing left to rewrite, why a review's pools balance,
// why a contract's distance stops where its renewal starts, and why a closing leaves the fleet
// sound.
part of fleet

spec fn Fleet.is_right(
  self,
  contract: Contract,
  finding: Finding,
  date: Date,
  held: [Text],
) -> Bool {
  finding.projected_km == @expected_km(contract, date)
    and (held.has(contract.car) or not finding.held)
    and follows_band(contract, finding)
    and pools_only_new_km(contract, finding)
    and bills_add_up(contract, finding)
    and @follows_plan(contract, finding)
    and takes_effect_after(date, contract, finding)
}

proof fn nothing_is_left_to_bill(
  before: Fleet,
  findings: [Finding],
  after: Fleet,
  date: Date,
  held: [Text],
) {
  require names.has_cars(before.contracts, held)
  require before.is_sound(date), identical(before.plans, after.plans)
  require findings.size == before.contracts.size, after.contracts.size == before.contracts.size
  require every i in 0..findings.size {
    before.is_right(before.contracts[i], findings[i], date, held)
      and is_recorded(before.contracts[i], findings[i], after.contracts[i])
  }

  require every pool: Text {
    pool_balance(after.contracts, pool) == pool_balance(before.contracts, pool)
  }

  claim after.is_settled(date, held)

  prove every i in 0..findings.size {
    after.can_review(after.contracts[i])
      and after.is_up_to_date(after.contracts[i], date, held)
      and audit.rewrites_fit(after.contracts[i], date)
      and (after.contracts[i].pool is not none or after.contracts[i].pooled_km() == 0)
  }

  prove renewals.have_no_overlap(after.contracts)

  renewals.all_still_hand_over(before.contracts, after.contracts)
  rebates.open_contracts_have_no_part(before.contracts, after.contracts)
}

proof fn pools_pass_on_their_offsets(
  contracts: [Contract],
  findings: [Finding],
  offsets: [Position],
) {
  require findings.size == contracts.size, offsets.size == contracts.size
  require every i in 0..contracts.size {
    offsets[i].pool == contracts[i].pool and drawn_km(contracts[i], findings[i]) == offsets[i].km
  }

  claim every pool: Text {
    range_list(0, findings.size).sum(i => km_received(contracts[i], findings[i], pool))
      == pooling.total_km(offsets, pool, true) - pooling.total_km(offsets, pool, false)
  }
}

proof fn renewals_count_new_km(fleet: Fleet, findings: [Finding], date: Date) {
  spec contracts = fleet.contracts

  require fleet.is_sound(date), findings.size == contracts.size
  require every i in 0..findings.size {
    findings[i].projected_km == fleet.expected_km(contracts[i], date)
      and erases_no_distance(contracts[i], date, findings[i].projected_km)
  }

  claim counts_no_km_twice(contracts, findings)

  prove every i in 0..findings.size {
    every j in 0..findings.size {
      if renewals.is_renewal(contracts, contracts[i], contracts[j])
          and counted_km(contracts[j], findings[j].projected_km) is not none {
        counted_km(contracts[i], findings[i].projected_km) is some(km)
          and km <= km_before_renewal(contracts[i], contracts[j])
      }
    }
  } by {
    stops_where_its_renewal_starts(
      fleet,
      contracts[i],
      findings[i].projected_km,
      contracts[j],
      date,
    )
  }
}

proof fn stops_where_its_renewal_starts(
  fleet: Fleet,
  contract: Contract,
  projected_km: Km?,
  renewal: Contract,
  date: Date,
) {
  spec is_counted = renewal.closing is not none or fleet.expected_km(renewal, date) is not none

  require fleet.can_review(contract), fleet.can_review(renewal)
  require projected_km == fleet.expected_km(contract, date),
    erases_no_distance(contract, date, projected_km)
  require audit.closing_fits(renewal, date)

  claim if renewals.hands_over(contract, renewal) and is_counted {
    counted_km(contract, projected_km) is some(km) and km <= km_before_renewal(contract, renewal)
  }

  if not renewals.hands_over(contract, renewal) or not is_counted { return }
  prove any reading in renewal.readings { reading.date <= date }
  prove renewal.term.start <= date
  readings = contract.readings
  prove readings.filter(reading => reading.date <= renewal.term.start) == readings
  prove every i in 0..readings.size {
    if every other in readings { other.date <= readings[i].date } {
      odometer.driven_by(readings[i], contract.start_odometer_km, readings)
        == km_before_renewal(contract, renewal)
          - renewal.start_odometer_km
          + (readings[i].new_odometer_km else readings[i].km)
    }
  } by {
    odometer.driven_by_the_last(contract.term.start, contract.start_odometer_km, readings, i)
  }

  history = odometer.history(contract.start_odometer_km, readings)
  limit_km = km_before_renewal(contract, renewal)
  if contract.closing is some(recorded) {
    closing.stops_at_the_last_reading(contract, recorded.date, recorded.ended_early, limit_km)
    return
  }

  prove any i in 0..readings.size {
    contract.term.end() <= readings[i].date <= date
      and odometer.driven_by(readings[i], contract.start_odometer_km, readings) <= limit_km
  }

  plan = fleet.plans.get(contract.plan) else return
  projection.a_finished_term_is_projected(contract.term, history, date, plan.min_history_days)
  prove projected_km is not none
}

proof fn closing_keeps_it_sound(before: Fleet, after: Fleet, at: Int, date: Date) {
  require before.is_sound(date), identical(before.plans, after.plans)
  require after.contracts.size == before.contracts.size, 0 <= at < before.contracts.size
  require before.contracts[at].closing is none
  require after.contracts[at]
    == Contract { ..before.contracts[at], closing: after.contracts[at].closing }
  require after.contracts[at].closing is some(made)
    and made.date == date
    and before.plans.get(before.contracts[at].plan) is some(plan)
    and closing.is_due(made, before.contracts[at], plan)
  require every i in 0..before.contracts.size {
    i == at or rebates.only_matches_differ(before.contracts[i], after.contracts[i])
  }

  require rebates.are_sound(after.contracts)

  claim after.is_sound(date)

  prove every i in 0..before.contracts.size {
    after.can_review(after.contracts[i])
      and audit.closing_fits(after.contracts[i], date)
      and audit.rewrites_fit(after.contracts[i], date)
  } by {
    prove before.can_review(before.contracts[i])
    prove audit.closing_fits(before.contracts[i], date)
      and audit.rewrites_fit(before.contracts[i], date)
  }

  prove names.are_clean(after.contracts)
  prove renewals.have_no_overlap(after.contracts)

  renewals.all_still_hand_over(before.contracts, after.contracts)
  prove every pool: Text {
    pool_balance(after.contracts, pool) == pool_balance(before.contracts, pool)
  }

  prove audit.pools_balance(after.contracts)
}

proof fn closed_contracts_are_paid_up(fleet: Fleet, date: Date) {
  require fleet.is_sound(date)

  claim every i in 0..fleet.contracts.size { is_paid_up(fleet.contracts[i]) } by {
    rebates.rebates_stop_at_the_price(fleet.contracts, i)
  }
}
