// Why a fleet that has just been settled is sound, and has every projection inside its band.
part of fleet

spec fn Fleet.is_right(self, contract: Contract, finding: Finding, date: Date) -> Bool {
  finding.projected_km == @expected_km(contract, date)
    and follows_band(contract, finding)
    and is_billed_once(contract, finding)
    and @follows_plan(contract, finding)
    and takes_effect_after(date, contract, finding)
}

proof fn nothing_is_left_to_bill(before: Fleet, findings: [Finding], after: Fleet, date: Date) {
  require before.is_sound(date), identical(before.plans, after.plans)
  require findings.size == before.contracts.size, after.contracts.size == before.contracts.size
  require every i in 0..findings.size {
    before.is_right(before.contracts[i], findings[i], date)
      and is_recorded(before.contracts[i], findings[i], after.contracts[i])
  }

  require every pool: Text {
    pool_balance(after.contracts, pool) == pool_balance(before.contracts, pool)
  }

  claim after.is_settled(date)

  prove every i in 0..findings.size {
    after.can_review(after.contracts[i])
      and after.is_up_to_date(after.contracts[i], date)
      and audit.rewrites_fit(after.contracts[i], date)
      and (after.contracts[i].pool is not none or after.contracts[i].pooled_km() == 0)
  } by {
    one_contract_is_settled(
      before,
      after,
      before.contracts[i],
      findings[i],
      after.contracts[i],
      date,
    )
  }

  prove audit.has_no_overlap(after.contracts)
}

proof fn one_contract_is_settled(
  before: Fleet,
  after: Fleet,
  contract: Contract,
  finding: Finding,
  settled: Contract,
  date: Date,
) {
  require identical(before.plans, after.plans),
    before.can_review(contract),
    audit.rewrites_fit(contract, date)
  require before.is_right(contract, finding, date), is_recorded(contract, finding, settled)

  claim after.can_review(settled)
  claim after.is_up_to_date(settled, date)
  claim audit.rewrites_fit(settled, date)
  claim if contract.pool is none { settled.pooled_km() == contract.pooled_km() }

  same_bills(contract, settled, settled.rewrites)
}

proof fn same_bills(a: Contract, b: Contract, rewrites: [Rewrite]) {
  require a.monthly_charge == b.monthly_charge, a.term == b.term

  claim a.cents_billed_in_all(rewrites) == b.cents_billed_in_all(rewrites)
}
