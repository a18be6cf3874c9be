// Refuses a fleet whose records contradict each other, since billing from them could use a
// kilometer twice. It checks closings' dates, rewrites and pools itself, and calls on names.stet,
// renewals.stet and rebates.stet for the rest.
import time { Date }
import ./closing { ends_in_term }
import ./contract { Contract }
import ./inconsistency { Inconsistency }
import ./names
import ./rebates
import ./renewals

part proofs/audit

// Fails unless these contracts can be reviewed together on this date. Only the first mistake is
// reported, so users would notice a change in the order of the checks.
pub fn check_records(contracts: [Contract], date: Date) {
  claim succeeds == are_consistent(contracts, date)

  // This comes first, since the other checks group contracts by their names.
  names.check(contracts)
  for contract in contracts { check_closing_dates(contract, date) }
  prove every contract in contracts { closing_fits(contract, date) }
  prove renewals.all_end_in_term(contracts)
  renewals.check_overlaps(contracts)
  renewals.check_handovers(contracts)
  for contract in contracts { check_rewrites(contract, date) }
  check_pools(contracts)
  prove rebates.are_distinct(contracts)
  rebates.check(contracts)
}

pub spec fn are_consistent(contracts: [Contract], date: Date) -> Bool {
  opaque
  names.are_clean(contracts)
    and (every contract in contracts { closing_fits(contract, date) })
    and renewals.have_no_overlap(contracts)
    and renewals.all_hand_over(contracts)
    and pools_balance(contracts)
    and rebates.are_sound(contracts)
    and every contract in contracts { rewrites_fit(contract, date) }
}

fn check_closing_dates(contract: Contract, review_date: Date) {
  claim succeeds == closing_fits(contract, review_date)

  closing = contract.closing else return
  is_in_term =
    closing.ended_early is not some(ended) or contract.term.start < ended < contract.term.end()
  if not is_in_term or contract.rewrites.any(rewrite => rewrite.date > closing.date) {
    fail Inconsistency.closing_out_of_place(contract.car, closing.date)
  }

  if closing.date > review_date { fail Inconsistency.closed_later(contract.car, closing.date) }
}

// A closing is after its contract's rewrites, and isn't after the review.
pub spec fn closing_fits(contract: Contract, review_date: Date) -> Bool {
  closing = contract.closing else return true
  ends_in_term(contract)
    and closing.date <= review_date
    and every rewrite in contract.rewrites { rewrite.date <= closing.date }
}

fn check_rewrites(contract: Contract, review_date: Date) {
  claim succeeds == rewrites_fit(contract, review_date)

  for at, rewrite in contract.rewrites {
    is_in_order = at == 0 or contract.rewrites[at - 1].date <= rewrite.date
    if not is_in_order or rewrite.months_left != contract.term.months_left(rewrite.date) {
      fail Inconsistency.rewrite_out_of_place(contract.car, rewrite.date)
    }

    // An earlier review would see fewer readings, and undo what's settled.
    if rewrite.date > review_date { fail Inconsistency.settled_later(contract.car, rewrite.date) }
  }
}

// The rewrites are oldest first, none is after the review, and each covers the bills after its
// date.
pub spec fn rewrites_fit(contract: Contract, review_date: Date) -> Bool {
  every at, rewrite in contract.rewrites {
    (at == 0 or contract.rewrites[at - 1].date <= rewrite.date)
      and rewrite.date <= review_date
      and rewrite.months_left == contract.term.bills_after(rewrite.date)
  }
}

// A pool goes out of balance if a car takes pooled distance elsewhere, or if one side of an offset
// is deleted.
fn check_pools(contracts: [Contract]) {
  claim succeeds == pools_balance(contracts)

  var balances = Map<Text, Int>()
  for at, contract in contracts {
    invariant every pool: Text {
      (balances.get(pool) else 0) == pool_balance(contracts[..at], pool)
    }

    if contract.pooled_km() == 0 { continue }
    pool = contract.pool else fail Inconsistency.left_its_pool(contract.car)
    balances.get_or_insert(pool, 0) += contract.pooled_km()
  }

  for pool, km in balances {
    if km != 0 { fail Inconsistency.unbalanced_pool(pool, km) }
  }
}

pub spec fn pools_balance(contracts: [Contract]) -> Bool {
  (every contract in contracts { contract.pool is not none or contract.pooled_km() == 0 })
    and every pool: Text { pool_balance(contracts, pool) == 0 }
}

// What a pool's cars have received, less what they've given.
pub spec fn pool_balance(contracts: [Contract], pool: Text) -> Int {
  contracts.sum(contract => if contract.pool == pool { contract.pooled_km() } else { 0 })
}
