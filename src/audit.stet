// Refuses records that contradict each other, since billing from them could use a kilometer twice.
import time { Date }
import ./contract { Contract }
import ./term { Term }

part proofs/audit

pub type Inconsistency =
  | overlapping_contracts(car: Text)
  | rewrite_out_of_place(car: Text, date: Date)
  | settled_later(car: Text, date: Date)
  | left_its_pool(car: Text)
  | unbalanced_pool(pool: Text, km: Int)

pub Inconsistency is Shown {
  fn text(self) -> Text {
    match self {
      :overlapping_contracts(car) => "car {car}: two of its contracts overlap"
      :rewrite_out_of_place(car, date) =>
        "car {car}: the rewrite of {date} is out of order, or doesn't fit the term"
      :settled_later(car, date) => "car {car}: it was settled on {date}, which is after this review"
      :left_its_pool(car) => "car {car}: it has pooled distance, so it has to stay in its pool"
      :unbalanced_pool(pool, km) =>
        "pool {pool}: what its cars have given and received differs by {km.abs()} km"
    }
  }
}

// Fails unless these contracts can be reviewed together on this date.
pub fn check_records(contracts: [Contract], date: Date) {
  claim succeeds == are_consistent(contracts, date)

  check_overlaps(contracts)
  for contract in contracts { check_rewrites(contract, date) }
  check_pools(contracts)
}

pub spec fn are_consistent(contracts: [Contract], date: Date) -> Bool {
  opaque
  has_no_overlap(contracts)
    and pools_balance(contracts)
    and every contract in contracts { rewrites_fit(contract, date) }
}

// No car has two contracts for the same day.
pub spec fn has_no_overlap(contracts: [Contract]) -> Bool {
  every j in 0..contracts.size {
    every i in 0..j {
      not overlap((contracts[i].car, contracts[i].term), (contracts[j].car, contracts[j].term))
    }
  }
}

spec fn overlap(a: (Text, Term), b: (Text, Term)) -> Bool {
  a.0 == b.0 and a.1.start < b.1.end() and b.1.start < a.1.end()
}

// Of all the contracts for `earlier`'s car, `later` is the next to start.
pub spec fn is_renewal(contracts: [Contract], earlier: Contract, later: Contract) -> Bool {
  earlier.car == later.car and earlier.term.start < later.term.start and every other in contracts {
    not (other.car == earlier.car and earlier.term.start < other.term.start < later.term.start)
  }
}

// The rewrites are oldest first, none is after the review, and each covers the bills after its
// date.
pub spec fn rewrites_fit(contract: Contract, review_date: Date) -> Bool {
  every at, rewrite in contract.rewrites {
    (at == 0 or contract.rewrites[at - 1].date <= rewrite.date)
      and rewrite.date <= review_date
      and rewrite.months_left == contract.term.bills_after(rewrite.date)
  }
}

pub spec fn pools_balance(contracts: [Contract]) -> Bool {
  (every contract in contracts { contract.pool is not none or contract.pooled_km() == 0 })
    and every pool: Text { pool_balance(contracts, pool) == 0 }
}

// What a pool's cars have received, less what they've given.
pub spec fn pool_balance(contracts: [Contract], pool: Text) -> Int {
  contracts.sum(contract => if contract.pool == pool { contract.pooled_km() } else { 0 })
}

fn check_overlaps(contracts: [Contract]) {
  claim succeeds == has_no_overlap(contracts)

  var terms = contracts.map(contract => (contract.car, contract.term))
  terms.sort_by(((car, term)) => (car[..], term.start))
  proof neighbors_decide(contracts, terms)
  for at in 1..terms.size {
    invariant every i in 1..at { i >= terms.size or not overlap(terms[i - 1], terms[i]) }

    (earlier_car, earlier) = terms[at - 1]
    (car, term) = terms[at]
    if car == earlier_car and term.start < earlier.end() {
      fail Inconsistency.overlapping_contracts(car)
    }
  }
}

fn check_rewrites(contract: Contract, review_date: Date) {
  claim succeeds == rewrites_fit(contract, review_date)

  for at, rewrite in contract.rewrites {
    is_in_order = at == 0 or contract.rewrites[at - 1].date <= rewrite.date
    if not is_in_order or rewrite.months_left != contract.term.months_left(rewrite.date) {
      fail Inconsistency.rewrite_out_of_place(contract.car, rewrite.date)
    }

    // An earlier review would see fewer readings, and undo what's settled.
    if rewrite.date > review_date { fail Inconsistency.settled_later(contract.car, rewrite.date) }
  }
}

// A pool goes out of balance if a car takes pooled distance elsewhere, or if one side of an offset
// is deleted.
fn check_pools(contracts: [Contract]) {
  claim succeeds == pools_balance(contracts)

  var balances = Map<Text, Int>()
  for at, contract in contracts {
    invariant every pool: Text {
      (balances.get(pool) else 0) == pool_balance(contracts[..at], pool)
    }

    if contract.pooled_km() == 0 { continue }
    pool = contract.pool else fail Inconsistency.left_its_pool(contract.car)
    balances.get_or_insert(pool, 0) += contract.pooled_km()
  }

  for pool, km in balances {
    if km != 0 { fail Inconsistency.unbalanced_pool(pool, km) }
  }
}
