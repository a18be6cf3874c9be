// Refuses records that contradict each other, since billing from them could use a kilometer twice.
import time { Date }
import ./contract { Contract }

pub type Inconsistency =
  | overlapping_contracts(car: Text)
  | rewrite_out_of_place(car: Text, date: Date)
  | settled_later(car: Text, date: Date)
  | left_its_pool(car: Text)
  | unbalanced_pool(pool: Text, km: Int)

pub Inconsistency is Shown {
  fn text(self) -> Text {
    match self {
      :overlapping_contracts(car) => "car {car}: two of its contracts overlap"
      :rewrite_out_of_place(car, date) =>
        "car {car}: the rewrite of {date} is out of order, or doesn't fit the term"
      :settled_later(car, date) => "car {car}: it was settled on {date}, which is after this review"
      :left_its_pool(car) => "car {car}: it has pooled distance, so it has to stay in its pool"
      :unbalanced_pool(pool, km) =>
        "pool {pool}: what its cars have given and received differs by {km.abs()} km"
    }
  }
}

// Fails unless these contracts can be reviewed together on this date.
pub fn check_records(contracts: [Contract], date: Date) {
  check_overlaps(contracts)
  for contract in contracts { check_rewrites(contract, date) }
  check_pools(contracts)
}

fn check_overlaps(contracts: [Contract]) {
  var terms = contracts.map(contract => (contract.car, contract.term))
  terms.sort_by(((car, term)) => (car[..], term.start))
  for at in 1..terms.size {
    (earlier_car, earlier) = terms[at - 1]
    (car, term) = terms[at]
    if car == earlier_car and term.start < earlier.end() {
      fail Inconsistency.overlapping_contracts(car)
    }
  }
}

fn check_rewrites(contract: Contract, review_date: Date) {
  for at, rewrite in contract.rewrites {
    is_in_order = at == 0 or contract.rewrites[at - 1].date <= rewrite.date
    if not is_in_order or rewrite.months_left != contract.term.months_left(rewrite.date) {
      fail Inconsistency.rewrite_out_of_place(contract.car, rewrite.date)
    }

    // An earlier review would see fewer readings, and undo what's settled.
    if rewrite.date > review_date { fail Inconsistency.settled_later(contract.car, rewrite.date) }
  }
}

// A pool goes out of balance if a car takes pooled distance elsewhere, or if one side of an offset
// is deleted.
fn check_pools(contracts: [Contract]) {
  var balances = Map<Text, Int>()
  for contract in contracts {
    if contract.pooled_km() == 0 { continue }
    pool = contract.pool else fail Inconsistency.left_its_pool(contract.car)
    balances.get_or_insert(pool, 0) += contract.pooled_km()
  }

  for pool, km in balances {
    if km != 0 { fail Inconsistency.unbalanced_pool(pool, km) }
  }
}
