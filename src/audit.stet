// Refuses records that are misnamed or contradict each other, since billing from them could use a
// kilometer twice.
import time { Date }
import ./contract { Contract }
import ./inconsistency { Inconsistency }
import ./names
import ./odometer { Reading }
import ./rebates

part proofs/audit

// The days that a contract covers its car for. `end` is the first that it doesn't.
data Cover { car: Text, start: Date, end: Date }

// Fails unless these contracts can be reviewed together on this date.
pub fn check_records(contracts: [Contract], date: Date) {
  claim succeeds == are_consistent(contracts, date)

  // This comes first, since the other checks group contracts by their names.
  names.check(contracts)
  for contract in contracts { check_closing_dates(contract, date) }
  check_overlaps(contracts)
  check_renewals(contracts)
  for contract in contracts { check_rewrites(contract, date) }
  check_pools(contracts)
  rebates.check(contracts)
}

pub spec fn are_consistent(contracts: [Contract], date: Date) -> Bool {
  opaque
  names.are_clean(contracts)
    and (every contract in contracts { closing_fits(contract, date) })
    and has_no_overlap(contracts)
    and renewals_connect(contracts)
    and pools_balance(contracts)
    and rebates.are_sound(contracts)
    and every contract in contracts { rewrites_fit(contract, date) }
}

// A closing is after its contract's rewrites, and isn't after the review.
pub spec fn closing_fits(contract: Contract, review_date: Date) -> Bool {
  closing = contract.closing else return true
  ends_in_term(contract)
    and closing.date <= review_date
    and every rewrite in contract.rewrites { rewrite.date <= closing.date }
}

spec fn ends_in_term(contract: Contract) -> Bool {
  if contract.closing?.ended_early is some(ended) {
    contract.term.start < ended < contract.term.end()
  }
}

// No car has two contracts for the same day.
pub spec fn has_no_overlap(contracts: [Contract]) -> Bool {
  every j in 0..contracts.size {
    every i in 0..j { not overlap(cover_of(contracts[i]), cover_of(contracts[j])) }
  }
}

spec fn cover_of(contract: Contract) -> Cover {
  end = contract.closing?.ended_early else contract.term.end()
  Cover { car: contract.car, start: contract.term.start, end }
}

spec fn overlap(a: Cover, b: Cover) -> Bool {
  a.car == b.car and a.start < b.end and b.start < a.end
}

// Of all the contracts for `earlier`'s car, `later` is the next to start.
pub spec fn is_renewal(contracts: [Contract], earlier: Contract, later: Contract) -> Bool {
  earlier.car == later.car and earlier.term.start < later.term.start and every other in contracts {
    not (other.car == earlier.car and earlier.term.start < other.term.start < later.term.start)
  }
}

pub spec fn renewals_connect(contracts: [Contract]) -> Bool {
  opaque
  every earlier in contracts {
    every later in contracts {
      if is_renewal(contracts, earlier, later) { hands_over(earlier, later) }
    }
  }
}

pub spec fn hands_over(earlier: Contract, renewal: Contract) -> Bool {
  opaque
  has_only_its_own_readings(earlier, renewal)
    and keeps_odometers_apart(earlier, renewal)
    and follows_closing_reading(earlier, renewal)
}

// Whatever the renewal holds, the old contract has no reading from after the renewal's start.
spec fn has_only_its_own_readings(earlier: Contract, renewal: Contract) -> Bool {
  every reading in earlier.readings { reading.date <= renewal.term.start }
}

// A reading in the renewal could be of the odometer that was taken out, if it were from the day of
// a replacement in the old contract.
spec fn keeps_odometers_apart(earlier: Contract, renewal: Contract) -> Bool {
  every replacement in earlier.readings {
    if replacement.new_odometer_km is not none and replacement.date == renewal.term.start {
      every reading in renewal.readings { reading.date != replacement.date }
    }
  }
}

// Once a renewal has readings, the old contract's last one is from between the two terms, and the
// renewal counts on from it. After an early end, it's below none of that day's readings.
spec fn follows_closing_reading(earlier: Contract, renewal: Contract) -> Bool {
  renewal.readings.size == 0 or any closing in earlier.readings {
    cover_of(earlier).end <= closing.date <= renewal.term.start
      and (every reading in earlier.readings { reading.date <= closing.date })
      and 0 <= km_between(closing, renewal)
      and (closing.date < renewal.term.start or km_between(closing, renewal) == 0)
      and if earlier.closing?.ended_early is not none {
        every reading in earlier.readings {
          reading.date < closing.date or 0 <= km_between(reading, renewal)
        }
      }
  }
}

spec fn km_between(closing: Reading, renewal: Contract) -> Int {
  renewal.start_odometer_km - (closing.new_odometer_km else closing.km)
}

// The rewrites are oldest first, none is after the review, and each covers the bills after its
// date.
pub spec fn rewrites_fit(contract: Contract, review_date: Date) -> Bool {
  every at, rewrite in contract.rewrites {
    (at == 0 or contract.rewrites[at - 1].date <= rewrite.date)
      and rewrite.date <= review_date
      and rewrite.months_left == contract.term.bills_after(rewrite.date)
  }
}

pub spec fn pools_balance(contracts: [Contract]) -> Bool {
  (every contract in contracts { contract.pool is not none or contract.pooled_km() == 0 })
    and every pool: Text { pool_balance(contracts, pool) == 0 }
}

// What a pool's cars have received, less what they've given.
pub spec fn pool_balance(contracts: [Contract], pool: Text) -> Int {
  contracts.sum(contract => if contract.pool == pool { contract.pooled_km() } else { 0 })
}

fn check_closing_dates(contract: Contract, review_date: Date) {
  claim succeeds == closing_fits(contract, review_date)

  closing = contract.closing else return
  is_in_term =
    closing.ended_early is not some(ended) or contract.term.start < ended < contract.term.end()
  if not is_in_term or contract.rewrites.any(rewrite => rewrite.date > closing.date) {
    fail Inconsistency.closing_out_of_place(contract.car, closing.date)
  }

  if closing.date > review_date { fail Inconsistency.closed_later(contract.car, closing.date) }
}

fn check_overlaps(contracts: [Contract]) {
  proved require every contract in contracts { ends_in_term(contract) }

  claim succeeds == has_no_overlap(contracts)

  var terms = contracts.map(contract => Cover {
    car: contract.car,
    start: contract.term.start,
    end: contract.end(),
  })

  terms.sort_by(cover => (cover.car[..], cover.start))
  proof neighbors_decide(contracts, terms)
  for at in 1..terms.size {
    invariant every i in 1..at { i >= terms.size or not overlap(terms[i - 1], terms[i]) }

    earlier = terms[at - 1]
    later = terms[at]
    if later.car == earlier.car and later.start < earlier.end {
      fail Inconsistency.overlapping_contracts(later.car)
    }
  }
}

fn check_renewals(contracts: [Contract]) {
  proved require every contract in contracts { ends_in_term(contract) }

  claim if has_no_overlap(contracts) { succeeds == renewals_connect(contracts) }

  in_order = contracts.sorted_by(contract => (contract.car[..], contract.term.start))
  proof neighbors_are_renewals(contracts, in_order)
  for at in 1..in_order.size {
    invariant every i in 1..at { i >= in_order.size or connects(in_order[i - 1], in_order[i]) }

    if in_order[at - 1].car == in_order[at].car { check_handover(in_order[at - 1], in_order[at]) }
  }
}

// Without a closing reading, the old contract's distance would stay an estimate, which could take
// in kilometers that the renewal counts too.
fn check_handover(earlier: Contract, renewal: Contract) {
  proved require earlier.term.start <= renewal.term.start

  claim succeeds == hands_over(earlier, renewal)

  start = renewal.term.start
  last_read = earlier.readings.map(reading => reading.date).max() else earlier.term.start
  if last_read > start {
    fail Inconsistency.read_after_renewal(earlier.car, last_read)
  }

  // A renewal may be entered ahead of time. It counts nothing until it has a reading.
  if renewal.readings.is_empty() { return }

  if last_read < earlier.end() {
    fail Inconsistency.no_closing_reading(earlier.car, earlier.end())
  }

  follows =
    earlier.readings.any(reading => reading.date == last_read and counts_on_from(renewal, reading))

  // An early end was billed up to its day's highest reading, so the renewal can't start below that.
  recounts = earlier.early_end() is not none
    and earlier.readings.any(
      reading => reading.date == last_read and km_shown(reading) > renewal.start_odometer_km
    )
  if not follows or recounts { fail Inconsistency.wrong_start_odometer(renewal.car, start) }

  // As within one contract, another reading on the day of a replacement could be of either
  // odometer.
  is_replaced =
    earlier.readings.any(reading => reading.date == start and reading.new_odometer_km is not none)
  if is_replaced and renewal.readings.any(reading => reading.date == start) {
    fail Inconsistency.read_on_replacement_day(renewal.car, start)
  }
}

// A car may be driven between two terms, but only if there's time between them.
fn counts_on_from(renewal: Contract, closing: Reading) -> Bool {
  if closing.date < renewal.term.start {
    renewal.start_odometer_km >= km_shown(closing)
  } else {
    renewal.start_odometer_km == km_shown(closing)
  }
}

fn km_shown(reading: Reading) -> Int { reading.new_odometer_km else reading.km }

fn check_rewrites(contract: Contract, review_date: Date) {
  claim succeeds == rewrites_fit(contract, review_date)

  for at, rewrite in contract.rewrites {
    is_in_order = at == 0 or contract.rewrites[at - 1].date <= rewrite.date
    if not is_in_order or rewrite.months_left != contract.term.months_left(rewrite.date) {
      fail Inconsistency.rewrite_out_of_place(contract.car, rewrite.date)
    }

    // An earlier review would see fewer readings, and undo what's settled.
    if rewrite.date > review_date { fail Inconsistency.settled_later(contract.car, rewrite.date) }
  }
}

// A pool goes out of balance if a car takes pooled distance elsewhere, or if one side of an offset
// is deleted.
fn check_pools(contracts: [Contract]) {
  claim succeeds == pools_balance(contracts)

  var balances = Map<Text, Int>()
  for at, contract in contracts {
    invariant every pool: Text {
      (balances.get(pool) else 0) == pool_balance(contracts[..at], pool)
    }

    if contract.pooled_km() == 0 { continue }
    pool = contract.pool else fail Inconsistency.left_its_pool(contract.car)
    balances.get_or_insert(pool, 0) += contract.pooled_km()
  }

  for pool, km in balances {
    if km != 0 { fail Inconsistency.unbalanced_pool(pool, km) }
  }
}
