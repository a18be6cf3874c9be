// Checks that each car's contracts follow one another, so that no day is covered twice and no
// kilometer is counted twice.
import time { Date }
import ./closing { ends_in_term }
import ./contract { Contract }
import ./inconsistency { Inconsistency }
import ./odometer { Reading }

part renewal_rules, proofs/renewals

// The days that a contract covers its car for. `end` is the first that it doesn't.
data Cover { car: Text, start: Date, end: Date }

// Fails if a car has two contracts for the same day.
pub fn check_overlaps(contracts: [Contract]) {
  claim if all_end_in_term(contracts) { succeeds == have_no_overlap(contracts) }

  var terms = contracts.map(contract => Cover {
    car: contract.car,
    start: contract.term.start,
    end: contract.end(),
  })

  terms.sort_by(cover => (cover.car[..], cover.start))
  proof neighbors_decide(contracts, terms)
  for at in 1..terms.size {
    earlier = terms[at - 1]
    later = terms[at]
    if later.car == earlier.car and later.start < earlier.end {
      fail Inconsistency.overlapping_contracts(later.car)
    }
  }
}

// Fails unless each renewal takes up the odometer where the contract before it left off.
pub fn check_handovers(contracts: [Contract]) {
  claim if all_end_in_term(contracts) and have_no_overlap(contracts) {
    succeeds == all_hand_over(contracts)
  }

  in_order = contracts.sorted_by(contract => (contract.car[..], contract.term.start))
  proof neighbors_are_renewals(contracts, in_order)
  for at in 1..in_order.size {
    invariant every i in 1..at { i >= in_order.size or connects(in_order[i - 1], in_order[i]) }

    if in_order[at - 1].car == in_order[at].car { check_handover(in_order[at - 1], in_order[at]) }
  }
}

fn check_handover(earlier: Contract, renewal: Contract) {
  claim if earlier.term.start <= renewal.term.start { succeeds == hands_over(earlier, renewal) }

  last_read = earlier.readings.map(reading => reading.date).max() else earlier.term.start
  check_no_late_reading(earlier, renewal, last_read)

  // A renewal may be entered ahead of time. It counts nothing until it has a reading.
  if renewal.readings.is_empty() { return }

  check_read_to_its_end(earlier, last_read)
  check_start_odometer(earlier, renewal, last_read)
  check_replacement_day(earlier, renewal)
}

// A reading from the renewal's term would go unbilled in the old contract, or skew its distance.
fn check_no_late_reading(earlier: Contract, renewal: Contract, last_read: Date) {
  if last_read > renewal.term.start {
    fail Inconsistency.read_after_renewal(earlier.car, last_read)
  }
}

// Until the old contract is read at or after its end, its distance is an estimate, which could take
// in kilometers that the renewal counts too.
fn check_read_to_its_end(earlier: Contract, last_read: Date) {
  if last_read < earlier.end() {
    fail Inconsistency.no_closing_reading(earlier.car, earlier.end())
  }
}

// The renewal counts on from one of the readings of the old contract's last day. An early end was
// billed up to the highest of them, so then the renewal can't start below any.
fn check_start_odometer(earlier: Contract, renewal: Contract, last_read: Date) {
  counts_on =
    earlier.readings.any(reading => reading.date == last_read and counts_on_from(renewal, reading))
  counts_billed_km = earlier.early_end() is not none
    and earlier.readings.any(
      reading => reading.date == last_read and reading.km_shown() > renewal.start_odometer_km
    )
  if not counts_on or counts_billed_km {
    fail Inconsistency.wrong_start_odometer(renewal.car, renewal.term.start)
  }
}

// A car may be driven between two terms, but only if there's time between them.
fn counts_on_from(renewal: Contract, last: Reading) -> Bool {
  if last.date < renewal.term.start {
    renewal.start_odometer_km >= last.km_shown()
  } else {
    renewal.start_odometer_km == last.km_shown()
  }
}

// As within one contract, another reading on the day of a replacement could be of either odometer.
fn check_replacement_day(earlier: Contract, renewal: Contract) {
  start = renewal.term.start
  has_replacement =
    earlier.readings.any(reading => reading.date == start and reading.new_odometer_km is not none)
  if has_replacement and renewal.readings.any(reading => reading.date == start) {
    fail Inconsistency.read_on_replacement_day(renewal.car, start)
  }
}
