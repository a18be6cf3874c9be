// Checks that each car's contracts follow one another, so that no day is covered twice and no
// kilometer is counted twice.
import time { Date }
import ./closing { ends_in_term }
import ./contract { Contract }
import ./inconsistency { Inconsistency }
import ./odometer { Reading }

part renewal_rules, proofs/renewals

// The days that a contract covers its car for. `end` is the first that it doesn't.
data Cover { car: Text, start: Date, end: Date }

pub fn check_overlaps(contracts: [Contract]) {
  proved require every contract in contracts { ends_in_term(contract) }

  claim succeeds == have_no_overlap(contracts)

  var terms = contracts.map(contract => Cover {
    car: contract.car,
    start: contract.term.start,
    end: contract.end(),
  })

  terms.sort_by(cover => (cover.car[..], cover.start))
  proof neighbors_decide(contracts, terms)
  for at in 1..terms.size {
    invariant every i in 1..at { i >= terms.size or not overlap(terms[i - 1], terms[i]) }

    earlier = terms[at - 1]
    later = terms[at]
    if later.car == earlier.car and later.start < earlier.end {
      fail Inconsistency.overlapping_contracts(later.car)
    }
  }
}

pub fn check_handovers(contracts: [Contract]) {
  proved require every contract in contracts { ends_in_term(contract) }

  claim if have_no_overlap(contracts) { succeeds == all_hand_over(contracts) }

  in_order = contracts.sorted_by(contract => (contract.car[..], contract.term.start))
  proof neighbors_are_renewals(contracts, in_order)
  for at in 1..in_order.size {
    invariant every i in 1..at { i >= in_order.size or connects(in_order[i - 1], in_order[i]) }

    if in_order[at - 1].car == in_order[at].car { check_handover(in_order[at - 1], in_order[at]) }
  }
}

// Without a closing reading, the old contract's distance would stay an estimate, which could take
// in kilometers that the renewal counts too.
fn check_handover(earlier: Contract, renewal: Contract) {
  proved require earlier.term.start <= renewal.term.start

  claim succeeds == hands_over(earlier, renewal)

  start = renewal.term.start
  last_read = earlier.readings.map(reading => reading.date).max() else earlier.term.start
  if last_read > start {
    fail Inconsistency.read_after_renewal(earlier.car, last_read)
  }

  // A renewal may be entered ahead of time. It counts nothing until it has a reading.
  if renewal.readings.is_empty() { return }

  if last_read < earlier.end() {
    fail Inconsistency.no_closing_reading(earlier.car, earlier.end())
  }

  follows =
    earlier.readings.any(reading => reading.date == last_read and counts_on_from(renewal, reading))

  // An early end was billed up to its day's highest reading, so the renewal can't start below that.
  recounts = earlier.early_end() is not none
    and earlier.readings.any(
      reading => reading.date == last_read and km_shown(reading) > renewal.start_odometer_km
    )
  if not follows or recounts { fail Inconsistency.wrong_start_odometer(renewal.car, start) }

  // As within one contract, another reading on the day of a replacement could be of either
  // odometer.
  is_replaced =
    earlier.readings.any(reading => reading.date == start and reading.new_odometer_km is not none)
  if is_replaced and renewal.readings.any(reading => reading.date == start) {
    fail Inconsistency.read_on_replacement_day(renewal.car, start)
  }
}

// A car may be driven between two terms, but only if there's time between them.
fn counts_on_from(renewal: Contract, closing: Reading) -> Bool {
  if closing.date < renewal.term.start {
    renewal.start_odometer_km >= km_shown(closing)
  } else {
    renewal.start_odometer_km == km_shown(closing)
  }
}

fn km_shown(reading: Reading) -> Int { reading.new_odometer_km else reading.km }
