// The terms that the claims on overlaps and renewals are stated in. None of this runs.
part of renewals

// Each contract that ended early did so inside its term, and so covers at least a day.
pub spec fn all_end_in_term(contracts: [Contract]) -> Bool {
  every contract in contracts { ends_in_term(contract) }
}

// No car has two contracts for the same day.
pub spec fn have_no_overlap(contracts: [Contract]) -> Bool {
  every j in 0..contracts.size {
    every i in 0..j { not overlap(cover_of(contracts[i]), cover_of(contracts[j])) }
  }
}

spec fn cover_of(contract: Contract) -> Cover {
  end = contract.closing?.ended_early else contract.term.end()
  Cover { car: contract.car, start: contract.term.start, end }
}

spec fn overlap(a: Cover, b: Cover) -> Bool {
  a.car == b.car and a.start < b.end and b.start < a.end
}

// Of all the contracts for `earlier`'s car, `later` is the next to start.
pub spec fn is_renewal(contracts: [Contract], earlier: Contract, later: Contract) -> Bool {
  earlier.car == later.car and earlier.term.start < later.term.start and every other in contracts {
    not (other.car == earlier.car and earlier.term.start < other.term.start < later.term.start)
  }
}

pub spec fn all_hand_over(contracts: [Contract]) -> Bool {
  opaque
  every earlier in contracts {
    every later in contracts {
      if is_renewal(contracts, earlier, later) { hands_over(earlier, later) }
    }
  }
}

pub spec fn hands_over(earlier: Contract, renewal: Contract) -> Bool {
  opaque
  has_only_its_own_readings(earlier, renewal)
    and keeps_odometers_apart(earlier, renewal)
    and follows_last_reading(earlier, renewal)
}

// Whatever the renewal holds, the old contract has no reading from after the renewal's start.
spec fn has_only_its_own_readings(earlier: Contract, renewal: Contract) -> Bool {
  every reading in earlier.readings { reading.date <= renewal.term.start }
}

// A reading in the renewal could be of the odometer that was taken out, if it were from the day of
// a replacement in the old contract.
spec fn keeps_odometers_apart(earlier: Contract, renewal: Contract) -> Bool {
  every replacement in earlier.readings {
    if replacement.new_odometer_km is not none and replacement.date == renewal.term.start {
      every reading in renewal.readings { reading.date != replacement.date }
    }
  }
}

// Once a renewal has readings, the old contract's last one is from between the two terms, and the
// renewal counts on from it. After an early end, it's below none of that day's readings.
spec fn follows_last_reading(earlier: Contract, renewal: Contract) -> Bool {
  renewal.readings.size == 0 or any last in earlier.readings {
    cover_of(earlier).end <= last.date <= renewal.term.start
      and (every reading in earlier.readings { reading.date <= last.date })
      and 0 <= km_between(last, renewal)
      and (last.date < renewal.term.start or km_between(last, renewal) == 0)
      and if earlier.closing?.ended_early is not none {
        every reading in earlier.readings {
          reading.date < last.date or 0 <= km_between(reading, renewal)
        }
      }
  }
}

spec fn km_between(last: Reading, renewal: Contract) -> Int {
  renewal.start_odometer_km - (last.new_odometer_km else last.km)
}
