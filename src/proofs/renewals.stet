// Why it's enough to compare each term with the one before, once they're sorted.
part of renewals

proof fn neighbors_decide(contracts: [Contract], terms: [Cover]) {
  require is_permutation(terms, contracts.map(contract => cover_of(contract)))
  require every j in 0..terms.size {
    every i in 0..j {
      (terms[i].car, terms[i].start) <= (terms[j].car, terms[j].start)
    }
  }

  claim if all_end_in_term(contracts) {
    have_no_overlap(contracts)
      == every at in 1..terms.size { not overlap(terms[at - 1], terms[at]) }
  }

  if not all_end_in_term(contracts) { return }
  unsorted = contracts.map(contract => cover_of(contract))
  permutation_all_pairs(terms, unsorted, (a, b) => not overlap(a, b))

  prove every j in 0..terms.size {
    every i in 0..j {
      if overlap(terms[i], terms[j]) { overlap(terms[i], terms[i + 1]) }
    }
  } by {
    prove terms[i].car <= terms[i + 1].car <= terms[j].car
  }
}

spec fn connects(a: Contract, b: Contract) -> Bool { a.car != b.car or hands_over(a, b) }

proof fn neighbors_are_renewals(contracts: [Contract], in_order: [Contract]) {
  require is_permutation(in_order, contracts)
  require every j in 0..in_order.size {
    every i in 0..j {
      (in_order[i].car, in_order[i].term.start) <= (in_order[j].car, in_order[j].term.start)
    }
  }

  claim if all_end_in_term(contracts) and have_no_overlap(contracts) {
    all_hand_over(contracts)
      == every at in 1..in_order.size { connects(in_order[at - 1], in_order[at]) }
  }

  if not all_end_in_term(contracts) or not have_no_overlap(contracts) { return }
  permutation_all_pairs(in_order, contracts, (a, b) => not overlap(cover_of(a), cover_of(b)))
  prove every j in 0..in_order.size {
    every i in 0..j {
      in_order[i].car != in_order[j].car or in_order[i].term.start < in_order[j].term.start
    }
  }

  prove every i in 0..in_order.size {
    every j in 0..in_order.size {
      is_renewal(in_order, in_order[i], in_order[j])
        == (j == i + 1 and in_order[i].car == in_order[j].car)
    }
  } by {
    next_to_start(in_order, i, j)
  }

  prove every a in in_order {
    every b in in_order { is_renewal(contracts, a, b) == is_renewal(in_order, a, b) }
  }

  prove all_hand_over(contracts) == all_hand_over(in_order)
}

proof fn next_to_start(in_order: [Contract], earlier: Int, later: Int) {
  require 0 <= earlier < in_order.size, 0 <= later < in_order.size
  require every j in 0..in_order.size {
    every i in 0..j {
      in_order[i].car < in_order[j].car
        or (in_order[i].car == in_order[j].car and in_order[i].term.start < in_order[j].term.start)
    }
  }

  claim is_renewal(in_order, in_order[earlier], in_order[later])
    == (later == earlier + 1 and in_order[earlier].car == in_order[later].car)
}

// Renewals go by the cars, terms, readings and early ends alone. A contract that's been handed over
// has a reading after its term, so it can't be ended early.
pub proof fn all_still_hand_over(before: [Contract], after: [Contract]) {
  require all_hand_over(before), after.size == before.size
  require every i in 0..before.size {
    after[i].car == before[i].car
      and after[i].term == before[i].term
      and after[i].start_odometer_km == before[i].start_odometer_km
      and after[i].readings == before[i].readings
      and (after[i].closing?.ended_early == before[i].closing?.ended_early
        or is_still_running(before[i]))
  }

  claim all_hand_over(after)

  prove every i in 0..after.size {
    every j in 0..after.size {
      if is_renewal(after, after[i], after[j]) { hands_over(after[i], after[j]) }
    }
  } by {
    prove is_renewal(after, after[i], after[j]) == is_renewal(before, before[i], before[j])
    prove if hands_over(before[i], before[j]) { hands_over(after[i], after[j]) }
  }
}

spec fn is_still_running(contract: Contract) -> Bool {
  contract.closing is none
    and every reading in contract.readings { reading.date < contract.term.end() }
}
