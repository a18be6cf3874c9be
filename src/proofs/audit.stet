// Why it's enough to compare each term with the one before, once they're sorted.
part of audit

proof fn neighbors_decide(contracts: [Contract], terms: [(Text, Term)]) {
  require is_permutation(terms, contracts.map(contract => (contract.car, contract.term)))
  require every j in 0..terms.size {
    every i in 0..j {
      (terms[i].0, terms[i].1.start) <= (terms[j].0, terms[j].1.start)
    }
  }

  claim has_no_overlap(contracts)
    == every at in 1..terms.size { not overlap(terms[at - 1], terms[at]) }

  unsorted = contracts.map(contract => (contract.car, contract.term))
  permutation_all_pairs(terms, unsorted, (a, b) => not overlap(a, b))
  prove has_no_overlap(contracts) == every j in 0..unsorted.size {
    every i in 0..j { not overlap(unsorted[i], unsorted[j]) }
  }

  prove has_no_overlap(contracts) == every j in 0..terms.size {
    every i in 0..j { not overlap(terms[i], terms[j]) }
  }

  prove every j in 0..terms.size {
    every i in 0..j {
      if overlap(terms[i], terms[j]) { overlap(terms[i], terms[i + 1]) }
    }
  } by {
    prove terms[i].0 <= terms[i + 1].0 <= terms[j].0
  }
}
