// The terms that the claims on rebates are stated in. None of this runs.
part of rebates

pub spec fn are_sound(contracts: [Contract]) -> Bool {
  opaque
  every contract in contracts { is_accounted_for(contract, contracts) }
}

// Each kilometer that a closing charged or credited is either waiting, or in just one match.
spec fn is_accounted_for(contract: Contract, contracts: [Contract]) -> Bool {
  closing = contract.closing else return true
  closing.rebates.sum(rebate => rebate.km) + closing.unmatched_km
      == closing.figures.charged_km.abs()
    and every k in 0..closing.rebates.size { has_other_side(contract, k, contracts) }
}

// The contract is open, or all that its closing charged or credited is waiting.
pub spec fn has_no_match(contract: Contract) -> Bool {
  closing = contract.closing else return true
  closing.rebates.size == 0 and closing.unmatched_km == closing.figures.charged_km.abs()
}

spec fn has_other_side(contract: Contract, k: Int, contracts: [Contract]) -> Bool {
  listed = rebates_of(contract)
  0 <= k < listed.size and any other in contracts {
    names(listed[k], other) and is_match(contract, listed[k], cents_of(listed[..k]), other)
  }
}

// The other contract lists the same match, and no second one with `own`. If `own` is the charged
// one, the amount is right, given that its earlier rebates came to `earlier_cents`.
spec fn is_match(own: Contract, rebate: Rebate, earlier_cents: Int, other: Contract) -> Bool {
  opaque
  may_match(own, other)
    and rebates_of(other).count(entry => names(entry, own)) == 1
    and (any entry in rebates_of(other) {
      names(entry, own) and entry.km == rebate.km and entry.amount == rebate.amount
    })
    and if is_charged_against(own, other) {
      rebate.amount.units == cents_due(own, other, rebate.km, earlier_cents)
    }
}

pub spec fn may_match(a: Contract, b: Contract) -> Bool {
  a.pool is not none and a.pool == b.pool and (is_charged_against(a, b) or is_charged_against(b, a))
}

// Both are closed, the first with a charge and the second with a credit at a lower rate.
spec fn is_charged_against(charged: Contract, credited: Contract) -> Bool {
  high = charged.closing?.figures else return false
  low = credited.closing?.figures else return false
  high.charged_km > 0 > low.charged_km and high.rate_per_km.units - low.rate_per_km.units > 0
}

// The difference in rates, to the nearest cent, up to what's left of the charged final price.
spec fn cents_due(charged: Contract, credited: Contract, km: Int, earlier_cents: Int) -> Int {
  high = charged.closing?.figures else return 0
  low = credited.closing?.figures else return 0
  earned = (km * (high.rate_per_km.units - low.rate_per_km.units) + 50) / 100
  min(earned, high.final_price.units - earlier_cents)
}

pub spec fn rebates_of(contract: Contract) -> [Rebate] {
  closing = contract.closing else return []
  closing.rebates
}

pub spec fn cents_of(rebates: [Rebate]) -> Int { rebates.sum(rebate => rebate.amount.units) }

spec fn names(rebate: Rebate, contract: Contract) -> Bool {
  rebate.car == contract.car and rebate.start == contract.term.start
}

// A car and a start name just one contract.
pub spec fn are_distinct(contracts: [Contract]) -> Bool {
  every j in 0..contracts.size {
    every i in 0..j {
      contracts[i].car != contracts[j].car or contracts[i].term.start != contracts[j].term.start
    }
  }
}

spec fn is_index_of(places: Map<(Text, Date), Size>, contracts: [Contract]) -> Bool {
  (every key: (Text, Date) {
    if places.get(key) is some(at) {
      at < contracts.size and contracts[at].car == key.0 and contracts[at].term.start == key.1
    }
  })
    and every contract in contracts {
      contract.closing is none or places.has((contract.car, contract.term.start))
    }
}

// The contract at `at` lists no match yet, and those that the others list are sound.
pub spec fn is_ready_to_match(contracts: [Contract], at: Size) -> Bool {
  at < contracts.size
    and rebates_of(contracts[at]).size == 0
    and are_distinct(contracts)
    and are_sound(contracts)
}

// The contract at `at` is matched with all that it can be, in the list's order. Each of the others
// gains one match with it, or stays as it was.
pub spec fn is_matched_up(before: [Contract], after: [Contract], at: Int) -> Bool {
  after.size == before.size and 0 <= at < after.size and every k in 0..after.size {
    (k == at or after[k] == before[k] or gains_one_match(before[k], after[k], after[at]))
      and not can_match_more(after[at], after[k])
      and every j in 0..k { is_in_turn(before, after, at, j, k) }
  }
}

// If the contract at `k` is matched, the one at `j` had nothing more to match.
spec fn is_in_turn(before: [Contract], after: [Contract], at: Int, j: Int, k: Int) -> Bool {
  after.size == before.size
    and 0 <= at < after.size
    and 0 <= j < k < after.size
    and (k == at
      or after[k] == before[k]
      or not may_match(after[at], after[j])
      or waiting_km(after[j]) == 0)
}

spec fn can_match_more(a: Contract, b: Contract) -> Bool {
  may_match(a, b) and waiting_km(a) > 0 and waiting_km(b) > 0
}

spec fn waiting_km(contract: Contract) -> Int { contract.closing?.unmatched_km else 0 }

spec fn gains_one_match(before: Contract, after: Contract, other: Contract) -> Bool {
  rebate = rebates_of(after).last() else return false
  names(rebate, other) and is_booked(before, after, rebate)
}

spec fn is_booked(before: Contract, after: Contract, rebate: Rebate) -> Bool {
  only_matches_differ(before, after)
    and rebates_of(after) == rebates_of(before) + [rebate]
    and waiting_km(after) == waiting_km(before) - rebate.km
}

pub spec fn only_matches_differ(before: Contract, after: Contract) -> Bool {
  after == Contract { ..before, closing: after.closing }
    and after.closing?.date == before.closing?.date
    and after.closing?.ended_early == before.closing?.ended_early
    and after.closing?.figures == before.closing?.figures
}
