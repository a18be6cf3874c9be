// The terms that the claims on rebates are stated in. None of this runs.
part of rebates

pub spec fn are_sound(contracts: [Contract]) -> Bool {
  opaque
  every contract in contracts { is_accounted_for(contract, contracts) }
}

// Each kilometer that a closing charged or credited is either waiting, or in just one match.
spec fn is_accounted_for(contract: Contract, contracts: [Contract]) -> Bool {
  closing = contract.closing else return true
  closing.rebates.sum(rebate => rebate.km) + closing.unmatched_km
      == closing.figures.charged_km.abs()
    and every k in 0..closing.rebates.size { has_other_side(contract, k, contracts) }
}

// The contract is open, or all that its closing charged or credited is waiting.
pub spec fn has_no_match(contract: Contract) -> Bool {
  closing = contract.closing else return true
  closing.rebates.size == 0 and closing.unmatched_km == closing.figures.charged_km.abs()
}

spec fn has_other_side(contract: Contract, k: Int, contracts: [Contract]) -> Bool {
  listed = rebates_of(contract)
  0 <= k < listed.size and any other in contracts {
    names(listed[k], other) and is_match(contract, listed[k], cents_of(listed[..k]), other)
  }
}

// The other contract lists the same match, and no second one with `own`. If `own` is the charged
// one, the amount is right, given that its earlier rebates came to `earlier_cents`.
spec fn is_match(own: Contract, rebate: Rebate, earlier_cents: Int, other: Contract) -> Bool {
  opaque
  may_match(own, other)
    and rebates_of(other).count(entry => names(entry, own)) == 1
    and (any entry in rebates_of(other) {
      names(entry, own) and entry.km == rebate.km and entry.amount == rebate.amount
    })
    and if is_charged_against(own, other) {
      rebate.amount.units == cents_due(own, other, rebate.km, earlier_cents)
    }
}

pub spec fn may_match(a: Contract, b: Contract) -> Bool {
  a.pool is not none and a.pool == b.pool and (is_charged_against(a, b) or is_charged_against(b, a))
}

// Both are closed, the first with a charge and the second with a credit at a lower rate.
spec fn is_charged_against(charged: Contract, credited: Contract) -> Bool {
  high = charged.closing?.figures else return false
  low = credited.closing?.figures else return false
  high.charged_km > 0 > low.charged_km and high.rate_per_km.units - low.rate_per_km.units > 0
}

// The difference in rates, to the nearest cent, up to what's left of the charged final price.
spec fn cents_due(charged: Contract, credited: Contract, km: Int, earlier_cents: Int) -> Int {
  high = charged.closing?.figures else return 0
  low = credited.closing?.figures else return 0
  earned = (km * (high.rate_per_km.units - low.rate_per_km.units) + 50) / 100
  min(earned, high.final_price.units - earlier_cents)
}

pub spec fn rebates_of(contract: Contract) -> [Rebate] {
  closing = contract.closing else return []
  closing.rebates
}

pub spec fn cents_of(rebates: [Rebate]) -> Int { rebates.sum(rebate => rebate.amount.units) }

spec fn names(rebate: Rebate, contract: Contract) -> Bool {
  rebate.car == contract.car and rebate.start == contract.term.start
}

// A car and a start name just one contract.
pub spec fn are_distinct(contracts: [Contract]) -> Bool {
  every j in 0..contracts.size {
    every i in 0..j {
      contracts[i].car != contracts[j].car or contracts[i].term.start != contracts[j].term.start
    }
  }
}

spec fn is_index_of(places: Map<(Text, Date), Size>, contracts: [Contract]) -> Bool {
  (every key: (Text, Date) {
    if places.get(key) is some(at) {
      at < contracts.size and contracts[at].car == key.0 and contracts[at].term.start == key.1
    }
  })
    and every contract in contracts {
      contract.closing is none or places.has((contract.car, contract.term.start))
    }
}
