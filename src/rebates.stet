// Matches the kilometers that a pool's closed contracts were charged and credited for, and rebates
// the difference between their rates.
import time { Date }
import ./closing { Closing, Figures, Rebate, UnmatchedKm }
import ./contract { Contract }
import ./inconsistency { Inconsistency }
import ./units { Money }

part rebate_rules, proofs/rebates

// Matches the contract at `at`, which has just been closed, with each of the others in turn.
pub fn match_up(edit contracts: List<Contract>, at: Size) {
  spec before = old contracts
  spec is_ready = is_ready_to_match(before, at)

  claim if is_ready {
    are_sound(contracts)
      and is_matched_up(before, contracts, at)
      and only_matches_differ(before[at], contracts[at])
  }

  for other in 0..contracts.size {
    invariant contracts.size == before.size
    invariant if is_ready { are_sound(contracts) }
    invariant every i in 0..before.size { only_matches_differ(before[i], contracts[i]) }
    invariant every i in other..before.size { i == at or contracts[i] == before[i] }
    invariant if is_ready {
      every i in other..before.size { not lists(contracts[at], before[i]) }
    }

    invariant every i in 0..other {
      i == at or contracts[i] == before[i] or gains_one_match(before[i], contracts[i], before[at])
    }

    invariant every i in 0..other { not can_match_more(contracts[at], contracts[i]) }
    invariant every k in 0..other {
      every j in 0..k { is_in_turn(before, contracts, at, j, k) }
    }

    rebate = rebate_for(contracts[at], contracts[other]) else continue
    counterpart = other_side(rebate, contracts[at])
    spec earlier = contracts
    book(edit contracts[at], rebate)
    book(edit contracts[other], counterpart)
    prove if is_ready { are_sound(contracts) } by {
      a_new_match_is_sound(earlier, contracts, at, other, rebate, counterpart)
    }
  }
}

// What `own` would list if all that can be were matched with `other`.
fn rebate_for(own: Contract, other: Contract) -> Rebate? {
  claim (result is not none) == can_match_more(own, other)
  claim if result is some(rebate) {
    names(rebate, other)
      and rebate.km == min(waiting_km(own), waiting_km(other))
      and is_priced(own, other, rebate)
  }

  (charged, credited) = try pair_up(own, other)
  km = min(charged.unmatched_km, credited.unmatched_km)
  if km == 0 { return none }

  rebated = charged.rebates.sum(rebate => rebate.amount)
  amount = amount_for(km, charged.figures, credited.figures, rebated)
  Rebate { car: other.car, start: other.term.start, km, amount }
}

// The two closings, with the charged one first, if they may be matched.
fn pair_up(a: Contract, b: Contract) -> (read Closing, read Closing)? {
  first = try a.closing
  second = try b.closing
  if a.pool is none or a.pool != b.pool { return none }
  if can_match(first.figures, second.figures) { return (first, second) }
  if can_match(second.figures, first.figures) { return (second, first) }
  none
}

fn can_match(charged: Figures, credited: Figures) -> Bool {
  charged.charged_km > 0 and credited.charged_km < 0 and charged.rate_per_km > credited.rate_per_km
}

// `rebated` is what the charged contract's earlier matches came to.
fn amount_for(km: UnmatchedKm, charged: Figures, credited: Figures, rebated: Money) -> Money {
  earned = Money.from_decimal((charged.rate_per_km - credited.rate_per_km) * km, :half_up)
    else panic("fewer places always fit")
  min(earned, charged.final_price - rebated)
}

// One of `owner`'s rebates, as the other contract lists it.
fn other_side(rebate: Rebate, owner: Contract) -> Rebate {
  Rebate { ..rebate, car: owner.car, start: owner.term.start }
}

fn book(edit contract: Contract, rebate: Rebate) {
  claim is_booked(old contract, contract, rebate)

  edit closing = contract.closing else panic("only closed contracts are matched")
  closing.unmatched_km -= rebate.km
  closing.rebates.push(rebate)
}

// Fails unless each match is still as it was recorded, on both of its sides. Otherwise its
// kilometers could be matched again.
pub fn check(contracts: [Contract]) {
  claim if are_distinct(contracts) { succeeds == are_sound(contracts) }

  var places = Map<(Text, Date), Size>()
  for at, contract in contracts {
    invariant is_index_of(places, contracts[..at])

    if contract.closing is not none { places[(contract.car, contract.term.start)] = at }
  }

  for contract in contracts { check_closing(contract, contracts, places) }
}

fn check_closing(contract: Contract, contracts: [Contract], places: Map<(Text, Date), Size>) {
  spec is_indexed = are_distinct(contracts) and is_index_of(places, contracts)

  claim if is_indexed { succeeds == is_accounted_for(contract, contracts) }

  closing = contract.closing else return
  matched_km = closing.rebates.sum(rebate => rebate.km)
  if matched_km + closing.unmatched_km != closing.figures.charged_km.abs() {
    fail Inconsistency.unbalanced_closing(contract.car)
  }

  var rebated: Money = 0
  for done, rebate in closing.rebates {
    invariant rebated.units == cents_of(closing.rebates[..done])
    invariant if is_indexed {
      every k in 0..done { has_other_side(contract, k, contracts) }
    }

    place = places.get((rebate.car, rebate.start))
    if place is not some(at) or not agrees(contract, rebate, rebated, contracts[at]) {
      fail Inconsistency.broken_match(contract.car, rebate.car)
    }

    rebated += rebate.amount
  }
}

// Whether `other` lists just this match with `own`. `rebated` is the total of own's earlier ones,
// which is why the amount is checked from the charged side.
fn agrees(own: Contract, rebate: Rebate, rebated: Money, other: Contract) -> Bool {
  claim result == is_match(own, rebate, rebated.units, other)

  (charged, credited) = pair_up(own, other) else return false
  is_charged = (own.closing?.figures.charged_km else 0) > 0
  if is_charged
      and rebate.amount != amount_for(rebate.km, charged.figures, credited.figures, rebated) {
    return false
  }

  listed = if is_charged { credited.rebates[..] } else { charged.rebates[..] }
  listed.has(other_side(rebate, own))
    and listed.count(entry => entry.car == own.car and entry.start == own.term.start) == 1
}
