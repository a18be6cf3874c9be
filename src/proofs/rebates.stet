// Why the matches that are recorded stay sound as the fleet changes.
part of rebates

// No closed contract changes, and any that's newly closed has all its kilometers waiting.
pub proof fn open_contracts_have_no_part(before: [Contract], after: [Contract]) {
  require are_sound(before), after.size == before.size
  require every i in 0..before.size {
    after[i] == before[i] or (before[i].closing is none and has_no_match(after[i]))
  }

  claim are_sound(after)

  prove every i in 0..after.size { is_accounted_for(after[i], after) } by {
    prove is_accounted_for(before[i], before)
  }
}

spec fn lists(contract: Contract, other: Contract) -> Bool {
  any rebate in rebates_of(contract) { names(rebate, other) }
}

// The amount is right for a match that's the latest of both contracts'.
spec fn is_priced(a: Contract, b: Contract, rebate: Rebate) -> Bool {
  (charged, credited) = if is_charged_against(a, b) { (a, b) } else { (b, a) }
  rebate.amount.units == cents_due(charged, credited, rebate.km, cents_of(rebates_of(charged)))
}

proof fn a_new_match_is_sound(
  before: [Contract],
  after: [Contract],
  a: Int,
  b: Int,
  rebate: Rebate,
  counterpart: Rebate,
) {
  require are_sound(before), are_distinct(before), after.size == before.size
  require 0 <= a < before.size, 0 <= b < before.size
  require may_match(before[a], before[b]), not lists(before[a], before[b])
  require names(rebate, before[b]), names(counterpart, before[a])
  require counterpart.km == rebate.km, counterpart.amount == rebate.amount
  require is_priced(before[a], before[b], rebate)
  require is_booked(before[a], after[a], rebate), is_booked(before[b], after[b], counterpart)
  require every i in 0..before.size { i == a or i == b or after[i] == before[i] }

  claim are_sound(after)

  both_list_a_match(before, b, a)
  prove every i in 0..after.size {
    every k in 0..rebates_of(before[i]).size { has_other_side(after[i], k, after) }
  } by {
    prove is_accounted_for(before[i], before)
    prove has_other_side(before[i], k, before)
    listed = rebates_of(before[i])
    prove rebates_of(after[i])[..k] == listed[..k] and rebates_of(after[i])[k] == listed[k]
    prove every j in 0..before.size {
      if names(listed[k], before[j])
          and is_match(before[i], listed[k], cents_of(listed[..k]), before[j]) {
        names(listed[k], after[j])
          and is_match(after[i], listed[k], cents_of(listed[..k]), after[j])
      }
    } by {
      prove not (i == a and j == b) and not (i == b and j == a)
      an_old_match_stays(
        before[i],
        after[i],
        before[j],
        after[j],
        listed[k],
        cents_of(listed[..k]),
        if j == a { rebate } else { counterpart },
      )
    }
  }

  the_new_match_is_listed(before[a], after[a], before[b], after[b], rebate, counterpart)
  the_new_match_is_listed(before[b], after[b], before[a], after[a], counterpart, rebate)
  prove has_other_side(after[a], rebates_of(before[a]).size, after)
  prove has_other_side(after[b], rebates_of(before[b]).size, after)
  prove every i in 0..after.size { is_accounted_for(after[i], after) } by {
    prove is_accounted_for(before[i], before)
  }
}

proof fn both_list_a_match(contracts: [Contract], a: Int, b: Int) {
  require are_sound(contracts), are_distinct(contracts)
  require 0 <= a < contracts.size, 0 <= b < contracts.size

  claim if lists(contracts[a], contracts[b]) { lists(contracts[b], contracts[a]) }
}

proof fn an_old_match_stays(
  own: Contract,
  new_own: Contract,
  other: Contract,
  new_other: Contract,
  rebate: Rebate,
  earlier_cents: Int,
  added: Rebate,
) {
  require is_match(own, rebate, earlier_cents, other), only_matches_differ(own, new_own)
  require new_other == other or (is_booked(other, new_other, added) and not names(added, own))

  claim is_match(new_own, rebate, earlier_cents, new_other)
}

proof fn the_new_match_is_listed(
  own: Contract,
  new_own: Contract,
  other: Contract,
  new_other: Contract,
  rebate: Rebate,
  counterpart: Rebate,
) {
  require may_match(own, other), not lists(other, own), is_priced(own, other, rebate)
  require is_booked(own, new_own, rebate), is_booked(other, new_other, counterpart)
  require names(counterpart, own), counterpart.km == rebate.km, counterpart.amount == rebate.amount

  claim is_match(new_own, rebate, cents_of(rebates_of(own)), new_other)
}

pub proof fn rebates_stop_at_the_price(contracts: [Contract], at: Int) {
  require are_sound(contracts), 0 <= at < contracts.size

  claim if contracts[at].closing is some(closing) and closing.figures.charged_km > 0 {
    cents_of(closing.rebates) <= closing.figures.final_price.units
  }

  // The last one was limited to what the others had left.
  listed = rebates_of(contracts[at])
  prove listed.size == 0 or has_other_side(contracts[at], listed.size - 1, contracts)
}
