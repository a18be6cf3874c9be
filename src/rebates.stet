// Matches the kilometers that a pool's closed contracts were charged and credited for, and rebates
// the difference between their rates.
import ./closing { Closing, Figures, Rebate, UnmatchedKm }
import ./contract { Contract }
import ./units { Money }

// Matches the contract at `at`, which has just been closed, with each of the others in turn.
pub fn match_up(edit contracts: List<Contract>, at: Size) {
  for other in 0..contracts.size {
    rebate = rebate_for(contracts[at], contracts[other]) else continue
    counterpart = other_side(rebate, contracts[at])
    book(edit contracts[at], rebate)
    book(edit contracts[other], counterpart)
  }
}

// What `own` would list if all that can be were matched with `other`.
fn rebate_for(own: Contract, other: Contract) -> Rebate? {
  (charged, credited) = try pair_up(own, other)
  km = min(charged.unmatched_km, credited.unmatched_km)
  if km == 0 { return none }

  room = charged.figures.final_price - charged.rebates.sum(rebate => rebate.amount)
  amount = min(earned(km, charged.figures, credited.figures), room)
  Rebate { car: other.car, start: other.term.start, km, amount }
}

// The two closings, with the charged one first, if they may be matched.
fn pair_up(a: Contract, b: Contract) -> (read Closing, read Closing)? {
  first = try a.closing
  second = try b.closing
  if a.pool is none or a.pool != b.pool { return none }
  if can_match(first.figures, second.figures) { return (first, second) }
  if can_match(second.figures, first.figures) { return (second, first) }
  none
}

fn can_match(charged: Figures, credited: Figures) -> Bool {
  charged.charged_km > 0 and credited.charged_km < 0 and charged.rate_per_km > credited.rate_per_km
}

fn earned(km: UnmatchedKm, charged: Figures, credited: Figures) -> Money {
  Money.from_decimal((charged.rate_per_km - credited.rate_per_km) * km, :half_up)
    else panic("fewer places always fit")
}

// One of `owner`'s rebates, as the other contract lists it.
fn other_side(rebate: Rebate, owner: Contract) -> Rebate {
  Rebate { ..rebate, car: owner.car, start: owner.term.start }
}

fn book(edit contract: Contract, take rebate: Rebate) {
  edit closing = contract.closing else panic("only closed contracts are matched")
  closing.unmatched_km -= rebate.km
  closing.rebates.push(rebate)
}
