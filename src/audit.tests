import ./helpers { day, sedan, signed }
import ./term { Term }

// Two contracts that offset 27,000 km on 2026-01-01.
fn pooled_pair() -> List<Contract> {
  var high = signed("high", "city"), low = signed("low", "city")
  high.rewrites.push(high.reprice(sedan(), day("2026-01-01"), 146_000, 27_000).rewrite)
  low.rewrites.push(low.reprice(sedan(), day("2026-01-01"), 73_000, -27_000).rewrite)
  [high, low]
}

test "a car's contract can be renewed, but not doubled" {
  renewal = Contract { ..signed("a"), term: Term { start: day("2027-01-01"), months: 12 } }
  check_records([renewal, signed("a")], day("2026-01-01"))

  early = Contract { ..signed("a"), term: Term { start: day("2026-12-31"), months: 12 } }
  expect check_records(
    [early, signed("b"), signed("a")],
    day("2026-01-01"),
  ) fails :overlapping_contracts("a")
}

test "a review can't be dated before a settlement" {
  check_records(pooled_pair(), day("2026-01-01"))
  expect check_records(pooled_pair(), day("2025-12-31")) fails :settled_later("high", _)
}

test "rewrites have to be in order, and fit the term" {
  var reordered = pooled_pair(), extended = pooled_pair()
  backdated = reordered[0].reprice(sedan(), day("2025-06-01"), 170_000, 0).rewrite
  reordered[0].rewrites.push(backdated)
  expect check_records(reordered, day("2026-01-01")) fails :rewrite_out_of_place("high", _)

  extended[1].term.months = 36
  expect check_records(extended, day("2026-01-01")) fails :rewrite_out_of_place("low", _)
}

test "pooled distance can't be taken out of its pool" {
  var contracts = pooled_pair()
  contracts[1].pool = "airport"
  expect check_records(contracts, day("2026-01-01")) fails :unbalanced_pool("city", 27_000)
  contracts[1].pool = none
  expect check_records(contracts, day("2026-01-01")) fails :left_its_pool("low")
}

test "a bad name is reported, and not the imbalance that it causes" {
  var contracts = pooled_pair()
  contracts[1].pool = each("city ", " ")
  expect check_records(contracts, day("2026-01-01")) fails :padded_pool_name("low")
  contracts[1].car = " low"
  expect check_records(contracts, day("2026-01-01")) fails :bad_car_name(2)
  contracts[0].pool = ""
  expect check_records(contracts, day("2026-01-01")) fails :empty_pool_name("high")
}

test "deleting the giver's rewrite doesn't free its distance to be given again" {
  var contracts = pooled_pair()
  contracts[1].rewrites.clear()
  expect check_records(contracts, day("2026-01-01")) fails :unbalanced_pool("city", 27_000)
}
