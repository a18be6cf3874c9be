import ./helpers { day, sedan, signed }

fn Contract.rewrite_to(edit self, date: Text, km: Km, offset_km: SignedKm = 0) -> Rewrite {
  rewrite = @reprice(sedan(), day(date), km, offset_km).rewrite
  @rewrites.push(rewrite)
  rewrite
}

test "both edges are inside the band" {
  band = Band { under_percent: 7.5, over_percent: 10 }
  expect band.allows(100_000, each(92_500, 110_000))
  expect not band.allows(100_000, each(92_499, 110_001))
}

test "the catch-up covers the months that were billed at the old charge" {
  // (7,200 + 3,450) / 24 = 443.75, which is 143.75 more for each of 12 months.
  repricing = signed("a").reprice(sedan(), day("2025-12-31"), 146_000, 0)
  expect (repricing.old_price, repricing.new_price) == (7200, 10_650)
  expect repricing.rewrite.monthly_charge == 443.75
  expect repricing.rewrite.months_left == 12
  expect repricing.rewrite.catch_up == 1725
}

test "the catch-up takes the odd cents" {
  rewrite = signed("a").reprice(sedan(), day("2025-12-31"), 146_001, 0).rewrite
  expect (rewrite.monthly_charge, rewrite.catch_up) == (443.75, 1725.05)
}

test "a second rewrite bills only the distance that the first didn't" {
  var contract = signed("a")
  _ = contract.rewrite_to("2025-12-31", 146_000)

  // The term is over, so the catch-up has all of 2 services, 1 tire change and 20,000 km.
  expect contract.rewrite_to("2027-01-01", 166_000).catch_up == 1900
}

test "a car that comes back to its signed distance pays the signed price" {
  var contract = signed("a")
  _ = contract.rewrite_to("2025-06-30", each(146_001, 20_003))
  _ = contract.rewrite_to("2026-06-30", 100_000)
  expect (contract.price(), contract.current_charge()) == (7200, 300)
}

test "a discounted contract is refunded no more than it was billed" {
  var contract = Contract { ..signed("a"), monthly_charge: 10 }
  expect contract.rewrite_to("2025-12-31", 0).catch_up == -120
  expect contract.current_charge() == 0
}

test "distance that was charged, credited or pooled isn't offered to the pool again" {
  var high = signed("a"), low = signed("b")
  _ = high.rewrite_to("2025-06-30", 150_000, 20_000)
  _ = low.rewrite_to("2025-06-30", 70_000, -20_000)
  expect high.unsettled_km(170_000) == 20_000
  expect high.unsettled_km(125_000) == 0
  expect high.unsettled_km(115_000) == -5000
  expect low.unsettled_km(60_000) == -10_000
  expect low.unsettled_km(80_000) == 0
  expect low.unsettled_km(100_000) == 20_000
}

test "a refund above the limit is refused, even if the new price is within it" {
  plan = Plan { ..sedan(), unused_per_km: 24_000 }
  contract = Contract { ..signed("a"), monthly_charge: 100_000_000 }
  expect contract.reprice(plan, day("2025-10-01"), 0, 0).rewrite.catch_up == -1_000_000_000
  expect contract.reprice(plan, day("2025-11-01"), 0, 0) fails PriceTooLarge {}
}

test "a price above the limit is refused" {
  contract = Contract { ..signed("a"), monthly_charge: 1_000_000_000 }
  expect contract.reprice(sedan(), day("2025-12-31"), 146_000, 0) fails PriceTooLarge {}
}
