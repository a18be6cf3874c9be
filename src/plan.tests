import ./helpers { sedan }

test "a job counts once its kilometer or its month is inside the term" {
  expect sedan().service.times_due(24, 59_999) == 3
  expect sedan().service.times_due(24, 60_000) == 4
  expect sedan().service.times_due(24, 0) == 2
  expect sedan().service.times_due(23, 0) == 1
  expect sedan().tires.times_due(24, 0) == 0
}

test "more distance brings services and tires into the term" {
  // 3 × 250 + 400 + 46,000 × 0.05
  expect sedan().adjustment(24, 100_000, 146_000, 0)
    == Adjustment { extra_services: 3, extra_tire_changes: 1, charged_km: 46_000, amount: 3450 }
}

test "less distance takes them out, apart from those that are due by time" {
  // 4 × 250 + 2 × 400 + 90,000 × 0.02
  expect sedan().adjustment(24, 100_000, 10_000, 0)
    == Adjustment { extra_services: -4, extra_tire_changes: -2, charged_km: -90_000, amount: -3600 }
}

test "pooled distance is neither charged nor credited, but its work is" {
  expect sedan().adjustment(24, 100_000, 146_000, 46_000).amount == 1150
  expect sedan().adjustment(24, 100_000, 73_000, -27_000).amount == -900
}

test "half a cent is rounded away from zero, for a charge and a credit alike" {
  plan = Plan { ..sedan(), excess_per_km: 0.0025, unused_per_km: 0.0025 }
  expect plan.adjustment(24, 100_000, 100_001, 0).amount == 0
  expect plan.adjustment(24, 100_000, 100_002, 0).amount == 0.01
  expect plan.adjustment(24, 100_000, 99_998, 0).amount == -0.01
}

test "the largest prices and distances don't overflow" {
  job = Job { price: 1_000_000_000, every_km: 1 }
  plan = Plan { service: job, tires: job, excess_per_km: 1_000_000, unused_per_km: 1_000_000 }
  expect plan.adjustment(1, 0, 9_999_999, -9_999_999).amount == 20_019_997_998_000_000
}
