import ./helpers { day, days_after }

// Projects a term of 365 days from pairs of a day of the term and the distance by then.
fn projected(history: [(Int, Int)], on_day: Int = 9000, min_days: Size = 0) -> Int? {
  start = day("2025-01-01")
  milestones =
    history.map(((days, km)) => Milestone { date: days_after(start, days), driven_km: km })
  project(Term { start, months: 12 }, milestones, days_after(start, on_day), min_days)
}

test "the average pace since the start carries on to the end" {
  expect projected([(100, 20_000)]) == 73_000
  expect projected([(10, 15_000), (100, 20_000)]) == 73_000
  expect projected([(3, 1)]) == 121
  expect projected([(100, 0)]) == 0
}

test "readings from after the review are left out" {
  history = [(100, 20_000), (200, 20_000)]
  expect projected(history, on_day: 99) is none
  expect projected(history, on_day: 199) == 73_000
  expect projected(history, on_day: 200) == 36_500
}

test "too short a history gives no projection" {
  expect projected([]) is none
  expect projected([(0, 300)]) is none
  expect projected([(89, 8900)], min_days: 90) is none
  expect projected([(90, 9000)], min_days: 90) == 36_500
  expect projected([(365, 9000)], min_days: 400) == 9000
}

test "distance after the end of the term is left out" {
  expect projected([(365, 50_000), (400, 90_000)]) == 50_000
  expect projected([(355, 50_000), (375, 52_000), (400, 90_000)]) == 51_000
  expect projected([(730, 100_000)]) == 50_000
}

test "a projection is never below what was driven before the end" (legs: List<(u8, u16)>) {
  var history = List<(Int, Int)>(), days = 0, km = 0, km_before_end = 0
  for (leg_days, leg_km) in legs {
    days += leg_days
    km += leg_km
    history.push((days, km))
    if days < 365 { km_before_end = km }
  }

  match projected(history) {
    some(projection) => expect projection >= km_before_end
    none => expect days == 0
  }
}
