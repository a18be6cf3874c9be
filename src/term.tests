import ./helpers { day, days_after }

test "a month is billed on its first day" {
  term = Term { start: day("2025-01-15"), months: 12 }
  expect term.end() == day("2026-01-15")
  expect term.days() == 365
  expect term.months_left(day("2025-01-14")) == 12
  expect term.months_left(day("2025-01-15")) == 11
  expect term.months_left(day("2025-12-14")) == 1
  expect term.months_left(day("2025-12-15")) == 0
  expect term.months_left(day("9999-12-31")) == 0
}

test "the months left are the billing days to come, in short months and leap years too" {
  term = Term { start: days_after(day("2023-12-28"), each(0..5)), months: 16 }
  billing_days = List.filled_by(16, n => term.start.plus_months(n) else panic("it's in range"))
  for offset in -40..540 {
    date = days_after(term.start, offset)
    expect term.months_left(date) == billing_days.count(due => due > date)
  }
}

test "a month that begins on the day itself hasn't begun before it" {
  term = Term { start: day("2025-01-31"), months: 3 }
  dates = ["2025-02-01", "2025-02-28", "2025-03-01", "2025-03-31", "2025-04-01", "2025-04-30"]
  expect dates.map(date => term.months_begun_before(day(date))) == [1, 1, 2, 2, 3, 3]
}
