import ./helpers { day, days_after, reading }
import ./units

fn driven(start_km: Km, readings: [Reading]) -> List<Int> {
  milestones(day("2025-01-01"), start_km, readings).map(milestone => milestone.driven_km)
}

test "distance counts from the odometer at the start, in order of date" {
  expect driven(500, []) == []
  expect driven(500, [
    reading("2025-03-01", 9700),
    reading("2025-03-01", 9500),
    reading("2025-02-01", 4500),
  ]) == [4000, 9000, 9200]
}

test "a replacement neither erases nor adds distance, whatever the new odometer shows" {
  fitted_km = each(0, 30_000, 200_000)
  expect driven(0, [
    reading("2025-06-01", 30_000, fitted_km),
    reading("2025-07-01", fitted_km + 5000),
  ]) == [30_000, 35_000]
}

test "an odometer that runs backward is refused" {
  first = reading("2025-02-01", 4000)
  second = reading("2025-03-01", 3999)
  expect driven(0, [first, second]) fails :runs_backward(_)
  expect driven(4001, [first]) fails :runs_backward(_)
}

test "a reading from before the start is refused" {
  expect driven(0, [reading("2024-12-31", 10)]) fails :before_start(_)
  expect driven(0, [reading("2025-01-01", 10)]) == [10]
}

test "a replacement that is entered twice, or shares its day, is refused" {
  replacement = reading("2025-06-01", 30_000, 0)
  other = each(replacement, reading("2025-06-01", 30_000), reading("2025-06-01", 20))
  expect driven(0, [replacement, other]) fails :unclear_replacement(_)
}

data Leg { km: u16, then_fitted_km: u16? }

fn check_legs(start_km: u16, legs: [Leg]) {
  var readings = List<Reading>(), expected = List<Int>(), dial = Int(start_km), total = 0
  for at, leg in legs {
    dial += leg.km
    total += leg.km
    var read = Reading { date: days_after(day("2025-01-01"), at), km: dial }

    // An odometer that may not have room for another leg is replaced too.
    is_nearly_full = dial > units.max_km - 65_535
    if leg.then_fitted_km is not none or is_nearly_full {
      dial = leg.then_fitted_km else 0
      read.new_odometer_km = dial
    }

    readings.push(read)
    expected.push(total)
  }

  expect driven(start_km, readings) == expected
  expect driven(start_km, readings.reversed()) == expected
}

test "the distance is the sum of the legs, however often the odometer is replaced" (
  start_km: u16,
  legs: List<Leg>,
) {
  check_legs(start_km, legs)
}

test "the distance is the sum of the legs, even if that's more than one odometer can show" {
  check_legs(0, List.filled(155, Leg { km: 64_605, then_fitted_km: none }))
}
