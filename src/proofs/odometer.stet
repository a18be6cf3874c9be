// Why sorting the readings and adding up their steps gives what `driven_by` says.
part of odometer

spec fn is_sorted_from(in_order: [Reading], readings: [Reading]) -> Bool {
  is_permutation(in_order, readings) and every j in 0..in_order.size {
    every i in 0..j {
      in_order[i].date < in_order[j].date
        or (in_order[i].date == in_order[j].date and in_order[i].km <= in_order[j].km)
    }
  }
}

proof fn steps_make_a_history(
  start_km: Int,
  readings: [Reading],
  in_order: [Reading],
  passed: [Milestone],
) {
  require is_sorted_from(in_order, readings), has_clear_steps(in_order)
  require adds_up(start_km, in_order, passed)
  require every i in 0..in_order.size { in_order[i].km >= shown_before(start_km, in_order, i) }

  claim is_in_order(passed) and is_permutation(as_points(passed), history(start_km, readings))

  prove every i in 0..in_order.size {
    passed[i].driven_km == driven_by(in_order[i], start_km, readings)
  } by {
    steps_cancel_out(start_km, in_order, passed, i)
    driven_by_position(start_km, readings, in_order, i)
  }

  prove as_points(passed)
    == in_order.map(reading => (reading.date, driven_by(reading, start_km, readings)))
}

proof fn steps_cancel_out(start_km: Int, readings: [Reading], passed: [Milestone], at: Int) {
  require adds_up(start_km, readings, passed), 0 <= at < readings.size

  claim passed[at].driven_km
    == readings[at].km - start_km + readings[..at].sum(other => other.km_taken_off())

  if at > 0 { steps_cancel_out(start_km, readings, passed, at - 1) }
}

// A replacement has its day to itself, so those of earlier days are those that are sorted earlier.
proof fn driven_by_position(start_km: Int, readings: [Reading], in_order: [Reading], at: Int) {
  require is_sorted_from(in_order, readings), has_clear_steps(in_order), 0 <= at < in_order.size

  claim driven_by(in_order[at], start_km, readings)
    == in_order[at].km - start_km + in_order[..at].sum(other => other.km_taken_off())

  date = in_order[at].date
  prove every i in 0..at {
    in_order[i].date < date or in_order[i].new_odometer_km is none
  } by {
    prove in_order[i].date <= in_order[i + 1].date <= date
    prove not is_unclear(in_order[i], in_order[i + 1])
  }

  prove in_order[at..].sum(other => other.km_taken_off_before(date)) == 0
  prove in_order[..at].sum(other => other.km_taken_off())
    == in_order[..at].sum(other => other.km_taken_off_before(date))
  permutation_sum(in_order, readings, other => other.km_taken_off_before(date))
}

// Once the readings are sorted, it's enough to compare each with the one before.
proof fn neighbors_decide(start: Date, start_km: Int, readings: [Reading], in_order: [Reading]) {
  require is_sorted_from(in_order, readings)

  claim are_sound(start, start_km, readings)
    == ((in_order.size == 0 or in_order[0].date >= start)
      and has_clear_steps(in_order)
      and every i in 0..in_order.size { in_order[i].km >= shown_before(start_km, in_order, i) })

  clear_steps_decide(readings, in_order)
  if has_clear_steps(in_order) { forward_steps_decide(start_km, readings, in_order) }
}

proof fn clear_steps_decide(readings: [Reading], in_order: [Reading]) {
  require is_sorted_from(in_order, readings)

  claim has_clear_replacements(readings) == has_clear_steps(in_order)

  prove has_clear_replacements(readings) == has_clear_replacements(in_order)
}

proof fn forward_steps_decide(start_km: Int, readings: [Reading], in_order: [Reading]) {
  require is_sorted_from(in_order, readings), has_clear_steps(in_order)

  claim never_runs_backward(start_km, readings)
    == every i in 0..in_order.size { in_order[i].km >= shown_before(start_km, in_order, i) }

  driven = in_order.map(reading => driven_by(reading, start_km, readings))
  prove every i in 0..in_order.size {
    driven[i] - (driven.get(i - 1) else 0) == in_order[i].km - shown_before(start_km, in_order, i)
  } by {
    driven_by_position(start_km, readings, in_order, i)
  }

  if every i in 0..in_order.size { in_order[i].km >= shown_before(start_km, in_order, i) } {
    prove every j in 0..driven.size {
      driven[j] >= 0 and every i in 0..j { driven[i] <= driven[j] }
    }
  }
}

// By the last day's reading, every replacement has been counted.
pub proof fn driven_by_the_last(start: Date, start_km: Int, readings: [Reading], at: Int) {
  require are_sound(start, start_km, readings), 0 <= at < readings.size
  require every reading in readings { reading.date <= readings[at].date }

  claim driven_by(readings[at], start_km, readings)
    == (readings[at].new_odometer_km else readings[at].km)
      - start_km
      + readings.sum(reading => reading.km_taken_off())

  date = readings[at].date
  prove every i in 0..readings.size {
    i == at or readings[i].km_taken_off() == readings[i].km_taken_off_before(date)
  }
}
