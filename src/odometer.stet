// Turns a car's odometer readings into the distance that it has driven, across replacements.
import time { Date }
import ./units { Km }

part proofs/odometer

// What the odometer showed on a day. If it was replaced that day, `km` is the last reading of the
// old one, and `new_odometer_km` is the first reading of the new one.
pub data Reading { date: Date, km: Km, new_odometer_km: Km? = none }

// The distance that a car had driven under its contract by a date.
pub data Milestone { date: Date, driven_km: Int }

pub type Problem = before_start(Date) | runs_backward(Date) | unclear_replacement(Date)

pub Problem is Shown {
  fn text(self) -> Text {
    match self {
      :before_start(date) => "the reading of {date} is from before the contract's start"
      :runs_backward(date) => "the odometer runs backward on {date}, with no replacement recorded"
      :unclear_replacement(date) => "the replacement on {date} has to be that day's only reading"
    }
  }
}

// What the odometer that's in the car shows once this reading, and any replacement, is done.
internal fn Reading.km_shown(self) -> Km { @new_odometer_km else @km }

// What the odometer that was in the car showed just before the reading at this index.
spec fn shown_before(start_km: Int, readings: [Reading], at: Int) -> Int {
  previous = readings.get(at - 1) else return start_km
  previous.new_odometer_km else previous.km
}

// The distance driven by the time of a reading. It's how far the dial is past the start, plus all
// that earlier replacements took off the dial. The order of the readings makes no difference.
pub spec fn driven_by(reading: Reading, start_km: Int, readings: [Reading]) -> Int {
  reading.km - start_km + readings.sum(other => other.km_taken_off_before(reading.date))
}

spec fn Reading.km_taken_off_before(self, date: Date) -> Int {
  if @date < date { @km_taken_off() } else { 0 }
}

pub spec fn Reading.km_taken_off(self) -> Int { @km - (@new_odometer_km else @km) }

// Each reading's date, and the distance driven by then.
pub spec fn history(start_km: Int, readings: [Reading]) -> [(Date, Int)] {
  readings.map(reading => (reading.date, driven_by(reading, start_km, readings)))
}

pub spec fn as_points(passed: [Milestone]) -> [(Date, Int)] {
  passed.map(milestone => (milestone.date, milestone.driven_km))
}

// Neither time nor distance goes backward.
pub spec fn is_in_order(passed: [Milestone]) -> Bool {
  every j in 0..passed.size {
    passed[j].driven_km >= 0 and every i in 0..j {
      passed[i].date <= passed[j].date and passed[i].driven_km <= passed[j].driven_km
    }
  }
}

// No reading is from before the start, each replacement has its day to itself, and no distance is
// lost from one day to a later one.
pub spec fn are_sound(start: Date, start_km: Int, readings: [Reading]) -> Bool {
  opaque
  has_clear_replacements(readings)
    and never_runs_backward(start_km, readings)
    and every reading in readings { reading.date >= start }
}

spec fn has_clear_replacements(readings: [Reading]) -> Bool {
  every j in 0..readings.size {
    every i in 0..j { not is_unclear(readings[i], readings[j]) }
  }
}

spec fn never_runs_backward(start_km: Int, readings: [Reading]) -> Bool {
  every later in readings {
    driven_by(later, start_km, readings) >= 0 and every earlier in readings {
      earlier.date >= later.date
        or driven_by(earlier, start_km, readings) <= driven_by(later, start_km, readings)
    }
  }
}

// Returns a milestone for each reading, oldest first. The readings may come in any order.
pub fn milestones(start: Date, start_km: Km, readings: [Reading]) -> List<Milestone> {
  claim succeeds == are_sound(start, start_km, readings)

  // No reading is dropped, and the distance driven never falls.
  claim if succeeds {
    is_in_order(result) and is_permutation(as_points(result), history(start_km, readings))
  }

  in_order = readings.sorted_by(reading => (reading.date, reading.km))
  proof neighbors_decide(start, start_km, readings, in_order)
  check_dates(start, in_order)
  passed = add_up(start_km, in_order)
  proof steps_make_a_history(start_km, readings, in_order, passed)
  passed
}

fn check_dates(start: Date, in_order: [Reading]) {
  claim succeeds
    == ((in_order.size == 0 or in_order[0].date >= start) and has_clear_steps(in_order))

  if in_order.first() is some(first) and first.date < start {
    fail Problem.before_start(first.date)
  }

  // Another reading on the day of a replacement could be of either odometer, and a wrong guess
  // would count the old one's whole distance twice.
  for at in 1..in_order.size {
    earlier = in_order[at - 1]
    later = in_order[at]
    has_replacement = earlier.new_odometer_km is not none or later.new_odometer_km is not none
    if earlier.date == later.date and has_replacement {
      fail Problem.unclear_replacement(later.date)
    }
  }
}

fn add_up(start_km: Km, readings: [Reading]) -> List<Milestone> {
  claim fails == any i in 0..readings.size { readings[i].km < shown_before(start_km, readings, i) }
  claim if succeeds { adds_up(start_km, readings, result) }

  var passed = List<Milestone>(), shown_km = start_km, driven_km = 0
  for reading in readings {
    if reading.km < shown_km { fail Problem.runs_backward(reading.date) }
    driven_km += reading.km - shown_km
    shown_km = reading.km_shown()
    passed.push(Milestone { date: reading.date, driven_km })
  }

  passed
}

// Each reading adds just what its own odometer has counted since the one before.
spec fn adds_up(start_km: Int, readings: [Reading], passed: [Milestone]) -> Bool {
  passed.size == readings.size and every i in 0..readings.size {
    passed[i].date == readings[i].date
      and passed[i].driven_km - (passed.get(i - 1)?.driven_km else 0)
        == readings[i].km - shown_before(start_km, readings, i)
  }
}

spec fn has_clear_steps(in_order: [Reading]) -> Bool {
  every i in 1..in_order.size { not is_unclear(in_order[i - 1], in_order[i]) }
}

spec fn is_unclear(a: Reading, b: Reading) -> Bool {
  a.date == b.date and (a.new_odometer_km is not none or b.new_odometer_km is not none)
}
