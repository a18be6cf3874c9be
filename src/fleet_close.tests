// Tests of `Fleet.close`, and of the reviews that follow it. The sums in one contract's final bill
// are tested in closing.tests.
import ./closing { Figures }
import ./contract { Contract }
import ./fleet { BadContract, CannotClose, Fleet, Statement }
import ./helpers { close, day, example_fleet, reading, settled_example }
import ./term { Term }

// The months used, distance driven, final price, amount billed and final bill.
fn summary(statement: Statement) -> Text {
  Figures { months_used, driven_km, final_price, billed, final_bill, .. } =
    statement.closing.figures
  "{months_used} {driven_km} {final_price} {billed} {final_bill}"
}

test "a car that's sold pays for the months that it used" {
  (km, date, expected) = each(
    (52_000, "2026-01-01", "12 52000 3600.00 3900.00 -300.00"),
    (53_750, "2026-01-01", "12 53750 3600.00 3900.00 -300.00"),
    (53_751, "2026-01-01", "12 53751 3787.55 3900.00 -112.45"),
    (52_000, "2026-01-02", "13 52000 3900.00 3900.00 0.00"),
  )
  var taxis = example_fleet()
  taxis.contracts[2].readings = [reading(date, km)]
  expect summary(close(edit taxis, "TX-103", date, date)) == expected
}

test "a car that's too early to project can be closed" {
  var taxis = example_fleet()
  expect summary(close(edit taxis, "TX-104", "2026-01-01", "2026-01-01"))
    == "1 5100 345.50 345.50 0.00"
}

test "a closing is recorded in its contract, and no other is rewritten" {
  var taxis = example_fleet(), expected = example_fleet()
  expected.contracts[2].closing = close(edit taxis, "TX-103", "2026-01-01", "2026-01-01").closing
  expect taxis == expected
}

test "a closed contract is never billed or closed again, and its offsets still balance" {
  var taxis = settled_example()
  expect summary(close(edit taxis, "TX-102", "2026-03-15", "2026-01-01"))
    == "12 36500 3625.00 3937.50 -312.50"
  expect summary(close(edit taxis, "TX-101", "2026-03-15", "2026-01-01"))
    == "12 73000 3770.00 5812.50 -2042.50"

  closed = copy taxis
  for finding in taxis.settle(day("2027-01-01"))[..2] {
    expect finding.closed_on == day("2026-03-15")
    expect finding.projected_km is none and finding.repricing is none
  }

  expect taxis.close(
    each("TX-101", "TX-102"),
    day("2027-01-01"),
    day("2026-01-01"),
  ) fails CannotClose { obstacle: :no_open_contract, .. }
  expect taxis == closed
}

test "a closed contract costs its final price, and has no monthly charge" {
  var taxis = settled_example()
  _ = close(edit taxis, "TX-102", "2026-03-15", "2026-01-01")
  expect taxis.contracts[..2].map(contract => (contract.price(), contract.current_charge()))
    == [(9300, 387.50), (3625, 0)]
}

test "nothing can be dated before a closing, and a closing can't be before a settlement" {
  var taxis = settled_example()
  expect taxis.close("TX-103", day("2025-12-31")) fails :settled_later("TX-101", _)

  _ = close(edit taxis, "TX-102", "2026-03-15", "2026-01-01")
  eve = day("2026-03-14")
  expect taxis.review(eve) fails :closed_later("TX-102", _)
  expect taxis.settle(eve) fails :closed_later("TX-102", _)
  expect taxis.close("TX-103", eve, day("2026-01-01")) fails :closed_later("TX-102", _)
}

test "a closed contract's unused distance isn't pooled in later reviews" {
  var taxis = example_fleet()
  expect summary(close(edit taxis, "TX-102", "2026-01-01", "2026-01-01"))
    == "12 36500 2680.00 3900.00 -1220.00"
  rewrites = taxis.settle(day("2026-01-01")).filter_map(finding => finding.repricing?.rewrite)
  expect rewrites.map(rewrite => (rewrite.pooled_km, rewrite.catch_up)) == [(0, 1868.75)]
}

test "the open contract that starts first is closed, wherever it is in the list" {
  var taxis = example_fleet()
  taxis.contracts[2].readings.push(reading("2027-01-01", 104_000))
  taxis.contracts.insert(each(0, 4), Contract {
    ..taxis.contracts[2],
    term: Term { start: day("2027-01-01"), months: 12 },
    start_odometer_km: 104_000,
    readings: [reading("2028-01-01", 204_000)],
  })

  expect close(edit taxis, "TX-103", "2028-01-01").term.start == day("2025-01-01")
  expect close(edit taxis, "TX-103", "2028-01-01").term.start == day("2027-01-01")
}

test "a fleet that can't be reviewed can't have a contract closed" {
  var taxis = example_fleet()
  taxis.contracts[0].plan = "van"
  before = copy taxis
  expect taxis.close("TX-103", day("2026-01-01"), day("2026-01-01")) fails BadContract {
    car: "TX-101",
    problem: :unknown_plan(_),
  }

  expect taxis == before
}

// The example, with TX-102 closed on 2026-01-01 and credited for 13,500 km.
fn with_one_closed() -> Fleet {
  var taxis = example_fleet()
  _ = close(edit taxis, "TX-102", "2026-01-01", "2026-01-01")
  taxis
}

test "an edit that would change a closing's figures is refused" {
  var taxis = with_one_closed()
  edit contract = taxis.contracts[1]
  edit closing = contract.closing else panic("it was just closed")
  match each(0..=15) {
    0 => contract.readings[0].km = 49_500
    1 => contract.readings.push(reading("2026-02-01", each(48_500, 52_000)))
    2 => contract.readings.clear()
    3 => contract.start_odometer_km = 12_001
    4 => contract.monthly_charge = 301
    5 => contract.distance_km = 100_002
    6 => contract.band.under_percent = 30
    7 => closing.date = day("2026-02-01")
    8 => closing.ended_early = each(none, day("2025-12-31"))
    9 => closing.figures.months_used += 1
    10 => closing.figures.driven_km += 1
    11 => closing.figures.rate_per_km = 0.01
    12 => closing.figures.final_price += 0.01
    13 => closing.figures.billed += 0.01
    14 => closing.figures.final_bill += 0.01
    else => taxis.plans["sedan"].tires.price = 401
  }

  expect taxis.review(day("2026-06-01")) fails BadContract {
    car: "TX-102",
    problem: :edited_since_closed,
  }
}

test "an edit that leaves the figures as they are is accepted" {
  var taxis = with_one_closed()
  taxis.contracts[1].readings.push(reading("2025-06-01", 30_000))
  taxis.plans["sedan"].excess_per_km = 0.06
  expect taxis.review(day("2026-06-01"))[1].closed_on is not none
}

test "after a whole term, a reading is only refused if it changes the distance" {
  var taxis = example_fleet()
  taxis.contracts[2].readings.push(reading("2027-01-03", 125_400))
  expect close(edit taxis, "TX-103", "2027-01-05").closing.figures.driven_km == 125_000

  taxis.contracts[2].readings.push(reading("2027-02-01", 130_000))
  expect taxis.review(day("2027-02-01"))[2].closed_on is not none
  taxis.contracts[2].readings.push(reading("2027-01-01", 125_001))
  expect taxis.review(day("2027-02-01")) fails BadContract { problem: :edited_since_closed, .. }
}

test "a closing has to follow its contract's rewrites, and end inside its term" {
  var taxis = settled_example()
  _ = close(edit taxis, "TX-102", "2026-01-01", "2026-01-01")
  edit closing = taxis.contracts[1].closing else panic("it was just closed")
  match each(0..3) {
    0 => closing.ended_early = day("2025-01-01")
    1 => closing.ended_early = day("2027-01-01")
    else => taxis.contracts[1].rewrites[0].date = day("2026-01-02")
  }

  expect taxis.review(day("2027-06-01")) fails :closing_out_of_place("TX-102", _)
}
