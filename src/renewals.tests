// Tests of a car that goes from one contract to the next.
import ./contract { Contract }
import ./fleet { Fleet }
import ./helpers { close, day, example_fleet, fleet_of, reading, renewed_example, signed }
import ./odometer { Reading }
import ./term { Term }
import ./units { Km }

// A contract that starts at 0 km, and ends on 2027-01-01.
fn first_term(take readings: List<Reading>) -> Contract { Contract { ..signed("a"), readings } }

fn renewal(start: Text, start_odometer_km: Km, take readings: List<Reading>) -> Contract {
  Contract {
    ..signed("a"),
    term: Term { start: day(start), months: 24 },
    start_odometer_km,
    readings,
  }
}

fn projections(take contracts: List<Contract>) -> List<Km?> {
  fleet_of(contracts).review(day("2030-01-01")).map(finding => finding.projected_km)
}

test "a renewal that's copied with the old start can't charge the first term's distance again" {
  first = first_term([reading("2027-01-01", 146_000)])
  second = renewal("2027-01-01", 0, [reading("2029-01-01", 246_000)])
  expect projections([second, first]) fails :wrong_start_odometer("a", _)
}

test "a first term can't be left with an estimate that takes in its renewal's distance" {
  // The car had done 100,000 km by the renewal, but these would give 146,000 and 116,849.
  unread = first_term([reading("2026-01-01", 73_000)])
  read_late = first_term([reading("2026-01-01", 50_000), reading("2027-07-01", 150_000)])
  second = renewal("2027-01-01", 100_000, [reading("2027-07-01", 150_000)])
  expect projections([unread, second]) fails :no_closing_reading("a", _)
  expect projections([read_late, second]) fails :read_after_renewal("a", _)
}

test "a replacement that's filed under the old contract can't erase the renewal's distance" {
  first = first_term([reading("2027-01-01", 100_000), reading("2027-03-01", 110_000, 0)])
  second = renewal("2027-01-01", 100_000, [reading("2029-01-01", 105_000)])
  expect projections([first, second]) fails :read_after_renewal("a", _)
}

test "a renewal can be entered ahead of time" {
  first = first_term([reading("2026-01-01", 73_000)])
  expect projections([first, renewal("2027-01-01", 0, [])]) == [146_000, none]
}

test "a renewal starts from the odometer that's in the car" {
  fitted_km = each(0, 200_000)
  first = first_term([reading("2027-01-01", 146_000, fitted_km)])
  readings: List<Reading> = [reading("2029-01-01", fitted_km + 150_000)]
  expect projections([first, renewal("2027-01-01", fitted_km, readings)]) == [146_000, 150_000]
  expect projections([first, renewal("2027-01-01", 146_000, readings)]) fails :wrong_start_odometer(
    "a",
    _,
  )
}

test "a car may be driven between two terms, or have its odometer replaced" {
  closed = first_term([reading("2027-01-01", 146_000)])
  expect projections([closed, renewal("2027-03-01", 150_000, [reading("2029-03-01", 250_000)])])
    == [146_000, 100_000]

  replaced = first_term([reading("2027-01-01", 146_000), reading("2027-02-01", 148_000, 0)])
  second = renewal("2027-03-01", 2000, [reading("2029-03-01", 102_000)])
  expect projections([replaced, second]) == [146_000, 100_000]
  expect projections([closed, second]) fails :wrong_start_odometer("a", _)
}

// The example with TX-102 closed on 2026-01-01, at 48,500 km, and a new contract for it.
fn renewed_early(start: Text, start_km: Km, take also_read: List<Reading> = []) -> Fleet {
  var taxis = example_fleet()
  taxis.contracts[1].readings.append(also_read)
  _ = close(edit taxis, "TX-102", "2026-01-01", "2026-01-01")
  taxis.contracts.push(Contract {
    ..renewal(start, start_km, [reading("2026-02-01", 52_000)]),
    car: "TX-102",
  })

  taxis
}

test "a renewal may start from the day of an early end, under the usual rules" {
  date = day("2026-02-01")
  expect renewed_early("2026-01-01", 48_500).review(date).size == 5
  expect renewed_early("2026-01-02", 48_600).review(date).size == 5
  expect renewed_early("2025-12-31", 48_500).review(date) fails :overlapping_contracts("TX-102")
  expect renewed_early("2026-01-01", each(48_499, 48_501)).review(date) fails :wrong_start_odometer(
    "TX-102",
    _,
  )
}

test "a renewal can't count again what was driven on the day of an early end" {
  morning: List<Reading> = [reading("2026-01-01", 48_400)]
  start: Text = each("2026-01-01", "2026-01-02")
  date = day("2026-02-01")
  expect renewed_early(start, 48_500, morning).review(date).size == 5
  expect renewed_early(start, 48_400, morning).review(date) fails :wrong_start_odometer("TX-102", _)
}

test "an odometer that's replaced after an early end is recorded in its last reading" {
  var taxis = renewed_early("2026-01-10", 0)
  taxis.contracts[1].readings[0].new_odometer_km = 0
  expect taxis.review(day("2026-02-01")).size == 5
}

test "a replacement on the day of a renewal may be in either contract" {
  plain = reading("2026-01-01", 100_000)
  replaced = reading("2026-01-01", 100_000, 0)
  var taxis = each(
    renewed_example([replaced], 0, [reading("2027-01-01", 50_000)]),
    renewed_example([plain], 100_000, [replaced, reading("2027-01-01", 50_000)]),
    renewed_example([plain], 100_000, [plain, reading("2027-01-01", 150_000)]),
  )
  for finding in taxis.settle(day("2027-01-01")) {
    expect finding.projected_km == 100_000 and finding.repricing is none
  }
}

test "a renewal with no readings needs no closing reading" {
  taxis = renewed_example([reading("2025-01-01", 50_000)], 100_000, [])
  findings = taxis.review(day("2026-02-01"))
  expect findings.map(finding => finding.projected_km) == [99_863, none]
  expect findings.all(finding => finding.repricing is none)
}

test "a late reading that's moved to the renewal is billed there" {
  var taxis =
    renewed_example([reading("2026-01-01", 100_000)], 100_000, [reading("2027-01-01", 220_000)])
  rewrites = taxis.settle(day("2027-01-01")).filter_map(finding => finding.repricing?.rewrite)
  expect rewrites.map(rewrite => (rewrite.distance_km, rewrite.catch_up, rewrite.monthly_charge))
    == [(240_000, 6012.50, 762.50)]

  taxis =
    renewed_example([reading("2026-01-01", 128_000)], 128_000, [reading("2026-01-10", 131_000)])
  expect close(edit taxis, "TX-103", "2026-01-10").closing.figures.final_bill == 2300
}

test "a contract that was closed on a late reading can be renewed from the distance it counted" {
  late = reading("2026-01-10", 131_000)
  var taxis = renewed_example([late], 129_406, [late])
  second = taxis.contracts.remove(1)
  figures = close(edit taxis, "TX-103", "2026-01-10").closing.figures
  expect (figures.driven_km, figures.final_bill) == (129_406, 2370.30)

  taxis.contracts[0].readings = [reading("2026-01-01", 129_406)]
  taxis.contracts.push(second)
  expect taxis.review(day("2026-01-10")).map(finding => finding.closed_on)
    == [day("2026-01-10"), none]
}

test "a contract that was closed on a late reading can be renewed from that reading" {
  var taxis =
    renewed_example([reading("2026-01-10", 131_000)], 131_000, [reading("2028-01-10", 231_000)])
  var second = taxis.contracts.remove(1)
  _ = close(edit taxis, "TX-103", "2026-01-10")

  second.term.start = day("2026-01-10")
  taxis.contracts.push(second)
  expect taxis.review(day("2028-01-10"))[1].projected_km == 100_000
}

// A month's driving, after which the odometer is read and may be replaced.
data Leg { km: u16, then_fitted_km: u16? }

type RenewalIndex = Int where 1 <= it <= 2
type LegIndex = Int where 0 <= it <= 7

type Mistake =
  | copied_start(RenewalIndex)
  | mistyped_start(RenewalIndex, u16)
  | not_read(LegIndex)
  | filed_under_the_old_contract(LegIndex)
  | all_filed_under_the_old_contract(RenewalIndex)
  | copied_closing_reading(RenewalIndex)

// One car's three contracts, of three months each, as a clerk who made these mistakes enters them.
fn entered(legs: [Leg; 9], mistakes: [Mistake]) -> List<Contract> {
  var contracts = List<Contract>(), date = day("2025-01-01"), dial = 0
  for at, leg in legs {
    if at % 3 == 0 {
      term = Term { start: date, months: 3 }
      contracts.push(Contract { ..signed("a"), term, start_odometer_km: dial })
    }

    date = date.plus_months(1) else panic("it's in range")
    dial += leg.km
    var read = Reading { date, km: dial }
    if leg.then_fitted_km is some(km) {
      dial = km
      read.new_odometer_km = dial
    } else if mistakes.any(mistake => mistake is :not_read(missed) and missed == at) {
      continue
    }

    is_misfiled = mistakes.any(mistake => mistake is :filed_under_the_old_contract(i) and i == at)
    contracts[if is_misfiled and at >= 3 { at / 3 - 1 } else { at / 3 }].readings.push(read)
  }

  for mistake in mistakes {
    match mistake {
      :copied_start(at) => contracts[at].start_odometer_km = contracts[at - 1].start_odometer_km
      :mistyped_start(at, km) => contracts[at].start_odometer_km = km
      :all_filed_under_the_old_contract(at) => {
        misfiled = replace(edit contracts[at].readings, [])
        contracts[at - 1].readings.append(misfiled)
      }
      :copied_closing_reading(at) => {
        start = contracts[at].term.start
        closing = contracts[at - 1].readings.filter(read => read.date == start)
        contracts[at].readings.append(closing)
      }
      else => {}
    }
  }

  contracts
}

test "each kilometer is counted in the term that it was driven in, or the fleet is refused" (
  legs: [Leg; 9],
  first: Mistake,
  second: Mistake?,
) {
  driven: List<Km?> = legs.chunks(3).map(term => term.sum(leg => Int(leg.km)))
  expect projections(entered(legs, [])) == driven

  counted = projections(entered(legs, [first, second else first])) catch _ { return }
  expect counted == driven
}
