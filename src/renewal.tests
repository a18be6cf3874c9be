// Tests of a car that goes from one contract to the next.
import ./audit { Inconsistency }
import ./contract { Contract }
import ./fleet { Fleet }
import ./helpers { day, sedan, signed }
import ./odometer { Reading }
import ./term { Term }
import ./units { Km }

fn reading(date: Text, km: Km, new_odometer_km: Km? = none) -> Reading {
  Reading { date: day(date), km, new_odometer_km }
}

// A contract that starts at 0 km, and ends on 2027-01-01.
fn first_term(take readings: List<Reading>) -> Contract { Contract { ..signed("a"), readings } }

fn renewal(start: Text, start_odometer_km: Km, take readings: List<Reading>) -> Contract {
  Contract {
    ..signed("a"),
    term: Term { start: day(start), months: 24 },
    start_odometer_km,
    readings,
  }
}

fn projections(take contracts: List<Contract>) -> List<Km?> {
  fleet = Fleet { plans: Map.of_pairs([("sedan", sedan())]), contracts }
  fleet.review(day("2030-01-01")).map(finding => finding.projected_km)
}

test "a renewal that's copied with the old start can't charge the first term's distance again" {
  first = first_term([reading("2027-01-01", 146_000)])
  second = renewal("2027-01-01", 0, [reading("2029-01-01", 246_000)])
  expect projections([second, first]) fails Inconsistency(_)
}

test "a first term can't be left with an estimate that takes in its renewal's distance" {
  // The car had done 100,000 km by the renewal, but these would give 146,000 and 116,849.
  unread = first_term([reading("2026-01-01", 73_000)])
  read_late = first_term([reading("2026-01-01", 50_000), reading("2027-07-01", 150_000)])
  second = renewal("2027-01-01", 100_000, [reading("2027-07-01", 150_000)])
  expect projections([unread, second]) fails Inconsistency(_)
  expect projections([read_late, second]) fails Inconsistency(_)
}

test "a replacement that's filed under the old contract can't erase the renewal's distance" {
  first = first_term([reading("2027-01-01", 100_000), reading("2027-03-01", 110_000, 0)])
  second = renewal("2027-01-01", 100_000, [reading("2029-01-01", 105_000)])
  expect projections([first, second]) fails Inconsistency(_)
}
