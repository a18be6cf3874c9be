// Projects the distance that a car will have driven by the end of its term.
import time { Date }
import ./odometer { Milestone }
import ./term { Term }

part proofs/projection

// Projects from the milestones up to and including `date`, which have to be oldest first. Returns
// none if they cover no time at all, or fewer than `min_days` of a term that's still running.
pub fn project(term: Term, milestones: [Milestone], date: Date, min_days: Size) -> Int? {
  claim if odometer.is_in_order(milestones) {
    result == expected_km(term, odometer.as_points(milestones), date, min_days)
  }

  claim if odometer.is_in_order(milestones) and result is some(km) {
    every milestone in milestones {
      if term.start <= milestone.date <= date {
        is_consistent(km, term, milestone.date, milestone.driven_km)
      }
    }
  }

  end = term.end()
  origin = Milestone { date: term.start, driven_km: 0 }
  var latest = origin
  for at, milestone in milestones {
    invariant latest == (milestones[..at].last() else origin)
    invariant every i in 0..at { milestones[i].date <= date and milestones[i].date < end }

    proof neighbors_of_the_end(term, milestones, date, at)
    if milestone.date > date { break }

    // What's driven after the end isn't the contract's.
    if milestone.date >= end { return at_same_pace(latest, milestone, end) }
    latest = milestone
  }

  proof neighbors_of_the_end(term, milestones, date, milestones.size)
  days = time.days_between(term.start, latest.date)
  if days == 0 or days < min_days { return none }
  at_same_pace(origin, latest, end)
}

// The distance by `date` of a car that keeps its pace between two milestones, rounded down.
fn at_same_pace(from: Milestone, to: Milestone, date: Date) -> Int {
  require from.date < to.date

  km = to.driven_km - from.driven_km
  from.driven_km + km * time.days_between(from.date, date) / time.days_between(from.date, to.date)
}

// The rule for a projection. Each point is a date and the distance driven by then, in any order.
pub spec fn expected_km(term: Term, points: [(Date, Int)], date: Date, min_days: Int) -> Int? {
  opaque
  (last_date, last_km) = last_inside(term, points, date) else (term.start, 0)
  if first_after(term, points, date) is some((next_date, next_km)) {
    gap = time.days_between(last_date, next_date)
    return last_km + (next_km - last_km) * time.days_between(last_date, term.end()) / max(gap, 1)
  }

  days = time.days_between(term.start, last_date)
  if days == 0 or days < min_days { none } else { last_km * term.days() / days }
}

spec fn last_inside(term: Term, points: [(Date, Int)], date: Date) -> (Date, Int)? {
  latest_of(points.filter(point => point.0 <= date and point.0 < term.end()))
}

spec fn first_after(term: Term, points: [(Date, Int)], date: Date) -> (Date, Int)? {
  earliest_of(points.filter(point => term.end() <= point.0 <= date))
}

// These two stand in for `max` and `min`, which can't take a proof's unlimited numbers.
pub spec fn latest_of(points: [(Date, Int)]) -> (Date, Int)? {
  claim (result is none) == (points.size == 0)
  claim if result is some(latest) {
    (any point in points { point == latest }) and every point in points { point <= latest }
  }

  last = points.last() else return none
  if latest_of(points[..points.size - 1]) is some(other) and other > last { other } else { last }
}

spec fn earliest_of(points: [(Date, Int)]) -> (Date, Int)? {
  claim (result is none) == (points.size == 0)
  claim if result is some(earliest) {
    (any point in points { point == earliest }) and every point in points { point >= earliest }
  }

  last = points.last() else return none
  if earliest_of(points[..points.size - 1]) is some(other) and other < last { other } else { last }
}

// A projection has all that was driven inside the term, and no more than was driven by any later
// day.
pub spec fn is_consistent(km: Int, term: Term, date: Date, driven_km: Int) -> Bool {
  if date < term.end() { km >= driven_km } else { km <= driven_km }
}

pub proof fn order_is_ignored(
  term: Term,
  a: [(Date, Int)],
  b: [(Date, Int)],
  date: Date,
  min_days: Int,
) {
  claim if is_permutation(a, b) {
    expected_km(term, a, date, min_days) == expected_km(term, b, date, min_days)
  }

  if not is_permutation(a, b) { return }
  prove last_inside(term, a, date) == last_inside(term, b, date)
  prove first_after(term, a, date) == first_after(term, b, date)
}
