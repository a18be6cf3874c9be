// Why a walk through sorted milestones finds the two that `expected_km` uses.
part of projection

proof fn neighbors_of_the_end(term: Term, milestones: [Milestone], date: Date, at: Int) {
  spec points = odometer.as_points(milestones)
  spec is_first_left_out = odometer.is_in_order(milestones)
    and 0 <= at <= milestones.size
    and (every i in 0..at {
      milestones[i].date <= date and milestones[i].date < term.end()
    })
    and (at == milestones.size or milestones[at].date > date or milestones[at].date >= term.end())

  claim if is_first_left_out { last_inside(term, points, date) == points.get(at - 1) }
  claim if is_first_left_out {
    first_after(term, points, date)
      == if at < points.size and points[at].0 <= date { points.get(at) } else { none }
  }
}

pub proof fn a_finished_term_is_projected(
  term: Term,
  points: [(Date, Int)],
  date: Date,
  min_days: Int,
) {
  claim if any point in points { term.end() <= point.0 <= date } {
    expected_km(term, points, date, min_days) is not none
  }
}
