// Projects the distance that a car will have driven by the end of its term.
import time { Date }
import ./odometer { Milestone }
import ./term { Term }

// Projects from the milestones up to and including `date`, which have to be oldest first. Returns
// none if they cover no time at all, or fewer than `min_days` of a term that's still running.
pub fn project(term: Term, milestones: [Milestone], date: Date, min_days: Size) -> Int? {
  end = term.end()
  origin = Milestone { date: term.start, driven_km: 0 }
  var latest = origin
  for milestone in milestones {
    if milestone.date > date { break }

    // What's driven after the end isn't the contract's.
    if milestone.date >= end { return at_same_pace(latest, milestone, end) }
    latest = milestone
  }

  days = time.days_between(term.start, latest.date)
  if days == 0 or days < min_days { return none }
  at_same_pace(origin, latest, end)
}

// The distance by `date` of a car that keeps its pace between two milestones, rounded down.
fn at_same_pace(from: Milestone, to: Milestone, date: Date) -> Int {
  require from.date < to.date

  km = to.driven_km - from.driven_km
  from.driven_km + km * time.days_between(from.date, date) / time.days_between(from.date, to.date)
}
