// The months that a contract runs for, and the days on which they're billed.
import time { Date }

part proofs/term

pub type Months = Int where 1 <= it <= 1200
pub type MonthsLeft = Int where 0 <= it <= 1200

pub data Term { start: Date, months: Months }
  where start.plus_months(months) is not none, "the term has to end by the year 9999"

// The first day that the contract no longer covers.
pub fn Term.end(self) -> Date {
  claim never panics
  claim result == @start.plus_months(@months) and result > @start

  @start.plus_months(@months) else panic("a term ends inside the calendar")
}

pub fn Term.days(self) -> Int { time.days_between(@start, @end()) }

// How many monthly charges fall due after this date. Each month is billed in advance, on the day of
// the month that the term started on, or on the last day of a month that's too short for that.
pub fn Term.months_left(self, date: Date) -> MonthsLeft {
  claim result <= @months
  claim result == @bills_after(date)

  billing_day = min(@start.day, time.days_in_month(date.year, date.month))
  earlier_months = @start.year_month().months_until(date.year_month())
  billed = if date.day >= billing_day { earlier_months + 1 } else { earlier_months }

  proof count_later_bills(self, date, billed.clamp(0, @months), @months)

  // Nothing is billed before the start, or after the last month.
  @months - billed.clamp(0, @months)
}

// How many of the term's months began before this date.
internal fn Term.months_begun_before(self, date: Date) -> Months {
  require date > @start

  claim result == @months_begun(date)

  eve = date.plus_days(-1) else panic("the start is an earlier day")
  proof each_month_is_begun_or_unbilled(self, eve, date, @months)
  @months - @months_left(eve)
}

pub spec fn Term.months_begun(self, date: Date) -> Int {
  range_list(0, @months).count(month => @begins_before(month, date))
}

spec fn Term.begins_before(self, month: Int, date: Date) -> Bool {
  0 <= month < @months and @start.plus_months(month) is some(first_day) and first_day < date
}

pub spec fn Term.bills_after(self, date: Date) -> Int {
  range_list(0, @months).count(month => @is_billed_after(month, date))
}

spec fn Term.is_billed_after(self, month: Int, date: Date) -> Bool {
  0 <= month < @months and @start.plus_months(month) is some(due) and due > date
}
