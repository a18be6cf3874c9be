// Why the months left are the billing days that are still to come.
part of term

proof fn count_later_bills(term: Term, date: Date, billed: Int, months: Int) {
  require billed >= 0, months >= 0
  require every month in 0..months { term.is_billed_after(month, date) == (month >= billed) }

  claim range_list(0, months).count(month => term.is_billed_after(month, date))
    == max(months - billed, 0)

  if months > 0 { count_later_bills(term, date, billed, months - 1) }
}

proof fn each_month_is_begun_or_unbilled(term: Term, eve: Date, date: Date, months: Int) {
  require 0 <= months <= term.months, date.plus_days(-1) == eve

  claim range_list(0, months).count(month => term.begins_before(month, date))
      + range_list(0, months).count(month => term.is_billed_after(month, eve))
    == months

  if months > 0 { each_month_is_begun_or_unbilled(term, eve, date, months - 1) }
}
