import time { Date }

pub fn day(text: Text) -> Date { Date.read(text) else panic("a test has a bad date") }

pub fn days_after(date: Date, days: Int) -> Date {
  date.plus_days(days) else panic("a test's date is beyond the calendar")
}
