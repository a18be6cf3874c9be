import time { Date }
import ./plan { Job, Plan }

pub fn day(text: Text) -> Date { Date.read(text) else panic("a test has a bad date") }

pub fn days_after(date: Date, days: Int) -> Date {
  date.plus_days(days) else panic("a test's date is beyond the calendar")
}

pub fn sedan() -> Plan {
  Plan {
    service: Job { price: 250, every_km: 15_000, every_months: 12 },
    tires: Job { price: 400, every_km: 40_000 },
    excess_per_km: 0.05,
    unused_per_km: 0.02,
  }
}
