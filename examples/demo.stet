// Uses the library without the command: adds a reading, settles, and lists what to bill.
import json
import mileage { Fleet, Reading }
import time { Date }

const example: Str = embed "fleet.json"

fn main() {
  var taxis = json.decode_strict<Fleet>(example)
  today = Date { year: 2026, month: 3, day: 1 }
  taxis.contracts[2].readings.push(Reading { date: today, km: 66_000 })

  for finding in taxis.settle(today) {
    rewrite = finding.repricing?.rewrite else continue
    Console.print("{finding.car}: {rewrite.catch_up} now, then {rewrite.monthly_charge} a month")
  }
}
