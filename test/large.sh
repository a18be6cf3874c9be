#!/bin/sh
# Settles a fleet of 20,000 cars in 5,000 pools, with monthly readings, and then settles it again.
set -eu

awk -v cars=20000 'BEGIN {
  print "{\"plans\": {\"sedan\": {\"excess_per_km\": 0.05, \"unused_per_km\": 0.02,"
  print "\"service\": {\"price\": 250, \"every_km\": 15000},"
  print "\"tires\": {\"price\": 400, \"every_km\": 40000}}}, \"contracts\": ["
  for (car = 0; car < cars; car++) {
    km = car % 2 ? 36500 : 73000
    printf "%s{\"car\": \"TX-%d\", \"pool\": \"p%d\",", car ? "," : "", car, int(car / 4)
    print "\"plan\": \"sedan\", \"term\": {\"start\": \"2025-01-01\", \"months\": 24},"
    print "\"distance_km\": 100000, \"monthly_charge\": 300, \"start_odometer_km\": 0,"
    print "\"band\": {\"under_percent\": 10, \"over_percent\": 10}, \"readings\": ["
    for (month = 2; month <= 12; month++)
      printf "{\"date\": \"2025-%02d-01\", \"km\": %d},\n", month, km * (month - 1) / 12
    printf "{\"date\": \"2026-01-01\", \"km\": %d}]}\n", km
  }
  print "]}"
}' > fleet.json

# Each pair of cars owes 1,137.50 and is refunded 487.50.
"$PROGRAM" settle fleet.json --on 2026-01-01 > first
grep -qxF 'Rewritten: 20000 of 20000. Total catch-up: 6500000.00' first

"$PROGRAM" settle fleet.json --on 2026-02-01 > second
grep -qxF 'Rewritten: 0 of 20000. Total catch-up: 0.00' second
