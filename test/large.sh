#!/bin/sh
# Settles a fleet of 20,000 cars in 5,000 pools, with monthly readings, with and without holds, and
# closes two of them. Then it closes a contract that has thousands of matches.
set -eu

awk -v cars=20000 'BEGIN {
  print "{\"plans\": {\"sedan\": {\"excess_per_km\": 0.05, \"unused_per_km\": 0.02,"
  print "\"service\": {\"price\": 250, \"every_km\": 15000},"
  print "\"tires\": {\"price\": 400, \"every_km\": 40000}}}, \"contracts\": ["
  for (car = 0; car < cars; car++) {
    km = car % 2 ? 36500 : 73000
    printf "%s{\"car\": \"TX-%d\", \"pool\": \"p%d\",", car ? "," : "", car, int(car / 4)
    print "\"plan\": \"sedan\", \"term\": {\"start\": \"2025-01-01\", \"months\": 24},"
    print "\"distance_km\": 100000, \"monthly_charge\": 300, \"start_odometer_km\": 0,"
    print "\"band\": {\"under_percent\": 10, \"over_percent\": 10}, \"readings\": ["
    for (month = 2; month <= 12; month++)
      printf "{\"date\": \"2025-%02d-01\", \"km\": %d},\n", month, km * (month - 1) / 12
    printf "{\"date\": \"2026-01-01\", \"km\": %d}]}\n", km
  }
  print "]}"
}' > fleet.json

# With every idle car held, each busy one owes 1,868.75. The idle ones are later refunded 780.00.
cp fleet.json held.json
"$PROGRAM" settle held.json --on 2026-01-01 $(seq -f '--hold=TX-%g' 1 2 19999) > with_holds
grep -qxF 'Rewritten: 10000 of 20000. Total catch-up: 18687500.00' with_holds
[ "$(grep -c ' held ' with_holds)" = 10000 ]
"$PROGRAM" settle held.json --on 2026-01-01 > released
grep -qxF 'Rewritten: 10000 of 20000. Total catch-up: -7800000.00' released

# Each pair of cars owes 1,137.50 and is refunded 487.50.
"$PROGRAM" settle fleet.json --on 2026-01-01 > first
grep -qxF 'Rewritten: 20000 of 20000. Total catch-up: 6500000.00' first

"$PROGRAM" settle fleet.json --on 2026-02-01 > second
grep -qxF 'Rewritten: 0 of 20000. Total catch-up: 0.00' second

# TX-0 and TX-1 are as in the example: one is credited for 4,000 km, and the other charged.
"$PROGRAM" close fleet.json --car TX-1 --on 2026-02-01 --ended 2026-01-01 > third
"$PROGRAM" close fleet.json --car TX-0 --on 2026-02-01 --ended 2026-01-01 > fourth
grep -qx 'TX-1  *4000  120.00' fourth

# One car's excess is matched with 5,000 closed contracts, each of which was credited for 500 km.
awk -v cars=5000 'BEGIN {
  print "{\"plans\": {\"flat\": {\"excess_per_km\": 0.05, \"unused_per_km\": 0.02,"
  print "\"service\": {\"price\": 0, \"every_km\": 15000},"
  print "\"tires\": {\"price\": 0, \"every_km\": 40000}}}, \"contracts\": ["
  for (car = 0; car <= cars; car++) {
    printf "%s{\"car\": \"TX-%d\", \"pool\": \"city\",", car ? "," : "", car
    print "\"plan\": \"flat\", \"term\": {\"start\": \"2024-01-01\", \"months\": 24},"
    print "\"distance_km\": 1000, \"monthly_charge\": 300, \"start_odometer_km\": 0,"
    print "\"band\": {\"under_percent\": 10, \"over_percent\": 10},"
    printf "\"readings\": [{\"date\": \"2026-01-01\", \"km\": %d}]", car ? 500 : 1000 + 500 * cars
    if (car) {
      print ", \"closing\": {\"date\": \"2026-01-01\", \"unmatched_km\": 500, \"rebates\": [],"
      print "\"figures\": {\"months_used\": 24, \"driven_km\": 500, \"charged_km\": -500,"
      print "\"rate_per_km\": 0.02, \"final_price\": 7190, \"billed\": 7200, \"final_bill\": -10}}"
    }
    print "}"
  }
  print "]}"
}' > closed.json

"$PROGRAM" close closed.json --car TX-0 --on 2026-01-01 > fifth
[ "$(grep -c ' 500   15.00$' fifth)" = 5000 ]
"$PROGRAM" review closed.json --on 2026-01-01 > sixth
[ "$(grep -c ' closed ' sixth)" = 5001 ]
