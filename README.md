# Taxi mileage contracts

A library, with a small command, that rewrites prepaid maintenance contracts when taxis run more or less than agreed. It projects each car's distance from its odometer history, reprices the contracts that leave their band, offsets high and low mileage within pools, and gives the garage catch-up amounts and new monthly charges.

## The command
Build it with `stet build`, which writes tmp/main.

    $ cp examples/fleet.json tmp/fleet.json
    $ tmp/main review tmp/fleet.json --on 2026-01-01
    car     outcome    agreed km  projected  pooled  services  tires  catch-up  monthly  months left
    TX-101  rewritten     100000     146000  +27000        +3     +1   1137.50   387.50           11
    TX-102  rewritten     100000      73000  -27000        -2     -1   -487.50   262.50           11
    TX-103  in band       100000     104000
    TX-104  too early     180000

    Rewritten: 2 of 4. Total catch-up: 650.00

TX-101 is heading 46,000 km over, and TX-102's unused distance covers 27,000 of that. The other 19,000 km, three services and a tire change add 2,100 to its 7,200 contract. That makes 387.50 a month, and 87.50 to catch up on each of the 13 months already billed. A negative catch-up is a refund. The columns pooled, services and tires count from the contract as it was signed.

`review` changes nothing. `settle` takes the same arguments and prints the same report, and it also records the rewrites in the file, so that they aren't billed again. `--json` prints the findings as JSON, with the old and new prices. The exit code is 1 if the fleet is refused, 2 for a wrong command line or a file that can't be read or saved, and 3 if the report couldn't be printed.

## The fleet's file
Start from [examples/fleet.json](examples/fleet.json). Distances are whole kilometers. A field marked ? may be left out.

| In | Field | Meaning |
|-|-|-|
| a plan | `service`, `tires` | A `price` that's due `every_km`, or `every_months`? if that gives more visits in the term |
| | `excess_per_km`, `unused_per_km` | The charge and the credit for distance that isn't pooled, to four places |
| | `min_history_days`? | The days from the start that a car's readings must cover before it's projected |
| a contract | `car`, `plan`, `pool`? | Names, which are compared exactly. A car with no pool is never offset |
| | `term`, `distance_km`, `monthly_charge` | What was signed. Leave these alone after a rewrite |
| | `band` | How far `under_percent` and `over_percent` the projection may be |
| | `start_odometer_km` | The odometer when the term starts |
| | `readings`? | A `date` and `km` each, in any order. For a replacement, `km` is the old odometer's last reading and `new_odometer_km` is the new one's first |
| | `rewrites`? | Written by `settle`, with each catch-up and monthly charge |

## The library
[src/fleet.stet](src/fleet.stet) has the two calls, `Fleet.review(date)` and `Fleet.settle(date)`. They work on plain records with the fields above, and use no files or clock. [examples/demo.stet](examples/demo.stet) is a whole program that uses them.

## What's proved
Of every review that isn't refused:
- A contract is rewritten exactly when its projection is outside its band. Working out the projection is only tested.
- In each pool, the kilometers received equal the kilometers given. No car receives more than its agreed distance rises by, or gives more than it falls by, and a car with no pool does neither.
- Each reading adds just what its own odometer has counted since the one before, so a replacement erases nothing. Putting the readings in order is only tested.
- Past bills, the catch-up and the charges to come add up to the new price, to the cent, and a refund is never more than was billed. Counting the months billed is only tested.
- The new price depends only on the signed figures, the plan, the new distance and the distance pooled, so earlier charges never add to it. With the same pooling, less distance never costs more. Each service or tire change is counted exactly when the term reaches it. Turning the counts and kilometers into money is only tested.
- `Fleet.settle` records exactly the rewrites that it reports. If it's refused, it changes nothing.

Also only tested: which fleets are refused, which of a car's new kilometers are offered to its pool, that shares are in proportion, the reports, and that the file survives crashes and simultaneous runs. Whole terms are tested against a separate month-by-month bookkeeper. Arithmetic is checked for overflow at run time.
