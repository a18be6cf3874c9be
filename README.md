# Taxi mileage contracts

A library, with a small command, that rewrites prepaid maintenance contracts when taxis run more or less than agreed. It projects each car's distance from its odometer history, reprices the contracts that leave their band, offsets high and low mileage within pools, and gives the garage catch-up amounts and new monthly charges. When a contract ends, it closes it with a final bill, and rebates its pool.

## The command
Build it with `stet build`, which writes tmp/main.

    $ cp examples/fleet.json tmp/fleet.json
    $ tmp/main review tmp/fleet.json --on 2026-01-01
    car     outcome    agreed km  projected  pooled  services  tires  catch-up  monthly  months left
    TX-101  rewritten     100000     146000  +27000        +3     +1   1137.50   387.50           11
    TX-102  rewritten     100000      73000  -27000        -2     -1   -487.50   262.50           11
    TX-103  in band       100000     104000
    TX-104  too early     180000

    Rewritten: 2 of 4. Total catch-up: 650.00

TX-101 is heading 46,000 km over, and TX-102's unused distance covers 27,000 of that. The other 19,000 km, three services and a tire change add 2,100 to its 7,200 contract. That makes 387.50 a month, and 87.50 to catch up on each of the 13 months already billed. A negative catch-up is a refund. The columns pooled, services and tires count from the contract as it was signed.

`review` changes nothing. `settle` takes the same arguments and prints the same report, and it also records the rewrites in the file, so that they aren't billed again. `--json` prints the findings as JSON, with the old and new prices. The exit code is 1 if the fleet, a hold or a closing is refused, 2 for a wrong command line, a settlement or closing dated after tomorrow or a file that can't be read or saved, and 3 if the report couldn't be printed. Giving `--car`, `--on` or `--ended` more than once is a wrong command line, even with the same value.

`settle` refuses a date that's more than one day after today's in UTC, by the computer's clock, and leaves the file alone. The extra day is for garages east of Greenwich. **A slip to another past date can't be told from a late settlement,** so it's settled as typed. `review` takes any date, so use it to check a settlement first, or to look ahead.

If `settle` is interrupted, exits with 3 or says that its save failed, look in the file for `rewrites` of that date, and bill any that you haven't yet. Running it again won't print them.

### Holding a car back
    $ tmp/main review tmp/fleet.json --on 2026-01-01 --hold TX-102
    car     outcome    agreed km  projected  pooled  services  tires  catch-up  monthly  months left
    TX-101  rewritten     100000     146000       0        +3     +1   1868.75   443.75           11
    TX-102  held          100000      73000
    TX-103  in band       100000     104000
    TX-104  too early     180000

    Rewritten: 1 of 4. Total catch-up: 1868.75

If a reading is in doubt, give `review` or `settle` a `--hold CAR` for each car that should wait. None of its contracts is rewritten, and the open ones are shown as `held`, or with `"held": true` in JSON. A name that isn't exactly a car's stops the command. A held car's records are still checked, so one whose odometer runs backward, or whose projection is above 9,999,999 km, still has to be corrected first.

**A held car offsets no other.** Here TX-101 is charged for all 46,000 km, and TX-102's later settlement won't pool them. To keep the offset, hold both cars. A hold isn't saved, so give it again to each settlement that should leave the car out. `close` doesn't take one.

### Closing a contract
    $ tmp/main settle tmp/fleet.json --on 2026-01-01 > /dev/null
    $ tmp/main close tmp/fleet.json --car TX-102 --on 2026-03-15 --ended 2026-01-01 > /dev/null
    $ tmp/main close tmp/fleet.json --car TX-101 --on 2026-03-15 --ended 2026-01-01
    car     ended       months used  driven km  final price   billed  final bill
    TX-101  2026-01-01           12      73000      3770.00  5812.50    -2042.50

    matched with    km  rebate
    TX-102        4000  120.00

`close` closes the car's earliest open contract, and rewrites no other. For a car that's sold or written off, give `--ended` the day of its last reading. Otherwise the contract needs a reading from its term's end up to `--on`. It's priced for the months that it used, and the final bill is that price less all that's billed up to and including `--on`. A negative one is a refund. Reviews then show it as `closed`, or with `closed_on` in JSON, and nothing can be dated before the closing.

TX-101's final price credits 4,000 km at 0.02, and TX-102's charged 13,500 at 0.05. So 4,000 are matched, and the garage pays the pool the difference, apart from either car's bills. The other 9,500 wait for later closings in that pool. [NOTES.md](NOTES.md) has the exact rules.

`--preview` prints the same, takes any date, and changes nothing. Use it first, since no command reopens a contract. `--json`, the exit codes and future dates are as for `settle`. If `close` is interrupted, exits with 3 or says that its save failed, **look for the contract's `closing` in the file before you run it again,** which would close the car's next contract if that's ready too.

## The fleet's file
Start from [examples/fleet.json](examples/fleet.json). Distances are whole kilometers. A field marked ? may be left out.

| In | Field | Meaning |
|-|-|-|
| a plan | `service`, `tires` | A `price` that's due `every_km`, or `every_months`? if that gives more visits in the term |
| | `excess_per_km`, `unused_per_km` | The charge and the credit for distance that isn't pooled, to four places |
| | `min_history_days`? | The days from the start that a car's readings must cover before it's projected |
| a contract | `car`, `plan`, `pool`? | Names, which are compared exactly. A car whose `pool` is left out or null has none, and is never offset |
| | `term`, `distance_km`, `monthly_charge` | What was signed. Leave these alone after a rewrite |
| | `band` | How far `under_percent` and `over_percent` the projection may be |
| | `start_odometer_km` | The odometer when the term starts |
| | `readings`? | A `date` and `km` each, in any order. For a replacement, `km` is the old odometer's last reading and `new_odometer_km` is the new one's first |
| | `rewrites`? | Written by `settle`, with each catch-up and monthly charge, and the whole term's `price`? as it was settled |
| | `closing`? | Written by `close`, with the final bill's `figures`, the `unmatched_km` that still wait, and the `rebates`. Each rebate is listed in both of its contracts, and is paid once, at the later closing |

**A `car` or a `pool` can't be empty, or begin or end with white space,** as Unicode defines it. Nothing is trimmed, and the fleet is refused until the name is corrected, even if it was settled with that name before. Cars that have already offset each other need the same corrected `pool`, and can't leave it out. Unicode doesn't count a zero-width space or a byte-order mark as white space, so those still make a different name.

**An edit that changes a settled price is refused,** whether it's to the `term`, to the other signed figures or to the plan. Undo it, and give new prices a new plan.

**Older files have a limit.** A rewrite that was saved without a `price` only shows it through its monthly charge. So an edit can get through if the edited price, divided by the edited months, still gives the monthly charge of each of the contract's rewrites. For example, if a rewrite left the price as it was signed, a new `term` with the same end may not be noticed. The limit ends with the contract's next rewrite. If an older file was settled or closed again after an edit that's now refused, undo the edit, delete the rewrites and closings that followed from it, and reverse their bills.

**To renew a contract,** add another for the same car. Before the renewal's first reading, give the old contract a closing reading, dated from the day that it ends to the day that the renewal starts. The renewal's `start_odometer_km` has to follow from that. Readings from after the renewal's start go in the renewal, and one that's in the old contract is refused as soon as the renewal is entered. If the odometer is replaced between the two terms, record that in the old contract. If that's on the day that the renewal starts, give the renewal no reading of that day, since it could be of either odometer.

A contract that ended early can be renewed from that day, once it's closed. It takes no later reading, so a replacement before the renewal goes in its last one, as `new_odometer_km`.

**If a contract was already closed on a reading from after its renewal should start,** its final bill stands, and the distance that it counted, `driven_km`, can't change. Say that it ran from 0 km to 2026-01-01, and was closed on a reading of 131,000 on 2026-01-10, which counted 129,406 km. There are two ways to renew it:
- Move the late reading to the renewal. Give the old contract a reading on the day that its term ends, of what the odometer would have shown after `driven_km`, and start the renewal from that. Here both are 129,406 on 2026-01-01. In general it's `start_odometer_km` plus `driven_km`, less what any replacements in the term took off the dial. Each kilometer is then in one of the two contracts.
- Or leave the old contract alone, and start the renewal on the day of its last reading, at what that shows. The distance between the terms, here 1,594 km, is then in neither.

**Otherwise, leave a closed contract as it is.** The fleet is refused if an edit changes its figures, or takes one side of a match out of the list or the pool. Contracts that were matched leave the file together. One with no match may change pools, so long as both pools still balance, and its waiting kilometers go along.

## The library
In another Stet project, run `stet add DIR coop/mileage` with this folder as DIR, and then `import coop/mileage`. [mileage.stet](mileage.stet) lists the types, and [src/fleet.stet](src/fleet.stet) has the calls: `Fleet.review(date, held)`, `Fleet.settle(date, held)`, `Fleet.close(car, date, early_end)` and `Fleet.preview_close`, which takes the same as `close`. `held` is a list of cars, and may be left out. They work on plain records with the fields above, take any date, and use no files or clock. They refuse a fleet with a `BadContract` or an `Inconsistency`, a held name that isn't a car with `Inconsistency.unknown_held_car`, and a closing with a `CannotClose`. [examples/demo.stet](examples/demo.stet) is a whole program that uses the library.

## What's proved
The claims are on `Fleet.review`, `Fleet.settle` and `Fleet.close` themselves, in the terms of [src/fleet_rules.stet](src/fleet_rules.stet), [src/closing_rules.stet](src/closing_rules.stet) and [src/rebate_rules.stet](src/rebate_rules.stet). They hold for every fleet and date, whichever cars are held.

Of every review that isn't refused:
- **Distance.** Each projection is just what NOTES.md's rule gives for all of the contract's readings up to the review, in whatever order they come, and its own plan's `min_history_days`. A replacement erases nothing, and a projection is never below a distance that was read inside the term by then.
- **Renewals.** Once a renewal is projected or closed, the old contract's projection or final distance stops at or before the point on the odometer where the renewal starts.
- **The band.** A contract is rewritten exactly when its projection is outside its band and its car isn't held, and then to that distance.
- **Holds.** No contract of a held car is rewritten. Its open contracts are marked as held, and no others are. Once the hold is gone, the other rules apply to it as usual.
- **Pools.** In each pool, the kilometers received equal the kilometers given, and a car with no pool does neither. No car receives more than its agreed distance rises by, or gives more than it falls by. Distance that was charged or credited before, or that only undoes such a charge or credit, isn't pooled. Apart from that, a pool's rewritten cars offset all that they can, and share in proportion, give or take a kilometer each.
- **Prices.** The new price follows, to the cent, from the signed figures, the contract's own plan, the new distance and the distance pooled, so earlier charges never add to it. Each service or tire change is counted exactly when the term reaches it. With the same pooling, less distance never costs more.
- **Bills.** The new monthly charge is the price divided by the months, rounded down, and is for just the bills that fall due after the review. Past bills, the catch-up and the charges to come add up to the new price, to the cent, and a refund is never more than was billed.

Of every closed contract, in a fleet that a review accepts or that `Fleet.close` leaves:
- **Final bills.** Its months used, distance driven and final price are just what NOTES.md's rules give. Its bills add up to that price, to the cent. It has no rewrite from after its closing, and no review projects or rewrites it.
- **Matches.** Each kilometer that it was charged or credited for is either waiting or in just one match. The other side of that is a closed contract of the same pool, with the opposite kind of kilometers, and the excess rate is the higher one.
- **Rebates.** Each is the difference in rates, to the nearest cent, up to what the charged contract's earlier rebates left of its final price. A contract's refund, and the rebates on its charge, never come to more than it was billed.

Of refusals, settling and closing:
- A fleet is refused for any of these:
  - A car or a pool that's empty or has white space at either end, an unknown plan, or a held name that isn't one of its cars.
  - Within one contract, a reading before the start, an odometer that runs backward, or a replacement that shares its day with another reading.
  - Overlapping contracts, or a renewal that has readings and doesn't follow from the old contract's closing reading.
  - A reading in an old contract from after its renewal's start, or one in the renewal on its first day if the old contract has a replacement on that day.
  - Rewrites that are out of order or have the wrong number of months left, or a rewrite or a closing from after the review.
  - A pool that doesn't balance, or a contract whose bills, as the file now gives them, don't add up to the price that its plan gives.
  - A rewrite whose monthly charge, or whose `price` if it has one, doesn't follow from the bills up to it.
  - A closing whose dates, figures or matches break the rules above.
- Any other fleet is accepted, unless a projection is above its limit, or a new price or a catch-up could be.
- No edit changes a settled price unnoticed, while its rewrite is left as it is and has a `price`. If a review accepts a contract that has a rewrite just as an earlier review reported it, the bills up to that rewrite still add up to the reported price. If it's the last rewrite, the contract's plan still gives that price too.
- `Fleet.settle` records exactly the rewrites that it reports, and changes nothing else, so a held car's contracts stay just as they were. If it's refused, it changes nothing. Settling again on the same date, with the same holds, is accepted, and bills nothing.
- `Fleet.close` succeeds exactly when a review on its date would, the car has an open contract, and the earliest of those has the dates and readings that it needs and is within the limits. It records the closing that it reports, and matches all the kilometers that it can, in the list's order. Other contracts only gain those matches. If it's refused, it changes nothing.
- The `review` command and `close --preview` only read files. `settle` and `close` print their reports only once their update of the file has succeeded.
- The command never has the library settle, or close a fleet that it saves, on a date that's more than one day after the date in UTC that it read from the clock.

### Where the proofs stop
- They take the fleet's records as true, and suppose that the garage billed what those say, and that the computer's clock is right. So these slips aren't caught, and can give a wrong bill:
  - An edit within the limit on older files, above, or one that changes a rewrite's own record to match.
  - An edit that changes no settled price but moves the projection, such as starting the term a few days earlier.
  - A wrong or deleted reading, or a wrong `start_odometer_km`, that breaks none of the rules above. A renewal is only checked while the old contract is there, under the same `car`.
  - Restoring an older copy of the file, deleting a contract's last rewrites while its pool still balances, or deleting a closing that has no match and no early renewal. Those are billed again. A match that's undone by hand on both sides can be made again.
- They're about calls that return. Overflow and indexes are checked at run time, where a failure stops the command before it saves.
- They rely on the standard library's dates, decimals, sorting and trimming, which come with their own claims.

### What's only tested
- Reading the file, with its limits and unknown fields, and that the command passes its fleet and options to the library and saves the result.
- That `settle` and `close` take every date up to tomorrow, and leave the file alone when they refuse a later one.
- That a preview gives what the closing would, and that a closing lists its rebates in the list's order.
- The reports, the exit codes, that a repeated option is refused, and which contract and reason a refusal names.
- That the standard library's white space is the characters that Unicode lists.
- That the file survives crashes and simultaneous runs, and that a failed save is warned of.
- That an older file is settled just as a new one is, and the two ways to renew a contract that was closed on a late reading.
- Which car gets a pool's odd kilometer, and that the other cars' findings are just what they'd be with the held ones out of the fleet.
- Whole terms on two plans, with holds, early sales, final bills and rebates, against a separate month-by-month bookkeeper. That checks the rules that the claims state, as well as the code.
