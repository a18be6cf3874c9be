# Taxi mileage contracts

A taxi cooperative pays its garage a fixed monthly charge for each car's maintenance, under a contract for an agreed term and distance. This program reads the cars' odometer histories, and projects how far each will go in its term. If that's well over or under what was agreed, it prices the contract again, and tells the garage what to bill. It's a library, with a small command.

- A **plan** is the garage's price list for services, tire changes, and excess or unused kilometers.
- A **band** is how far a projection may be from the agreed distance, such as 10% either way. A contract that leaves its band is **rewritten,** which prices it from its start for the projected distance.
- A **pool** is a group of cars that share their distance. One car's unused kilometers offset another's excess, so that those are neither charged nor credited.
- A **catch-up** is a single bill that makes up for the months that were already billed at the old charge. A negative one is a refund.

## Settling a fleet
From this folder, build the command and copy the example fleet. The examples below run in the order shown.

    $ stet build
    $ cp examples/fleet.json tmp/fleet.json

`review` shows which contracts are due a rewrite on a date. It changes nothing, and takes any date.

    $ tmp/main review tmp/fleet.json --on 2026-01-01
    car     outcome    agreed km  projected  pooled  services  tires  catch-up  monthly  months left
    TX-101  rewritten     100000     146000  +27000        +3     +1   1137.50   387.50           11
    TX-102  rewritten     100000      73000  -27000        -2     -1   -487.50   262.50           11
    TX-103  in band       100000     104000
    TX-104  too early     180000

    Rewritten: 2 of 4. Total catch-up: 650.00

TX-101 is heading 46,000 km over, and TX-102's unused distance covers 27,000 of that. The other 19,000 km, three services and a tire change add 2,100 to its 7,200 contract. That makes 387.50 a month, and 87.50 to catch up on each of the 13 months already billed. The columns pooled, services and tires count from the contract as it was signed. TX-104's history is too short to project.

`settle` prints the same report, and records the rewrites in the file, so that they aren't billed again. Bill each catch-up once, and the new monthly charge from then on.

    $ tmp/main settle tmp/fleet.json --on 2026-01-01
    car     outcome    agreed km  projected  pooled  services  tires  catch-up  monthly  months left
    TX-101  rewritten     100000     146000  +27000        +3     +1   1137.50   387.50           11
    TX-102  rewritten     100000      73000  -27000        -2     -1   -487.50   262.50           11
    TX-103  in band       100000     104000
    TX-104  too early     180000

    Rewritten: 2 of 4. Total catch-up: 650.00

As new readings come in, add them to the file, and review and settle again. `settle` refuses a date after tomorrow, in UTC by the computer's clock, which allows for garages east of Greenwich. **A slip to another past date can't be told from a late settlement,** so it's settled as typed, and nothing can then be dated before its rewrites. Always review first.

### Holding a car back
If a reading is in doubt, give `review` or `settle` a `--hold` with that car's exact name. None of its contracts is rewritten, and the open ones are shown as `held`. This example reads the original file, which hasn't been settled.

    $ tmp/main review examples/fleet.json --on 2026-01-01 --hold TX-102
    car     outcome    agreed km  projected  pooled  services  tires  catch-up  monthly  months left
    TX-101  rewritten     100000     146000       0        +3     +1   1868.75   443.75           11
    TX-102  held          100000      73000
    TX-103  in band       100000     104000
    TX-104  too early     180000

    Rewritten: 1 of 4. Total catch-up: 1868.75

**A held car offsets no other.** Here TX-101 is charged for all 46,000 km, and TX-102's later settlement won't pool them. To keep the offset, hold both cars. A hold isn't saved, so give it to each settlement that should leave the car out. A held car's records, and the limit on its projection, are still checked.

### Closing a contract
`close` gives the car's earliest open contract its final bill, and rewrites no other. For a car that's sold or written off, give `--ended` the day of its last reading. Otherwise the contract needs a reading from its term's end up to `--on`. **No command reopens a contract,** so try `--preview` first, which prints the same, takes any date and changes nothing. Without it, `close` refuses a date after tomorrow too.

    $ tmp/main close tmp/fleet.json --car TX-102 --on 2026-03-15 --ended 2026-01-01
    car     ended       months used  driven km  final price   billed  final bill
    TX-102  2026-01-01           12      36500      3625.00  3937.50     -312.50

    No rebate.
    $ tmp/main close tmp/fleet.json --car TX-101 --on 2026-03-15 --ended 2026-01-01
    car     ended       months used  driven km  final price   billed  final bill
    TX-101  2026-01-01           12      73000      3770.00  5812.50    -2042.50

    matched with    km  rebate
    TX-102        4000  120.00

The final bill is the price of the months used, less all that's billed up to and including `--on`, and a negative one is a refund. Nothing can then be dated before the closing, and reviews show the contract as `closed`, even if its car is held.

TX-102's final price charged for 13,500 km at 0.05, and TX-101's credits 4,000 km at 0.02. So 4,000 km are **matched,** and the garage pays the pool the difference as a **rebate,** apart from either car's bills. The other 9,500 wait for later closings in that pool.

### Renewing a contract
Add another contract for the same car. Before the renewal's first reading, give the old contract what messages call its closing reading, dated from the day that it ends to the day that the renewal starts. The renewal's `start_odometer_km` has to follow from that. Readings from after the renewal's start go in the renewal, and one that's in the old contract is refused as soon as the renewal is entered.

If the odometer is replaced between the terms, record that in the old contract. If that's on the day that the renewal starts, give the renewal no reading of that day, since it could be of either odometer. A contract that ended early can be renewed from that day, once it's closed. It takes no later reading, so a replacement before the renewal goes in its last one.

### Options and exit codes
Every command takes `--json`, which prints JSON in place of the table. There a finding also has its old and new prices, and `held` or `closed_on` if they apply. `close` doesn't take `--hold`. Giving `--car`, `--on` or `--ended` twice is a wrong command line, even with the same value.

A command exits with 1 if the fleet, a hold or a closing is refused. It exits with 2 for a wrong command line, a date after tomorrow or a file that can't be read or saved, and with 3 if its report couldn't be printed.

## The fleet's file
Start from [examples/fleet.json](examples/fleet.json). Distances are whole kilometers, and a field marked ? may be left out. [NOTES.md](NOTES.md) has the exact rules and limits.

| In | Field | Meaning |
|-|-|-|
| a plan | `service`, `tires` | Each has a `price` that's due `every_km`, or `every_months`? if that gives more visits. |
| | `excess_per_km`, `unused_per_km` | These price the distance that isn't pooled, to four places. |
| | `min_history_days`? | A car isn't projected until its readings cover this many days from the start. |
| a contract | `car`, `plan`, `pool`? | Names are compared exactly. A car whose `pool` is left out or null is never offset. |
| | `term`, `distance_km`, `monthly_charge` | These are as signed. Leave them alone after a rewrite. |
| | `band` | It has an `under_percent` and an `over_percent`. |
| | `start_odometer_km` | This is the odometer when the term starts. |
| | `readings`? | Each has a `date` and `km`, and they may be in any order. For a replacement, `km` is the old odometer's last reading, and `new_odometer_km` is the new one's first. |
| | `rewrites`? | `settle` writes these, each with its catch-up, its monthly charge and the whole term's `price`?. |
| | `closing`? | `close` writes this, with its `figures`, the `unmatched_km` that still wait and its `rebates`. A rebate is listed in both contracts, and is paid once, at the later closing. |

## Repairs
**If `settle` or `close` is interrupted,** exits with 3 or says that its save failed, look in the file before you run it again. Bill any `rewrites` of that date that you haven't yet, since `settle` won't print them again. Look for the contract's `closing`, since a second `close` would close the car's next contract if that's ready too.

**A `car` or a `pool` can't be empty, or begin or end with white space,** as Unicode defines it. Nothing is trimmed, so correct the name, even if it was settled that way. Cars that have offset each other need the same corrected `pool`. A zero-width space or a byte-order mark isn't white space, so it still makes a different name.

**An edit that changes a settled price is refused,** whether it's to the `term`, the other signed figures or the plan. Undo it, and give new prices a new plan.

**Older files have a limit.** A rewrite that was saved without a `price` only shows it through its monthly charge. So an edit can get through if the edited price, divided by the edited months, still gives the monthly charge of each of the contract's rewrites. For example, if a rewrite left the price as it was signed, a new `term` with the same end may not be noticed. The limit ends with the contract's next rewrite. If an older file was settled or closed again after an edit that's now refused, undo the edit, delete the rewrites and closings that followed from it, and reverse their bills.

**If a contract was closed on a reading from after its renewal should start,** its final bill stands, and its `driven_km` can't change. Say that it ran from 0 km to 2026-01-01, and was closed on a reading of 131,000 on 2026-01-10, which counted 129,406 km. There are two ways to renew it:
- Move the late reading to the renewal. Give the old contract a reading on the day that its term ends, of `start_odometer_km` plus `driven_km`, less what any replacements in the term took off the dial. Start the renewal from that, which here is 129,406. Each kilometer is then in one of the two contracts.
- Or leave the old contract alone, and start the renewal on the day of its last reading, at what that shows. The distance between the terms, here 1,594 km, is then in neither.

**Otherwise, leave a closed contract as it is.** The fleet is refused if an edit changes its figures, or takes one side of a match out of the list or the pool. Contracts that were matched, or offset each other, leave the file together. One with no match may change pools, with its waiting kilometers, so long as both pools still balance.

## The library
In another Stet project, run `stet add DIR coop/mileage` with this folder as DIR, and then `import coop/mileage`. [mileage.stet](mileage.stet) lists the types, including the reasons for a refusal. [src/fleet.stet](src/fleet.stet) has the calls, which are `Fleet.review(date, held)`, `Fleet.settle(date, held)`, `Fleet.close(car, date, early_end)` and `Fleet.preview_close`. `held` and `early_end` may be left out. The calls work on plain records with the fields above, take any date, and use no files or clock. [examples/demo.stet](examples/demo.stet) is a whole program that uses them. Such a program passes `stet prove` and `stet release` with no proof, setting or saved file for the library's sake.

## What's proved
`stet prove` proves the following for every fleet and date, whichever cars are held. The claims are on the library's calls, and in [src/main.stet](src/main.stet). The first seven are about a fleet that isn't refused.

- **Distance.** Each projection follows NOTES.md's rule, whatever the order of the readings. A replacement erases nothing, and a projection is never below a distance that was read inside the term by then.
- **Renewals.** Once a renewal is projected or closed, the old contract's distance stops at or before the point where the renewal starts.
- **The band and holds.** A contract is rewritten exactly when its projection is outside its band and its car isn't held, and then to that distance. Just a held car's open contracts are marked as held.
- **Pools.** In each pool, the kilometers received equal those given, and a car with no pool does neither. Distance that was charged or credited before, or that only undoes that, isn't pooled. Otherwise a pool's rewritten cars offset all that they can, in proportion to within a kilometer, and no more than their distances move.
- **Prices and bills.** The new price follows from the signed figures, the plan, the new distance and the distance pooled, so earlier charges never add to it. With the same pooling, less distance never costs more. Past bills, the catch-up and the charges to come add up to that price, to the cent, and a refund is never more than was billed.
- **Final bills.** A closed contract's figures follow NOTES.md's rules, its bills add up to its final price, and no review projects or rewrites it.
- **Rebates.** Each kilometer that a closing charged or credited is either waiting or in just one match, within its pool, and each rebate follows NOTES.md's rule. A contract's refund and the rebates on its charge never come to more than it was billed.
- **Refusals.** A fleet is refused for a blank or padded name, an unknown plan or held car, or a rewrite or closing from after the review. So is one with a reading before the start, an odometer that runs backward, or a replacement that shares its day with another reading. So is one whose terms overlap, whose pools don't balance, or whose renewals, rewrites or closings break their rules. Any other is accepted, unless a projection is above its limit, or a new price or a catch-up could be.
- **Edits.** No edit changes a settled price unnoticed, while its rewrite is left as it is and has a `price`.
- **Settling.** `Fleet.settle` records exactly the rewrites that it reports, and changes nothing else. Settling again on the same date, with the same holds, is accepted and bills nothing.
- **Closing.** `Fleet.close` succeeds exactly when a review on its date would, and the car's earliest open contract has the dates and readings that it needs and is within the limits. It records just the closing that it reports, and all the matches that it can make, in the list's order. If this or `Fleet.settle` is refused, it changes nothing.
- **The command.** `review` and `close --preview` only read files. `settle` and `close` only print their reports once their update of the file has succeeded, and never settle or close on a date after tomorrow.

### Where the proofs stop
The proofs take the fleet's records as true, and suppose that the garage billed what those say and that the clock is right. So these slips aren't caught, and can give a wrong bill:
- An edit gets through if it's within the limit on older files, or changes a rewrite's own record to match. So does one that moves the projection but no settled price, such as starting the term a few days earlier.
- A wrong or deleted reading, or a wrong `start_odometer_km`, gets through if it breaks no rule. A renewal is only checked while the old contract is there, under the same `car`.
- Restoring an older file bills its later rewrites and closings again. So does deleting a contract's last rewrites while its pool still balances, or a closing that has no match and no early renewal. A match that's undone on both sides can be made again.

The proofs are about calls that return, and rely on the standard library's claims. Overflow and indexes are checked at run time, where a failure stops the command before it saves.

## What's only tested
`stet test --scripts` runs the tests. They alone check these things:
- The command reads the file with its limits, passes the fleet and the options to the library, and saves the result.
- The reports, the exit codes and the examples above are as shown. A repeated option is refused, and each refusal names the right contract and reason.
- `settle` and `close` take every date up to tomorrow, and leave the file alone when they refuse a later one.
- The file survives crashes and simultaneous runs, and a failed save is warned of.
- A preview gives what the closing would, and a closing lists its rebates in the list's order.
- A pool's odd kilometer goes to the later car, and the other cars are settled as if the held ones weren't there.
- An older file is settled just as a new one is, and both ways to renew after a late reading work.
- A fresh project that imports the library, and makes any of its calls, can be released and has nothing of the library's to prove.
- The standard library's white space is just Unicode's.
- Whole terms, with holds, early sales and rebates, agree with a separate month-by-month bookkeeper.
