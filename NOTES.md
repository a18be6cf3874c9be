# Notes

There's no open question about the spec.

## Rules that must always hold
1. A contract is rewritten only when its projection leaves the agreed band.
2. An unused kilometer offsets at most one excess kilometer, within the same pool. In the same way, each kilometer that a final price charges or credits is matched at most once, within its own pool.
3. Replacing an odometer never erases distance. Nor does a replacement on the day of a renewal count the old odometer's distance in both contracts.
4. Distance already settled is never charged again, and a closed contract is never billed again.
5. A contract's bills add up to its price, to the cent. After any rewrite, those are what was billed, the catch-up and the monthly charges still to come. After a closing, they're what was billed and the final bill.
6. The garage never pays back more than it has billed, rebates included.
7. No command records a rewrite or a closing that's dated later than tomorrow, in UTC by the computer's clock.
8. No distance is offset, and nothing is billed, in a fleet with a blank or padded car or pool.
9. Nothing is billed or recorded for a held car, and it doesn't keep its pool waiting. The other cars are settled without it, and don't offset against it.
10. No edit changes a settled price unnoticed, apart from README.md's limit on older files.
11. A program that imports the library can be proved and released, with no proof, setting or saved file of its own for the library's sake.

## Other rules
These are the ones that neither SPEC.md nor README.md gives.

### Projections
- A projection carries the average daily distance, from the start to the last reading on or before the review, to the end of the term. It's rounded down.
- Once there's a reading on or after the term's end, the distance is interpolated to the end, and the catch-up settles everything.
- Both edges of the band are inside it. After a rewrite, the band lies around the new distance.

### Prices and bills
- A rewrite changes the distance and the charges, and never the term.
- The new price is the signed price plus the difference in work and distance, so a discount is kept. It's never below zero.
- Excess and unused distance count from the agreed distance, and not from the band's edge.
- A service or tire change that's due on the term's last kilometer or month counts.
- The charge or credit for distance is rounded to the nearest cent, halves away from zero. The monthly charge is rounded down, and the catch-up takes the odd cents.
- A month is billed in advance, on the start's day of the month or a shorter month's last day. A charge that's due on or before the review's date counts as billed, even if that date is in the future.

### Pools
- Only cars that are rewritten in the same review offset each other, so one that's inside its band neither gives nor receives.
- A pool trades kilometer for kilometer, whatever its cars' plans. The side with more distance shares in proportion, and odd kilometers go to later cars.
- Pooling only cancels the charge or credit per kilometer. Services and tire changes are counted on each car's own projection.
- Distance that only undoes a car's earlier charge or credit is reversed at the same rate.
- An offset is undone only if both cars come back in the same review. Otherwise a car that drives what it gave away has that as excess, and one that doesn't need what it received has that as unused, each at its own rate.

### Holds
- Each of a held car's open contracts is `held`, even if it's in band or too early. The report's last line counts it in its "of" figure, and not as rewritten.
- A held name may be the `car` of an open contract or of a closed one. Naming a car twice is the same as once.
- No new price is worked out for a held car, so the limit on prices doesn't apply to it.

### Renewals
- A car may have several contracts if their terms don't overlap, counting a closed one up to the day that it ended, and each one after its first is a renewal. So another vehicle that takes over its name is entered as a replaced odometer.
- The renewal's `start_odometer_km` doesn't stand in for the old contract's closing reading. It has to equal what the odometer shows after that reading, unless the reading is from an earlier day. Then it may be higher, and the distance between the terms is in neither.
- If the day of an early end has several readings, the highest is the distance driven, and a renewal has to count on from that one (rule 4).
- README.md's rules on which contract a reading goes in apply even if the old contract is closed or ended early.

### Closings
- `close` takes the car's open contract that starts first, wherever it is in the list. No minimum history applies.
- An early end is after the term's start, before its end, and no later than the closing.
- The months used are those that began before the day that the contract ended.
- The signed and the agreed distance are scaled by the months used, rounding down. The scaled agreed distance is priced if the distance driven is inside the band around it, and otherwise the distance driven is.
- The final price is a rewrite's, for a contract of the months used, the scaled signed distance and the signed monthly charge. Pooled kilometers aren't scaled, and no more are pooled.
- What's billed up to the closing's date includes any months after the contract ended.
- A closed contract's earlier offsets still count in its pool's balance.

### Rebates
- A closing's charged or credited kilometers are matched with the opposite, unmatched ones of its pool's closed contracts, in the list's order. Those may include the same car's earlier contracts.
- A match earns the charged contract's excess rate less the credited one's unused rate, and isn't made unless that's above zero. Each pair's rebate is rounded to the nearest cent, halves up.
- A charged contract's rebates stop at its final price. Its kilometers still match after that, and are listed with a rebate of 0.00.
- Waiting kilometers that move to another pool are only matched by later closings.

### Edits
- An edit that changes a settled price is refused whenever that was settled, even after the last monthly bill. Every rewrite has to fit the bills up to it, but the plan only has to give the last one's price. So an edit to a plan that only bears on a replaced rewrite is accepted, since it changes no bill.
- A settlement doesn't add a `price` to older rewrites.
- A fleet is refused if a closing's rebates are edited, or a reading is added after an early end. An edit that contradicts no record is accepted, such as reordering the list or renaming a pool.
- The fleet's file is the only record of what was billed, and no command prints a settlement or a closing again.

### Refusals and limits
- One bad contract refuses the whole fleet, and so does an unknown field.
- `settle` and `close` check their date before they read the file, so a date after tomorrow exits with 2 whatever the fleet holds, even if nothing is due.
- Held names are checked before the fleet's records, and the first that isn't a car is reported. Cars' and pools' names come next, and the first contract with a bad one is reported, its `car` before its `pool`.
- A pool that's only white space counts as padded. A plan's name may be any text.
- So that arithmetic can't overflow, a distance is at most 9,999,999 km, a price or a final price 1,000,000,000, a price per kilometer or a percentage 1,000,000, and a term 1,200 months.
