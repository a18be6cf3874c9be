# Notes

## Open questions about the spec
1. Should an edit to a plan be refused if it only bears on a rewrite that a later one has replaced, such as a new excess rate once the car is back under its signed distance? For now it's accepted, since it changes no bill, and leaves the contract's price as it is.

## Rules that must always hold
1. A contract is rewritten only when its projection leaves the agreed band.
2. An unused kilometer offsets at most one excess kilometer, within the same pool.
3. Replacing an odometer never erases distance.
4. Distance already settled is never charged again.
5. What was billed, the catch-up and the monthly charges still to come add up to the new price, to the cent.
6. The garage never pays back more than it has billed, rebates included.
7. No command records a rewrite or a closing that's dated later than tomorrow, in UTC by the computer's clock.
8. No distance is offset, and nothing is billed, in a fleet with a blank or padded car or pool.
9. A closed contract's bills add up to its final price, to the cent, and it's never billed again.
10. Each kilometer that a final price charges or credits is matched at most once, and only within its own pool.
11. Nothing is billed or recorded for a held car.
12. Once a car that was held is rewritten, its bills add up to its new price, to the cent.
13. With no car held, every answer is what it would be if there were no holds.
14. A hold doesn't keep its pool waiting. The other cars are settled without the held one, and don't offset against it.
15. A replacement on the day of a renewal never counts the old odometer's distance in both contracts.
16. No edit changes a settled price unnoticed, apart from README.md's limit on older files.

## Other rules
- The projection carries the average daily distance, from the start to the last reading on or before the review, to the end of the term. It's rounded down.
- Once there's a reading on or after the term's end, the distance is interpolated to the end, and the catch-up settles everything.
- Both edges of the band are inside it. After a rewrite, the band lies around the new distance.
- Excess and unused distance count from the agreed distance, and not from the band's edge.
- A rewrite changes the distance and the charges, and never the term.
- A month is billed in advance, on the start's day of the month or a shorter month's last day. A charge that's due on or before the review's date counts as billed, even if that date is in the future.
- The new price is the signed price plus the difference in work and distance, so a discount is kept. It's never below zero.
- The charge or credit for distance is rounded to the nearest cent, halves away from zero. The monthly charge is rounded down, and the catch-up takes the odd cents.
- A service or tire change that's due on the term's last kilometer or month counts.
- Pooling only cancels the charge or credit per kilometer. Services and tire changes are counted on each car's own projection.
- Only cars that are rewritten in the same review offset each other. A car that's held or inside its band neither gives nor receives, and distance that was already charged or credited is never pooled.
- A pool trades kilometer for kilometer, whatever its cars' plans. The side with more distance shares in proportion, and odd kilometers go to later cars.
- An offset is undone only if both cars come back in the same review. Otherwise a car that drives what it gave away has that as excess, and one that doesn't need what it received has that as unused, each at its own rate.
- Distance that only undoes a car's earlier charge or credit is reversed at the same rate, and isn't pooled.
- One bad contract refuses the whole review. So do an unknown field, a reading before the start, an odometer that runs backward with no replacement, and a replacement that shares its day with another reading.
- Names are checked before the other records, and the first contract with a bad one is named, its `car` before its `pool`. A pool that's only white space counts as padded. A plan's name may be any text.
- A car may have several contracts if their terms don't overlap, counting a closed one up to the day that it ended, and each one after its first is a renewal. So another vehicle that takes over its name is entered as a replaced odometer.
- As soon as a renewal is entered, a reading in the old contract from after the renewal's start is refused, even if the old one is closed.
- Once a renewal has a reading, the old contract needs its closing reading. The renewal's `start_odometer_km` doesn't stand in for that.
- If the old contract has a replacement on the day that its renewal starts, any reading of that day in the renewal is refused, even if the old one is closed or ended early.
- A renewal may start above the closing reading only if that's from an earlier day. Distance between two terms is in neither.
- A review is refused if it's dated before a recorded rewrite or closing, if an edit to a plan or a contract would change a settled price, or if a pool's offsets no longer balance. So new prices need a new plan, and contracts that have offset each other leave the file together.
- An edit is refused whenever the price was settled, even after the last monthly bill. Every rewrite has to fit the bills up to it: they add up to its `price`, if it has one, and give its monthly charge. The plan has to give the last rewrite's price.
- A settlement doesn't add a `price` to older rewrites.
- The fleet's file is the only record of what was billed. A rewrite or a closing that's deleted from it is billed again, unless that contradicts another record, and no command prints a settlement or a closing again.
- `settle` and `close` check their date before they read the file, so a date after tomorrow exits with 2 whatever the fleet holds, even if nothing is due.
- So that arithmetic can't overflow, a distance is at most 9,999,999 km, a price 1,000,000,000, a price per kilometer or a percentage 1,000,000, and a term 1,200 months.

### Holding
- None of a held car's contracts is rewritten, whatever its projection. Each open one is `held`, even if it's in band or too early, and a closed one is still `closed`.
- A hold lasts for one run, and isn't saved. Naming a car twice is the same as once. `close` takes no holds.
- A held name has to be exactly the `car` of some contract, open or closed. That's checked before the fleet's records, and the first name that isn't is the one reported.
- A held car's records are checked like any other's, and so is the limit on its projection. No new price is worked out for it, so the limit on that doesn't apply.
- The report's last line counts held contracts in its "of" figure, and not as rewritten.

### Closing
- `close` takes the car's open contract that starts first, wherever it is in the list. It's refused whenever a review on its date would be.
- An early end is after the term's start, before its end, no later than the closing, and on the day of the contract's last reading. Otherwise the closing needs a reading from the term's end up to its own date.
- If the day of an early end has several readings, the highest is the distance driven, and a renewal has to count on from that one (rule 4).
- The months used are those that began before the day that it ended. No minimum history applies.
- The signed and the agreed distance are scaled by the months used, rounding down. The scaled agreed distance is priced if the distance driven is inside the band around it, and otherwise the distance driven is.
- The final price is a rewrite's, for a contract of the months used, the scaled signed distance and the signed monthly charge. Pooled kilometers aren't scaled, and no more are pooled. It has the same limit as any price.
- The final bill is the final price less all that's billed up to and including the closing's date, even for months after it ended.
- A closing's charged or credited kilometers are matched with the opposite, unmatched ones of its pool's closed contracts, in the list's order. Those may include the same car's earlier contracts. The rest wait.
- A match earns the charged contract's excess rate less the credited one's unused rate, and isn't made unless that's above zero. Each pair's rebate is rounded to the nearest cent, halves up.
- A charged contract's rebates stop at its final price. Its kilometers still match after that, and are listed with a rebate of 0.00.
- A closed contract is never projected or rewritten, and its earlier offsets still count in its pool's balance.
- A closed contract with no match may change pools, so long as both pools still balance. Its waiting kilometers go along, and are only matched by later closings. A pool may be renamed.
- A fleet is refused if an edit changes a closing's figures or rebates, adds a reading after an early end, or takes one side of a match out of the list or the pool. So matched contracts leave the file together. Other edits are accepted, such as reordering the list.
