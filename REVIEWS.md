# Reviews

## 2027-01-09, at b558a9f
I found two bugs. Each takes a slip in the fleet's file that NOTES.md says is refused, and gives a wrong bill with no warning. "The example" is a fresh copy of examples/fleet.json.

### Bug 1: a replacement that's in both a contract and its renewal bills the old term's distance again
**Input.** A car's odometer is replaced on the day that it's renewed, and that reading is entered in both contracts. Put these in place of the example's contracts, and run `settle --on 2027-01-01`.

    { "car": "TX-103", "plan": "sedan", "term": { "start": "2024-01-01", "months": 24 },
      "distance_km": 100000, "monthly_charge": 300,
      "band": { "under_percent": 10, "over_percent": 7.5 }, "start_odometer_km": 0,
      "readings": [{ "date": "2026-01-01", "km": 100000, "new_odometer_km": 0 }] },
    { "car": "TX-103", "plan": "sedan", "term": { "start": "2026-01-01", "months": 24 },
      "distance_km": 100000, "monthly_charge": 300,
      "band": { "under_percent": 10, "over_percent": 7.5 }, "start_odometer_km": 0,
      "readings": [{ "date": "2026-01-01", "km": 100000, "new_odometer_km": 0 },
                   { "date": "2027-01-01", "km": 50000 }] }

**Right answer.** Refuse the fleet, or find the renewal in band at 100,000 km, as it is without the copy. NOTES.md refuses "a replacement that shares its day with another reading", and the same reading twice in one contract is refused. SPEC.md says that distance already settled is never charged again.

**What it did.** It exited with 0, and rewrote the renewal to 300,000 km, with a catch-up of 8395.87 and 945.83 a month. The first term's 100,000 km count again, as if driven on the renewal's first day. It does the same if the old contract has been closed and paid. With the renewal's `start_odometer_km` at 100,000 the fleet is refused for that field, so a user who corrects it to 0 ends up here.

### Bug 2: an edit that changes a settled price is accepted, if the settlement came after the last monthly bill
**Input.** On the example, `settle --on 2026-12-01`. That settles TX-101 at 9300.00, and reports 387.50 a month with 0 months left. Change TX-101's signed `monthly_charge` from 300 to 387.50, as someone who keeps the file up to date might. Then `close --car TX-101 --on 2026-12-15 --ended 2026-01-01`.

**Right answer.** Exit with 1. NOTES.md says that a review is refused "if an edit to a plan or a contract would change a settled price", and this one takes it to 11,400.00. If the settlement is on 2026-11-30 instead, the same edit is refused. Without the edit, 9300.00 is billed and the final bill is -5530.00.

**What it did.** It exited with 0, and recorded 11400.00 as billed and a final bill of -6580.00. That refunds 1050.00 too much, and the real bills no longer add up to the final price (rule 9). `review` accepts the edit too, and closing after the whole term shows 11400.00 as both the price and what was billed.

Changing `term.months` from 24 to 12 after the same settlement is also accepted. `review --on 2026-12-01` then prices TX-101 at 1620.00, and refunds 4080.00 of the 9300.00 that was billed.

### For the owner to decide
I tried each of these. None breaks a written rule, but each could hurt a user.
1. **Should `close` refuse a reading that belongs in a renewal that's already entered?** Take bug 1's contracts, with just 131,000 km on 2026-01-10 in the old one, and the renewal starting at 128,000 with no readings. `close --on 2026-01-10` bills an interpolated 129,406 km. The renewal's first reading then refuses the whole fleet. Following the messages, by moving that reading and adding the true 128,000 on 2026-01-01, ends in "changed since it was closed", and no command reopens a contract.
2. **Should a corrected reading give back what it drew from the pool?** In the example, put TX-103 in `city`, mistype its reading as 520,000 and settle on 2026-01-01. Correct it to 52,000, and settle again. TX-103 keeps 25,741 pooled km as a credit, and pays less than it signed for. TX-101 stays at 441.12 a month, and not 387.50.
3. **Should an unlikely reading be warned of?** That 520,000 bills 39,189.62 in the plain example. TX-101's replacement, entered again a day later, counts as 38,000 km in a day, and takes its catch-up from 1137.50 to 4306.25. TX-102's reading, dated 2062, makes it "too early", and TX-101 loses its offset.
4. **Should a hold keep its pool waiting?** This is NOTES.md's open question. Holding TX-102 and then settling it on the same date bills the two cars 1088.75, and not 650.00.
5. **Should a car that's sold pay for distance that it gave away and never had?** After the example's settlement on 2026-01-01, TX-102 ends that day 13,500 km under its scaled distance, and is charged for 13,500 km of excess, since pooled distance isn't scaled.
6. **Should `--car` or `--on` be refused if it's given twice?** The last one wins. `close --car TX-101 --car TX-102` closes just TX-102 and exits with 0, though `--hold` may be repeated.
7. **Should a slip to another past date be undoable?** After `settle --on 2026-11-01`, meant for 2026-01-11, no earlier date can be reviewed, and the months between count as billed at the old charge.
8. **Should there be a record of bills apart from the file?** Deleting both of the example's rewrites bills the 650.00 again, and deleting an unmatched closing refunds it again. So does settling through each of two hard links, since the first save parts them. Two cars with equal offsets can also swap pools unnoticed.
9. **Should two readings on a term's last day have to agree?** With 103,000 and 130,000 on that day, and a renewal that starts then at 130,000, the old contract counts 103,000. The other 27,000 km are in neither.

### What else I tried, and found right
- 400 random fleets through the built command, against a separate model of projections, bands, prices and bills: 3,963 rewrites and 2,400 closings, with holds, replacements, month ends and early sales. Each review matched its settlement, and each preview its closing.
- Odd numbers, dates and names, repeated and unknown fields, a byte-order mark, and many ways to mistype `--hold`.
- A file that's cut short, doubled, piped in, reached by a symbolic link or replaced during a settlement. Also a killed run, 20 runs at once, and a full or closed output.
- 200,000 cars in one pool (1.6 s), a million shuffled readings (0.4 s), 200,000 replacements, and a contract with 50,000 matches (3 s to review).
- The library from another project, with tied shares, a repeated hold and a preview.

## 2027-01-09, a second review, at 2454cd6
I found one more bug. It breaks the same rule as bug 2, but in a case that README.md's warning doesn't cover. The code hasn't changed since the review above, so bugs 1 and 2 are still open, and the numbers here go on from there.

### Bug 3: a settled contract's term can be edited at any time, so long as its end stays the same
**Input.** On the example, `settle --on 2026-01-01`. That settles TX-102 at 6300.00, with 11 months left. Change its `term` to what remains of it, `{ "start": "2026-01-01", "months": 12 }`. Add the reading `{ "date": "2026-07-01", "km": 66600 }`, which keeps its pace, and run `settle --on 2026-07-01`.

**Right answer.** Exit with 1. NOTES.md says that a review is refused "if an edit to a plan or a contract would change a settled price", and this one takes it to 2700.00. The same change to just `start`, or to just `months`, is refused. Without the edit, TX-102 is in band at 73,000 km and owes no catch-up.

**What it did.** It exited with 0, and rewrote TX-102 to 110,104 km, with a catch-up of 1940.55 and 475.43 a month. The first year's 36,500 km, which were settled, count as driven in 2026, and `--json` gives the old price as 2700.00.

A longer term gets through too. After the same settlement, give TX-101 `{ "start": "2024-01-01", "months": 36 }`, and settling again on 2026-01-01 refunds 1207.59.

### For the owner to decide
I tried each of these. None breaks a written rule, but each could hurt a user.

10. **Should a renewal be "too early" while its readings are going into the old contract?** Start TX-103 on 2024-01-01, with 100,000 km on 2026-01-01, and enter its renewal from there with no readings. Put 220,000 on 2027-01-01 in the old contract. `settle --on 2027-01-01` shows "in band" and "too early", and bills nothing. With that reading in the renewal, the catch-up is 6012.50.
11. **Should `close` take a reading from long after the term's end?** Start TX-103 on 2024-01-01, with 50,000 km on 2025-01-01. It ends its term on just the agreed 100,000, is parked, and is next read on 2027-01-01. Closing it then counts 75,000 km and refunds 1150.00, and no command reopens it.
12. **Should a pool offset cars when that costs it money?** Put TX-102 on a plan like `sedan`, with 0.12 for excess and 0.08 for unused distance. The example's catch-ups total 650.00 with the pool, and 211.25 without. A closing doesn't match such a pair.
13. **Should names that look the same be refused?** A copy of TX-102's contract, with a zero-width space, a byte-order mark or U+200E after the name, is accepted. That one taxi then gives away 46,000 km of its 27,000, as a padded name once did. `--hold TX-103` misses a renewal that's named that way, and bills it. The two Unicode spellings of "café" are different pools.
14. **Should a report say which of a car's contracts a line is for, and `close` take that?** A finding has only the car, in the table and in JSON, so a contract and its renewal are told apart by their order. If both are ready, the same `close` run twice closes both, as README.md warns.
15. **Should a start that the readings put in doubt be refused?** With `start_odometer_km` left at 0, a reading of 30,000 on the term's first day counts as driven that day. With 82,000 a year later, TX-103 is billed 2708.37, though it's in band. And a renewal may start 30,000 km above a closing reading from the day before.
16. **Should closing a sold car mention a renewal that was entered ahead?** It stays open, shows as "too early" from then on, and can't be closed without a reading. It has to be deleted by hand.
17. **Should the library be able to close many contracts in one call?** Each `Fleet.close` reviews the whole fleet. Closing all of 500 contracts took 0.2 s, 2,000 took 4 s, and 10,000 took 168 s, where one review takes 0.1 s.

### What else I tried, and found right
- 300 random fleets with renewals and replacements, against the command as it was before holds (2,400 settlements and 1,281 closings) and before closings (1,317 settlements). The answers were the same, and the older files still load.
- About 26,000 single edits to settled and closed fleets: a field changed, or an entry deleted or doubled. None panicked. The only ones accepted that changed a settled price were bug 2's and a deleted rewrite (question 8).
- The run-time checks that `stet review --guards` lists, by reading them, and 864 runs with distances, prices, terms and dates at their limits. None panicked.
- A save keeps the file's owner, permissions and extended attributes. Also a file name of 255 bytes or with invalid UTF-8, a limit on file size, a FIFO, and 12 settlements at once, half of them through a chain of links.
- UTF-16, Latin-1 and CRLF files, `52.000` for a distance, ways to mistype `--preview`, and the limit on dates in the furthest time zones.
