# Notes

## Open questions about the spec
Each gives the answer that the program takes today.
- **Does pooling cancel services too?** No. Services and tire changes are counted on each car's own projection, since the garage does that work. Pooling only cancels the charge or credit per kilometer.
- **Do cars inside their band take part in a pool?** No. Their excess is free and their shortfall earns nothing, so they neither give nor receive.
- **Is excess measured from the agreed distance, or from the band's edge?** From the agreed distance, since the contract is repriced from the start.
- **Can a later review pool kilometers that were already charged or credited?** No, they're settled. Only cars that leave their bands in the same review offset each other.
- **Can a rewrite change the term?** No, only the distance and the charges.

## Rules that must always hold
1. A contract is rewritten only when its projection leaves the agreed band.
2. An unused kilometer offsets at most one excess kilometer, within the same pool.
3. Replacing an odometer never erases distance.
4. Distance already settled is never charged again.
5. What was billed, the catch-up and the monthly charges still to come add up to the new price, to the cent.
6. The garage never refunds more than it has billed.
