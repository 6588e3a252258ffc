# Notes

## Open questions about the spec
- **Is a lot's size counted in bales or by weight?** The spec says only "lot size limits". They are
  taken as the fewest and the most bales in a lot. Nothing limits a lot's weight.
- **Is a tolerance an amount or a percentage?** It is taken as an amount in the test's own unit,
  the same above the average as below it. A bale exactly at the tolerance is within it.
- **Are `Glenroy` and `GLENROY` one brand?** They are taken as two, since a wrong guess the other
  way would put two farms' wool in one lot.

## Rules that must always hold
1. Every bale in a lot is within tolerance of that lot's final average, on every test.
2. The average that a buyer reads is the average by weight of the lot's bales.
3. Whatever a grower declared on a bale appears on its lot.
4. No bale is lost or sold twice: each is in exactly one lot, or among the leftovers.
5. A lot holds one brand only.
6. No lot is smaller or larger than the clerk's limits.
7. Every leftover comes with a reason, and the reason is true.
