# Notes

## Open questions about the spec
- **What is "the supplier's minimum"?** It's taken as the fewest pieces of a part that a supplier
  sells on one line, and not as a minimum value for a whole order.
- **What if stock is already ordered, but comes too late?** Then "never ordered again" and "prevent
  a shortage" disagree. The first wins: nothing more is bought, and running out is reported.
- **What is a shortage?** A day that ends with less than the part's safety stock, which is 0 unless
  the catalog gives one. So a withdrawal that goes below it orders at once, and only needs that come
  from planned demand can be held.
- **Are lead times in working days?** They're taken as calendar days. What arrives on a day can be
  used on that day.

## Rules that must always hold
1. We only order whole packs, at least the supplier's minimum, and no more packs than that takes.
2. What we've already ordered, confirmed or not, is never ordered again.
3. A basket is never held past the last day on which ordering would prevent a shortage.
4. A basket leaves once it ships free, and until then it waits for as long as it safely can.
5. What a supplier won't deliver goes to the next source, or we're told. It's never just dropped.
6. A crash or a resent event never counts a movement twice, loses one that was saved, or sends an
   order twice.
