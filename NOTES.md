# Notes

## Open questions about the spec
- **Does a refusal that has lapsed come back from a line that still has it?** Brix declined 50, and that
  went on acme's line. Acme cuts 200, so brix's refusal lapses and it gets them. If acme later cuts 30 more,
  the 50 come back, and the 30 are "no source". Only waiting refusals lapse, as with a `retry`. If it lapsed
  on the line too, brix would be asked for the 30.

## Rules that must always hold
1. We only order whole packs, at least the supplier's minimum, and no more packs than that takes.
2. What we've already ordered, confirmed or not, is never ordered again. A second round on the same day,
   with nothing new, orders nothing, and delaying one of the worker's lines adds nothing to what's missing.
3. A basket is never held past the last day on which ordering would prevent a shortage, even to wait for
   an order day.
4. A basket leaves once it ships free on one of its supplier's order days, and until then it waits for as
   long as it safely can. It only leaves before its last day to go with a part's other line, as README.md
   says.
5. What a supplier won't deliver goes to the next source, or we're told. It's never just dropped.
6. A crash or a resent event never counts a movement twice, loses one that was saved, or sends an
   order twice.
7. No order or report that's waiting to be collected is ever replaced because state/ was removed.
8. A cut never moves more to another source than the declined pieces, rounded up to that source's
   packs and minimum.
9. With a part in two baskets, every missing piece is still in a basket or reported, and rules 2 and 3
   hold for both.
10. A part's other line leaving first never makes a day short that the waiting remainder would have
    covered by itself.
11. Nothing is bought for days after a part's horizon, except by rounding up to packs and minimums.
12. A horizon only puts off buying. With a round every day, jobs known a lead time ahead, no other use,
    lead times that stay the same, and suppliers that deliver as ordered, no job goes short.
13. Waiting for an order day loses no need, and orders nothing twice.
14. A supplier only gets an order on another day than its order days if rule 3 or rule 10 calls for it.
    One with no `order_days` has every day as an order day. A basket that can't wait leaves that day, and
    not on the order day before.
15. Files that arrive in the order of their names count in that order, however fast they come.
16. A worker only changes files in the folder that it locked. Once its path leads anywhere else, it calls
    nothing more saved, and exits with 1.
17. After a round, a part with steady use and an empty shelf is on order or reported, once it has had an
    event.
18. "No source" means that every source declined at least that many pieces.

## Other rules
- A supplier's minimum is the fewest pieces of a part that it sells on one line.
- A shortage is a day that ends with less than the part's safety stock. So a withdrawal that goes below
  it orders at once, and only needs that come from planned demand or steady use can be held.
- Stock that's ordered but comes too late isn't bought again. Running out is reported. So if a line
  ordered by hand is due after a job, rule 2 outranks rule 12: no more is bought than all jobs and use need.
- Lead times are calendar days. What arrives on a day can be used on that day.
- A part's horizon is today, plus its first source's lead time, plus its `cover_days`. What's missing is
  then no more than the most that a day ends short, from that lead time through the horizon, with the
  worker's own lines counted as here. "Runs out" isn't reported for a later day.
- A refusal lapses when nothing is missing by the horizon. The cut is still reported, and the first source
  is asked again once the need comes within the horizon.
- One of the worker's lines counts as here, however late it's due. So it can hide a nearer need, which is
  then reported as running out.
- Without a horizon, all planned demand counts, however far ahead.
- Steady use counts wherever stock is projected, from today up to the horizon, and never changes the
  shelf in the books. A part with steady use and no `cover_days` makes the catalog broken.
- A horizon is never after 9999-12-31, where the calendar ends.
- A part is planned from its first event on, starting from an empty shelf. So begin with a recount.
  A `retry` or a rejected event doesn't count as its first.
- Events count in the order that they arrive. Waiting files are read in the order of their names, and
  all of them before anything is ordered. Standard input is ordered for as it comes, after any files
  that are waiting. So if a file has to count after a line, wait for that line's `saved`.
- Files that a crash left unfinished are read first. A new file with the name of one of them, and the
  files after it, get a second round.
- Stock may go below zero in the books, and the difference is bought.
- Demand whose date has passed stays until it's withdrawn or canceled. An overdue line stays on order
  until it's delivered, reduced or refused.
- A need that's already too late is ordered at once from its usual source, even if another is faster, and
  whatever the day of the week.
- Nothing remembers that a basket was ready. Each round judges it afresh, so if no round runs on an order
  day, it waits for the next.
- A line's "needed on" is the first short day that an order could reach, taken back to the first of that
  unbroken run of short days, but not before today. A part's other line counts the remainder from the day
  that it would arrive. "Order by" goes by the day that can be reached.
- A basket's "leaves by" goes by its own total and lines. Another basket may take it along sooner.
- An `order_days` of null makes the catalog broken, as an empty list does.
- An error in a part's or a supplier's terms has the first 100 bytes of its name. A catalog that isn't JSON
  only gets the position of the mistake.
- A remainder's last day goes by the part's first short day that its source can reach. The other line's
  is found with the remainder's line counted as arriving on that day. Both are worked out before either
  leaves, and "runs out" counts both.
- Remainders that wait together are pooled, with their refusals. Refusals stay with the remainder, and
  go on its line. The other line neither takes nor clears them. They lapse when nothing is missing.
- A remainder that the other line's rounding wholly covers in time lapses in the round that line leaves.
  But two lines that leave together are both bought.
- A remainder doesn't leave early for a day on or after the other line's due date. If a third line is
  too late for such a day, running out is reported.
- Baskets that would only take each other along all wait, until one of them has a reason of its own.
- Refusals that the earliest builds saved have no count, so rule 8 has nothing to go by. All that's
  missing goes to the next source, until it's ordered or there's another cut. A `retry` sends it all to
  the first instead.
- If every source has declined the whole remainder, they're asked again only after a `retry`, or when more
  than that is missing. Then the first is asked for all of it, and that's reported.
- A delivery for no open line is shelved and reported. A reply for no open line is rejected.
- A part that isn't in the catalog is tracked, and reported if it's short.
- A problem is reported when it appears or changes, and again each day. Dipping into the safety stock
  isn't one, if the part has a source.
- A line with an unknown field, or with the id of a different event, is rejected and reported. A
  rejected line uses up no id. After a crash it may be reported twice.
- A rejected event is judged afresh if it's resent, or read again after a crash. So a second `ordered`
  for an open line is rejected, but may reopen that line once it has been delivered.
- Control characters and direction marks in a name or an id are shown as U+FFFD, except in order files.
- Ids are remembered forever, and are shared by all senders.
- Only regular files in the inbox are read. One that can't be read for lack of permission stays there,
  is reported at least daily, and is read as soon as it can be. In done/, a file replaces any earlier
  one of its name. A hard link acts as a copy does.
- A broken catalog stops the worker from starting. One that breaks later is reported, and the old one
  stays in use. One that can't be read is reported once, and tried again every second.
- A file is named like an order if it's RO-, six or more digits and .json, and like a report if it's
  six or more digits and .txt. With no saved books, `status` and `project` show empty ones.
- A link that leads out of the folder isn't followed.
- If the worker can't save, or its inbox is removed, it exits. `run` carries on after standard input
  ends, and at a shutdown it drops an unfinished line.
- A quantity or a price is at most a billion, and a lead time at most 3,650 days. Prices are in one
  currency, with two decimal places.
