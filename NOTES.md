# Notes

README.md explains the words that are used here. No question about the spec is open.

## Rules that must always hold
1. We only order whole packs, at least the supplier's minimum, and no more packs than that takes.
2. What we've already ordered, confirmed or not, is never ordered again, even while a basket waits for an
   order day or a part is in two baskets. A second round on the same day, with nothing new, orders nothing,
   and delaying one of the worker's lines adds nothing to what's missing.
3. A basket leaves once it ships free on one of its supplier's order days, once it reaches the last day on
   which ordering would prevent a shortage, or when rule 6 calls for it, and never sooner or later. So one
   that can't wait leaves on its last day, and not on the order day before.
4. No need is lost, whether it waits for an order day, is cut by a supplier or is shared between two
   baskets. Every missing piece is in a basket, or is reported as "no source", which means that every
   source declined at least that many pieces.
5. A cut never moves more to another source than the declined pieces, rounded up to that source's packs
   and minimum.
6. A part's other line leaving first never makes a day short that the waiting remainder would have covered
   by itself.
7. A horizon only puts off buying. Nothing is bought for the days after it, except by rounding up to packs
   and minimums. Yet with a round every day, jobs known a lead time ahead, no other use, lead times that
   stay the same, and suppliers that deliver as ordered, no job goes short.
8. After a round, a part with steady use and an empty shelf is on order or reported, once it has had an
   event.
9. A crash or a resent event never counts a movement twice, loses one that was saved, or sends an order
   twice.
10. Files that arrive in the order of their names count in that order, however fast they come.
11. No order or report that's waiting to be collected is ever replaced because state/ was removed.
12. A worker only changes files in the folder that it locked. Once its path leads anywhere else, it calls
    nothing more saved, and exits with 1.

## Other rules

### Needs and baskets
- A supplier's minimum is the fewest pieces of a part that it sells on one line.
- A shortage is a day that ends with less than the part's safety stock.
- Lead times are calendar days. What arrives on a day can be used on that day.
- A part starts from an empty shelf. A `retry` or a rejected event doesn't count as its first event.
- Stock may go below zero in the books, and the difference is bought.
- Stock that's ordered but comes too late isn't bought again. Running out is reported. So if a line ordered
  by hand is due after a job, rule 2 outranks rule 7: no more is bought than all jobs and use need.
- Demand whose date has passed stays until it's withdrawn or canceled. An overdue line stays on order
  until it's delivered, reduced or refused.
- A need that's already too late is ordered at once from its usual source, even if another is faster.
- A horizon is never after 9999-12-31, where the calendar ends.
- Nothing remembers that a basket was ready, so if no round runs on an order day, it waits for the next.
- A line's "needed on" is the first short day that an order could reach, taken back to the first of that
  unbroken run of short days, but not before today. A part's other line counts the remainder from the day
  that it would arrive. "Order by" goes by the day that can be reached.
- A basket's "leaves by" goes by its own total and lines. Another basket may take it along sooner.

### Remainders and refusals
- A remainder's last day goes by the part's first short day that its source can reach. The other line's
  is found with the remainder's line counted as arriving on that day. Both are worked out before either
  leaves, and "runs out" counts both.
- Remainders that wait together are pooled, with their refusals. The other line neither takes nor clears
  those refusals.
- A remainder that the other line's rounding wholly covers in time lapses in the round that line leaves.
  But two lines that leave together are both bought.
- A remainder doesn't leave early for a day on or after the other line's due date. If a third line is
  too late for such a day, running out is reported.
- A part that's left out of the catalog has no safety stock, so its refusals lapse if only that was missing.
- Baskets that would only take each other along all wait, until one of them has a reason of its own.
- Refusals that the earliest builds saved have no total, so rule 5 has nothing to go by. All that's
  missing goes to the next source, until it's ordered or there's another cut. A `retry` sends it all to
  the first instead.

### Events and reports
- Events count in the order that they arrive. Waiting files are read in the order of their names, and
  all of them before anything is ordered. Standard input is ordered for as it comes, after any files
  that are waiting. So if a file has to count after a line, wait for that line's `saved`.
- Files that a crash left unfinished are read first. A new file with the name of one of them, and the
  files after it, get a second round.
- Ids are remembered forever, and are shared by all senders.
- An event is rejected and reported if it can't be parsed, has an unknown field or has the id of a
  different event. So is a reply for no open line, a `reduce` to more than its line, and an `ordered` that
  repeats an open line or takes an RO- number.
- A rejected event uses up no id. After a crash it may be judged and reported again. So a second `ordered`
  for an open line may reopen that line, if it's resent or read again once the line has been delivered.
- A delivery for no open line is shelved and reported.
- A cut is reported even if its pieces aren't needed.
- A part that isn't in the catalog is tracked, and reported if it's short.
- A problem is reported when it appears or changes, and again each day.
- Control characters and direction marks in a name or an id are shown as U+FFFD, except in order files.

### The catalog and other files
- A quantity or a price is at most a billion, and a lead time at most 3,650 days. Prices are in one
  currency, with two decimal places.
- An `order_days` of null makes the catalog broken, as an empty list does.
- An error in a part's or a supplier's terms has the first 100 bytes of its name. A catalog that isn't JSON
  only gets the position of the mistake.
- A broken catalog stops `run` from starting. One that breaks later is reported, and the old one stays in
  use. One that can't be read is reported once, and tried again every second.
- Only regular files in the inbox are read. One that can't be read for lack of permission stays there,
  is reported at least daily, and is read as soon as it can be. In done/, a file replaces any earlier
  one of its name. A hard link acts as a copy does.
- A file is named like an order if it's RO-, six or more digits and .json, and like a report if it's
  six or more digits and .txt. With no saved books, `status` and `project` show empty ones.
- A link that leads out of the folder isn't followed.
- If the worker can't save, or its inbox is removed, it exits. `run` carries on after standard input
  ends, and at a shutdown it drops an unfinished line.
