# reorder
A worker that turns stock movements into supplier orders. It projects each part's stock by day, and
collects what's short in a basket for each supplier. A basket leaves when it ships free on one of its
supplier's order days, or on the last day that its most urgent part can be ordered. What a supplier
won't deliver goes to the next source, whose basket may then have to leave sooner, or is reported.

## Try it
Build it with `stet release`, and put out/main on your path as `reorder`. Then, from this folder:

    mkdir -p tmp/works/inbox
    cp example/catalog.json tmp/works
    cp example/monday.jsonl tmp/works/inbox
    reorder once tmp/works --today 2027-03-01
    reorder status tmp/works --today 2027-03-01

The basket is too small to ship free, so it's held:

    Basket for acme: 45.50 of 100.00, leaves by 2027-03-12
    part  quantity   cost  needed on   order by
    bolt       150  37.50  2027-03-22  2027-03-17
    nut        200   8.00  2027-03-22  2027-03-12

On the 12th the nuts can't wait. Then acme cuts the bolts, and the rest goes to brix's basket:

    reorder once tmp/works --today 2027-03-12
    cat tmp/works/outbox/RO-000001.json
    echo '{"id":"acme-1","type":"reduce","order":"RO-000001","part":"bolt","quantity":50}' \
      > tmp/works/inbox/reply.jsonl
    reorder once tmp/works --today 2027-03-12
    reorder status tmp/works --today 2027-03-12
    reorder project tmp/works bolt --today 2027-03-12

## Commands
| Command | What it does |
|-|-|
| `run FOLDER [--stdin]` | Follows the inbox, the catalog and the date, and with `--stdin` standard input too, until SIGTERM, SIGINT or SIGHUP |
| `once FOLDER` | Handles what's in the inbox, sends what's due, and exits. Run it at least daily |
| `status FOLDER` | Shows the baskets, the open orders and the problems |
| `project FOLDER PART` | Shows a part's stock by day, without what's still in a basket |

The date is the machine's local one. The last three commands also take `--today DATE`. The exit code
is 1 if a file can't be used, state/ has been lost, another worker has the folder or it has been replaced,
and 2 for a mistake in the command line, the catalog or the time zone. A worker whose output is lost exits
with 101, or with 141 if that's a closed pipe.

## The folder
| Name | What it has |
|-|-|
| catalog.json | The suppliers and parts, as in example/. Sources are in order of preference. `safety_stock`, `monthly_use` and `minimum` default to 0, `pack` to 1, and `order_days` to every day |
| inbox/ | Files of events, named \*.jsonl. Write one under another name and then rename it, or a worker may take it half written |
| done/ | The files whose events have been saved. Clear it when you like |
| outbox/ | A JSON file for each order, for your mailer to send and remove. Leave hidden files alone |
| reports/ | Text files for purchasing: declined lines, parts with no source, parts that will run out, overdue lines, unmatched deliveries and rejected input |
| state/ | The worker's own files |

If the folder is moved or replaced under a worker, or a link to it is pointed elsewhere, that worker says so
and exits, and leaves the new folder alone. Stop it before you make a copy to carry on from, since whatever
it saves after the copy was made is only in the old folder.

## Events
An event is a line of JSON with an `id`, a `type` and a `part`. Quantities are in pieces.

| `type` | Other fields (? is optional) | Meaning |
|-|-|-|
| `withdrawal` | `quantity`, `job`? | Taken from the shelf. It uses up that job's demand |
| `delivery` | `quantity`, `order`? | Put on the shelf. Without `order`, no line counts as delivered, and it's reported once if the part has an open line |
| `recount` | `quantity` | What's on the shelf now |
| `demand` | `job`, `quantity`, `date` | What the job has yet to take. It replaces the job's last, and 0 cancels it |
| `confirm` | `order`, `date`? | The supplier will deliver the line, perhaps on a new date |
| `reduce` | `order`, `quantity`, `date`? | The supplier will deliver only this many in all |
| `refuse` | `order` | The supplier won't deliver any more of the line |
| `ordered` | `order`, `supplier`, `quantity`, `date` | Ordered by hand, and due on that date |
| `retry` | | Ask the suppliers that declined the part again |

An event counts once for each id, so one that was accepted is always safe to send again. One that was
rejected is judged afresh. A line from standard input is safe from a crash once the worker has printed
`saved: …, up to ID` for it or a later one.

## Order days
To order from a supplier on certain days of the week, give it `order_days` in catalog.json:

    "suppliers": {
      "acme": {"free_shipping": 100, "order_days": ["mon", "thu"]},
      "brix": {"free_shipping": 250}
    }

The names are `mon`, `tue`, `wed`, `thu`, `fri`, `sat` and `sun`, in any order. An empty list, any other
name or a repeated one makes the catalog broken. Brix has no `order_days`, so every day is one.

If acme's basket reaches 100.00 on a Tuesday, it waits for Thursday and goes on collecting:

    Basket for acme: 100.00 of 100.00, leaves by 2027-03-04

It's judged afresh on Thursday, and is held again if it no longer ships free. An order day alone is no
reason to leave, and a supplier may get several orders on one. Due dates count from the day that the
order leaves.

Preventing a shortage comes first, so there are two cases in which a basket leaves on another day:
- One of its parts has reached its last day to order, or is past it. If that day comes before the next
  order day, it's the one that `status` shows. The basket doesn't leave on the order day before.
- It has a remainder that must leave with the part's other line (see "When a supplier cuts a line").

Either way the whole basket goes, and the order is `urgent` unless it ships free. So keep running the
worker every day. `status` only says "ready to leave" if a round today would send the basket.

## Steady use, and how far ahead to buy
Set `monthly_use` to the pieces of a part that are taken in 30 days, besides those for its jobs. Set
`cover_days` to how many days to buy for, beyond the first source's lead time. More days give a basket
more chances to ship free, and put more stock on the shelf.

    {
      "cover_days": 30,
      "suppliers": {"acme": {"free_shipping": 100}},
      "parts": {
        "bolt": {
          "monthly_use": 90,
          "cover_days": 20,
          "sources": [{"supplier": "acme", "pack": 50, "pack_price": 10, "lead_days": 5}]
        },
        "nut": {"sources": [{"supplier": "acme", "pack": 10, "pack_price": 1, "lead_days": 10}]}
      }
    }

Here 3 bolts go each day, and they're bought for up to 25 days from today, which is their *horizon*. The
`cover_days` at the top serves the listed parts that have none, so nuts are bought for the jobs of the
next 40 days. With neither, a part has no horizon, and all its jobs are bought for. A `monthly_use` above
0 then makes the catalog broken. Both are whole numbers, up to a billion and 3,650.

The use is a forecast, which stops at the horizon. It starts afresh each day, from a part's first event on,
and never changes the shelf in the books. So keep sending withdrawals.

It's rounded down, but is at least one piece from the day that the part's fastest source could deliver,
even if that source has declined. With no source, that day is today. So an empty shelf is ordered for at
once, however slow the use.

With a horizon, what's missing is the smaller of:
- What the safety stock, every job and the use up to the horizon need, less the shelf and every open line.
- The most that a day ends below the safety stock, from the first source's lead time through the horizon.
  Here the worker's own lines (RO-) count as already on the shelf, and those ordered by hand count from
  their due dates.

"Runs out" is only reported up to the horizon. `project` shows the use and the horizon, has rows for the
horizon and the first short day, and includes in `out` the use since the row before.

## When a supplier cuts a line
The remainder is the declined pieces, or all that's missing if that's fewer. It goes to the most
preferred source that hasn't declined it, in that source's packs and minimum. Whatever is missing beyond
that rounded line stays with the part's first source. So a part can be in two baskets, and `status` shows
both. If both go to one supplier, they're one line, rounded once.

If that other line leaves first, its spare pieces count, and only what's still missing is moved. But they
may come too late. So the remainder's basket leaves in the same round, whole and at its present size, if
both of these hold:
- The remainder's line would otherwise get smaller, after rounding, or go.
- With only what would be left of it, a day that it could reach if sent today would end below the safety
  stock, before the other line is due.

That order is `urgent` unless it ships free, and `status` calls its basket "ready to leave". If the basket
has another part's other line, the same holds for that part's remainder.

Each refusal counts once, for the pieces that its own supplier declined, also after it has gone on a line
and come back. A supplier's refusals that wait together add up. If every source has declined, the worker
takes the one that declined the fewest pieces, or the most preferred on a tie:
- If those are fewer than the remainder, its refusals lapse, so the remainder goes to it. The others' stay,
  and there's no report.
- Otherwise it's reported as "no source". Once more than the remainder is missing, the first source is
  asked for all of it, which is reported too.

A refusal that an earlier build saved, without its own count, counts for any number of pieces.

## An unmatched delivery
    unmatched: 100 of bolt were shelved with no order, and may belong to H2, H1

The orders are listed oldest line first. If the pieces belong to none of them, do nothing. If they came
on H2, they now count twice, on the shelf and on order, so a later need won't be bought. Send the
delivery again with its order, and take the double off the shelf, with new ids and no `job`:

    {"id":"fix-1","type":"delivery","part":"bolt","order":"H2","quantity":100}
    {"id":"fix-2","type":"withdrawal","part":"bolt","quantity":100}

Don't close the line with `reduce` or `refuse`, which would mark its supplier as having declined.

## Starting afresh
If there are no saved books, and outbox/ has an order or reports/ a report, `once` and `run` say that
state/ is missing, change nothing and exit with 1. If it was lost by mistake, put it back.

To start afresh on purpose, stop the worker, move every order and report out of outbox/ and reports/,
and remove state/. The numbers then begin again, at RO-000001 and 000001.txt, so suppliers will see
numbers that they've had before. The books are empty and no id is remembered, so send a recount for
each part, the planned demand, and an `ordered` for each open line, under a number that doesn't begin
with RO-.

If an earlier file still has the name of the next order or report, the worker names it and exits with
1, and that round isn't saved. Move the file away, and start the worker again.

## Limits
- A broken catalog stops `once`, which exits with 2 and orders nothing. A basket can pass its last day
  before the catalog is mended.
- A refusal lapses when nothing is missing by the horizon. The need goes back in the first source's basket
  once it comes within the horizon. That may be held until its last day, whatever the `cover_days`, and by
  then a slower second source is too late.
- A small refusal still passes a source over while another source hasn't declined. So a supplier that
  declined one piece isn't asked for a remainder of hundreds, even if the source that gets it is too slow.
- A refusal that has lapsed comes back from a line that still carries it. Say that brix declined 50, and
  that refusal went on acme's line. Acme cuts 200, so brix's refusal lapses and it gets them. If acme later
  cuts 30 more, the 50 come back, and the 30 are reported as "no source".
- One of the worker's lines counts as here, however late it's due. So a line that's delayed, went to a
  slow second source or was ordered before a lead time was shortened can hide a nearer need. That need
  isn't bought for in time, and "runs out" says so.
- The worker waits for whoever reads its output, so a pipe that's never read stops all orders.
- state/ has no checksums. Damage that keeps a file's format can change the books, or let a resent
  event count again.

## What's proved, and what's tested
The *books* are the worker's record of each part's shelf, jobs, open lines and refusals. In a *round*, it
reads the new events, orders, reports and saves. The proofs cover any books, catalog and date, with
these gaps:
- They don't show that a round ends. It could go on forever, or stop on a total that overflows.
- A part only counts from its first event on. Until then it's neither bought nor reported.
- A day's stock counts each open line from its due date, even one that's overdue.

Proved of each event, once it has been parsed (`Books.apply`, against src/outcomes.stet):
- It changes only its own part, whose shelf and demand change as the table of events says.
- A delivery or a reply changes only the line of the order that it names, by the right number of
  pieces. A line closes once no more of it is coming.
- A delivery with no `order` gives a notice that names the orders of all the part's open lines, and no
  notice if there are none.
- The books reject just these events, and then nothing changes: a reply for no open line, a `reduce` to
  more than its line, and an `ordered` that repeats an open line or takes an RO- number.
- A line that's cut gives a notice of the pieces that aren't coming, and they count as declined. Its
  supplier is marked as having declined, and so is any whose refusal went on that line. No other event
  marks one. A cut adds one refusal, for its own pieces and supplier, and those that come back from its
  line keep their pieces and aren't added twice.
- An event whose id the worker knows changes nothing, and one that's applied has its id remembered
  and put among those to be saved (`Batch.take_event`). That ids outlast a restart is only tested.

Proved of what's missing (src/needs.stet), given each part's `monthly_use` and `cover_days`:
- The horizon, the forecast and the amount are as "Steady use, and how far ahead to buy" says. Below,
  "missing" means that amount, and a day's stock has the forecast taken off.
- Each piece that the worker orders is one fewer missing. A new date for one of the worker's lines
  doesn't change what's missing.
- A need's "needed on" is the first of the unbroken run of short days that it's ordered for, and isn't
  before today. That a part's other line counts its remainder there is only tested.

Proved of what a part puts in the baskets (`basket_items.items_for`, against src/shares.stet):
- What's missing is shared between its sources as "When a supplier cuts a line" says. If it has a source
  left, its one or two lines cover every missing piece.
- If each line leaves on its last day, at the size that it has now, no day is short between when it
  could have come and when it does.

Proved of each round's orders (`orders.place_ready`, against src/order_rules.stet):
- Every line is whole packs, meets the minimum and covers its supplier's share. One pack fewer wouldn't
  do.
- A line only goes to a later source if the first has declined, and it's no more than the declined
  pieces, rounded up to that source's packs and minimum. That bound leaves out refusals that the earliest
  builds saved with no count (NOTES.md).
- For a part with a horizon, no line is more than some day up to the horizon is short, rounded up to
  packs and the minimum.
- Afterward, the day that's the first source's lead time away isn't short, with or without a horizon.
  That leaves out a part with refusals, or with a line that's due after that day. That daily rounds then
  leave no job short is only tested.
- A part is only ordered if pieces were missing, with every open line counted, confirmed or not. A
  supplier gets at most one line for it. Afterward nothing waits for that supplier, and no more waits for
  any other than before.
- The books gain exactly the lines of the orders, with the same number, supplier, quantity and date.
- Refusals lapse when nothing is missing, and otherwise just as "When a supplier cuts a line" says
  (`sourcing.review`).
- A part is only left with no source if each of its sources has declined at least as many pieces as are
  missing, or has a refusal that an earlier build saved.
- Afterward, a part with steady use and an empty shelf has an open line, or else has pieces missing and no
  source left, which makes it one of the problems.
- A reordered remainder takes its refusals to its new line, and the other line neither takes nor clears
  them (`orders.place`). A remainder that's still missing keeps its source until it's ordered.
- No line is left in a basket at its last day to order, whatever the day of the week. On a supplier's
  order day, no basket is left for it that would ship free.
- A remainder's basket leaves with the part's other line whenever "When a supplier cuts a line" says so.
  Any other order ships free on one of its supplier's order days, or has a line at its last day. Its
  reason says whether it ships free. Baskets that would only take each other along all stay
  (`departures.leaving`).
- If a remainder alone would have covered a day, that day is still covered after the other line leaves
  first, by what's on order or can still be sent in time. That leaves out a day that needed the spare
  pieces of both lines, because a third is late (NOTES.md).
- Due dates, costs and totals follow from the catalog, and orders are numbered on from the last.

Proved of order days (src/catalog.stet and `departures.leaves_by`), given each supplier's list:
- A date is an order day exactly when its day of the week is listed, and the default list has them all.
- On its "leaves by" date, the basket as it stands would ship free on an order day or have a line at its
  last day. It wouldn't on any day from today until then. That the date is never past is only tested.

Proved of the problems (src/problems.stet):
- A part with pieces missing is in a basket, or among the problems with that quantity. But a day can be
  short with nothing missing, as when a line is due late. If its stock isn't below zero, nobody is told.
- If a part's stock is projected to go below zero, a problem names that day or an earlier one, unless
  its baskets, sent today, would cover that day, or it's after the horizon. "Runs out" never names a day
  after the horizon.
- If every source has declined a part, and they're asked again because more is missing, there's a notice.
  There's none after a `retry`, or after a refusal has lapsed because nothing was missing or because it was
  for fewer pieces than the remainder.
- A problem is only left out of a report if the books have it as reported that day, in the same words.

Proved of the worker (`Worker.settle`, which is the only code that places or saves orders):
- A round's save is given one outbox file for each order and no other, and a report if there's any news.
- The worker only says "saved" after that save has succeeded. Orders and reports are only handed out
  after the books have been written.
- A file of events only goes to done/ after it has been read to its end, and after a save
  (`Worker.run_round`). That all of its events are in that save is only tested.
- Reloading the catalog always reads the file, and never stops the worker (`Worker.reload_catalog`).

Only tested:
- Reading events and the catalog, including a supplier's `order_days` and which `cover_days` a part gets,
  and the text of order files, reports, `status` and `project`.
- Overdue lines, and that no problem is a false alarm.
- Whole histories. Generated ones have every kind of event, and catalogs that change. After each round
  they compare the whole orders, the books and the problems with a plain model, as well as each basket's
  rows in `status`, and the baskets that it called ready with those that left. In those that give enough
  notice of a cut, no job goes short. With enough notice and reliable suppliers, waiting for order days
  leaves no job short and buys nothing twice.
- Saving and loading. Through simulated kills, power cuts and disk errors, no event counts twice, none
  that was called saved is lost, no order is sent twice, and a refusal is reported and moved once.
- That books from an earlier build open, and their refusals count for any number.
- That files count in order during a burst, whichever of them a listing misses, and that a hard link acts
  as a copy does. A script sends bursts of 10,000 files to `once` and to `run`.
- That a worker whose folder is replaced, before any one of its file operations, exits, changes no file in
  the new folder and has called nothing saved that isn't there.
- That no waiting order or report is replaced after state/ has been removed.
- The running worker: that each day and each new catalog gets a round, several senders at once, the
  order of events between the inbox and standard input, and shutting down.
- Size. A script runs 500,000 events for 20,000 parts, which takes a few seconds. Another has 20,000
  parts with steady use and a year's cover, where a round takes under a second. A third takes 20,000
  parts through a week of order days.

Checked at run time: the bounds on names, quantities, prices and dates as they're read, and that no
sum overflows.
