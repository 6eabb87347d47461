# reorder
This program decides which parts a factory should buy, from whom and when. You tell it what goes on and
off the shelves, and what upcoming jobs will need. It works out each part's stock for the days ahead, and
writes orders for your suppliers. It holds small needs back so that they can ship free together, but only
for as long as that causes no shortage. If a supplier won't deliver, it turns to another one or tells you.

The program is called the *worker* below. It reads and writes files in one folder, and leaves it to you or
your mailer to send the orders. The last sections say what its limits are, and what has been proved.

## Words that are used here
- The *catalog* is your list of suppliers and parts. A part's *sources* are the suppliers that sell it, in
  your order of preference, and each has a *lead time*, which is the days that it takes to deliver.
- An *event* is one piece of news about a part, such as a withdrawal, a delivery or a supplier's reply.
- A *line* is a quantity of one part on one order. It's *open* while some of it is still to come.
- The *books* are the worker's saved record of each part: its shelf, its jobs, its open lines, and what
  suppliers have declined.
- In a *round*, the worker enters the new events in the books, writes the orders that are due, reports any
  problems, and saves.
- A day is *short* if it ends with fewer pieces than the part's *safety stock*, which is its reserve.
- A *basket* holds the lines that are waiting to be ordered from one supplier. It *leaves*, as an order,
  when it's large enough to ship free, or on the *last day* that its most urgent part can be ordered.
- A supplier *cuts* a line when it declines some or all of it, and the books keep that as a *refusal*. The
  *remainder* is the declined pieces that are still needed.

## Try it
Run these commands from the folder that has this file. They build the worker, and give it a catalog and
four events. Those say that 50 bolts are left, and that a job needs 150 bolts and 150 nuts on March 22.

```sh
mkdir -p tmp/works/inbox
stet build -o tmp/reorder
export PATH="$PWD/tmp:$PATH"
cp example/catalog.json tmp/works
cp example/monday.jsonl tmp/works/inbox
```

Now run a round as if it were March 1, and look at the result. The basket is too small to ship free, so
it's held.

```console
$ reorder once tmp/works --today 2027-03-01
saved: 4 new, 0 repeated, 0 rejected, up to shelf-1
$ reorder status tmp/works --today 2027-03-01
Basket for acme: 45.50 of 100.00, leaves by 2027-03-12
part  quantity   cost  needed on   order by
bolt       150  37.50  2027-03-22  2027-03-17
nut        200   8.00  2027-03-22  2027-03-12
```

On March 12 the nuts can't wait, so the basket leaves. The order is in tmp/works/outbox/RO-000001.json.

```console
$ reorder once tmp/works --today 2027-03-12
ordered: RO-000001 from acme, 2 lines for 45.50 (urgent)
```

Acme replies that it has only 50 bolts, so the remainder goes to brix's basket.

```console
$ echo '{"id":"acme-1","type":"reduce","order":"RO-000001","part":"bolt","quantity":50}' > tmp/works/inbox/reply.jsonl
$ reorder once tmp/works --today 2027-03-12
saved: 1 new, 0 repeated, 0 rejected, up to acme-1
declined: acme won't deliver 100 of bolt on RO-000001
$ reorder status tmp/works --today 2027-03-12
Basket for brix: 24.00 of 250.00, leaves by 2027-03-19
part  quantity   cost  needed on   order by
bolt        80  24.00  2027-03-22  2027-03-19

On order
order      supplier  part  to come  due         confirmed
RO-000001  acme      bolt       50  2027-03-17  yes
RO-000001  acme      nut       200  2027-03-22  no
```

Remove tmp/works before you try the example again.

For real use, build the worker with `stet release`, which puts it in out/. Make a folder with your own
catalog, and send a recount for each part, since a part is neither bought nor reported before its first
event. Then run `once` at least daily, or leave `run` going. Send the orders in outbox/, and read reports/.

## Commands
| Command | What it does |
|-|-|
| `run FOLDER [--stdin]` | Follows the inbox, the catalog and the date, and with `--stdin` standard input too, until SIGTERM, SIGINT or SIGHUP |
| `once FOLDER` | Handles what's in the inbox, sends what's due, and exits. Run it at least daily |
| `status FOLDER` | Shows the baskets, the open orders and the problems |
| `project FOLDER PART` | Shows a part's stock by day, without what's still in a basket |

`status` and `project` go by the saved books, and don't read the inbox. If events are waiting there, the next
round may hold a basket that `status` called ready, or send one that it didn't.

The date is the machine's local one. The last three commands also take `--today DATE`. The exit code
is 1 if a file can't be used, state/ has been lost, another worker has the folder or it has been replaced,
and 2 for a mistake in the command line, the catalog or the time zone. A worker whose output is lost exits
with 101, or with 141 if that's a closed pipe.

## The folder
| Name | What it has |
|-|-|
| catalog.json | The suppliers and parts, as in example/. Sources are in order of preference. `safety_stock`, `monthly_use` and `minimum` default to 0, `pack` to 1, and `order_days` to every day |
| inbox/ | Files of events, named \*.jsonl. Write one under another name and then rename it, or a worker may take it half written |
| done/ | The files whose events have been saved. Clear it when you like |
| outbox/ | A JSON file for each order, for your mailer to send and remove. Leave hidden files alone |
| reports/ | Text files for purchasing: declined lines, parts with no source, parts that will run out, overdue lines, unmatched deliveries and rejected input |
| state/ | The worker's own files |

If the folder is moved or replaced under a worker, or a link to it is pointed elsewhere, that worker says so
and exits, and leaves the new folder alone. Stop it before you make a copy to carry on from, since whatever
it saves after the copy was made is only in the old folder.

## Events
An event is a JSON object on a row of its own, with an `id`, a `type` and a `part`. Quantities are in pieces.

| `type` | Other fields (? is optional) | Meaning |
|-|-|-|
| `withdrawal` | `quantity`, `job`? | Taken from the shelf. It uses up that job's demand |
| `delivery` | `quantity`, `order`? | Put on the shelf. Without `order`, no line counts as delivered, and it's reported once if the part has an open line |
| `recount` | `quantity` | What's on the shelf now |
| `demand` | `job`, `quantity`, `date` | What the job has yet to take. It replaces the job's last, and 0 cancels it |
| `confirm` | `order`, `date`? | The supplier will deliver the line, perhaps on a new date |
| `reduce` | `order`, `quantity`, `date`? | The supplier will deliver only this many in all |
| `refuse` | `order` | The supplier won't deliver any more of the line |
| `ordered` | `order`, `supplier`, `quantity`, `date` | Ordered by hand, and due on that date |
| `retry` | | Ask the suppliers that declined the part again |

Names must match exactly, including their case. A withdrawal for job `j7` leaves the demand of `J7`
standing, and `Acme` isn't the supplier `acme`. So must the ending .jsonl: a file named X.JSONL stays in
the inbox with no report, as does one whose name begins with a dot.

An event counts once for each id, so one that was accepted is always safe to send again. One that was
rejected is judged afresh. An event from standard input is safe from a crash once the worker has printed
`saved: …, up to ID` for it or a later one.

## Order days
To order from a supplier on certain days of the week, give it `order_days` in catalog.json:

    "suppliers": {
      "acme": {"free_shipping": 100, "order_days": ["mon", "thu"]},
      "brix": {"free_shipping": 250}
    }

The names are `mon`, `tue`, `wed`, `thu`, `fri`, `sat` and `sun`, in any order. An empty list, any other
name or a repeated one makes the catalog broken. Brix has no `order_days`, so every day is one.

If acme's basket reaches 100.00 on a Tuesday, it waits for Thursday and goes on collecting:

    Basket for acme: 100.00 of 100.00, leaves by 2027-03-04

It's judged afresh on Thursday, and is held again if it no longer ships free. An order day alone is no
reason to leave, and a supplier may get several orders on one. Due dates count from the day that the
order leaves.

Preventing a shortage comes first, so there are two cases in which a basket leaves on another day:
- One of its parts has reached its last day to order, or is past it. If that day comes before the next
  order day, it's the one that `status` shows. The basket doesn't leave on the order day before.
- It has a remainder that must leave with the part's other line (see "When a supplier cuts a line").

Either way the whole basket goes, and the order is `urgent` unless it ships free. So keep running the
worker every day. `status` only says "ready to leave" if a round with no new events would send the basket.

Orders only keep to their order days if the worker sees needs coming. That takes planned demand or
`monthly_use`, and enough `cover_days` to reach the next order day (see the next section). Otherwise a
withdrawal that goes below the safety stock is ordered for at once, whatever the day.

## Steady use, and how far ahead to buy
Set `monthly_use` to the pieces of a part that are taken in 30 days, besides those for its jobs. Set
`cover_days` to how many days to buy for, beyond the first source's lead time. More days give a basket
more chances to ship free, and put more stock on the shelf.

    {
      "cover_days": 30,
      "suppliers": {"acme": {"free_shipping": 100}},
      "parts": {
        "bolt": {
          "monthly_use": 90,
          "cover_days": 20,
          "sources": [{"supplier": "acme", "pack": 50, "pack_price": 10, "lead_days": 5}]
        },
        "nut": {"sources": [{"supplier": "acme", "pack": 10, "pack_price": 1, "lead_days": 10}]}
      }
    }

Here 3 bolts go each day, and they're bought for up to 25 days from today, which is their *horizon*. The
`cover_days` at the top serves the listed parts that have none, so nuts are bought for the jobs of the
next 40 days. With neither, a part has no horizon, and all its jobs are bought for. A `monthly_use` above
0 then makes the catalog broken. Both are whole numbers, up to a billion and 3,650.

The use is a forecast, which stops at the horizon. It starts afresh each day, from a part's first event
on, and counts wherever stock is projected. It never changes the shelf in the books, so keep sending
withdrawals.

The forecast has next to no use for today. So if your rounds run in the morning, before the day's
withdrawals, give the part a day's use as safety stock, or its orders will come a day late.

The forecast is rounded down, but is at least one piece from the day that the part's fastest source could
deliver, even if that source has declined. With no source, that day is today. So an empty shelf is ordered
for at once, however slow the use.

With a horizon, what's missing is the smaller of:
- What the safety stock, every job and the use up to the horizon need, less the shelf and every open line.
- The most that a day ends below the safety stock, from the first source's lead time through the horizon.
  Here the worker's own lines (RO-) count as already on the shelf, and those ordered by hand count from
  their due dates.

"Runs out" is only reported up to the horizon. `project` shows the use and the horizon, has rows for the
horizon and the first short day, and includes in `out` the use since the row before.

## When a supplier cuts a line
The remainder is the declined pieces, or all that's missing if that's fewer. It goes to the most
preferred source that hasn't declined it, in that source's packs and minimum. Whatever is missing beyond
that rounded line stays with the part's first source, as its *other line*. So a part can be in two baskets,
and `status` shows both. If both go to one supplier, they're one line, rounded once.

If the other line leaves first, its spare pieces count, and only what's still missing is moved. But they
may come too late. So the remainder's basket leaves in the same round, whole and at its present size, if
both of these hold:
- The remainder's line would otherwise get smaller, after rounding, or go.
- With only what would be left of it, a day that it could reach if sent today would end below the safety
  stock, before the other line is due.

That order is `urgent` unless it ships free, and `status` calls its basket "ready to leave". If the basket
has another part's other line, the same holds for that part's remainder.

A refusal waits with its remainder, and *lapses*, or is forgotten, when nothing is missing. Once the
remainder is ordered, its line carries the refusal, which comes back if that line is cut too.

Each refusal counts once, for the pieces that its own supplier declined, and a supplier's refusals that
wait together add up. If every source has declined, the worker takes the one that declined the fewest
pieces, or the most preferred on a tie:
- If those are fewer than the remainder, its refusals lapse, so the remainder goes to it. The others' stay,
  and there's no report.
- Otherwise it's reported as "no source". Once more than the remainder is missing, the first source is
  asked for all of it, which is reported too. Until then, only a `retry` has them asked again.

A refusal that an earlier build saved, without its own count, counts for any number of pieces.

## An unmatched delivery
    unmatched: 100 of bolt were shelved with no order, and may belong to H2, H1

The orders are listed oldest line first. If the pieces belong to none of them, do nothing. If they came
on H2, they now count twice, on the shelf and on order, so a later need won't be bought. Send the
delivery again with its order, and take the double off the shelf, with new ids and no `job`:

    {"id":"fix-1","type":"delivery","part":"bolt","order":"H2","quantity":100}
    {"id":"fix-2","type":"withdrawal","part":"bolt","quantity":100}

Don't close the line with `reduce` or `refuse`, which would mark its supplier as having declined.

## Starting afresh
If there are no saved books, and outbox/ has an order or reports/ a report, `once` and `run` say that
state/ is missing, change nothing and exit with 1. If it was lost by mistake, put it back.

To start afresh on purpose, stop the worker, move every order and report out of outbox/ and reports/,
and remove state/. The numbers then begin again, at RO-000001 and 000001.txt, so suppliers will see
numbers that they've had before. The books are empty and no id is remembered, so send a recount for
each part, the planned demand, and an `ordered` for each open line, under a number that doesn't begin
with RO-.

If an earlier file still has the name of the next order or report, the worker names it and exits with
1, and that round isn't saved. Move the file away, and start the worker again.

## Limits
- A broken catalog stops `once`, which exits with 2 and orders nothing. A basket can pass its last day
  before the catalog is mended.
- A refusal lapses when nothing is missing by the horizon. The need goes back in the first source's basket
  once it comes within the horizon. That may be held until its last day, whatever the `cover_days`, and by
  then a slower second source is too late.
- A horizon can keep a remainder from a faster second source, since what's missing is only counted from
  the first source's lead time on. If another line makes up the shortage by then, the second source isn't
  asked, even though it could have saved an earlier job. That job is reported as running out.
- Refusals belong to the part, and not to the job. If a refused job is canceled and another is planned
  before the next round, the new job's pieces can be reported as "no source". Send a `retry` for them.
- A `retry` does nothing while the remainder is on order. If that line is then cut, its refusals come
  back, and it takes another `retry` to clear them.
- A small refusal still passes a source over while another source hasn't declined. So a supplier that
  declined one piece isn't asked for a remainder of hundreds, even if the source that gets it is too slow.
- A refusal that has lapsed comes back from a line that still carries it. Say that brix declined 50, and
  that refusal went on acme's line. Acme cuts 200, so brix's refusal lapses and it gets them. If acme later
  cuts 30 more, the 50 come back, and the 30 are reported as "no source".
- One of the worker's lines counts as here, however late it's due. So a line that's delayed, went to a
  slow second source or was ordered before a lead time was shortened can hide a nearer need. That need
  isn't bought for in time, and "runs out" says so.
- A delivery of more than its line isn't reported. The extra pieces are shelved, so if they belong to
  another open line, they count twice.
- An older or lost state/ can reuse order numbers with no warning. The worker doesn't notice that an older
  copy has been put back, and only notices a loss while an order or a report is waiting.
- The worker waits for whoever reads its output, so a pipe that's never read stops all orders.
- state/ has no checksums. Damage that keeps a file's format can change the books, or let a resent
  event count again.

## What's proved, and what's only tested
A rule is *proved* if the compiler has shown that it holds for any books, catalog and date. A rule that's
*only tested* has been tried on examples, many of them generated.

These rules are proved:
- **Events are entered correctly.** Each changes only its own part, as the table of events says. One that's
  rejected, or whose id the worker knows, changes nothing in the books.
- **Orders are the right size.** Each line is the fewest whole packs that cover its need and meet the
  minimum. Its cost and due date follow from the catalog. Apart from that rounding, nothing is bought for
  the days after a horizon.
- **Nothing on order is bought again.** Every open line counts, confirmed or not, and the books gain
  exactly the lines that were ordered.
- **Baskets leave on time.** A round holds no basket that has reached its last day, or that ships free on
  an order day. It sends no other, except for a remainder that has to go with its part's other line.
- **A cut is reported, and no more than the declined pieces are moved,** rounded up to the new source's
  packs and minimum. "No source" means that every source declined at least that many. Refusals that
  earlier builds saved without their counts are an exception to both limits.
- **No need is dropped.** A part with pieces missing is in a basket or among the problems. So is a part
  with steady use and an empty shelf, unless it's on order. If stock will go below zero by the horizon, and
  the part's baskets can't prevent that, it's a problem too. A round reports each problem that hasn't
  been reported that day.
- **Saving comes first.** The worker only hands out orders, says "saved" or moves a file to done/ after it
  has written the books.

The proofs have these gaps:
- They count on each open line coming when it's due, even one that's overdue.
- A day can be short with nothing missing, as when a line is due late. Nobody is told unless the stock
  goes below zero, since dipping into the safety stock isn't a problem for a part that has a source.
- When a part's other line leaves first, the days that the remainder alone would have covered stay covered.
  A day that needed the spare pieces of both lines, because a third is late, may not.
- They say nothing of a part before its first event.
- They don't show that a round ends. It could go on forever, or stop on a total that overflows, which is
  checked as it runs.

These are only tested:
- Over many days, with a round each day, enough notice and reliable suppliers, no job goes short. Each
  round of those histories is compared with a separate, simple model.
- Through simulated crashes, power cuts and disk errors, no event counts twice, none that was called saved
  is lost, and no order is sent twice. Ids outlast a restart, and books from earlier builds open.
- Events and the catalog are read correctly, with their bounds checked, and orders, reports, `status` and
  `project` show the right text. Overdue lines are reported, and no problem is a false alarm.
- Events count in order, even in a burst of files or from several senders at once. `run` notices a new day
  and a new catalog, and shuts down cleanly.
- A worker leaves a replaced folder alone, and replaces no waiting order or report after state/ is lost.
- It copes with a large factory. Half a million events for 20,000 parts take a few seconds.

## For programmers
`stet prove --thorough` checks the proofs, and `stet test --thorough --scripts` runs the tests. NOTES.md
lists the rules that a change has to keep. The files below are in src/.

Start at `Worker.run_round` in worker.stet, and `place_ready` in orders.stet. For each part, needs.stet
finds what's missing, sourcing.stet picks the source and basket_items.stet makes the lines. Then
baskets.stet collects those, and departures.stet chooses the baskets that leave.

The exact rules that events and rounds are proved against are in outcomes.stet, shares.stet and
order_rules.stet, and the steps of the proofs are in proofs/. The slow model and its histories are in
model/, and the tests in end_to_end/ run the whole program on a simulated machine.
