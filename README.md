# reorder
A worker that turns stock movements into supplier orders. It projects each part's stock by day, and
collects what's short in a basket for each supplier. A basket leaves when it ships free, or on the
last day that its most urgent part can be ordered. What a supplier won't deliver goes to the next
source, or is reported.

## Try it
Build it with `stet release`, and put out/main on your path as `reorder`. Then, from this folder:

    mkdir -p tmp/works/inbox
    cp example/catalog.json tmp/works
    cp example/monday.jsonl tmp/works/inbox
    reorder once tmp/works --today 2027-03-01
    reorder status tmp/works --today 2027-03-01

The basket is too small to ship free, so it's held:

    Basket for acme: 45.50 of 100.00, leaves by 2027-03-12
    part  quantity   cost  needed on   order by
    bolt       150  37.50  2027-03-22  2027-03-17
    nut        200   8.00  2027-03-22  2027-03-12

On the 12th the nuts can't wait. Then acme cuts the bolts, and the rest goes to brix's basket:

    reorder once tmp/works --today 2027-03-12
    cat tmp/works/outbox/RO-000001.json
    echo '{"id":"acme-1","type":"reduce","order":"RO-000001","part":"bolt","quantity":50}' \
      > tmp/works/inbox/reply.jsonl
    reorder once tmp/works --today 2027-03-12
    reorder status tmp/works --today 2027-03-12
    reorder project tmp/works bolt --today 2027-03-12

## Commands
| Command | What it does |
|-|-|
| `run FOLDER [--stdin]` | Follows the inbox, the catalog and the date, and with `--stdin` standard input too, until SIGTERM, SIGINT or SIGHUP |
| `once FOLDER` | Handles what's in the inbox, sends what's due, and exits. Run it at least daily |
| `status FOLDER` | Shows the baskets, the open orders and the problems |
| `project FOLDER PART` | Shows a part's stock by day, without what's still in a basket |

The date is the machine's local one. The last three commands also take `--today DATE`. The exit code
is 1 if a file can't be used or another worker has the folder, and 2 for a mistake in the command
line, the catalog or the time zone.

## The folder
| Name | What it has |
|-|-|
| catalog.json | The suppliers and parts, as in example/. Sources are in order of preference. `safety_stock` and `minimum` default to 0, and `pack` to 1 |
| inbox/ | Files of events, named \*.jsonl. While `run` is going, write one under another name and then rename it |
| done/ | The files whose events have been saved. Clear it when you like |
| outbox/ | A JSON file for each order, for your mailer to send and remove. Leave hidden files alone |
| reports/ | Text files for purchasing: declined lines, parts with no source, parts that will run out, overdue lines and rejected input |
| state/ | The worker's own files |

## Events
An event is a line of JSON with an `id`, a `type` and a `part`. Quantities are in pieces.

| `type` | Other fields (? is optional) | Meaning |
|-|-|-|
| `withdrawal` | `quantity`, `job`? | Taken from the shelf. It uses up that job's demand |
| `delivery` | `quantity`, `order`? | Put on the shelf. Without `order`, no line counts as delivered |
| `recount` | `quantity` | What's on the shelf now |
| `demand` | `job`, `quantity`, `date` | What the job has yet to take. It replaces the job's last, and 0 cancels it |
| `confirm` | `order`, `date`? | The supplier will deliver the line, perhaps on a new date |
| `reduce` | `order`, `quantity`, `date`? | The supplier will deliver only this many in all |
| `refuse` | `order` | The supplier won't deliver any more of the line |
| `ordered` | `order`, `supplier`, `quantity`, `date` | Ordered by hand, and due on that date |
| `retry` | | Ask the suppliers that declined the part again |

An event counts once for each id, so it's always safe to send it again. A line from standard input
is safe from a crash once the worker has printed `saved: …, up to ID` for it or a later one.

## What's proved, and what's tested
Proved, for one part or one basket, with any stock and dates:
- The quantity to buy is whole packs, meets the minimum and covers what's missing. One pack fewer
  wouldn't do.
- Every open line counts against a need, confirmed or not. Nothing is needed if those cover the
  demand and the safety stock, and otherwise something is.
- Waiting until a part's last day to order leaves no day short that ordering today would reach.
  Waiting one more day would.
- A basket is held exactly when its total is under the free shipping amount and no part is at its
  last day. Pricing a line is only tested.
- Deliveries and reductions take the right number of pieces off what's on order. A reduction marks
  the supplier as having declined, and the source that's chosen never has that mark. When the marks
  are cleared is only tested.

Only tested:
- Reading events, gathering needs into baskets, writing orders and reporting problems. Generated
  histories compare every round's orders with a plain model.
- That no event counts twice and no order is sent twice, through simulated kills, power cuts and disk
  errors.
- The running worker: several senders at once, midnight, a new catalog and shutting down.
- Size. A script runs 500,000 events for 20,000 parts, which takes a few seconds.
