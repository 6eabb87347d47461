# Reviews

## 2027-01-08, of 4da2412
Tried on the built program: odd events, catalogs and file names; links; state cut short or removed; the
largest quantities and dates; cuts with minimums, horizons and late lines; order days, also across
midnight under `run`; a catalog broken under `run`; and a second worker. In 1,000 rounds with resent
files, 725 of them killed, no piece was lost or ordered twice. A million events for 50,000 parts took
3 s, and a backlog of 30,000 files 17 s.

### Bugs, worst first
In 2 and 3, both suppliers ship free at 1000, bolts cost 1 each, and there's no safety stock. Dates are
in 2027, and each step is followed by `once` on its date.

**1. A file that's resent by a hard link can stop all ordering, even after a restart.**

    mkdir -p F/inbox; cp example/catalog.json F; cp example/monday.jsonl F/inbox
    reorder once F --today 2027-03-01
    ln F/done/monday.jsonl F/inbox
    reorder once F --today 2027-03-01
    echo '{"id":"w2","type":"withdrawal","part":"bolt","quantity":50}' > F/inbox/monday.jsonl
    timeout -s KILL 10 reorder once F --today 2027-03-08

- Right: the last round saves w2, orders bolts and exits. The link is a regular file, and README.md says
  that an accepted event is always safe to send again.
- Seen: it printed `saved: 0 new, 4 repeated, 0 rejected, up to shelf-1` 21,376 times, until it was
  killed. It ordered nothing, and never read the new file. Files with later names wait too.
- A sender that links its own file into the inbox twice does the same to `run`. With one bad line in the
  file, that gave a report every second. Once a new file of that name came, it gave nearly 30,000 reports
  in 34 s, and SIGTERM only took effect when the 30 s of grace ran out.

**2. A supplier that declined one piece is passed over for hundreds, and reported as declining them.**
Bolts come from acme in 5 days, or else from brix in 3.

| Day | Events |
|-|-|
| 03-01 | `demand` 500 for J on 03-31; `ordered` H1, 10 from brix, due 03-04; `reduce` H1 to 9 |
| 03-04 | `delivery` of 9 on H1 |
| 03-26 | None. RO-000001 orders 491 from acme |
| 03-26 | `refuse` RO-000001 |

- Right: at least 490 go to brix, which has them there in time (SPEC.md, and README.md's "most preferred
  source that hasn't declined it"). If H1 is for 9 from the start, all 491 are ordered from brix on 03-28.
- Seen: `no source: 491 of bolt needed by 2027-03-31, declined by brix, acme`, and no order on 03-28. Brix
  was never asked for 490 of them. A `retry` that day sends them back to acme, too late.
- It happens without orders by hand too. Give brix a minimum of 500. On 03-01, J needs 100 on 03-06. On
  03-03 acme cuts that line to 99, so brix gets one for 500, and then K needs 400 on 04-10. Brix refuses on
  03-04. On 04-05, K's last day, there's no order, only `no source: 401 … declined by acme, brix`.
- NOTES.md says that refusals go on a remainder's line, but not that they then cover its other pieces.

**3. README.md's advice on `cover_days` for a slower second source doesn't prevent the shortage.** Bolts
come from acme in 5 days, or else from brix in 20. `cover_days` is the difference, 15, or even 30.

| Day | Events |
|-|-|
| 03-01 | `demand` 10 for J on 03-06. RO-000001 goes to acme |
| 03-02 | `refuse` RO-000001; `demand` 10 for J on 04-30 |
| Every later day | None, except that acme refuses an order on the day that it's sent |

- Right, by "Limits" and NOTES.md: acme is asked again once the need comes within the horizon, on 04-10
  with 15 days, and brix is then still in time.
- Seen: the basket is held, and acme isn't asked until 04-25. Brix's line is due on 05-15, and J runs out
  on 04-30, which is reported. With no `cover_days`, brix's basket leaves by 04-10.

### For the owner to decide
Each was tried. These are known from README.md or NOTES.md:
- Order days do little for a part that sits at its safety stock. With Monday and Thursday set, taking one
  nut on Saturday sent the whole basket, and one more on Sunday sent an order for 0.01, with 98 nuts on
  the shelf. This is NOTES.md's open question.
- With a horizon, a delayed line hides a nearer need, which isn't bought. "Limits" has "runs out" saying
  so, but that's only below zero. A job that took all 100 of the safety stock, for six months, got no
  order and no report.
- A remainder goes to a second source that's too slow, even if a third would be in time. One that lapses
  because the other line left first can leave a job short if a third line is late. Both are reported.
- A listed part with a safety stock and no event is never bought, and `status` says "Nothing is needed".
- A delivery with no `order` counts twice, and is only reported once. The next need wasn't bought.
- Resending a file with a rejected second `ordered` reopened the delivered line, with no report.
- A symbolic link in the inbox is skipped in silence. So are lines that are added to a file after `run`
  has taken it, though they end up in done/.
- If state/ is lost while outbox/ and reports/ are empty, the worker starts afresh without saying so. It
  sent a second RO-000001, for pieces that were on order. One changed byte in state/seen let a resent
  delivery count twice.
- A broken catalog stops `once` from ordering, and output that nobody reads stops `run`. Removing
  reports/ ends `run` at its next report.

These aren't written down:
- A refusal can pass to another job. The only source refused J's 100. Then one file canceled J and planned
  80 for K, six months on. Those were reported as "no source", and weren't ordered on their last day.
- `status` doesn't look in the inbox. It said "ready to leave" of a basket that the day's round then held.
- An error in a part's terms has `*` for the part, as in `parts.*.sources[0].pack_price`. If the catalog
  is all on one line, nothing says which part it is.
