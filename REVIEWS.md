# Reviews

## 2027-01-08, of 4da2412
Tried on the built program: odd events, catalogs and file names; links; state cut short or removed; the
largest quantities and dates; cuts with minimums, horizons and late lines; order days, also across
midnight under `run`; a catalog broken under `run`; and a second worker. In 1,000 rounds with resent
files, 725 of them killed, no piece was lost or ordered twice. A million events for 50,000 parts took
3 s, and a backlog of 30,000 files 17 s.

### Bugs, worst first
In 2 and 3, both suppliers ship free at 1000, bolts cost 1 each, and there's no safety stock. Dates are
in 2027, and each step is followed by `once` on its date.

**1. A file that's resent by a hard link can stop all ordering, even after a restart.**

    mkdir -p F/inbox; cp example/catalog.json F; cp example/monday.jsonl F/inbox
    reorder once F --today 2027-03-01
    ln F/done/monday.jsonl F/inbox
    reorder once F --today 2027-03-01
    echo '{"id":"w2","type":"withdrawal","part":"bolt","quantity":50}' > F/inbox/monday.jsonl
    timeout -s KILL 10 reorder once F --today 2027-03-08

- Right: the last round saves w2, orders bolts and exits. The link is a regular file, and README.md says
  that an accepted event is always safe to send again.
- Seen: it printed `saved: 0 new, 4 repeated, 0 rejected, up to shelf-1` 21,376 times, until it was
  killed. It ordered nothing, and never read the new file. Files with later names wait too.
- A sender that links its own file into the inbox twice does the same to `run`. With one bad line in the
  file, that gave a report every second. Once a new file of that name came, it gave nearly 30,000 reports
  in 34 s, and SIGTERM only took effect when the 30 s of grace ran out.

**2. A supplier that declined one piece is passed over for hundreds, and reported as declining them.**
Bolts come from acme in 5 days, or else from brix in 3.

| Day | Events |
|-|-|
| 03-01 | `demand` 500 for J on 03-31; `ordered` H1, 10 from brix, due 03-04; `reduce` H1 to 9 |
| 03-04 | `delivery` of 9 on H1 |
| 03-26 | None. RO-000001 orders 491 from acme |
| 03-26 | `refuse` RO-000001 |

- Right: at least 490 go to brix, which has them there in time (SPEC.md, and README.md's "most preferred
  source that hasn't declined it"). If H1 is for 9 from the start, all 491 are ordered from brix on 03-28.
- Seen: `no source: 491 of bolt needed by 2027-03-31, declined by brix, acme`, and no order on 03-28. Brix
  was never asked for 490 of them. A `retry` that day sends them back to acme, too late.
- It happens without orders by hand too. Give brix a minimum of 500. On 03-01, J needs 100 on 03-06. On
  03-03 acme cuts that line to 99, so brix gets one for 500, and then K needs 400 on 04-10. Brix refuses on
  03-04. On 04-05, K's last day, there's no order, only `no source: 401 … declined by acme, brix`.
- NOTES.md says that refusals go on a remainder's line, but not that they then cover its other pieces.

**3. README.md's advice on `cover_days` for a slower second source doesn't prevent the shortage.** Bolts
come from acme in 5 days, or else from brix in 20. `cover_days` is the difference, 15, or even 30.

| Day | Events |
|-|-|
| 03-01 | `demand` 10 for J on 03-06. RO-000001 goes to acme |
| 03-02 | `refuse` RO-000001; `demand` 10 for J on 04-30 |
| Every later day | None, except that acme refuses an order on the day that it's sent |

- Right, by "Limits" and NOTES.md: acme is asked again once the need comes within the horizon, on 04-10
  with 15 days, and brix is then still in time.
- Seen: the basket is held, and acme isn't asked until 04-25. Brix's line is due on 05-15, and J runs out
  on 04-30, which is reported. With no `cover_days`, brix's basket leaves by 04-10.

### For the owner to decide
Each was tried. These are known from README.md or NOTES.md:
- Order days do little for a part that sits at its safety stock. With Monday and Thursday set, taking one
  nut on Saturday sent the whole basket, and one more on Sunday sent an order for 0.01, with 98 nuts on
  the shelf. This is NOTES.md's open question.
- With a horizon, a delayed line hides a nearer need, which isn't bought. "Limits" has "runs out" saying
  so, but that's only below zero. A job that took all 100 of the safety stock, for six months, got no
  order and no report.
- A remainder goes to a second source that's too slow, even if a third would be in time. One that lapses
  because the other line left first can leave a job short if a third line is late. Both are reported.
- A listed part with a safety stock and no event is never bought, and `status` says "Nothing is needed".
- A delivery with no `order` counts twice, and is only reported once. The next need wasn't bought.
- Resending a file with a rejected second `ordered` reopened the delivered line, with no report.
- A symbolic link in the inbox is skipped in silence. So are lines that are added to a file after `run`
  has taken it, though they end up in done/.
- If state/ is lost while outbox/ and reports/ are empty, the worker starts afresh without saying so. It
  sent a second RO-000001, for pieces that were on order. One changed byte in state/seen let a resent
  delivery count twice.
- A broken catalog stops `once` from ordering, and output that nobody reads stops `run`. Removing
  reports/ ends `run` at its next report.

These aren't written down:
- A refusal can pass to another job. The only source refused J's 100. Then one file canceled J and planned
  80 for K, six months on. Those were reported as "no source", and weren't ordered on their last day.
- `status` doesn't look in the inbox. It said "ready to leave" of a basket that the day's round then held.
- An error in a part's terms has `*` for the part, as in `parts.*.sources[0].pack_price`. If the catalog
  is all on one line, nothing says which part it is.

## 2027-01-08, second review, of e9699ae
The code is as it was above, so those three bugs stand. Tried on the built program: files that come while
a round starts; the folder, done/ and the catalog replaced under `run`; an older state/ put back; odd
standard input, encodings, paths and time zones; its own output as input; months of steady use; and
replies, retries and deliveries that don't fit their lines.

In 7,500 rounds of random histories, with changing catalogs and dates that went back, a second round never
ordered or reported anything, and the baskets that `status` called ready were those that left. It took
under 2 s each for 200,000 jobs or 30,000 lines on one part, 500,000 rejected lines, and an order of
50,000 lines refused twice. A chain of 20,001 baskets that take each other along took 8 s.

### Bugs, worst first
**4. Files that come while a round is starting can count out of order, so withdrawals are lost.** Here each
part gets a recount of 0, and then a withdrawal of 5. The files are renamed in, in the order of their names.

    mkdir -p F/inbox S; echo '{"suppliers":{},"parts":{}}' > F/catalog.json
    for i in $(seq -w 5000); do
      echo '{"id":"a'$i'","type":"recount","part":"p'$i'","quantity":0}' > S/$i-a.jsonl
      echo '{"id":"b'$i'","type":"withdrawal","part":"p'$i'","quantity":5}' > S/$i-b.jsonl
    done
    mv S/* F/inbox &
    while [ -e S/5000-b.jsonl ]; do reorder once F; done; wait; reorder once F
    reorder status F | grep -c 'no source: 5 '

- Right: 5000. NOTES.md says that events count in the order that they arrive, and that waiting files are
  read in the order of their names. Here those agree.
- Seen: from 4916 to 4996 in 8 of 10 tries, on ext4. The other parts end with 0 on the shelf, where
  -5 is right, and nothing warns of it. With only 200 parts, it happened in 2 of 10 tries.
- `run` does it too. Of 5,000 lines that were each `ordered` and then delivered, 24 had their delivery
  called "unexpected", and so were both on the shelf and on order.
- It takes a burst. It wasn't seen with a sender that kept to 100 files a second.

**5. A slow-moving part with an empty shelf is neither bought nor reported.** Bolts have a `monthly_use` of
5, `cover_days` of 60 and no safety stock. They cost 1 each and come in 5 days from acme, which ships free
at 1000. Send a `recount` of 0 on 2027-03-01, and run `once` every day.

- Right: an order, or at least a report. On 03-01, `status` has 10 bolts needed on 03-07, to be ordered by
  03-02, and SPEC.md says that a basket is never held past its last day.
- Seen: no order and no report in 180 days. `status` goes on saying that the basket leaves by the next
  day. Nobody can take a bolt from an empty shelf, so no withdrawal will come to end the wait.
- The same happens with 9 a month and a lead time of 3 days, 29 and 1, or 300 and 0. With 6 and 5, or a
  safety stock of 1, bolts are ordered at once.
- Each day's forecast is as README.md gives it, so this needs a change of a rule, and not just of code.

**6. Once the folder has been replaced under `run`, a second worker is let in, and its saves are lost.**

    mkdir -p F/inbox; cp example/catalog.json F
    timeout 4 reorder run F & sleep 0.3
    cp -a F new; mv F old; mv new F
    echo '{"id":"a","type":"withdrawal","part":"bolt","quantity":500}' > F/inbox/a.jsonl
    reorder once F
    rm F/outbox/* F/reports/*    # as the mailer and purchasing would
    echo '{"id":"b","type":"withdrawal","part":"bolt","quantity":7}' > F/inbox/b.jsonl
    wait; reorder project F bolt

- Right: one of the two workers exits with 1, as README.md says for a second worker. By NOTES.md's rule 6,
  a saved movement isn't lost, so the shelf is at -507 once both files have been read.
- Seen: `once` printed `saved` and sent RO-000001 for 550 bolts. `run` then sent another RO-000001, for 100.
  The books have -7 on the shelf, and no trace of the 500 or the 550. Neither worker complained.
- The same happens if the folder is reached by a symbolic link, which is then pointed at a copy.

**7. Moving done/ away can end `run`.** Start `run` with 1,000 files in the inbox, and when it prints
`saved`, archive them with `mv F/done F/old`.

- Right: it carries on. README.md says of done/, "Clear it when you like".
- Seen: in 7 of 15 tries it exited with 1, saying `"F/state/working/0000129.jsonl": no such file or folder`,
  of a file that was there. No event was lost, but nothing is ordered until it's started again. Clearing
  done/ with `rm` didn't do it in 30 tries.

### For the owner to decide
Each was tried. These follow from README.md or NOTES.md:
- A horizon can keep a remainder from a faster second source. Acme takes 20 days, brix 3, and `cover_days`
  is 30. J needs 100 on 03-21, and a line by hand brings 100 on 03-26 for a job in May. Acme refused J's
  line on 03-08. Brix was never asked, and J ran out, which was reported. With no horizon, brix was in time.
- The forecast has no use for today. With `once` each morning, exactly the forecast 10 taken each day and
  no safety stock, all six orders came a day late, with no "runs out". With `once` each evening, none did.
- While a slow second source has the remainder of a part with steady use, each day's withdrawal sends the
  first source another urgent order, for just that day's pieces.
- A backlog on standard input is ordered for before it has all been read. So is a fresh start whose recounts
  come a round before its `ordered` events. Both bought pieces that were already on order.
- An older copy of state/ can be put back with no warning. RO-000002 was then used for a second order.

These aren't written down:
- A `retry` does nothing while the remainder is on order elsewhere. Acme refused, brix got the line, a
  `retry` came, and brix refused. That gave "no source", and acme wasn't asked on the job's last day.
- A delivery of more than its line isn't reported. When two lines of 100 came under one order's number,
  100 counted twice, and a new job wasn't bought for. The only sign was a later "overdue".
- Names aren't checked. A withdrawal for job `j7` left J7's demand standing, so it was bought again. When
  `Acme` refused a line ordered by hand, the remainder went to `acme`.
- A catalog that leaves a part out for one round clears its refusals, if only its safety stock is missing.
  The supplier that had refused got the same order again, with no notice.
- A file named X.JSONL stays in the inbox, with no report.
