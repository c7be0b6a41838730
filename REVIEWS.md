# Reviews

## 2027-01-09, of 9f9de72

A second review of the same code, which looked where the one below didn't. I found no new bug, and saw no wrong figure and no lost event.

### The summary's 500 also comes with fewer reasons

This is the bug in the review below, which is still open.

- **Input.** Post 120,000 bills. Bill `mN` is for 1,000 cents, and is declined on each of eight days from 2026-03-01 with the reason `declined ref N`. Then `GET /reports/summary`, on an idle server.
- **The right answer** is 200, with 120,000 episodes, for the reason given below.
- **What it did.** 500 `over_cpu` 9 times in 15, and once in 15 at 130,000 bills. It answered at every other multiple of 10,000 up to 150,000. The failures came at about a quarter of a second, so a test at one size may pass with the bug still there. With up to 10,000 reasons, it didn't fail in 750 requests that were sized to take about that long.

### For the owner to decide

I tried each of these. They follow the rules as they're written, so they aren't bugs.

1. **The stopping report assumes that billing would still charge an updated card.** Each of 100 bills is refused twice, gets a card update, and is paid by the schedule's attempt 3. The advice is to stop after attempt 1, with nothing forgone and a gain of 1,500 cents. If stopping means that attempt 3 is never made, it loses all 100,000 cents. README.md says that such attempts are in no option, but doesn't list this among the report's assumptions.
2. **A recommendation can rest on one retry.** 100 bills reach attempt 2, and just one of them reaches attempt 3, where it's refused. `best` is 2, with the default `min_retried` of 100, since that counts the episodes that were retried at all.
3. **Refunding a double payment moves the credit.** A retry is paid, and the customer pays too, 90 seconds later. The outcome is `retry`. Once billing refunds the retry's charge, the outcome is `own_payment`, and the retry has recovered nothing. So the schedule's rate depends on which of the two charges billing refunds.
4. **A stray refusal changes what a later chargeback means.** The date of a whole reversal plays no part in choosing an episode's attempts.
   - A bill is paid at once on March 1, a duplicate charge is refused on March 2, and the payment is charged back on April 30. That makes an episode that failed on March 2 and lapsed on April 1, though the bill was paid on both days. Its 1,000 cents are lost, and the chargeback's fee isn't in it.
   - A bill is refused on March 1 and paid by a retry on March 2, and the customer's own attempt is refused just after. With the same chargeback, it's `lapsed` on April 1, and not `reversed` on April 30.

### What I tried

All of it was on the built server.

- **Odd text.** 61 strings, each as a bill, an attempt, a customer and a reason, through the filters, `never_after`, the pages and a restart. They included `null`, `05`, spaces, NUL, `+`, `%` and look-alike Unicode. The only surprise was that a bill whose whole id is U+FFFD gets 404 from `/episodes/BILL`, though it's listed.
- **Requests and settings.** Forms of times, dates and numbers, repeated JSON names, very deep and wide bodies, chunked and compressed bodies, HEAD, and an idempotency key across a kill. The ends of `GIVE_UP_DAYS`, and malformed token lists.
- **Load.** Reports on one to two million bills during steady posting, abandoned reports, one core, and SIGTERM during a report. With 30 reports at once, some got 429 or 504, and every post was answered within 0.1 s. Also one batch that adds to 1,000 long bills, and one customer with 50,000 bills and 200,000 card updates.
- **Stored data.** A journal that can't grow, and then can. The folder or its journal removed or replaced while in use, after which posts got 503. A copied folder, a start with too little memory, and data that was saved by the first release (ab6f43b).

## 2027-01-09, of c6d182e

One bug, which needs a very large number of different reasons. I saw no wrong figure and no lost event.

### Bug: the summary gets 500 with about 200,000 different reasons

- **Input.** On a fresh server, post 200,000 bills in batches of 1,000 events. Bill `bN` is for 1,000 cents, and is declined on 2026-03-01 and 2026-03-02 with the reason `declined ref N`. Then, with nothing else running on the server, `GET /reports/summary`.
- **The right answer** is 200, with 200,000 episodes and 200,000,000 cents failed and lost. A reason is free text, so a processor's message with a reference in it gives each bill its own. README.md names 200,000 reasons as a size that the server is run on, and the retry and stopping reports answer on the same data. The summary is the only report of failed, recovered, lost and open cents.
- **What it did.** 500 `over_cpu`, five times out of five. It depends on timing, so another machine may need another size. With one refusal for each bill, it failed 1 time in 5 at 200,000 bills and 4 in 5 at 250,000, and never at 100,000 to 150,000 or at 300,000 to 500,000.

### For the owner to decide

I tried each of these. README.md or NOTES.md gives the first four as rules, so they aren't bugs.

1. **A prompted payment after a card update isn't credited** (the open question in NOTES.md). A retry is refused, and within five hours the customer updates their card and pays. With `prompted_hours=48` the retry still nets -15, so the reports advise dropping it.
2. **A misspelled `never_after` is accepted without a word.** Where the refusals say `stolen_card`, `never_after=stolen-card` gives the same reply as no `never_after`.
3. **A card update just before the first refusal doesn't count.** The card is updated 90 seconds before the refusal, and the next day's retry is credited with the payment. SPEC.md's "never credited" doesn't say how far back to look, so a billing system that charged the old card just after an update would overstate the schedule.
4. **A wrong event can't be corrected.** A refusal that's posted with the year 2016 stays there, and the corrected one gets 409 `id_reused`.
5. **With still more reasons, reports run out of memory.** The summary and the stopping report got 507 `over_memory` at 700,000 different reasons, and the retry report too at a million. A narrower query still answers.

### What I tried

All of it was on the built server.

- **Figures.** I wrote a model from README.md and NOTES.md, and compared it with every route on 60 random histories of 120 bills, with 25 sets of queries on each. They had ties, microsecond edges, time zones, shared customers, whole and partial reversals, card updates, cancellations, `prompted_hours` and `never_after`. Each was posted out of order and then again, half of them across a kill. All agreed, and so did README.md's examples.
- **Input.** Empty, repeated, escaped and unknown parameters, cursors from other queries, odd ids and times, and malformed JSON. Wrong tokens, and an analyst who posts or reuses billing's idempotency key.
- **Callers at once.** 32 racing reversals, repeats and contradictions. Five kills during posts and reports lost no accepted batch and split none.
- **Stored data.** A second server on one folder is refused. So is a journal that's cut short, damaged or missing. A linked folder works.
- **Size.** 1,000 bills of 990 attempts, bills full of reversed payments, pages of long bills, and a million bills in 200 MB, with a restart. As memory filled, posts got 503 before the 507 that README.md gives.
