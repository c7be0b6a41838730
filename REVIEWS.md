# Reviews

## 2027-01-09, of c6d182e

One bug, which needs a very large number of different reasons. I saw no wrong figure and no lost event.

### Bug: the summary gets 500 with about 200,000 different reasons

- **Input.** On a fresh server, post 200,000 bills in batches of 1,000 events. Bill `bN` is for 1,000 cents, and is declined on 2026-03-01 and 2026-03-02 with the reason `declined ref N`. Then, with nothing else running on the server, `GET /reports/summary`.
- **The right answer** is 200, with 200,000 episodes and 200,000,000 cents failed and lost. A reason is free text, so a processor's message with a reference in it gives each bill its own. README.md names 200,000 reasons as a size that the server is run on, and the retry and stopping reports answer on the same data. The summary is the only report of failed, recovered, lost and open cents.
- **What it did.** 500 `over_cpu`, five times out of five. It depends on timing, so another machine may need another size. With one refusal for each bill, it failed 1 time in 5 at 200,000 bills and 4 in 5 at 250,000, and never at 100,000 to 150,000 or at 300,000 to 500,000.

### For the owner to decide

I tried each of these. README.md or NOTES.md gives the first four as rules, so they aren't bugs.

1. **A prompted payment after a card update isn't credited** (the open question in NOTES.md). A retry is refused, and within five hours the customer updates their card and pays. With `prompted_hours=48` the retry still nets -15, so the reports advise dropping it.
2. **A misspelled `never_after` is accepted without a word.** Where the refusals say `stolen_card`, `never_after=stolen-card` gives the same reply as no `never_after`.
3. **A card update just before the first refusal doesn't count.** The card is updated 90 seconds before the refusal, and the next day's retry is credited with the payment. SPEC.md's "never credited" doesn't say how far back to look, so a billing system that charged the old card just after an update would overstate the schedule.
4. **A wrong event can't be corrected.** A refusal that's posted with the year 2016 stays there, and the corrected one gets 409 `id_reused`.
5. **With still more reasons, reports run out of memory.** The summary and the stopping report got 507 `over_memory` at 700,000 different reasons, and the retry report too at a million. A narrower query still answers.

### What I tried

All of it was on the built server.

- **Figures.** I wrote a model from README.md and NOTES.md, and compared it with every route on 60 random histories of 120 bills, with 25 sets of queries on each. They had ties, microsecond edges, time zones, shared customers, whole and partial reversals, card updates, cancellations, `prompted_hours` and `never_after`. Each was posted out of order and then again, half of them across a kill. All agreed, and so did README.md's examples.
- **Input.** Empty, repeated, escaped and unknown parameters, cursors from other queries, odd ids and times, and malformed JSON. Wrong tokens, and an analyst who posts or reuses billing's idempotency key.
- **Callers at once.** 32 racing reversals, repeats and contradictions. Five kills during posts and reports lost no accepted batch and split none.
- **Stored data.** A second server on one folder is refused. So is a journal that's cut short, damaged or missing. A linked folder works.
- **Size.** 1,000 bills of 990 attempts, bills full of reversed payments, pages of long bills, and a million bills in 200 MB, with a restart. As memory filled, posts got 503 before the 507 that README.md gives.
