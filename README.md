# Which Payment Retries Work

When a subscriber's card is refused, a billing system charges it again on a schedule. Each of those retries costs a fee, and only some bring money in. This HTTP service tells analysts which retries are worth making, and where to stop, for each reason for refusal.

The billing system posts what happened: its attempts to charge each bill, any chargebacks and refunds (which are called *reversals*), and its customers' card updates and cancellations. From those the service works out *episodes*. An episode is the story of one unpaid bill. It begins with the bill's first refusal, which gives it its date and its reason, and it runs to the first payment that isn't wholly reversed, or until the bill is given up. Every report adds up episodes.

SPEC.md is the owner's brief, and NOTES.md has the rules that must always hold and the finer ones that aren't given here.

## A first example

Build the server, start it on an empty folder, and wait until it answers.

    stet build
    export BILLING=$(openssl rand -hex 16) ANALYST=$(openssl rand -hex 16)
    DATA=$(mktemp -d) BILLING_TOKENS=billing:$BILLING ANALYST_TOKENS=ada:$ANALYST tmp/main &
    curl --silent --retry 30 --retry-delay 1 --retry-connrefused 127.0.0.1:8080/healthz

Post two failed bills. A retry recovers Ann's, and Bo's is paid only once he has updated his card.

    curl 127.0.0.1:8080/events -H "authorization: Bearer $BILLING" --json '{"events": [
      {"type": "attempt", "bill": "b1", "id": "1", "customer": "ann", "amount_cents": 1299, "at": "2026-03-28T06:00:00Z",
       "by": "schedule", "fee_cents": 15, "result": "declined", "reason": "insufficient_funds"},
      {"type": "attempt", "bill": "b1", "id": "2", "customer": "ann", "amount_cents": 1299, "at": "2026-04-01T06:00:00Z",
       "by": "schedule", "fee_cents": 40, "result": "paid"},
      {"type": "attempt", "bill": "b2", "id": "1", "customer": "bo", "amount_cents": 799, "at": "2026-03-28T06:00:00Z",
       "by": "schedule", "fee_cents": 15, "result": "declined", "reason": "expired_card"},
      {"type": "attempt", "bill": "b2", "id": "2", "customer": "bo", "amount_cents": 799, "at": "2026-04-01T06:00:00Z",
       "by": "schedule", "fee_cents": 15, "result": "declined", "reason": "expired_card"},
      {"type": "card_update", "customer": "bo", "at": "2026-04-02T19:30:00Z"},
      {"type": "attempt", "bill": "b2", "id": "3", "customer": "bo", "amount_cents": 799, "at": "2026-04-05T06:00:00Z",
       "by": "schedule", "fee_cents": 40, "result": "paid"}]}'

    {"added": 6, "repeated": 0}

Now ask what the retries brought in. The server's reply is one line, which is broken up here.

    curl -H "authorization: Bearer $ANALYST" 127.0.0.1:8080/reports/retries

    {"rows": [
      {"group": {"reason": "expired_card", "attempt": 2}, "success_rate": 0.0000, "net_cents": -15, "retries": 1,
       "succeeded": 0, "recovered_cents": 0, "reversed_cents": 0, "fees_cents": 15, "after_card_update": 0},
      {"group": {"reason": "expired_card", "attempt": 3}, "success_rate": null, "net_cents": 0, "retries": 0,
       "succeeded": 0, "recovered_cents": 0, "reversed_cents": 0, "fees_cents": 0, "after_card_update": 1},
      {"group": {"reason": "insufficient_funds", "attempt": 2}, "success_rate": 1.0000, "net_cents": 1259, "retries": 1,
       "succeeded": 1, "recovered_cents": 1299, "reversed_cents": 0, "fees_cents": 40, "after_card_update": 0}]}

Each row is for one reason and one attempt, and attempt 2 is the first retry.
- The first row is Bo's retry. It was refused, so it lost its fee of 15 cents.
- The second is his next attempt. It was paid, but only after he had updated his card, so the schedule gets no credit for it.
- The third is Ann's retry. It recovered 1,299 cents for a fee of 40, so it netted 1,259.

The later examples use the same server. When you've finished, stop it with `kill %1`.

## Settings

The server reads these from its environment.

| Setting | Meaning |
|-|-|
| `BILLING_TOKENS`, `ANALYST_TOKENS` | Required. Comma-separated `name:token` pairs. Billing posts and reads, and analysts only read |
| `GIVE_UP_DAYS` | Days with no attempt after which an episode has lapsed (30) |
| `HOST`, `PORT`, `DATA` | Where it listens (127.0.0.1:8080), and the folder for its data (`data`) |

## Posting events

`POST /events` takes up to 1,000 events, and saves all of them or none. It answers with how many were `added` and how many were `repeated`, so it's always safe to post again. Events may come late and in any order, except that a reversal has to be posted after its payment.

| `type` | Fields |
|-|-|
| `attempt` | `bill`, `id`, `customer`, `amount_cents`, `at`, `by` (`schedule` or `customer`), `fee_cents`, `result` (`paid` or `declined`), and a `reason` if it was declined |
| `reversal` | `bill`, `id`, `payment` (the paid attempt's id), `amount_cents`, `at`, `fee_cents` |
| `card_update`, `cancellation` | `customer`, `at` |

An invalid event gets 400. One that doesn't fit what's saved gets 409, with the error `id_reused`, `bill_differs`, `no_such_payment`, `over_reversed` or `bill_full`. The reply's `field` says which event it was.

## Reading episodes and reports

| `GET` | Answer |
|-|-|
| `/episodes/BILL` | A bill's attempts, its amounts and how it ended. Write a slash in BILL as `%2F` |
| `/episodes` | Episodes by date. It takes `outcome`, `limit` (up to 200), and a `cursor`, which is the previous page's `next` |
| `/reports/summary` | Failed, recovered, lost and open cents, and who recovered them, in all and by reason |
| `/reports/retries` | A row for each group of retries. Give `by` once for each of `reason`, `attempt`, `delay` and `day_of_month` that you want. The default is reason and attempt |
| `/reports/unprofitable-retries` | Those of the same rows whose fees are more than they recovered, worst first |
| `/reports/stopping` | What stopping after each attempt would save and lose, and the best place to stop, for each reason |
| `/healthz` | Whether the server is up. It needs no token |

The list and the reports can be narrowed by `reason`, and by `from` and `through`, which are dates of the first refusal. `/episodes/BILL` and `POST /events` take no parameters.

An absent or empty `cursor` gets the first page, and the last page's `next` is null. A `next` still works after later posts and after a restart. A cursor that's made up, cut short or otherwise changed gets 400 `bad_request`, with `cursor` in `field`.

A query parameter that its route doesn't take gets 400 `bad_request`, even if it has no value, and a post that has one saves nothing. Names are compared exactly. The reply's `field` is the first such name, and its `message` lists the ones that the route does take. Only `/healthz` ignores its query.

An episode's `outcome` says how it stands, and `ended_by` puts that under one of three headings.

| `outcome` | `ended_by` | Meaning |
|-|-|-|
| `open` | null | It's unpaid, and hasn't been given up. Its `ended_at` is null too |
| `retry` | `retry` | The schedule got the payment, with no card update before it |
| `card_update` | `customer` | It was paid after a card update |
| `own_payment` | `customer` | The customer paid it |
| `cancelled` | `giving_up` | The customer cancelled |
| `lapsed` | `giving_up` | There was no attempt for 30 days (`GIVE_UP_DAYS`) |
| `reversed` | `giving_up` | Its last attempt was paid, and every payment was wholly taken back. It ends at the latest of those reversals |

A payment stands from its own time until the `at` of the reversal that leaves none of it. A refusal that comes while any payment of its bill stands is stored, but is in no episode and no figure, and nor is its fee. A payment is no longer in a refusal's way at the very instant of that reversal, and isn't yet at its own instant, since refusals come first.

The first refused charge is attempt 1, even if it was the customer's own, so the first retry is attempt 2. In a row of a retry report, `retries` is how many were made, which by attempt is the number of episodes that reached it. `success_rate` is `succeeded` over `retries`. `recovered_cents` is what's left after reversals, `fees_cents` includes the reversals' fees, and `net_cents` is their difference. Retries after a card update are counted in `after_card_update`, and in nothing else in the row.

## Where to stop retrying

`GET /reports/stopping` compares the places where the schedule could stop. It takes `reason`, `from`, `through` and `prompted_hours` (below), and these. A bad or empty value of one of them, or a number that's given twice, gets 400 `bad_request` with its name in `field`.

| Parameter | Meaning |
|-|-|
| `never_after` | A reason after which you'd never retry. It may be given many times |
| `subscriber_cents` | What keeping a subscriber is worth, beyond the bill: 0 to 1,000,000,000 (0) |
| `min_retried` | How many retried episodes a recommendation needs: 1 to 1,000,000,000 (100) |

With the first example's two bills, it says to keep the retry that recovered Ann's, and to drop the one of Bo's expired card.

    curl -H "authorization: Bearer $ANALYST" \
      '127.0.0.1:8080/reports/stopping?min_retried=1&subscriber_cents=500&never_after=stolen_card'

    {"reasons": [
      {"reason": "expired_card", "episodes": 1, "open": 0, "retried": 1, "options": [
        {"stop_after": 1, "retries_dropped": 1, "payments_forgone": 0, "forgone_cents": 0, "fees_saved_cents": 15, "gain_cents": 15},
        {"stop_after": 2, "retries_dropped": 0, "payments_forgone": 0, "forgone_cents": 0, "fees_saved_cents": 0, "gain_cents": 0}],
       "best": 1, "gain_cents": 15},
      {"reason": "insufficient_funds", "episodes": 1, "open": 0, "retried": 1, "options": [
        {"stop_after": 1, "retries_dropped": 1, "payments_forgone": 1, "forgone_cents": 1299, "fees_saved_cents": 40, "gain_cents": -1759},
        {"stop_after": 2, "retries_dropped": 0, "payments_forgone": 0, "forgone_cents": 0, "fees_saved_cents": 0, "gain_cents": 0}],
       "best": 2, "gain_cents": 0}],
     "gain_cents": 15}

Each reason has an option for every `stop_after` from 1 to its highest retry. An option drops a retry if its attempt number is above `stop_after`, or if an earlier attempt in its episode, even the customer's own, was refused for a `never_after` reason. A retry is one that the retry report counts in `retries`, so attempts after a card update are in no option. Nor are the customer's own, apart from a payment that `prompted_hours` credits to a retry.

| An option's field | Meaning |
|-|-|
| `stop_after` | The last attempt that the schedule would make |
| `retries_dropped` | How many retries it drops |
| `payments_forgone` | How many of those succeeded, and weren't wholly reversed |
| `forgone_cents` | What they recovered, after reversals |
| `fees_saved_cents` | Their fees, with their reversals' fees |
| `gain_cents` | `fees_saved_cents`, less `forgone_cents`, less `subscriber_cents` for each payment forgone |

A reason also has its `episodes`, how many of them are `open`, and how many were `retried` at least once. `best` is the `stop_after` with the greatest gain, even if that's negative, and the lowest on a tie. It's null if `retried` is below `min_retried`. A reason's `gain_cents` is its best option's, or 0 if `best` is null, and the reply's is the sum of those.

The advice rests on assumptions, so read [Limits](#limits) before you act on it.

## Crediting a retry with the payment that it prompted

Billing emails the customer when a retry is refused, and many then pay the bill themselves. By default that retry has only its fee. To give it the payment too, pass `prompted_hours` to `/reports/retries`, `/reports/unprofitable-retries` or `/reports/stopping`. It's a whole number from 1 to 720. A bad or empty value, or one that's given twice, gets 400 `bad_request` with its name in `field`.

A payment that the customer made themselves, and that ended an episode, is then credited to that episode's latest retry. That retry must have been refused, at most that many hours before the payment.

- The retry counts as having succeeded, in its own row, with its own delay and day of the month. No row's `retries` changes.
- It gains what the payment recovered, what was reversed of it, and its fees with its reversals' fees. A payment that was wholly reversed is credited to nothing.
- A stopping option that drops the retry forgoes the payment, and saves those fees too.
- The first refusal is no retry, and gets nothing.
- The customer's own refused attempts in between make no difference, and their fees stay out.
- **A payment that follows a card update is never credited,** even if the customer made it themselves. So only an episode whose `outcome` is `own_payment` gives any credit.

Cy pays 12 hours after a retry is refused.

    curl 127.0.0.1:8080/events -H "authorization: Bearer $BILLING" --json '{"events": [
      {"type": "attempt", "bill": "b3", "id": "1", "customer": "cy", "amount_cents": 1000, "at": "2026-03-01T06:00:00Z",
       "by": "schedule", "fee_cents": 15, "result": "declined", "reason": "do_not_honor"},
      {"type": "attempt", "bill": "b3", "id": "2", "customer": "cy", "amount_cents": 1000, "at": "2026-03-02T06:00:00Z",
       "by": "schedule", "fee_cents": 15, "result": "declined", "reason": "do_not_honor"},
      {"type": "attempt", "bill": "b3", "id": "3", "customer": "cy", "amount_cents": 1000, "at": "2026-03-02T18:00:00Z",
       "by": "customer", "fee_cents": 40, "result": "paid"}]}'

    curl -H "authorization: Bearer $ANALYST" '127.0.0.1:8080/reports/retries?reason=do_not_honor&prompted_hours=12'

    {"rows": [{"group": {"reason": "do_not_honor", "attempt": 2}, "success_rate": 1.0000, "net_cents": 945, "retries": 1,
      "succeeded": 1, "recovered_cents": 1000, "reversed_cents": 0, "fees_cents": 55, "after_card_update": 0}]}

With 11 hours, or without the parameter, that row's `net_cents` is -15. Nothing is saved, so the episode and the summary still show the payment as the customer's.

## Limits

These are known, and are meant to stay.

**What the figures count**
- A chargeback alone starts no episode, even if the bill is then collected again. Only a refusal does, once no payment stands.
- Charges before an episode begins, or after it has ended in a payment, are stored but are in no report. Nor are their fees, or their reversals' fees.
- The reversed part of a partly reversed payment stays lost, even if the bill is paid again.
- If a bill is paid twice, refunding the retry's payment takes away its success.
- The schedule's first charge counts as a retry if the customer's own attempt was refused before it.
- Retries after a card update never show as unprofitable, however many of them are refused. Their fees are in the summary.
- `prompted_hours` goes by timing alone, so a customer who would have paid anyway makes the retry look better than it is.

**The advice on where to stop**
- It assumes that billing still charges an updated card after it has stopped retrying. Attempts after a card update are in no option, so what they collect is never shown as forgone. If billing doesn't make them, stopping also loses those payments and their subscribers, and the advice may be badly wrong. Say that 100 bills of 1,000 cents are each refused twice, get a card update, and are paid by attempt 3. The advice is to stop after attempt 1, with nothing forgone, yet all 100,000 cents are lost if the new cards are never charged. `/episodes?outcome=card_update` lists the bills that may be at stake.
- It assumes that a dropped payment would never have come in some other way. If the customer would have paid it themselves, stopping loses less than it says.
- An open episode counts with just the attempts that it has had so far. That makes late attempts look less useful, so it's best to end the dates before the open episodes, with `through`.
- `best` can rest on one late retry, since `min_retried` counts the episodes that were retried at all.
- A misspelled `never_after` is accepted, and drops nothing.

**Events and bills**
- A posted event can't be corrected. It stays, and one that contradicts it is refused.
- Every attempt has to have the customer and the amount of the first that was posted for its bill. So a charge for part of a bill gets 409 `bill_differs`.
- A bill whose whole id is U+FFFD or `..` can't go in a path, so it's shown only by `GET /episodes`.

**Size and load**
- The data is held in memory. A million bills (4.3 million events) took about 270 MB, and a report on them took about 2 seconds. When memory is nearly full, posts get 503 or 507.
- A report that needs more than 256 MiB gets 507, and should be narrowed. With a reason for each bill and eight refusals each, the unprofitable report gets 507 at 80,000 bills, the retry report at 120,000, and the stopping report at 180,000. Each may get it somewhat sooner.
- Many long reports at once may get 504, and a caller who runs more than four may get 429.
- A batch that touches hundreds of very long bills may get 413, and should be split.

## What's proved, and what's only tested

`stet prove` checks the proofs, and `stet test --scripts` runs the tests.

The proofs are about single steps, such as saving a batch, working out an episode or adding one to a report. They assume that the store began empty, and that the libraries for the store, HTTP and tokens work as they say. They don't promise an answer, since a request may still panic, or run out of time or memory.

**These things are proved.**
- **Events.** An accepted batch adds just its own events. No event is stored twice, changed or removed. Only a payment is reversed, and never by more than was paid.
- **An episode's attempts.** It has just the attempts that belong to it, in the order that they happened, however they were posted. Each has the right money, number and delay.
- **Its ending.** It has the right `outcome`, and the right `ended_at` if it's `lapsed` or `reversed`. It never begins, lapses or ends as `reversed` while an earlier payment stands.
- **Money.** Failed cents equal recovered, lost and open cents, in each episode and each total. What's recovered is one payment, less its reversals.
- **Card updates.** No retry gets a payment if the card was updated between the first refusal and that payment, even with `prompted_hours`.
- **Reports.** Adding an episode counts it once in the summary's total and once under its reason. It counts each retry once in its own row, and nothing for an attempt that wasn't reached. Rates and nets follow from those counts, and the unprofitable rows are just those with a loss, worst first.
- **Where to stop.** An option counts just the retries that it drops, and agrees with the retry report if there's no `never_after`. Its gain is as the table says. No option gains more than `best`, and no earlier one as much.
- **Prompted payments.** A payment goes to just the retry that's described above, and is counted once. No row's `retries` changes.
- **Access.** Every route but `/healthz` needs a signed-in caller, and saving needs the staff role. The token check lets in only listed tokens, and gives billing's role only to billing's.
- **Parameters.** No route but `/healthz` answers or saves a request that has a parameter which isn't on its list, and that check refuses no other request.

**These things are only tested.**
- A route puts those steps together rightly. It reads the request, uses the values and settings that it was given, takes each selected episode once and writes the right JSON. This includes `from`, `through`, `outcome`, the pages and their cursors.
- A listed token is let in, and an analyst can't post. The proofs don't say that each list comes from the right setting, that the server signs callers in by that check, or that the staff role is billing's.
- Each route's list of parameters is the one above, the route reads every name on it, and the refusal of another name says what it should.
- An episode that was paid or cancelled has the right `ended_at`. The retry rows are in order, a tie in a rate is rounded to the even digit, and the unprofitable rows' total is right.
- Posting in another order, or a refusal while a payment stands, leaves the whole of an episode the same, and not just its attempts.
- A valid event is accepted, the limits on dates and sizes hold, and a repeated `idempotency-key` gets the first reply.
- A batch is saved whole or not at all, through crashes, disk faults and other requests.

To test the routes, generated histories are posted twice and out of order to a simulated server, and each reply is compared with a plain model's. For the reports, that's in every field.

Two scripts run the built server. test/large.py tries 50,000 failed bills, 10,000 that customers paid after a retry, 200 bills of 1,000 attempts, and over 100,000 separate posts. test/many_reasons.py tries each report on 300,000 different reasons.
