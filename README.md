# Which Payment Retries Work

An HTTP service that groups failed subscription charges into recovery episodes, and measures what each further retry brings in, by reason for refusal. The billing system posts what happened, and analysts read the reports. NOTES.md has the choices that were made where the spec is silent.

## Running it

    stet build
    export BILLING=$(openssl rand -hex 16) ANALYST=$(openssl rand -hex 16)
    BILLING_TOKENS=billing:$BILLING ANALYST_TOKENS=ada:$ANALYST tmp/main &

| Setting | Meaning |
|-|-|
| `BILLING_TOKENS`, `ANALYST_TOKENS` | Required. Comma-separated `name:token` pairs. Billing posts and reads, and analysts only read |
| `GIVE_UP_DAYS` | Days with no attempt after which an episode has lapsed (30) |
| `HOST`, `PORT`, `DATA` | Where it listens (127.0.0.1:8080), and the folder for its data (`data`) |

Post two failed bills. A retry recovers Ann's, and Bo's is paid only once he has updated his card.

    curl 127.0.0.1:8080/events -H "authorization: Bearer $BILLING" --json '{"events": [
      {"type": "attempt", "bill": "b1", "id": "1", "customer": "ann", "amount_cents": 1299, "at": "2026-03-28T06:00:00Z",
       "by": "schedule", "fee_cents": 15, "result": "declined", "reason": "insufficient_funds"},
      {"type": "attempt", "bill": "b1", "id": "2", "customer": "ann", "amount_cents": 1299, "at": "2026-04-01T06:00:00Z",
       "by": "schedule", "fee_cents": 40, "result": "paid"},
      {"type": "attempt", "bill": "b2", "id": "1", "customer": "bo", "amount_cents": 799, "at": "2026-03-28T06:00:00Z",
       "by": "schedule", "fee_cents": 15, "result": "declined", "reason": "expired_card"},
      {"type": "attempt", "bill": "b2", "id": "2", "customer": "bo", "amount_cents": 799, "at": "2026-04-01T06:00:00Z",
       "by": "schedule", "fee_cents": 15, "result": "declined", "reason": "expired_card"},
      {"type": "card_update", "customer": "bo", "at": "2026-04-02T19:30:00Z"},
      {"type": "attempt", "bill": "b2", "id": "3", "customer": "bo", "amount_cents": 799, "at": "2026-04-05T06:00:00Z",
       "by": "schedule", "fee_cents": 40, "result": "paid"}]}'

    curl -H "authorization: Bearer $ANALYST" 127.0.0.1:8080/episodes/b2
    curl -H "authorization: Bearer $ANALYST" 127.0.0.1:8080/reports/summary
    curl -H "authorization: Bearer $ANALYST" '127.0.0.1:8080/reports/retries?by=reason&by=day_of_month'
    curl -H "authorization: Bearer $ANALYST" 127.0.0.1:8080/reports/unprofitable-retries

## Posting events

`POST /events` takes up to 1,000 events, and saves all of them or none. It answers with how many were `added` and how many were `repeated`, so it's always safe to post again. Events may come late and in any order, except that a reversal has to be posted after its payment.

| `type` | Fields |
|-|-|
| `attempt` | `bill`, `id`, `customer`, `amount_cents`, `at`, `by` (`schedule` or `customer`), `fee_cents`, `result` (`paid` or `declined`), and a `reason` if it was declined |
| `reversal` | `bill`, `id`, `payment` (the paid attempt's id), `amount_cents`, `at`, `fee_cents` |
| `card_update`, `cancellation` | `customer`, `at` |

An invalid event gets 400. One that doesn't fit what's saved gets 409, with the error `id_reused`, `bill_differs`, `no_such_payment`, `over_reversed` or `bill_full`. The reply's `field` says which event it was. A batch that touches hundreds of very long bills may get 413, and should be split.

## Reading

| `GET` | Answer |
|-|-|
| `/episodes/BILL` | A bill's attempts, its amounts and how it ended. Write a slash in BILL as `%2F` |
| `/episodes` | Episodes by date. It takes `outcome`, `limit` (up to 200), and a `cursor`, which is the previous page's `next` |
| `/reports/summary` | Failed, recovered, lost and open cents, and who recovered them, in all and by reason |
| `/reports/retries` | A row for each group of retries. Give `by` once for each of `reason`, `attempt`, `delay` and `day_of_month` that you want. The default is reason and attempt |
| `/reports/unprofitable-retries` | Those of the same rows whose fees are more than they recovered, worst first |
| `/reports/stopping` | What stopping after each attempt would save and lose, and the best place to stop, for each reason |
| `/healthz` | Whether the server is up. It needs no token |

The list and the reports can be narrowed by `reason`, and by `from` and `through`, which are dates of the first refusal. `/episodes/BILL` and `POST /events` take no parameters.

An absent or empty `cursor` gets the first page, and the last page's `next` is null. A `next` still works after later posts and after a restart. A cursor that's made up, cut short or otherwise changed gets 400 `bad_request`, with `cursor` in `field`.

A query parameter that its route doesn't take gets 400 `bad_request`, even if it has no value, and a post that has one saves nothing. Names are compared exactly. The reply's `field` is the first such name, and its `message` lists the ones that the route does take. Only `/healthz` ignores its query.

| `outcome` | `ended_by` | Meaning |
|-|-|-|
| `open` | null | It's unpaid, and hasn't been given up. Its `ended_at` is null too |
| `retry` | `retry` | The schedule got the payment, with no card update before it |
| `card_update` | `customer` | It was paid after a card update |
| `own_payment` | `customer` | The customer paid it |
| `cancelled` | `giving_up` | The customer cancelled |
| `lapsed` | `giving_up` | Billing stopped trying |
| `reversed` | `giving_up` | Its last attempt was paid, and every payment was wholly taken back. It ends at the latest of those reversals |

A payment stands from its own time until the `at` of the reversal that leaves none of it. A refusal that comes while any payment of its bill stands is stored, but is in no episode and no figure, and nor is its fee. A payment is no longer in a refusal's way at the very instant of that reversal, and isn't yet at its own instant, since refusals come first.

The first refused charge is attempt 1, even if it was the customer's own, so the first retry is attempt 2. In a row, `retries` is how many were made, which by attempt is the number of episodes that reached it. `success_rate` is `succeeded` over `retries`. `recovered_cents` is what's left after reversals, `fees_cents` includes the reversals' fees, and `net_cents` is their difference. Retries after a card update are counted in `after_card_update`, and in nothing else in the row.

## Where to stop retrying

`GET /reports/stopping` takes `reason`, `from`, `through` and `prompted_hours` (below), and these. A bad or empty value of one of them, or a number that's given twice, gets 400 `bad_request` with its name in `field`.

| Parameter | Meaning |
|-|-|
| `never_after` | A reason after which you'd never retry. It may be given many times |
| `subscriber_cents` | What keeping a subscriber is worth, beyond the bill: 0 to 1,000,000,000 (0) |
| `min_retried` | How many retried episodes a recommendation needs: 1 to 1,000,000,000 (100) |

With the two bills above, it says to keep the retry that recovered Ann's, and to drop the one of Bo's expired card.

    curl -H "authorization: Bearer $ANALYST" \
      '127.0.0.1:8080/reports/stopping?min_retried=1&subscriber_cents=500&never_after=stolen_card'

    {"reasons": [
      {"reason": "expired_card", "episodes": 1, "open": 0, "retried": 1, "options": [
        {"stop_after": 1, "retries_dropped": 1, "payments_forgone": 0, "forgone_cents": 0, "fees_saved_cents": 15, "gain_cents": 15},
        {"stop_after": 2, "retries_dropped": 0, "payments_forgone": 0, "forgone_cents": 0, "fees_saved_cents": 0, "gain_cents": 0}],
       "best": 1, "gain_cents": 15},
      {"reason": "insufficient_funds", "episodes": 1, "open": 0, "retried": 1, "options": [
        {"stop_after": 1, "retries_dropped": 1, "payments_forgone": 1, "forgone_cents": 1299, "fees_saved_cents": 40, "gain_cents": -1759},
        {"stop_after": 2, "retries_dropped": 0, "payments_forgone": 0, "forgone_cents": 0, "fees_saved_cents": 0, "gain_cents": 0}],
       "best": 2, "gain_cents": 0}],
     "gain_cents": 15}

Episodes are grouped by their first refusal's reason. Each reason has an option for every `stop_after` from 1 to its highest retry. An option drops a retry if its attempt number is above `stop_after`, or if an earlier attempt in its episode, even the customer's own, was refused for a `never_after` reason. A retry is one that the retry report counts in `retries`, so attempts after a card update are in no option. Nor are the customer's own, apart from a payment that `prompted_hours` credits to a retry.

| An option's field | Meaning |
|-|-|
| `stop_after` | The last attempt that the schedule would make |
| `retries_dropped` | How many retries it drops |
| `payments_forgone` | How many of those succeeded, and weren't wholly reversed |
| `forgone_cents` | What they recovered, after reversals |
| `fees_saved_cents` | Their fees, with their reversals' fees |
| `gain_cents` | `fees_saved_cents`, less `forgone_cents`, less `subscriber_cents` for each payment forgone |

A reason also has its `episodes`, how many of them are `open`, and how many were `retried` at least once. `best` is the `stop_after` with the greatest gain, even if that's negative, and the lowest on a tie. It's null if `retried` is below `min_retried`. A reason's `gain_cents` is its best option's, or 0 if `best` is null, and the reply's is the sum of those.

The figures assume three things:
- Billing still charges an updated card after it has stopped retrying. Attempts after a card update are in no option, so what they collect is never shown as forgone. If billing doesn't make them, stopping also loses those payments and their subscribers, and the advice may be badly wrong. Say that 100 bills of 1,000 cents are each refused twice, get a card update, and are paid by attempt 3. The advice is to stop after attempt 1, with nothing forgone, yet all 100,000 cents are lost if the new cards are never charged. `/episodes?outcome=card_update` lists the bills that may be at stake.
- A dropped payment would never have come in some other way. If the customer would have paid it themselves, stopping loses less than it says.
- An open episode counts with just the attempts that it has had so far. That makes late attempts look less useful, so it's best to end the dates before the open episodes, with `through`.

## Crediting a retry with the payment that it prompted

Billing emails the customer when a retry is refused, and many then pay the bill themselves. By default that retry has only its fee. To give it the payment too, pass `prompted_hours` to `/reports/retries`, `/reports/unprofitable-retries` or `/reports/stopping`. It's a whole number from 1 to 720. A bad or empty value, or one that's given twice, gets 400 `bad_request` with its name in `field`.

A payment that the customer made themselves, and that ended an episode, is then credited to that episode's latest retry. That retry must have been refused, at most that many hours before the payment.

- The retry counts as having succeeded, in its own row, with its own delay and day of the month. No row's `retries` changes.
- It gains what the payment recovered, what was reversed of it, and its fees with its reversals' fees. A payment that was wholly reversed is credited to nothing.
- A stopping option that drops the retry forgoes the payment, and saves those fees too.
- The first refusal is no retry, and gets nothing.
- The customer's own refused attempts in between make no difference, and their fees stay out.
- **A payment that follows a card update is never credited,** even if the customer made it themselves. So only an episode whose `outcome` is `own_payment` gives any credit.

Cy pays 12 hours after a retry is refused.

    curl 127.0.0.1:8080/events -H "authorization: Bearer $BILLING" --json '{"events": [
      {"type": "attempt", "bill": "b3", "id": "1", "customer": "cy", "amount_cents": 1000, "at": "2026-03-01T06:00:00Z",
       "by": "schedule", "fee_cents": 15, "result": "declined", "reason": "do_not_honor"},
      {"type": "attempt", "bill": "b3", "id": "2", "customer": "cy", "amount_cents": 1000, "at": "2026-03-02T06:00:00Z",
       "by": "schedule", "fee_cents": 15, "result": "declined", "reason": "do_not_honor"},
      {"type": "attempt", "bill": "b3", "id": "3", "customer": "cy", "amount_cents": 1000, "at": "2026-03-02T18:00:00Z",
       "by": "customer", "fee_cents": 40, "result": "paid"}]}'

    curl -H "authorization: Bearer $ANALYST" '127.0.0.1:8080/reports/retries?reason=do_not_honor&prompted_hours=12'

    {"rows": [{"group": {"reason": "do_not_honor", "attempt": 2}, "success_rate": 1.0000, "net_cents": 945, "retries": 1,
      "succeeded": 1, "recovered_cents": 1000, "reversed_cents": 0, "fees_cents": 55, "after_card_update": 0}]}

With 11 hours, or without the parameter, that row's `net_cents` is -15. Nothing is saved, so the episode and the summary still show the payment as the customer's. The credit goes by timing alone, and a customer who would have paid anyway makes the retry look better than it is.

## Limits on what the figures mean

- The reversed part of a partly reversed payment stays lost, even if the bill is paid again.
- Charges after a bill's episode has ended in a payment are in no report, and nor are their fees.
- A chargeback alone starts no episode. Only a refusal does, once no payment stands.
- The schedule's first charge counts as a retry if the customer's own attempt was refused before it.
- A charge for part of a bill is refused, with 409 `bill_differs`. A bill's amount is that of the first attempt that was posted for it.
- Retries after a card update never show as unprofitable, however many of them are refused.

## What's proved, and what's tested

The proofs are about the steps that a route takes, such as saving a batch, working out an episode or adding one to a report. That the route puts those steps together rightly is only tested, as the last list says. The proofs assume that the libraries for the store, HTTP and tokens work as they say. They don't promise an answer, since a request may still panic, or run out of time or memory.

Proved, of what's stored:
- A batch that's accepted adds its events just as they were read, and no others. An event that's posted again changes nothing.
- No route changes or removes a saved event. That's also checked at every write.
- No route stores an event twice, reverses anything but a payment, or takes back more than was paid. This holds of a store that began empty, and isn't checked again as the server runs.

Proved, of an episode:
- Its attempts are the bill's, from the first refusal to the first payment that isn't wholly reversed, apart from the refusals that came while a payment stood. They're in the order that they happened, with no other left out and none taken twice, whatever order they were posted in. Each has its own fees and reversals.
- A refusal that comes while a payment stands makes no difference to which attempts it has.
- It never begins, lapses or ends as `reversed` while an earlier payment of its bill stands. A `reversed` one ends at the bill's latest reversal, and a `lapsed` one when its last attempt is old enough.
- Its reason and its date are the first refusal's, and `reason` keeps just the episodes that have that reason.
- Its failed amount is its bill's, and equals its recovered, lost and open cents. What it recovered is its last attempt's payment, less the reversals of that payment.
- If the card was updated between the first refusal and an attempt, that attempt never counts as a retry, and its payment isn't the schedule's. Every other scheduled attempt after the first refusal does count as a retry.
- The schedule's attempts after the first refusal are numbered from 2, with no gaps or repeats. Each one's delay is the time since the one before, or since that refusal, to the nearest day.
- Its `outcome` follows the rules in NOTES.md.

Proved, of the summary and the retry reports:
- In every total, failed cents equal recovered, lost and open cents.
- In the summary, an episode's amounts and ending count once in the total, and once under its own reason.
- In a retry report, each retry counts once, in its own row, with its success, money, reversals and fees. An episode adds nothing to an attempt that it didn't reach.
- Each group has one row. Its rate is its successes over its retries, to four places, and its net is what it recovered less its fees. The unprofitable rows are just those with a net below zero, worst first.

Proved, of where to stop:
- Each reason has one entry, in order, with an option for every attempt up to its highest retry. An episode counts once in its reason's `episodes`, and in `open` and `retried` if they apply.
- An option counts just the retries that it drops, each once, with their payments, money and fees.
- With no `never_after`, an option's counts and money are the sums of the retry report's rows for that reason's later attempts.
- An option's gain is as the table says, and the reply's is the sum of the reasons'.
- No option gains more than `best`, and no earlier one gains as much. `best` is null just when too few episodes were retried. Its gain is never negative, unless `never_after` dropped one of that reason's retries.

Proved, of `prompted_hours`:
- The latest retry gains the payment's money, reversals and fees just when it was refused, the payment came within the hours, and the outcome is `own_payment`. No other retry changes, and without the parameter nothing does.
- A payment is counted once. The credit moves money, reversals and fees within the episode, and adds none.
- No retry is credited if the card was updated between the first refusal and the payment.
- No row's `retries` changes, and what's proved above of the retry and stopping reports still holds.

Proved, of access:
- Every route but `/healthz` needs a caller who is signed in, and one that saves anything needs the staff role.
- The token check lets in only a token on billing's list or the analysts', and gives billing's role only to the first kind. No token is on both lists.

Proved, of a query:
- No route but `/healthz` answers a request, or saves its events, if it has a parameter that isn't on that route's list. That check refuses no other request.

Only tested:
- That a route takes each selected episode just once, and writes the right JSON. This includes `from`, `through`, `outcome` and the pages, and that a damaged cursor is refused.
- That a route uses the values that it was given, such as `prompted_hours`, `never_after` and `GIVE_UP_DAYS`.
- That an analyst can't post, and that a listed token is let in. The proofs don't say that each list comes from the right setting, that the server signs callers in by that check, or that the staff role is billing's.
- That each route's list of parameters is the one above, that the route reads every name on it, and what the refusal of another name says.
- The `ended_at` of an episode that was paid or cancelled, the order of the retry rows, the unprofitable rows' total, and which way a rate is rounded on a tie.
- That posting in another order, or a refusal while a payment stands, leaves the whole of each episode the same, and not just its attempts.
- That a request is read correctly, that a valid event is accepted, what a repeated `idempotency-key` gets, and the limits on dates and sizes.
- That a batch is saved whole or not at all, through crashes, disk faults and other requests.

To test the routes, generated histories are posted twice and out of order to a simulated server, and each reply is compared with a plain model's. For the reports, that's in every field.

test/large.py runs the built server on 50,000 failed bills, on 10,000 that customers paid after a retry, on 200 bills of 1,000 attempts, and on over 100,000 separate posts. It also runs the retry and stopping reports on 200,000 different reasons, and test/many_reasons.py runs the summary at sizes up to 300,000. A report that needs more than 256 MiB gets 507, and should be narrowed.

With a million bills (4.3 million events), a report took about 2 seconds. The data is held in memory, and that took about 270 MB. When memory is nearly full, posts get 503 or 507. A caller who runs more than four long reports at once may get 429.
