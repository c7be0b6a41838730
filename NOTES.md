# Notes

## Rules that must always hold
1. Failed amounts equal recovered, lost and still open amounts, to the cent.
2. A payment that follows a customer's card update is never credited to the retry schedule, with or without `prompted_hours`, and even if the customer made it.
3. An attempt's success rate counts only the episodes that actually reached that attempt.
4. Money that was taken back never counts as recovered, and no more is taken back than was paid.
5. While an earlier payment of a bill stands, a refusal of it changes no figure, and its episode never begins, lapses or ends as `reversed`.
6. An event that was accepted is never lost, changed or counted twice.
7. The figures depend on when things happened, and not on the order in which they were posted.
8. Only the billing system can post events, and only it and the analysts can read anything.
9. No query parameter is ignored because of its name, and none that its route takes is refused for its name. Only `/healthz` ignores its query.
10. In the stopping report, no option for a reason gains more than the one that's recommended.
11. A stopping option counts each retry that it drops exactly once. With no `never_after`, its counts and money equal the sums of that reason's rows in the retry report for the attempts above `stop_after`, to the cent, given the same `prompted_hours` or none.
12. With `prompted_hours`, a payment is credited to one retry at most, and no row's `retries` changes.
13. Following `next` over unchanged data lists each selected episode exactly once.

## Other rules

### Episodes
- A payment that's wholly reversed counts as a failed attempt, and a later attempt reopens its episode. A payment that comes after any kind of giving up still counts as recovered.
- A cancellation ends an unpaid episode whose last attempt was refused, if it falls between the first refusal and the time that the episode would lapse, with both instants included. That's so even if a payment stood at the time and was then wholly reversed. Retries that billing makes after it still count, with their fees.
- An attempt follows a card update if that falls between the bill's first refusal and the attempt, with both instants included. A card that was put in before the first refusal is the card that was refused.
- After the first refusal, the customer's own attempts take no number in the schedule, but they do put off the lapse.
- A retry's delay is the time since the schedule's previous attempt, or else since the first refusal, to the nearest day.
- Of a bill's attempts at one instant, refusals come first, and then the order is by id. `never_after` goes by that order too.

### Reports
- A `success_rate` has four places, and a tie is rounded to the even digit. It's null if the row has no retries.
- A `never_after` reason rules out every later retry of its episode, even after a refusal for another reason or a payment that was wholly reversed. It changes neither a reason's `retried` nor how many options it has.
- An episode whose only scheduled attempts came after a card update wasn't `retried`.
- `prompted_hours` is measured exactly, and both ends are included. So a retry that's refused at the instant of the payment is credited with it.
- A customer's own payment is credited even if they had cancelled, the episode had lapsed, or an earlier payment of theirs was wholly reversed, which stays out with its fees. But if the latest retry was paid and then wholly reversed, no earlier retry is credited in its place.

### Events
- There's one currency, one time zone, and one subscription for each customer. Amounts are whole cents, and dates are in UTC.
- An attempt's or a reversal's `id` has to be unique only among its bill's attempts or reversals. A card update or a cancellation is known by its customer and its time.
- An event can't be dated before 1970 or more than a day ahead, and a reversal can't be dated before its payment. An event that's dated ahead counts at once.
- A time is kept to the microsecond, and a leap second (`:60`) is refused.
- Ids and reasons are 1 to 100 bytes, and are compared exactly. An amount or a fee is at most 1,000,000,000 cents, and a bill holds 1,000 attempts and reversals.
- An unknown field in an event is refused.

### Requests
- An unknown query parameter is refused after 401, 403 and a body that's too large, and before anything else that's wrong with the values, the body or the bill. Its name is compared once its percent escapes are decoded. One with no name, as in `?=x`, is refused with no `field`.
- A `cursor` is known by its checksum, which is no secret, and it works with any filters or `limit`. If a late event changes an episode's date between two pages, it may be on both or on neither.
- A post that repeats the `idempotency-key` header of one that was accepted in the last day gets the first reply, or 409 `key_reused` if its body differs. Billing may use any number of keys, and each takes about 500 bytes of memory for that day.
- A token can't be in both `BILLING_TOKENS` and `ANALYST_TOKENS`, or the server won't start.
