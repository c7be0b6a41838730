# Notes

## Open questions about the spec
None.

## Rules that must always hold
1. Failed amounts equal recovered, lost and still open amounts, to the cent.
2. A payment that follows a customer's card update is never credited to the retry schedule, with or without `prompted_hours`, and even if the customer made it.
3. An attempt's success rate counts only the episodes that actually reached that attempt.
4. Money that was taken back never counts as recovered, and no more is taken back than was paid.
5. An event that was accepted is never lost, changed or counted twice.
6. The figures depend on when things happened, and not on the order in which they were posted.
7. Only the billing system can post events, and only it and the analysts can read anything.
8. If a request gets an answer, none of its query parameters was ignored because of its name, on any route but `/healthz`.
9. A request that has only its route's parameters is never refused for their names.
10. In the stopping report, no option for a reason gains more than the one that's recommended.
11. A stopping option counts each retry that it drops exactly once. With no `never_after`, its counts and money equal the sums of that reason's rows in the retry report for the attempts above `stop_after`, to the cent, given the same `prompted_hours` or none.
12. With `prompted_hours`, a payment is credited to one retry at most, and no row's `retries` changes.
13. A refusal that comes while a payment of its bill stands changes no figure.
14. No episode begins, lapses or ends as `reversed` while an earlier payment of its bill stands.
15. Following `next` over unchanged data lists each selected episode exactly once.

## Other rules
- A refusal that comes while a payment stands is no refusal in any rule below. It starts nothing, takes no number, doesn't put off the lapse, and has no part in a delay or in `never_after`.
- An episode runs from a bill's first refusal to its first payment that isn't wholly reversed. Attempts outside that, such as a second payment or a retry of a bill that's already paid, are stored but are in no figure, and nor are their fees or their refunds' fees.
- Only a refusal starts an episode. A bill that's paid at once and charged back is in no figure, even if it's then collected again with no refusal.
- A bill that was paid before it was ever refused has no episode, unless that payment is wholly reversed and a refusal follows the reversal.
- The customer's own refused attempt can start an episode, and is then attempt 1. The schedule's regular charge then counts as a retry, with its delay measured from their attempt.
- If a bill is refused for several reasons, the first is its reason, in every report. Only `never_after` looks at the later ones.
- The part of a payment that's reversed is lost. A payment that's wholly reversed counts as a failed attempt, and a later attempt reopens the episode.
- A second payment doesn't make up for a partly reversed one, since the episode ended with the first. If 999 of 1,000 cents are reversed and the bill is then paid again, 999 are still lost.
- A bill is given up when the customer cancels, when its last attempt was paid and all of its payments are wholly reversed, or after 30 days with no attempt (`GIVE_UP_DAYS`). A later payment still counts as recovered.
- A cancellation is giving up. The customer's own action is a card update or a payment of their own, so it always brings money in.
- A cancellation ends an episode only if it falls between the first refusal and the time that the episode would lapse. Retries that billing makes after it still count, with their fees. It may fall while a payment stood, if that payment is then wholly reversed and the bill is refused again.
- A payment follows a card update if that falls between the bill's first refusal and the payment, with both instants included. A card that was put in before the first refusal is the card that was refused.
- A retry after a card update is left out of the schedule's rate and fees, and is counted apart. However many are refused, they never show as unprofitable, though their fees are in the summary's.
- A retry's delay is the time since the schedule's previous attempt, to the nearest day.
- After the first refusal, the customer's own attempts take no number in the schedule, but they do put off the lapse.
- A `success_rate` has four places, and a tie is rounded to the even digit. It's null if the row has no retries.
- Of a bill's attempts at one instant, refusals come first, and then the order is by id.
- That order also says which attempts are earlier than a retry, for `never_after`.
- A `never_after` reason rules out every later retry of its episode, even after a refusal for another reason or a payment that was wholly reversed. One that no attempt has is accepted, and drops nothing.
- A reason's `retried`, and how many options it has, don't depend on `never_after`. An episode whose only scheduled attempts came after a card update wasn't retried.
- `prompted_hours` is measured exactly, and both ends are included. So a retry that's refused at the instant of the payment is credited with it.
- If an episode's latest retry was paid and then wholly reversed, no earlier retry is credited in its place.
- A customer's own payment is credited even if they had cancelled, the episode had lapsed, or an earlier payment of theirs was wholly reversed. That earlier payment and its fees stay out.
- An attempt's or a reversal's `id` has to be unique only among its bill's attempts or reversals. A card update or a cancellation is known by its customer and its time.
- All of a bill's attempts have the same customer and amount. So a retry for part of a bill gets 409 `bill_differs`, and its batch isn't saved.
- A reversal can't be dated before its payment.
- Billing can't correct an event. What's posted stays, and an event that contradicts it is refused.
- There's one currency, one time zone, and one subscription for each customer. Amounts are whole cents, and dates are in UTC.
- An event can't be dated before 1970, or more than a day ahead. One that's dated ahead counts at once.
- A time is kept to the microsecond, and a leap second (`:60`) is refused.
- Ids and reasons are 1 to 100 bytes, and are compared exactly. An amount or a fee is at most 1,000,000,000 cents, and a bill holds 1,000 attempts and reversals.
- A bill whose id can't go in a path, such as `..`, is shown only by `GET /episodes`.
- An unknown field in an event is refused.
- An unknown query parameter is refused after 401, 403 and a body that's too large, and before anything else that's wrong with the values, the body or the bill. Its name is compared once its percent escapes are decoded. One with no name, as in `?=x`, is refused with no `field`.
- A `cursor` is known by its checksum, which is no secret, and it works with any filters or `limit`. If a late event changes an episode's date between two pages, it may be on both or on neither.
- A post that repeats the `idempotency-key` header of one that was accepted in the last day gets the first reply, or 409 `key_reused` if its body differs. Billing may use any number of keys, and each takes about 500 bytes of memory for that day.
- A token can't be in both `BILLING_TOKENS` and `ANALYST_TOKENS`, or the server won't start.
