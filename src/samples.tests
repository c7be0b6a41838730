// The events that the tests post. Unless a test says otherwise, they're about Ann's bill b1, of
// 1000 cents. An attempt is the schedule's and has a fee of 15, and a reversal is whole and has one
// of 100.
import time
import ./bills { Amount, Fee, Initiator, Reason }
import ./episodes { Episode, Patience }
import ./events { AttemptEvent, AttemptResult, CustomerEvent, Event, ReversalEvent }
import ./state { State }

// The tests' calendar: a date in 2026, at 06:00 UTC.
pub fn march(date: Int) -> Moment { Moment.from_seconds(1_772_344_800) + 24h * (date - 1) }
pub fn april(date: Int) -> Moment { march(31 + date) }
pub fn may(date: Int) -> Moment { april(30 + date) }

// The midnight before a simulated server starts, which it does just after 09:00. An episode of 2026
// has lapsed by then, so one that's still open has to be dated from this.
pub const today = Moment.from_seconds(1_803_859_200)

expect time.format(march(1)) == "2026-03-01T06:00:00.000Z"
expect time.format(today) == "2027-03-01T00:00:00.000Z"

pub const funds = "insufficient_funds"

// It's declined for `reason`, or is paid if it has none.
fn attempt(
  id: Str,
  at: Moment,
  bill: Str,
  reason: Reason?,
  by: Initiator,
  customer: Str,
  amount_cents: Amount,
  fee_cents: Fee,
) -> Event {
  result: AttemptResult = if reason is none { :paid } else { :declined }
  :attempt(AttemptEvent { id, bill, customer, amount_cents, at, by, fee_cents, result, reason })
}

pub fn declined(
  id: Str,
  at: Moment,
  bill: Str = "b1",
  reason: Str = funds,
  by: Initiator = :schedule,
  customer: Str = "ann",
  amount_cents: Amount = 1000,
  fee_cents: Fee = 15,
) -> Event {
  attempt(id, at, bill, reason, by, customer, amount_cents, fee_cents)
}

pub fn paid(
  id: Str,
  at: Moment,
  bill: Str = "b1",
  by: Initiator = :schedule,
  customer: Str = "ann",
  amount_cents: Amount = 1000,
  fee_cents: Fee = 15,
) -> Event {
  attempt(id, at, bill, none, by, customer, amount_cents, fee_cents)
}

// Returns a bill's attempts, one a day, with ids from "1". Each is declined for its reason, or is
// paid if it has none.
pub fn daily(
  bill: Str,
  reasons: [Reason?],
  from: Moment = march(1),
  customer: Str = "ann",
) -> List<Event> {
  List.filled_by(reasons.size, index => {
    (id, at) = ("{index + 1}", from + 24h * index)
    reason = reasons[index] else return paid(id, at, bill, customer: customer)
    declined(id, at, bill, reason, customer: customer)
  })
}

pub fn reversal(
  id: Str,
  at: Moment,
  payment: Str,
  amount_cents: Amount = 1000,
  bill: Str = "b1",
  fee_cents: Fee = 100,
) -> Event {
  :reversal(ReversalEvent { id, bill, payment, amount_cents, at, fee_cents })
}

pub fn card_update(at: Moment, customer: Str = "ann") -> Event {
  :card_update(CustomerEvent { customer, at })
}

pub fn cancellation(at: Moment, customer: Str = "ann") -> Event {
  :cancellation(CustomerEvent { customer, at })
}

pub fn state_after(history: [Event]) -> State {
  var state = State {}
  for event in history { _ = events.record(edit state, event) }
  state
}

// Returns every episode as it stands today.
pub fn episodes_after(history: [Event]) -> List<Episode> {
  state = state_after(history)
  patience = Patience { now: today, give_up_after: 24h * 30 }
  state.bills.all().values().filter_map(bill => Episode.of(bill, state, patience))
}

// Eight bills that go eight ways. Only Gus's is still open today. A payment's fee isn't a
// refusal's, so that a figure shows which it took.
pub fn a_month() -> List<Event> {
  [
    // The first retry is paid.
    declined("a1", march(1), "ann-1"),
    paid("a2", march(4), "ann-1", fee_cents: 40),

    // The second retry is paid, and partly refunded.
    declined("a1", march(1), "bo-1", customer: "bo"),
    declined("a2", march(4), "bo-1", customer: "bo"),
    paid("a3", march(9), "bo-1", customer: "bo", fee_cents: 40),
    reversal("r1", march(20), "a3", 300, "bo-1"),

    // The first retry is paid, and charged back.
    declined("a1", march(6), "cy-1", customer: "cy"),
    paid("a2", march(9), "cy-1", customer: "cy", fee_cents: 40),
    reversal("r1", march(20), "a2", 1000, "cy-1"),

    // The second retry is paid, but with a new card.
    declined("a1", march(1), "di-1", "expired", customer: "di"),
    declined("a2", march(4), "di-1", "expired", customer: "di"),
    card_update(march(5), "di"),
    paid("a3", march(9), "di-1", customer: "di", fee_cents: 40),

    // The customer cancels before any retry.
    declined("a1", march(1), "ed-1", "expired", customer: "ed"),
    cancellation(march(2), "ed"),

    // Billing stops after one retry.
    declined("a1", march(1), "fay-1", "expired", customer: "fay"),
    declined("a2", march(4), "fay-1", "expired", customer: "fay"),

    declined("a1", today - 24h * 29, "gus-1", customer: "gus"),
    paid("a1", march(1), "hal-1", customer: "hal", fee_cents: 40),
  ]
}
