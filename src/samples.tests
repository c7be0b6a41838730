// Short ways to write events, for the tests. They're about Ann's bill of 1000 cents, unless they
// say otherwise.
import ./bills { Amount, Initiator }
import ./events { AttemptEvent, CustomerEvent, Event, ReversalEvent }
import ./state { State }

// Returns the start of a day of January 2027. A simulated server starts on day 60.
pub fn day(number: Int) -> Moment { Moment.from_seconds(1_798_761_600) + 24h * (number - 1) }

pub fn declined(
  id: Str,
  at: Moment,
  bill: Str = "b1",
  reason: Str = "no_funds",
  by: Initiator = :schedule,
  customer: Str = "ann",
) -> Event {
  :attempt(AttemptEvent {
    id,
    bill,
    customer,
    amount_cents: 1000,
    at,
    by,
    fee_cents: 10,
    result: :declined,
    reason,
  })
}

pub fn paid(
  id: Str,
  at: Moment,
  bill: Str = "b1",
  by: Initiator = :schedule,
  customer: Str = "ann",
) -> Event {
  :attempt(AttemptEvent {
    id,
    bill,
    customer,
    amount_cents: 1000,
    at,
    by,
    fee_cents: 30,
    result: :paid,
    reason: none,
  })
}

pub fn reversal(
  id: Str,
  at: Moment,
  payment: Str,
  amount_cents: Amount,
  bill: Str = "b1",
) -> Event {
  :reversal(ReversalEvent { id, bill, payment, amount_cents, at, fee_cents: 500 })
}

pub fn card_update(at: Moment, customer: Str = "ann") -> Event {
  :card_update(CustomerEvent { customer, at })
}

pub fn cancellation(at: Moment, customer: Str = "ann") -> Event {
  :cancellation(CustomerEvent { customer, at })
}

pub fn state_after(history: [Event]) -> State {
  var state = State {}
  for event in history { _ = events.record(edit state, event) }
  state
}
