// Short ways to write events, for the tests. They're about Ann's bill of 1000 cents, unless they
// say otherwise.
import ./bills { Amount, Initiator }
import ./episodes { Episode, Patience }
import ./events { AttemptEvent, CustomerEvent, Event, ReversalEvent }
import ./state { State }

// Returns the start of a day of January 2027. A simulated server starts on day 60.
pub fn day(number: Int) -> Moment { Moment.from_seconds(1_798_761_600) + 24h * (number - 1) }

pub fn declined(
  id: Str,
  at: Moment,
  bill: Str = "b1",
  reason: Str = "no_funds",
  by: Initiator = :schedule,
  customer: Str = "ann",
  amount_cents: Amount = 1000,
) -> Event {
  :attempt(AttemptEvent {
    id,
    bill,
    customer,
    amount_cents,
    at,
    by,
    fee_cents: 10,
    result: :declined,
    reason,
  })
}

pub fn paid(
  id: Str,
  at: Moment,
  bill: Str = "b1",
  by: Initiator = :schedule,
  customer: Str = "ann",
  amount_cents: Amount = 1000,
) -> Event {
  :attempt(AttemptEvent {
    id,
    bill,
    customer,
    amount_cents,
    at,
    by,
    fee_cents: 30,
    result: :paid,
    reason: none,
  })
}

pub fn reversal(
  id: Str,
  at: Moment,
  payment: Str,
  amount_cents: Amount,
  bill: Str = "b1",
) -> Event {
  :reversal(ReversalEvent { id, bill, payment, amount_cents, at, fee_cents: 500 })
}

pub fn card_update(at: Moment, customer: Str = "ann") -> Event {
  :card_update(CustomerEvent { customer, at })
}

pub fn cancellation(at: Moment, customer: Str = "ann") -> Event {
  :cancellation(CustomerEvent { customer, at })
}

pub fn state_after(history: [Event]) -> State {
  var state = State {}
  for event in history { _ = events.record(edit state, event) }
  state
}

// Returns every episode as it stands on day 60.
pub fn episodes_after(history: [Event]) -> List<Episode> {
  state = state_after(history)
  patience = Patience { now: day(60), give_up_after: 24h * 30 }
  state.bills.all().values().filter_map(bill => Episode.of(bill, state, patience))
}

// Eight bills that go eight ways. Only Gus's is still open on day 60.
pub fn a_month() -> List<Event> {
  [
    // The first retry is paid.
    declined("a1", day(1), "ann-1"),
    paid("a2", day(4), "ann-1"),

    // The second retry is paid, and partly refunded.
    declined("a1", day(1), "bo-1", customer: "bo"),
    declined("a2", day(4), "bo-1", customer: "bo"),
    paid("a3", day(9), "bo-1", customer: "bo"),
    reversal("r1", day(20), "a3", 300, "bo-1"),

    // The first retry is paid, and charged back.
    declined("a1", day(6), "cy-1", customer: "cy"),
    paid("a2", day(9), "cy-1", customer: "cy"),
    reversal("r1", day(20), "a2", 1000, "cy-1"),

    // The second retry is paid, but with a new card.
    declined("a1", day(1), "di-1", "expired", customer: "di"),
    declined("a2", day(4), "di-1", "expired", customer: "di"),
    card_update(day(5), "di"),
    paid("a3", day(9), "di-1", customer: "di"),

    // The customer cancels before any retry.
    declined("a1", day(1), "ed-1", "expired", customer: "ed"),
    cancellation(day(2), "ed"),

    // Billing stops after one retry.
    declined("a1", day(1), "fay-1", "expired", customer: "fay"),
    declined("a2", day(4), "fay-1", "expired", customer: "fay"),

    declined("a1", day(31), "gus-1", customer: "gus"),
    paid("a1", day(1), "hal-1", customer: "hal"),
  ]
}
