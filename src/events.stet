// The route that the billing system posts its events to.
import error
import json { Json }
import server/http { Request, Response, Staff }
import server/verbs { Verbs }
import ./bills { Amount, Attempt, Bill, Conflict, Fee, Id, Initiator, Posted, Reason, Reversal }
import ./query { Understood }
import ./state { database, State, Timeline }

pub fn add_routes(edit router: http.Router<Text>) {
  // The slowest batch, which adds to bills that are full of reversed payments, takes about 3 s.
  limits = http.Options { max_body: 4 << 20, cpu: 5s }
  router.with(limits, group => group.write("POST /events", post_events))
}

pub type Event =
  | attempt(AttemptEvent)
  | reversal(ReversalEvent)
  | card_update(CustomerEvent)
  | cancellation(CustomerEvent)

pub Event is Json { tag = :member("type") }

pub type AttemptResult = paid | declined

pub data AttemptEvent {
  id: Id,
  bill: Id,
  customer: Id,
  amount_cents: Amount,
  at: Moment,
  by: Initiator,
  fee_cents: Fee,
  result: AttemptResult,
  reason: Reason?,
}
  where (result is :declined) == (reason is not none),
    "needs a reason if it was declined, and only then"

pub data ReversalEvent {
  id: Id,
  bill: Id,
  payment: Id,
  amount_cents: Amount,
  at: Moment,
  fee_cents: Fee,
}

pub data CustomerEvent { customer: Id, at: Moment }

fn Event.at(self) -> Moment {
  match self {
    :attempt(attempt) => attempt.at
    :reversal(reversal) => reversal.at
    :card_update(action) | :cancellation(action) => action.at
  }
}

type Events = List<Event> where it.size <= 1000
data Batch is Json { events: Events }
data Receipt is Json { added: Int = 0, repeated: Int = 0 }

// An event can't be taken back, so one with a mistyped year would spoil its episode for good. The
// extra day allows for a billing system whose clock or time zone is off.
fn is_plausible(at: Moment, now: Moment) -> Bool { Moment.epoch() <= at <= now + 24h }

// Saves all of the events, or none of them.
fn post_events(caller: Staff<Text>, _: Understood, request: Request, batch: Batch) -> Response {
  database.write(request, caller, (state, tx) => {
    http.json_of(200, record_all(edit state, batch.events, tx.now))
  })
}

spec fn is_stored(state: State, event: Event) -> Bool {
  match event {
    :attempt(it) => state.bills.row(it.bill) is some(bill)
      and bill.customer == it.customer
      and bill.amount_cents == it.amount_cents
      and bill.attempts.has(Attempt {
        id: it.id,
        at: it.at,
        by: it.by,
        fee_cents: it.fee_cents,
        refusal: it.reason,
      })
    :reversal(it) => state.bills.row(it.bill) is some(bill) and bill.reversals.has(Reversal {
      id: it.id,
      payment: it.payment,
      at: it.at,
      amount_cents: it.amount_cents,
      fee_cents: it.fee_cents,
    })
    :card_update(it) => state.card_updates.row((it.customer, it.at)) is not none
    :cancellation(it) => state.cancellations.row((it.customer, it.at)) is not none
  }
}

fn record_all(edit state: State, batch: [Event], now: Moment) -> Receipt {
  // What's stored is what was stored before, and the batch's events just as they were posted.
  claim if succeeds {
    every event: Event {
      is_stored(state, event) == (is_stored(old state, event) or batch.has(event))
    }
  }

  claim if succeeds { result.added + result.repeated == batch.size }

  var receipt = Receipt {}
  for index, event in batch {
    if not is_plausible(event.at(), now) {
      invalid = error.bad_request("must be from 1970 on, and not in the future")
      fail error.with_field(invalid, "events[{index}].at")
    }

    posted = record(edit state, event) catch conflict {
      fail error.with_field(conflict_error(conflict), "events[{index}]")
    }

    match posted {
      :added => receipt.added += 1
      :repeated => receipt.repeated += 1
    }
  }

  receipt
}

pub fn record(edit state: State, event: Event) -> Posted {
  claim if succeeds {
    every other: Event {
      is_stored(state, other) == (is_stored(old state, other) or other == event)
    }
  }

  // An event that's already stored is never refused, and changes nothing.
  claim if succeeds { (result is :repeated) == is_stored(old state, event) }
  claim if (old state).is_valid() and is_stored(old state, event) {
    succeeds and identical(state, old state)
  }

  match event {
    :attempt(attempt) => record_attempt(edit state, attempt)
    :reversal(reversal) => record_reversal(edit state, reversal)
    :card_update(update) => record_on(edit state.card_updates, update)
    :cancellation(cancellation) => record_on(edit state.cancellations, cancellation)
  }
}

fn record_attempt(edit state: State, event: AttemptEvent) -> Posted {
  AttemptEvent { id, customer, amount_cents, at, by, fee_cents, reason, .. } = event
  var bill = state.bills.get(event.bill) else Bill { customer, amount_cents }
  if bill.customer != customer or bill.amount_cents != amount_cents { fail Conflict.bill_differs }

  posted = bill.add_attempt(Attempt { id, at, by, fee_cents, refusal: reason })
  if posted is :added { state.bills.put(event.bill, bill) }
  posted
}

fn record_reversal(edit state: State, event: ReversalEvent) -> Posted {
  ReversalEvent { id, payment, amount_cents, at, fee_cents, .. } = event
  var bill = state.bills.get(event.bill) else fail Conflict.no_such_payment
  posted = bill.add_reversal(Reversal { id, payment, at, amount_cents, fee_cents })
  if posted is :added { state.bills.put(event.bill, bill) }
  posted
}

fn record_on(edit timeline: Timeline, event: CustomerEvent) -> Posted {
  if timeline.has((event.customer, event.at)) { return :repeated }
  timeline.insert((event.customer, event.at), ())
  :added
}

fn conflict_error(conflict: Conflict) -> error.Error {
  match conflict {
    :id_reused => error.conflict("has the id of a different event of its bill", code: "id_reused")
    :bill_differs =>
      error.conflict("gives its bill another customer or amount", code: "bill_differs")
    :bill_full => error.conflict("is one more than a bill can hold", code: "bill_full")
    :no_such_payment =>
      error.conflict("reverses no earlier payment of its bill", code: "no_such_payment")
    :over_reversed =>
      error.conflict("takes back more than is left of its payment", code: "over_reversed")
  }
}
