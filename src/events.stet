// The route that the billing system posts its events to.
import error
import json { Json }
import server/http { Request, Response, Staff }
import server/verbs { Verbs }
import ./bills { Amount, Attempt, Bill, Conflict, Fee, Id, Initiator, Posted, Reason, Reversal }
import ./state { database, State, Timeline }

pub fn add_routes(edit router: http.Router<Text>) {
  // The slowest batch, which fills one bill with reversed payments, takes about half a second.
  limits = http.Options { max_body: 4 << 20, cpu: 5s }
  router.with(limits, group => group.write("POST /events", post))
}

pub type Event =
  | attempt(AttemptEvent)
  | reversal(ReversalEvent)
  | card_update(CustomerEvent)
  | cancellation(CustomerEvent)

pub Event is Json { tag = :member("type") }

pub type AttemptResult = paid | declined

pub data AttemptEvent {
  id: Id,
  bill: Id,
  customer: Id,
  amount_cents: Amount,
  at: Moment,
  by: Initiator,
  fee_cents: Fee,
  result: AttemptResult,
  reason: Reason?,
}
  where (result is :declined) == (reason is not none),
    "needs a reason if it was declined, and only then"

pub data ReversalEvent {
  id: Id,
  bill: Id,
  payment: Id,
  amount_cents: Amount,
  at: Moment,
  fee_cents: Fee,
}

pub data CustomerEvent { customer: Id, at: Moment }

fn Event.at(self) -> Moment {
  match self {
    :attempt(attempt) => attempt.at
    :reversal(reversal) => reversal.at
    :card_update(action) | :cancellation(action) => action.at
  }
}

type Events = List<Event> where it.size <= 1000
data Batch is Json { events: Events }
data Receipt is Json { added: Int = 0, repeated: Int = 0 }

// An event can't be taken back, so one with a mistyped year would spoil its episode for good. The
// extra day allows for a billing system whose clock or time zone is off.
fn is_plausible(at: Moment, now: Moment) -> Bool { Moment.epoch() <= at <= now + 24h }

// Saves all of the events, or none of them.
fn post(caller: Staff<Text>, request: Request, batch: Batch) -> Response {
  database.write(request, caller, (state, tx) => {
    var receipt = Receipt {}
    for index, event in batch.events {
      if not is_plausible(event.at(), tx.now) {
        invalid = error.bad_request("must be from 1970 on, and not in the future")
        fail error.with_field(invalid, "events[{index}].at")
      }

      posted = record(edit state, event) catch conflict {
        fail error.with_field(conflict_error(conflict), "events[{index}]")
      }

      match posted {
        :added => receipt.added += 1
        :repeated => receipt.repeated += 1
      }
    }

    http.json_of(200, receipt)
  })
}

pub fn record(edit state: State, event: Event) -> Posted {
  match event {
    :attempt(attempt) => record_attempt(edit state, attempt)
    :reversal(reversal) => record_reversal(edit state, reversal)
    :card_update(update) => record_on(edit state.card_updates, update)
    :cancellation(cancellation) => record_on(edit state.cancellations, cancellation)
  }
}

fn record_attempt(edit state: State, event: AttemptEvent) -> Posted {
  AttemptEvent { id, customer, amount_cents, at, by, fee_cents, reason, .. } = event
  var bill = state.bills.get(event.bill) else Bill { customer, amount_cents }
  if bill.customer != customer or bill.amount_cents != amount_cents { fail Conflict.bill_differs }

  posted = bill.add_attempt(Attempt { id, at, by, fee_cents, refusal: reason })
  if posted is :added { state.bills.put(event.bill, bill) }
  posted
}

fn record_reversal(edit state: State, event: ReversalEvent) -> Posted {
  ReversalEvent { id, payment, amount_cents, at, fee_cents, .. } = event
  var bill = state.bills.get(event.bill) else fail Conflict.no_such_payment
  posted = bill.add_reversal(Reversal { id, payment, at, amount_cents, fee_cents })
  if posted is :added { state.bills.put(event.bill, bill) }
  posted
}

fn record_on(edit timeline: Timeline, event: CustomerEvent) -> Posted {
  if timeline.has((event.customer, event.at)) { return :repeated }
  timeline.insert((event.customer, event.at), ())
  :added
}

fn conflict_error(conflict: Conflict) -> error.Error {
  match conflict {
    :id_reused => error.conflict("has the id of a different event of its bill", code: "id_reused")
    :bill_differs =>
      error.conflict("gives its bill another customer or amount", code: "bill_differs")
    :bill_full => error.conflict("is one more than a bill can hold", code: "bill_full")
    :no_such_payment =>
      error.conflict("reverses no earlier payment of its bill", code: "no_such_payment")
    :over_reversed =>
      error.conflict("takes back more than is left of its payment", code: "over_reversed")
  }
}
