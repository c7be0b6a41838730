// Asks the real server about bills that are refused or paid again while a payment stands, as the
// owner's worked examples do.
import server/scenarios { kill, start }
import ./bills { Amount, Initiator, Reason }
import ./client { get, post, with_server }
import ./events { AttemptEvent, Event, ReversalEvent }
import ./stopping_cases { march }

with scenarios

fn april(date: Int) -> Moment { march(31 + date) }
fn may(date: Int) -> Moment { april(30 + date) }

fn attempt(id: Str, at: Moment, reason: Reason?, by: Initiator) -> Event {
  :attempt(AttemptEvent {
    id,
    bill: "a",
    customer: "a",
    amount_cents: 1000,
    at,
    by,
    fee_cents: 15,
    result: if reason is none { :paid } else { :declined },
    reason,
  })
}

fn refused(id: Str, at: Moment) -> Event { attempt(id, at, "insufficient_funds", :schedule) }
fn paid(id: Str, at: Moment, by: Initiator = :schedule) -> Event { attempt(id, at, none, by) }

fn reversal(payment: Str, at: Moment, amount_cents: Amount = 1000) -> Event {
  :reversal(ReversalEvent { id: "{at}", bill: "a", payment, amount_cents, at, fee_cents: 100 })
}

fn save(batch: [Event]) {
  for event in batch { expect post([event]).int_at("added") == 1 }
}

fn total(field: Str, query: Str = "") -> Int {
  get("/reports/summary?{query}").int_at("total.{field}")
}

fn attempt_ids() -> List<Text> {
  reply = get("/episodes/a")
  List.filled_by(reply.int_at("attempts.size"), index => reply.text_at("attempts.{index}.id"))
}

fn slot(index: Int) -> Text { get("/episodes/a").json_at("attempts.{index}.slot") }

fn ending() -> (Text, Text) {
  reply = get("/episodes/a")
  (reply.text_at("outcome"), reply.text_at("ended_at"))
}

test "a bill that's refused while it's paid fails only when it's refused after the chargeback" {
  restarts = each(false, true)
  with_server(() => {
    save([paid("1", march(1)), refused("2", march(2)), reversal("1", april(30))])
    expect get("/episodes/a").status() == 404
    expect total("episodes") == 0 and total("fees_cents") == 0

    save([refused("3", april(30))])
    if restarts {
      kill()
      start([])
    }

    expect attempt_ids() == ["3"]
    expect get("/episodes/a").text_at("failed_at") == "2026-04-30T06:00:00.000Z"
    expect ending() == ("lapsed", "2026-05-30T06:00:00.000Z")
    expect total("cents.lost") == 1000 and total("fees_cents") == 15
    expect total("episodes", "through=2026-03-31") == 0
    expect total("episodes", "from=2026-04-30") == 1
  })
}

test "a stray refusal after a paid retry is no retry, and doesn't turn a chargeback into a lapse" {
  with_server(() => {
    save([refused("1", march(1)), paid("2", march(2)), refused("3", march(3))])
    save([reversal("2", april(30))])
    expect attempt_ids() == ["1", "2"] and ending() == ("reversed", "2026-04-30T06:00:00.000Z")
    expect total("cents.lost") == 1000 and total("fees_cents") == 130
    retries = get("/reports/retries")
    expect retries.int_at("rows.size") == 1 and retries.int_at("rows.0.group.attempt") == 2

    save([paid("4", may(1))])
    expect slot(2) == `{"number":3,"delay_days":60}`
    expect ending().0 == "retry" and total("fees_cents") == 145
  })
}

test "a payment stands until the last of it is reversed, whatever order that's posted in" {
  var attempts = [
    refused("1", march(1)),
    paid("2", march(2)),
    refused("3", march(4)),
    refused("4", march(6)),
  ]
  var reversals = [reversal("2", march(3), 400), reversal("2", march(5), 600)]
  if each(false, true) {
    attempts.reverse()
    reversals.reverse()
  }

  with_server(() => {
    save(attempts)
    save(reversals)
    expect attempt_ids() == ["1", "2", "4"] and slot(2) == `{"number":3,"delay_days":4}`
    expect ending() == ("lapsed", "2026-04-05T06:00:00.000Z") and total("fees_cents") == 245
  })
}

test "a bill that's paid twice is reversed only when both payments have been taken back" {
  with_server(() => {
    save([refused("1", march(1)), paid("2", march(2)), paid("3", march(3), by: :customer)])
    save([reversal("2", april(30))])
    expect ending().0 == "own_payment" and total("cents.recovered") == 1000

    save([reversal("3", march(4))])
    expect ending() == ("reversed", "2026-04-30T06:00:00.000Z")
  })
}
