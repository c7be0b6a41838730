// Sends the real server query parameters that its routes do and don't take.
import server/scenarios { Reply, anonymous }
import ./client { analyst_token, billing_token, get, post_json, with_server, with_token }

with scenarios

// Ann's bill fails in March and is paid by a retry. Bo's fails in May, and so does its retry.
const two_bills = """
  [\{"type": "attempt", "bill": "b1", "id": "1", "customer": "ann", "amount_cents": 1299,
    "at": "2026-03-28T06:00:00Z", "by": "schedule", "fee_cents": 15,
    "result": "declined", "reason": "insufficient_funds"},
   \{"type": "attempt", "bill": "b1", "id": "2", "customer": "ann", "amount_cents": 1299,
    "at": "2026-04-01T06:00:00Z", "by": "schedule", "fee_cents": 15, "result": "paid"},
   \{"type": "attempt", "bill": "b2", "id": "1", "customer": "bo", "amount_cents": 799,
    "at": "2026-05-10T06:00:00Z", "by": "schedule", "fee_cents": 15,
    "result": "declined", "reason": "expired_card"},
   \{"type": "attempt", "bill": "b2", "id": "2", "customer": "bo", "amount_cents": 799,
    "at": "2026-05-13T06:00:00Z", "by": "schedule", "fee_cents": 15,
    "result": "declined", "reason": "expired_card"}]
  """

const anns_new_card =
  `{"events":[{"type":"card_update","customer":"ann","at":"2026-03-30T12:00:00Z"}]}`

fn with_two_bills(scenario: fn()) {
  with_server(() => {
    expect post_json(two_bills).int_at("added") == 4
    scenario()
  })
}

fn refuses(reply: Reply, name: Str) -> Bool {
  reply.status() == 400
    and reply.text_at("error") == "bad_request"
    and reply.text_at("field") == name
}

test "a summary that's asked for with `to` is refused, and says what to ask with" {
  with_two_bills(() => {
    reply = get("/reports/summary?to=2026-03-31")
    expect refuses(reply, "to")
    expect reply.text_at("message") == "to: is unknown. This route takes reason, from, through"

    march = get("/reports/summary?through=2026-03-31")
    expect march.int_at("total.episodes") == 1
    expect march.json_at("total.cents") == `{"failed":1299,"recovered":1299,"lost":0,"open":0}`
  })
}

test "a route refuses the first parameter that it doesn't take, even if another route does" {
  with_two_bills(() => {
    expect refuses(get("/reports/summary?outcome=retry"), "outcome")
    expect refuses(get("/reports/summary?by=reason"), "by")
    expect refuses(get("/reports/retries?by=delay&group=reason&sort=net"), "group")
    expect refuses(get("/reports/unprofitable-retries?limit=1"), "limit")
    expect refuses(get("/episodes?customer=bo"), "customer")
    expect refuses(get("/episodes/b1?reason=expired_card"), "reason")
  })
}

test "a name is compared exactly, and needs no value to be refused" {
  with_two_bills(() => {
    expect refuses(get("/reports/summary?Reason=expired_card"), "Reason")
    expect refuses(get("/reports/summary?to="), "to") and refuses(get("/reports/summary?to"), "to")
  })
}

test "a route's own parameters are taken, even if they're repeated or empty" {
  with_two_bills(() => {
    listed = get("/episodes?outcome=retry")
    expect listed.int_at("episodes.size") == 1 and listed.text_at("episodes.0.bill") == "b1"

    may = get("/reports/retries?by=reason&by=delay&from=2026-05-01")
    expect may.int_at("rows.size") == 1
    expect may.json_at("rows.0.group") == `{"reason":"expired_card","delay_days":3}`
    expect may.int_at("rows.0.retries") == 1 and may.int_at("rows.0.succeeded") == 0
    expect may.int_at("rows.0.net_cents") == -15

    for query in ["from=", ""] {
      all = get("/reports/summary?{query}")
      expect all.int_at("total.episodes") == 2 and all.int_at("total.cents.failed") == 2098
    }
  })
}

test "a post with a parameter saves nothing" {
  with_two_bills(() => {
    billing = with_token(billing_token)
    expect refuses(billing.post("/events?dry_run=true", anns_new_card), "dry_run")
    expect get("/episodes/b1").text_at("outcome") == "retry"
    expect billing.post("/events", anns_new_card).body == `{"added":1,"repeated":0}`
    expect get("/episodes/b1").text_at("outcome") == "card_update"
  })
}

test "a caller is refused before their parameters, and the health check ignores its own" {
  with_server(() => {
    expect anonymous().get("/reports/summary?to=2026-03-31").status() == 401
    expect anonymous().post("/events?dry_run=true", anns_new_card).status() == 401
    expect with_token(analyst_token).post("/events?dry_run=true", anns_new_card).status() == 403
    expect anonymous().get("/healthz?probe=1").status() == 200
  })
}
