// These tests run the real server on a simulated network, disk and clock.
import tasks
import server/scenarios {
  Reply, TestClient, anonymous, checkpoint, kill, move_clock, start, start_command,
}
import ./client {
  analyst_token, billing_token, body_of, get, post, post_json, save, with_server, with_token,
}
import ./events { Event }
import ./replies { bills_on, is_refused }
import ./samples {
  a_month, cancellation, card_update, daily, declined, funds, march, paid, reversal, today,
}

with scenarios

// The other tests have the program write its own events, and wouldn't notice a renamed field.
test "an event is read as README.md writes it" {
  with_server(() => {
    by_hand = """
      \{"events": [
        \{"type": "attempt", "bill": "b1", "id": "1", "customer": "ann", "amount_cents": 1000,
         "at": "2026-03-01T06:00:00Z", "by": "schedule", "fee_cents": 15,
         "result": "declined", "reason": "insufficient_funds"},
        \{"type": "attempt", "bill": "b1", "id": "2", "customer": "ann", "amount_cents": 1000,
         "at": "2026-03-02T06:00:00Z", "by": "schedule", "fee_cents": 15, "result": "paid"},
        \{"type": "card_update", "customer": "ann", "at": "2026-03-03T06:00:00Z"}]}
      """

    expect post_json(by_hand).int_at("added") == 3
    expect post(daily("b1", [funds, none]) + [card_update(march(3))]).int_at("repeated") == 3
  })
}

test "an attempt survives a crash, and is known when it's posted again" {
  with_server(() => {
    expect post([declined("a1", march(1))]).body == `{"added":1,"repeated":0}`
    kill()
    start([])
    expect post([declined("a1", march(1)), paid("a2", march(2))]).body == `{"added":1,"repeated":1}`
  })
}

fn post_with_key(key: Str, batch: [Event]) -> Reply {
  billing = with_token(billing_token).with_header("idempotency-key", key)
  billing.post("/events", body_of(batch))
}

test "a repeated idempotency key gets the first reply, unless that was a refusal or a day ago" {
  with_server(() => {
    refund = [reversal("r1", march(2), "a1", 100)]
    expect post_with_key("k1", refund).text_at("error") == "no_such_payment"
    save([paid("a1", march(1))])
    expect post_with_key("k1", refund).body == `{"added":1,"repeated":0}`
    expect post_with_key("k1", refund).body == `{"added":1,"repeated":0}`
    expect post_with_key("k1", [card_update(march(3))]).text_at("error") == "key_reused"
    move_clock(25h)
    expect post_with_key("k1", refund).body == `{"added":0,"repeated":1}`
  })
}

test "a batch with a contradiction saves nothing, and says which event it is" {
  with_server(() => {
    reply = post([declined("a1", march(1)), paid("a1", march(1))])
    expect is_refused(reply, "events[1]", 409, "id_reused")
    expect post([declined("a1", march(1))]).int_at("added") == 1
  })
}

test "a bill keeps its customer and its amount" {
  with_server(() => {
    save([declined("a1", march(1))])
    expect post([paid("a2", march(2), customer: "bo")]).text_at("error") == "bill_differs"
    expect post([paid("a2", march(2), amount_cents: 1001)]).text_at("error") == "bill_differs"
  })
}

test "an attempt that's incomplete or out of range is refused" {
  (good, bad) = each(
    (`"amount_cents":1000`, `"amount_cents":0`),
    (`"amount_cents":1000`, `"amount_cents":9.99`),
    (`"amount_cents":1000`, `"amount_cents":1000,"currency":"EUR"`),
    (`"fee_cents":15`, `"fee_cents":-1`),
    (`"fee_cents":15,`, ""),
    (`"by":"schedule",`, ""),
    (`,"reason":"insufficient_funds"`, ""),
    (`"declined"`, `"paid"`),
    (`"b1"`, `""`),
    ("2026-03-01", "2026-02-30"),
    ("2026-03-01T06:00:00.000Z", "0000-01-01T00:00:00+23:59"),
  )

  with_server(() => {
    expect post_json(body_of([declined("a1", march(1))]).replace(good, bad)).status() == 400
  })
}

test "an event may be dated up to a day ahead" {
  with_server(() => {
    expect post([declined("a1", today + 24h)]).status() == 200
    expect is_refused(post([declined("a2", today + 48h)]), "events[0].at")
  })
}

test "every kind of event has to be dated from 1970 to a day ahead" {
  at = each(Moment.epoch() - 1us, today + 48h)
  with_server(() => {
    expect post([paid("a1", Moment.epoch())]).status() == 200
    for event in [paid("a2", at), reversal("r1", at, "a1", 1), card_update(at), cancellation(at)] {
      expect is_refused(post([card_update(march(1)), event]), "events[1].at")
    }

    expect post([card_update(march(1))]).int_at("added") == 1
  })
}

test "when two requests post the same attempt at once, it's added once" {
  with_server(() => {
    added = simulate(only: [], () => {
      tasks.map_index(2, _ => post([declined("a1", march(1))]).int_at("added"))
    })

    expect added.sum() == 1
  })
}

test "only the billing system can post events" {
  with_server(() => {
    body = `{"events":[]}`
    expect anonymous().post("/events", body).status() == 401
    expect with_token("a-token-that-nobody-was-given").post("/events", body).status() == 401
    expect with_token(analyst_token).post("/events", body).status() == 403
    expect with_token(billing_token).post("/events", body).status() == 200
  })
}

test "the server won't start if an analyst has one of billing's tokens" {
  name = each("ada", "billing")
  tokens = [
    "BILLING_TOKENS=spare:a-spare-token-for-billing,billing:{billing_token}",
    "ANALYST_TOKENS=bo:{analyst_token},{name}:{billing_token}",
  ]

  scenarios.run(main, autostart: false, settings: tokens, () => {
    since = checkpoint()
    expect start_command("").wait_for_exit(10s) == 2
    expect since.was_logged("can't share a token")
  })
}

test "an analyst who has billing's name still can't post" {
  tokens = ["BILLING_TOKENS=billing:{billing_token}", "ANALYST_TOKENS=billing:{analyst_token}"]
  scenarios.run(main, settings: tokens, () => {
    expect post([]).status() == 200
    expect with_token(analyst_token).post("/events", `{"events":[]}`).status() == 403
  })
}

test "a reversal needs a payment that came before it" {
  with_server(() => {
    save([declined("a1", march(1)), paid("a2", march(4))])
    for unfounded in [
      reversal("r1", march(5), "a2", 100, bill: "b2"),
      reversal("r1", march(5), "a3", 100),
      reversal("r1", march(5), "a1", 100),
      reversal("r1", march(3), "a2", 100),
    ] {
      expect post([unfounded]).text_at("error") == "no_such_payment"
    }

    expect post([reversal("r1", march(4), "a2", 100)]).int_at("added") == 1
  })
}

test "reversals take back the whole of a payment at most, and each only once" {
  with_server(() => {
    save([paid("a1", march(1)), reversal("r1", march(2), "a1", 600)])
    expect post([reversal("r1", march(2), "a1", 600)]).int_at("repeated") == 1
    expect post([reversal("r1", march(2), "a1", 100)]).text_at("error") == "id_reused"
    expect post([reversal("r2", march(3), "a1", 401)]).text_at("error") == "over_reversed"
    expect post([reversal("r2", march(3), "a1", 400)]).int_at("added") == 1
  })
}

test "when two reversals at once would take back too much, one is refused" {
  with_server(() => {
    save([paid("a1", march(1))])
    statuses = simulate(only: [], () => {
      tasks.map_index(2, i => post([reversal("r{i}", march(2), "a1", 600)]).status())
    })

    expect statuses.has(200) and statuses.has(409)
  })
}

test "a card update or a cancellation is known by its customer and its time" {
  with_server(() => {
    batch = [
      card_update(march(1)),
      card_update(march(2)),
      card_update(march(1), "bo"),
      cancellation(march(1)),
    ]
    expect post(batch).body == `{"added":4,"repeated":0}`
    expect post(batch).body == `{"added":0,"repeated":4}`

    in_another_zone =
      `{"events":[{"type":"card_update","customer":"ann","at":"2026-02-28T22:00:00-08:00"}]}`
    expect post_json(in_another_zone).int_at("repeated") == 1
  })
}

test "only analysts and the billing system can read" {
  with_server(() => {
    save([declined("a1", march(1))])
    for path in [
      "/episodes", "/episodes/b1", "/reports/summary", "/reports/retries",
      "/reports/unprofitable-retries", "/reports/stopping",
    ] {
      expect anonymous().get(path).status() == 401
      expect with_token("a-token-that-nobody-was-given").get(path).status() == 401
      expect get(path).status() == 200 and with_token(billing_token).get(path).status() == 200
    }
  })
}

test "an episode shows its attempts and how it ended" {
  with_server(() => {
    save([
      declined("a1", march(1), "2026/03"),
      paid("a2", march(4), "2026/03", fee_cents: 40),
      paid("a1", march(1)),
    ])
    expect get("/episodes/2026%2F03").body
      == [
        `{"bill":"2026/03","ended_by":"retry","customer":"ann","reason":"insufficient_funds",`,
        `"failed_at":"2026-03-01T06:00:00.000Z","outcome":"retry",`,
        `"ended_at":"2026-03-04T06:00:00.000Z",`,
        `"cents":{"failed":1000,"recovered":1000,"lost":0,"open":0},"attempts":[`,
        `{"id":"a1","at":"2026-03-01T06:00:00.000Z","role":"first_refusal","refusal":"insufficient_funds",`,
        `"recovered_cents":0,"reversed_cents":0,"fees_cents":15},`,
        `{"id":"a2","at":"2026-03-04T06:00:00.000Z","role":"retry",`,
        `"slot":{"number":2,"delay_days":3},`,
        `"recovered_cents":1000,"reversed_cents":0,"fees_cents":40}]}`,
      ].join("")

    expect get("/episodes/b1").status() == 404 and get("/episodes/b2").status() == 404
  })
}

test "a card update that's posted late takes the credit from the retry" {
  with_server(() => {
    save([declined("a1", march(1)), paid("a2", march(4))])
    expect get("/episodes/b1").text_at("ended_by") == "retry"
    save([card_update(march(3))])
    expect get("/episodes/b1").text_at("ended_by") == "customer"
  })
}

fn is_shown_everywhere_as(outcome: Str) -> Bool {
  get("/episodes/b1").text_at("outcome") == outcome
    and bills_on(get("/episodes?outcome={outcome}")) == ["b1"]
    and get("/reports/summary").int_at("total.cents.open")
      == if outcome == "open" { 1000 } else { 0 }
}

test "a quiet episode lapses as time passes, after as many days as the setting says" {
  with_server(() => {
    save([declined("a1", today - 24h * 29)])
    expect is_shown_everywhere_as("open")
    move_clock(24h)
    expect is_shown_everywhere_as("lapsed")
    kill()
    start(["GIVE_UP_DAYS=31"])
    expect is_shown_everywhere_as("open")
  })
}

test "episodes are listed by date, filtered and in pages" {
  with_server(() => {
    midnight = march(3) - 6h
    save([
      declined("a1", midnight, "b1"),
      declined("a1", midnight - 1us, "b2", reason: "expired"),
      declined("a2", march(9), "b3"),
      paid("a3", march(12), "b3"),
      paid("a1", march(1), "b4"),
    ])

    expect bills_on(get("/episodes")) == ["b2", "b1", "b3"]
    save([declined("a1", march(1), "b3")])
    expect bills_on(get("/episodes")) == ["b3", "b2", "b1"]
    expect bills_on(get("/episodes?reason=insufficient_funds")) == ["b3", "b1"]
    expect bills_on(get("/episodes?outcome=lapsed")) == ["b2", "b1"]
    expect bills_on(get("/episodes?from=2026-03-02&through=2026-03-02")) == ["b2"]
    expect bills_on(get("/episodes?limit=2")) == ["b3", "b2"]
    next = get("/episodes?limit=2").text_at("next")
    expect bills_on(get("/episodes?limit=2&cursor={next}")) == ["b1"]
    for query in ["from=2026-03-03&through=2026-03-02", "from=today", "outcome=won", "limit=0"] {
      expect get("/episodes?{query}").status() == 400
    }
  })
}

test "times a microsecond apart are still apart after a restart" {
  with_server(() => {
    batch = [declined("a1", march(1)), paid("a2", march(4) + 1us), card_update(march(4) + 2us)]
    save(batch)
    kill()
    start([])
    expect post(batch).int_at("repeated") == 3
    expect get("/episodes/b1").text_at("outcome") == "retry"
  })
}

test "the summary covers the selected episodes" {
  with_server(() => {
    expect get("/reports/summary").json_at("total.cents")
      == `{"failed":0,"recovered":0,"lost":0,"open":0}`
    save(a_month())
    expect get("/reports/summary").int_at("by_reason.expired.episodes") == 3
    expect get("/reports/summary?reason=insufficient_funds&through=2026-03-06")
        .json_at("total.cents")
      == `{"failed":3000,"recovered":1700,"lost":1300,"open":0}`
  })
}

test "retries are reported by reason and attempt, unless the analyst says otherwise" {
  with_server(() => {
    expect get("/reports/retries").body == `{"rows":[]}`
    save(a_month())
    expect get("/reports/retries").json_at("rows.1")
      == [
        `{"group":{"reason":"expired","attempt":3},"success_rate":null,"net_cents":0,"retries":0,`,
        `"succeeded":0,"recovered_cents":0,"reversed_cents":0,"fees_cents":0,"after_card_update":1}`,
      ].join("")

    reply = get("/reports/retries?by=day_of_month&by=delay&reason=insufficient_funds")
    expect reply.json_at("rows.0.group") == `{"delay_days":3,"day_of_month":4}`
    expect reply.contains(`"success_rate":0.5000`)
    expect get("/reports/retries?by=weekday").status() == 400
  })
}

test "the retries that cost more than they recover are listed, worst first" {
  with_server(() => {
    save(a_month())
    reply = get("/reports/unprofitable-retries?by=reason&by=attempt&by=day_of_month")
    expect reply.int_at("rows.size") == 2 and reply.int_at("net_cents") == -170
    expect reply.json_at("rows.0.group")
      == `{"reason":"insufficient_funds","attempt":2,"day_of_month":9}`
    expect reply.json_at("rows.1.group") == `{"reason":"expired","attempt":2,"day_of_month":4}`
  })
}

test "a retry report's dates are those of the first refusal, and not of the retry" {
  path = each("/reports/retries", "/reports/unprofitable-retries")
  with_server(() => {
    midnight = march(2) - 6h
    for bill, at in [midnight - 1us, midnight, midnight + 24h - 1us, midnight + 24h] {
      save([declined("a1", at, "b{bill}"), declined("a2", march(9), "b{bill}")])
    }

    expect get("{path}?from=2026-03-02").int_at("rows.0.retries") == 3
    expect get("{path}?through=2026-03-02").int_at("rows.0.retries") == 3
    expect get("{path}?from=2026-03-02&through=2026-03-02").int_at("rows.0.retries") == 2
    expect get("{path}?from=2026-03-09").int_at("rows.size") == 0
  })
}

// This runs many times, each with a different fault inside `simulate`: a crash, a power loss, a
// full disk or a failed sync, at each write and sync in turn.
test "whatever fails, a batch is saved whole or not at all, and is counted once" {
  with_server(() => {
    batch = [
      declined("a1", march(1)),
      card_update(march(2)),
      paid("a2", march(4)),
      reversal("r1", march(5), "a2", 300),
    ]
    first_try = simulate(() => post(batch))
    added_again = post(batch).int_at("added")
    expect added_again == 0 or (added_again == 4 and first_try.end is not :status(200))

    summary = get("/reports/summary")
    expect summary.json_at("total.cents") == `{"failed":1000,"recovered":700,"lost":300,"open":0}`
    expect summary.int_at("total.recovered_by_retry_cents") == 0
  })
}

test "a report never sees half of a batch" {
  with_server(() => {
    save([declined("a1", march(1))])
    replies = simulate(only: [], () => tasks.map_index(3, i => {
      if i == 1 {
        post([paid("a2", march(4)), card_update(march(2))])
      } else {
        get("/reports/summary")
      }
    }))

    for i in [0, 2] {
      expect replies[i].int_at("total.recovered_by_retry_cents") == 0
    }
  })
}
