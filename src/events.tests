// What the real server does with the events that are posted to it.
import tasks
import server/scenarios { Reply, kill, move_clock, start }
import ./client { billing_token, body_of, get, post, post_json, save, with_server, with_token }
import ./replies { is_refused }
import ./samples { cancellation, card_update, daily, declined, funds, march, paid, reversal, today }

with scenarios

// The other tests have the program write its own events, and wouldn't notice a renamed field.
test "an event is read as README.md writes it" {
  with_server(() => {
    by_hand = """
      \{"events": [
        \{"type": "attempt", "bill": "b1", "id": "1", "customer": "ann", "amount_cents": 1000,
         "at": "2026-03-01T06:00:00Z", "by": "schedule", "fee_cents": 15,
         "result": "declined", "reason": "insufficient_funds"},
        \{"type": "attempt", "bill": "b1", "id": "2", "customer": "ann", "amount_cents": 1000,
         "at": "2026-03-02T06:00:00Z", "by": "schedule", "fee_cents": 15, "result": "paid"},
        \{"type": "card_update", "customer": "ann", "at": "2026-03-03T06:00:00Z"}]}
      """

    expect post_json(by_hand).int_at("added") == 3
    expect post(daily("b1", [funds, none]) + [card_update(march(3))]).int_at("repeated") == 3
  })
}

test "an attempt survives a crash, and is known when it's posted again" {
  with_server(() => {
    expect post([declined("a1", march(1))]).body == `{"added":1,"repeated":0}`
    kill()
    start([])
    expect post([declined("a1", march(1)), paid("a2", march(2))]).body == `{"added":1,"repeated":1}`
  })
}

fn post_with_key(key: Str, batch: [Event]) -> Reply {
  billing = with_token(billing_token).with_header("idempotency-key", key)
  billing.post("/events", body_of(batch))
}

test "a repeated idempotency key gets the first reply, unless that was a refusal or a day ago" {
  with_server(() => {
    refund = [reversal("r1", march(2), "a1", 100)]
    expect post_with_key("k1", refund).text_at("error") == "no_such_payment"
    save([paid("a1", march(1))])
    expect post_with_key("k1", refund).body == `{"added":1,"repeated":0}`
    expect post_with_key("k1", refund).body == `{"added":1,"repeated":0}`
    expect post_with_key("k1", [card_update(march(3))]).text_at("error") == "key_reused"
    move_clock(25h)
    expect post_with_key("k1", refund).body == `{"added":0,"repeated":1}`
  })
}

test "a batch with a contradiction saves nothing, and says which event it is" {
  with_server(() => {
    reply = post([declined("a1", march(1)), paid("a1", march(1))])
    expect is_refused(reply, "events[1]", 409, "id_reused")
    expect post([declined("a1", march(1))]).int_at("added") == 1
  })
}

test "a bill keeps its customer and its amount" {
  with_server(() => {
    save([declined("a1", march(1))])
    expect post([paid("a2", march(2), customer: "bo")]).text_at("error") == "bill_differs"
    expect post([paid("a2", march(2), amount_cents: 1001)]).text_at("error") == "bill_differs"
  })
}

test "an attempt that's incomplete or out of range is refused" {
  (good, bad) = each(
    (`"amount_cents":1000`, `"amount_cents":0`),
    (`"amount_cents":1000`, `"amount_cents":9.99`),
    (`"amount_cents":1000`, `"amount_cents":1000,"currency":"EUR"`),
    (`"fee_cents":15`, `"fee_cents":-1`),
    (`"fee_cents":15,`, ""),
    (`"by":"schedule",`, ""),
    (`,"reason":"insufficient_funds"`, ""),
    (`"declined"`, `"paid"`),
    (`"b1"`, `""`),
    ("2026-03-01", "2026-02-30"),
    ("2026-03-01T06:00:00.000Z", "0000-01-01T00:00:00+23:59"),
  )

  with_server(() => {
    expect post_json(body_of([declined("a1", march(1))]).replace(good, bad)).status() == 400
  })
}

test "a leap second is refused, and so is the rest of its batch" {
  with_server(() => {
    body = body_of(daily("b1", [funds, funds]))
    reply = post_json(body.replace("2026-03-02T06:00:00.000Z", "2026-03-01T23:59:60Z"))
    expect is_refused(reply, "events[1].at") and get("/episodes/b1").status() == 404
  })
}

test "a reason's size is counted in bytes" {
  with_server(() => {
    body = body_of([declined("a1", march(1))])
    expect post_json(body.replace(funds, "é".repeat(51))).status() == 400
    expect post_json(body.replace(funds, "é".repeat(50))).int_at("added") == 1
  })
}

test "an event may be dated up to a day ahead" {
  with_server(() => {
    expect post([declined("a1", today + 24h)]).status() == 200
    expect is_refused(post([declined("a2", today + 48h)]), "events[0].at")
  })
}

test "every kind of event has to be dated from 1970 to a day ahead" {
  at = each(Moment.epoch() - 1us, today + 48h)
  with_server(() => {
    expect post([paid("a1", Moment.epoch())]).status() == 200
    for event in [paid("a2", at), reversal("r1", at, "a1", 1), card_update(at), cancellation(at)] {
      expect is_refused(post([card_update(march(1)), event]), "events[1].at")
    }

    expect post([card_update(march(1))]).int_at("added") == 1
  })
}

test "when two requests post the same attempt at once, it's added once" {
  with_server(() => {
    added = simulate(only: [], () => {
      tasks.map_index(2, _ => post([declined("a1", march(1))]).int_at("added"))
    })

    expect added.sum() == 1
  })
}

test "a reversal needs a payment that came before it" {
  with_server(() => {
    save([declined("a1", march(1)), paid("a2", march(4))])
    for unfounded in [
      reversal("r1", march(5), "a2", 100, bill: "b2"),
      reversal("r1", march(5), "a3", 100),
      reversal("r1", march(5), "a1", 100),
      reversal("r1", march(3), "a2", 100),
    ] {
      expect post([unfounded]).text_at("error") == "no_such_payment"
    }

    expect post([reversal("r1", march(4), "a2", 100)]).int_at("added") == 1
  })
}

test "reversals take back the whole of a payment at most, and each only once" {
  with_server(() => {
    save([paid("a1", march(1)), reversal("r1", march(2), "a1", 600)])
    expect post([reversal("r1", march(2), "a1", 600)]).int_at("repeated") == 1
    expect post([reversal("r1", march(2), "a1", 100)]).text_at("error") == "id_reused"
    expect post([reversal("r2", march(3), "a1", 401)]).text_at("error") == "over_reversed"
    expect post([reversal("r2", march(3), "a1", 400)]).int_at("added") == 1
  })
}

test "when two reversals at once would take back too much, one is refused" {
  with_server(() => {
    save([paid("a1", march(1))])
    statuses = simulate(only: [], () => {
      tasks.map_index(2, i => post([reversal("r{i}", march(2), "a1", 600)]).status())
    })

    expect statuses.has(200) and statuses.has(409)
  })
}

test "a card update or a cancellation is known by its customer and its time" {
  with_server(() => {
    batch = [
      card_update(march(1)),
      card_update(march(2)),
      card_update(march(1), "bo"),
      cancellation(march(1)),
    ]
    expect post(batch).body == `{"added":4,"repeated":0}`
    expect post(batch).body == `{"added":0,"repeated":4}`

    in_another_zone =
      `{"events":[{"type":"card_update","customer":"ann","at":"2026-02-28T22:00:00-08:00"}]}`
    expect post_json(in_another_zone).int_at("repeated") == 1
  })
}

test "times a microsecond apart are still apart after a restart" {
  with_server(() => {
    batch = [declined("a1", march(1)), paid("a2", march(4) + 1us), card_update(march(4) + 2us)]
    save(batch)
    kill()
    start([])
    expect post(batch).int_at("repeated") == 3
    expect get("/episodes/b1").text_at("outcome") == "retry"
  })
}

// This runs many times, each with a different fault inside `simulate`: a crash, a power loss, a
// full disk or a failed sync, at each write and sync in turn.
test "whatever fails, a batch is saved whole or not at all, and is counted once" {
  with_server(() => {
    batch = [
      declined("a1", march(1)),
      card_update(march(2)),
      paid("a2", march(4)),
      reversal("r1", march(5), "a2", 300),
    ]
    first_try = simulate(() => post(batch))
    added_again = post(batch).int_at("added")
    expect added_again == 0 or (added_again == 4 and first_try.end is not :status(200))

    summary = get("/reports/summary")
    expect summary.json_at("total.cents") == `{"failed":1000,"recovered":700,"lost":300,"open":0}`
    expect summary.int_at("total.recovered_by_retry_cents") == 0
  })
}

test "a report never sees half of a batch" {
  with_server(() => {
    save([declined("a1", march(1))])
    replies = simulate(only: [], () => tasks.map_index(3, i => {
      if i == 1 {
        post([paid("a2", march(4)), card_update(march(2))])
      } else {
        get("/reports/summary")
      }
    }))

    for i in [0, 2] {
      expect replies[i].int_at("total.recovered_by_retry_cents") == 0
    }
  })
}
