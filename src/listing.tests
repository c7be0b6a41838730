// How the real server shows an episode, and lists them.
import server/scenarios
import ./client { get, save, with_server }
import ./replies { bills_on }
import ./samples { daily, declined, funds, march, paid, today }

with scenarios

test "an episode shows its attempts and how it ended" {
  with_server(() => {
    save([
      declined("a1", march(1), "2026/03"),
      paid("a2", march(4), "2026/03", fee_cents: 40),
      paid("a1", march(1)),
    ])
    expect get("/episodes/2026%2F03").body
      == [
        `{"bill":"2026/03","ended_by":"retry","customer":"ann","reason":"insufficient_funds",`,
        `"failed_at":"2026-03-01T06:00:00.000Z","outcome":"retry",`,
        `"ended_at":"2026-03-04T06:00:00.000Z",`,
        `"cents":{"failed":1000,"recovered":1000,"lost":0,"open":0},"attempts":[`,
        `{"id":"a1","at":"2026-03-01T06:00:00.000Z","role":"first_refusal","refusal":"insufficient_funds",`,
        `"recovered_cents":0,"reversed_cents":0,"fees_cents":15},`,
        `{"id":"a2","at":"2026-03-04T06:00:00.000Z","role":"retry",`,
        `"slot":{"number":2,"delay_days":3},`,
        `"recovered_cents":1000,"reversed_cents":0,"fees_cents":40}]}`,
      ].join("")

    expect get("/episodes/b1").status() == 404 and get("/episodes/b2").status() == 404
  })
}

test "an open episode has a null `ended_at`, and its attempts have only the fields that they need" {
  with_server(() => {
    save(daily("a", [funds], from: today))
    for (reply, at) in [(get("/episodes/a"), ""), (get("/episodes"), "episodes.0.")] {
      expect reply.text_at("{at}outcome") == "open"
      expect reply.json_at("{at}ended_by") == "null" and reply.json_at("{at}ended_at") == "null"
      expect not reply.contains("slot")
    }
  })
}

test "episodes are listed by date, filtered and in pages" {
  with_server(() => {
    midnight = march(3) - 6h
    save([
      declined("a1", midnight, "b1"),
      declined("a1", midnight - 1us, "b2", reason: "expired"),
      declined("a2", march(9), "b3"),
      paid("a3", march(12), "b3"),
      paid("a1", march(1), "b4"),
    ])

    expect bills_on(get("/episodes")) == ["b2", "b1", "b3"]
    save([declined("a1", march(1), "b3")])
    expect bills_on(get("/episodes")) == ["b3", "b2", "b1"]
    expect bills_on(get("/episodes?reason=insufficient_funds")) == ["b3", "b1"]
    expect bills_on(get("/episodes?outcome=lapsed")) == ["b2", "b1"]
    expect bills_on(get("/episodes?from=2026-03-02&through=2026-03-02")) == ["b2"]
    expect bills_on(get("/episodes?limit=2")) == ["b3", "b2"]
    next = get("/episodes?limit=2").text_at("next")
    expect bills_on(get("/episodes?limit=2&cursor={next}")) == ["b1"]
    for query in ["from=2026-03-03&through=2026-03-02", "from=today", "outcome=won", "limit=0"] {
      expect get("/episodes?{query}").status() == 400
    }
  })
}
