import server/scenarios
import ./client { ending, get, save, total, with_server }
import ./events { Event }
import ./model { World }
import ./model_reports { ExpectedRow }
import ./replies { rows }
import ./samples { a_month, april, card_update, declined, episodes_after, march, paid, reversal }

fn report_on(history: [Event], by: [Dimension]) -> Report {
  var report = Report { by }
  for episode in episodes_after(history) { report.add(episode) }
  report
}

// Writes each row as its group, and then its successes over its retries.
fn rates(history: [Event], by: [Dimension]) -> List<Text> {
  report_on(history, by)
    .rows()
    .map(row => { "{json.encode(row.group)} {row.succeeded}/{row.retries}" })
}

test "an attempt's rate is over the episodes that reached it" {
  expect rates(a_month(), [:reason, :attempt]) == [
    `{"reason":"expired","attempt":2} 0/2`,
    `{"reason":"expired","attempt":3} 0/0`,
    `{"reason":"insufficient_funds","attempt":2} 1/3`,
    `{"reason":"insufficient_funds","attempt":3} 1/1`,
  ]
}

test "retries can be grouped by delay or by day of the month" {
  expect rates(a_month(), [:delay]) == [`{"delay_days":3} 1/5`, `{"delay_days":5} 1/1`]
  expect rates(a_month(), [:day_of_month]) == [`{"day_of_month":4} 1/4`, `{"day_of_month":9} 1/2`]
}

test "a retry that was charged back brings in nothing, and bears the chargeback's fee" {
  row = report_on(a_month(), [:reason, :attempt]).rows()[2]
  expect row == Row {
    group: row.group,
    success_rate: 0.3333,
    net_cents: 805,
    retries: 3,
    succeeded: 1,
    recovered_cents: 1000,
    reversed_cents: 1000,
    fees_cents: 195,
    after_card_update: 0,
  }
}

test "retries after a card update are counted apart, whether or not they're paid" {
  history = [
    declined("a1", march(1)),
    card_update(march(2)),
    declined("a2", march(4)),
    paid("a3", march(7)),
  ]
  row = report_on(history, [:reason]).rows()[0]
  expect row == Row {
    group: row.group,
    success_rate: none,
    net_cents: 0,
    retries: 0,
    succeeded: 0,
    recovered_cents: 0,
    reversed_cents: 0,
    fees_cents: 0,
    after_card_update: 2,
  }
}

test "a row that has both kinds of retry takes its rate and its money from the schedule's alone" {
  history = [
    declined("a1", march(1)),
    paid("a2", march(2)),
    reversal("r1", march(3), "a2", 1000, fee_cents: 930),
    paid("a3", march(4)),
    reversal("r2", march(5), "a3", 300),
    declined("a1", march(1), "b2", customer: "bo"),
    card_update(march(2), "bo"),
    paid("a2", march(4), "b2", customer: "bo"),
    reversal("r1", march(5), "a2", 50, "b2"),
  ]

  row = report_on(history, [:reason]).rows()[0]
  expect row == Row {
    group: row.group,
    success_rate: 0.5,
    net_cents: -360,
    retries: 2,
    succeeded: 1,
    recovered_cents: 700,
    reversed_cents: 1300,
    fees_cents: 1060,
    after_card_update: 1,
  }
}

test "a rate is rounded to four places, and a tie goes to the even digit" {
  expect success_rate(Takings { succeeded: 2, retries: 3 }) == 0.6667
  expect success_rate(Takings { succeeded: 1, retries: 32 }) == 0.0312
  expect success_rate(Takings { succeeded: 3, retries: 32 }) == 0.0938
}

test "attempt 10 comes after attempt 9" {
  history = List.filled_by(11, i => declined("a{i}", march(i)))
  expect report_on(history, [:attempt]).rows().filter_map(row => row.group.attempt)
    == List.filled_by(10, i => i + 2)
}

test "a retry that just covers its fees isn't unprofitable" {
  (refund, rows) = each((885, 0), (886, 1))
  history = [declined("a1", march(1)), paid("a2", march(4)), reversal("r1", march(5), "a2", refund)]
  expect unprofitable(report_on(history, [:attempt]).rows()).size == rows
}

test "the retry report agrees with the model, however it's grouped" (
  world: World,
  by: List<Dimension>,
) {
  expect json.decode_strict<List<ExpectedRow>>(json.encode(report_on(world.events(), by).rows()))
    == model_reports.rows(world.stories(), by)
}

test "retries are reported by reason and attempt, unless the analyst says otherwise"
    with scenarios {
  with_server(() => {
    expect get("/reports/retries").body == `{"rows":[]}`
    save(a_month())
    expect get("/reports/retries").json_at("rows.1")
      == [
        `{"group":{"reason":"expired","attempt":3},"success_rate":null,"net_cents":0,"retries":0,`,
        `"succeeded":0,"recovered_cents":0,"reversed_cents":0,"fees_cents":0,"after_card_update":1}`,
      ].join("")

    reply = get("/reports/retries?by=day_of_month&by=delay&reason=insufficient_funds")
    expect reply.json_at("rows.0.group") == `{"delay_days":3,"day_of_month":4}`
    expect reply.contains(`"success_rate":0.5000`)
    expect get("/reports/retries?by=weekday").status() == 400
  })
}

test "the retries that cost more than they recover are listed, worst first" with scenarios {
  with_server(() => {
    save(a_month())
    reply = get("/reports/unprofitable-retries?by=reason&by=attempt&by=day_of_month")
    expect reply.int_at("rows.size") == 2 and reply.int_at("net_cents") == -170
    expect reply.json_at("rows.0.group")
      == `{"reason":"insufficient_funds","attempt":2,"day_of_month":9}`
    expect reply.json_at("rows.1.group") == `{"reason":"expired","attempt":2,"day_of_month":4}`
  })
}

test "a retry report's dates are those of the first refusal, and not of the retry" with scenarios {
  path = each("/reports/retries", "/reports/unprofitable-retries")
  with_server(() => {
    midnight = march(2) - 6h
    for bill, at in [midnight - 1us, midnight, midnight + 24h - 1us, midnight + 24h] {
      save([declined("a1", at, "b{bill}"), declined("a2", march(9), "b{bill}")])
    }

    expect get("{path}?from=2026-03-02").int_at("rows.0.retries") == 3
    expect get("{path}?through=2026-03-02").int_at("rows.0.retries") == 3
    expect get("{path}?from=2026-03-02&through=2026-03-02").int_at("rows.0.retries") == 2
    expect get("{path}?from=2026-03-09").int_at("rows.size") == 0
  })
}

test "the schedule's first charge is a retry if the customer's own was refused before it"
    with scenarios {
  with_server(() => {
    save([declined("a1", march(1), reason: "expired_card", by: :customer), paid("a2", march(4))])
    expect get("/episodes/b1").text_at("outcome") == "retry" and total("fees_cents") == 30

    reply = get("/reports/retries?by=reason&by=attempt&by=delay")
    expect reply.json_at("rows.0.group") == `{"reason":"expired_card","attempt":2,"delay_days":3}`
    expect rows(reply) == [(2, 1, 1, 1000, 0, 15)] and reply.int_at("rows.0.net_cents") == 985
  })
}

test "retries that are refused after a card update never show as unprofitable" with scenarios {
  with_server(() => {
    save([
      declined("a1", march(1)),
      card_update(march(2)),
      declined("a2", march(3)),
      declined("a3", march(4)),
    ])
    expect ending() == ("lapsed", april(3)) and total("fees_cents") == 45
    expect get("/reports/unprofitable-retries").body == `{"net_cents":0,"rows":[]}`
  })
}
