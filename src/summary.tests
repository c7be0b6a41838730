import server/scenarios
import ./client { get, save, with_server }
import ./events { Event }
import ./model { World }
import ./model_reports { ExpectedSummary }
import ./samples { a_month, episodes_after }

fn summary_of(history: [Event]) -> Summary {
  var summary = Summary {}
  for episode in episodes_after(history) { summary.add(episode) }
  summary
}

test "every failed cent of a month is recovered, lost or open" {
  expect summary_of(a_month()).total == Totals {
    episodes: 7,
    open: 1,
    ended_by: Endings { retry: 2, customer: 1, giving_up: 3 },
    cents: Amounts(recovered: 2700, lost: 3300, open: 1000),
    recovered_by_retry_cents: 1700,
    recovered_by_customer_cents: 1000,
    reversed_cents: 1300,
    fees_cents: 510,
  }
}

test "each reason has its own totals" {
  by_reason = summary_of(a_month()).by_reason
  expect by_reason.size == 2
  expect by_reason["insufficient_funds"].cents == Amounts(recovered: 1700, lost: 1300, open: 1000)
  expect by_reason["expired"].cents == Amounts(recovered: 1000, lost: 2000)
}

test "the summary agrees with the model" (world: World) {
  expect json.decode_strict<ExpectedSummary>(json.encode(summary_of(world.events())))
    == model_reports.summary(world.stories())
}

test "the summary covers the selected episodes" with scenarios {
  with_server(() => {
    expect get("/reports/summary").json_at("total.cents")
      == `{"failed":0,"recovered":0,"lost":0,"open":0}`
    save(a_month())
    expect get("/reports/summary").int_at("by_reason.expired.episodes") == 3
    expect get("/reports/summary?reason=insufficient_funds&through=2026-03-06")
        .json_at("total.cents")
      == `{"failed":3000,"recovered":1700,"lost":1300,"open":0}`
  })
}
