// Asks the real server to credit prompted payments, as the owner's worked examples do.
import server/scenarios { Reply }
import ./client { get, save, with_server }
import ./replies { gains, options, rows, verdict }
import ./samples { card_update, daily, declined, funds, march, paid, reversal }

with scenarios

fn ask(query: Str) -> Reply { get("/reports/retries?{query}") }

fn a_payment_within_the_hours_is_the_retrys() {
  save(
    daily("a", [funds, funds, funds])
      + [paid("own", march(3) + 12h, "a", by: :customer, fee_cents: 40)]
  )

  for query in ["", "prompted_hours=11"] {
    expect rows(ask(query)) == [(2, 1, 0, 0, 0, 15), (3, 1, 0, 0, 0, 15)]
  }

  for query in ["prompted_hours=12", "prompted_hours=48"] {
    expect rows(ask(query)) == [(2, 1, 0, 0, 0, 15), (3, 1, 1, 1000, 0, 55)]
    reply = ask(query)
    expect reply.json_at("rows.1.success_rate") == "1.0000"
    expect reply.int_at("rows.1.net_cents") == 945
  }
}

fn a_credited_retry_is_worth_keeping() {
  losses = get("/reports/unprofitable-retries?prompted_hours=12")
  expect losses.int_at("rows.size") == 1 and losses.int_at("rows.0.group.attempt") == 2
  expect losses.int_at("net_cents") == -15

  path = "/reports/stopping?min_retried=1"
  expect verdict(get(path)) == "insufficient_funds 1 30; in all 30"
  reply = get("{path}&prompted_hours=12")
  expect options(reply)
    == [(1, 2, 1, 1000, 70, -930), (2, 1, 1, 1000, 55, -945), (3, 0, 0, 0, 0, 0)]
  expect verdict(reply) == "insufficient_funds 3 0; in all 0"
  expect gains(get("{path}&prompted_hours=12&subscriber_cents=500")) == [-1430, -1445, 0]
}

fn the_first_refusal_gets_nothing() {
  save(daily("b", [funds]) + [paid("own", march(1) + 1h, "b", by: :customer, fee_cents: 40)])
  expect rows(ask("prompted_hours=12")) == [(2, 1, 0, 0, 0, 15), (3, 1, 1, 1000, 0, 55)]
}

fn the_customers_own_refusal_makes_no_difference() {
  save(daily("c", [funds, funds]))
  save([
    declined("try", march(2) + 14h, "c", funds, by: :customer, fee_cents: 40),
    paid("own", march(2) + 19h, "c", by: :customer, fee_cents: 40),
  ])

  expect rows(ask("prompted_hours=18"))[0] == (2, 2, 0, 0, 0, 30)
  expect rows(ask("prompted_hours=19"))[0] == (2, 2, 1, 1000, 0, 70)
  expect ask("prompted_hours=19").json_at("rows.0.success_rate") == "0.5000"
  expect rows(ask("prompted_hours=19&by=day_of_month"), "day_of_month")[0] == (2, 2, 1, 1000, 0, 70)

  expect get("/episodes/a").text_at("outcome") == "own_payment"
  summary = get("/reports/summary")
  expect summary.int_at("total.recovered_by_customer_cents") == 3000
  expect summary.int_at("total.recovered_by_retry_cents") == 0
}

fn a_retry_that_was_paid_prompts_nothing() {
  save(daily("d", [funds, none]))
  save([
    reversal("r1", march(2) + 2h, "2", bill: "d", fee_cents: 0),
    paid("own", march(2) + 4h, "d", by: :customer, fee_cents: 40),
  ])
  expect rows(ask("prompted_hours=19"))[0] == (2, 3, 1, 1000, 1000, 85)
}

fn reversals_follow_the_payment() {
  save([reversal("r1", march(10), "own", 400, "a")])
  expect rows(ask("prompted_hours=19"))[1] == (3, 1, 1, 600, 400, 155)
  save([reversal("r2", march(11), "own", 600, "a", fee_cents: 0)])
  expect rows(ask("prompted_hours=19"))[1] == (3, 1, 0, 0, 0, 15)
}

test "the credit changes as payments and reversals come in" {
  with_server(() => {
    a_payment_within_the_hours_is_the_retrys()
    a_credited_retry_is_worth_keeping()
    the_first_refusal_gets_nothing()
    the_customers_own_refusal_makes_no_difference()
    a_retry_that_was_paid_prompts_nothing()
    reversals_follow_the_payment()
  })
}

test "a card update that's posted late takes the credit away in every report" {
  with_server(() => {
    save(
      daily("a", [funds, funds]) + [paid("own", march(2) + 2h, "a", by: :customer, fee_cents: 40)]
    )
    expect rows(ask("prompted_hours=12")) == [(2, 1, 1, 1000, 0, 55)]

    save([card_update(march(2) + 1h)])
    for path in ["/reports/retries", "/reports/unprofitable-retries", "/reports/stopping"] {
      expect get("{path}?prompted_hours=12").body == get(path).body
    }
  })
}

test "a credited retry keeps its own delay, and isn't dropped for its own or a later refusal" {
  with_server(() => {
    save(daily("a", [funds, "stolen_card"]))
    save([
      declined("try", march(3), "a", "fraud", by: :customer, fee_cents: 40),
      paid("own", march(9), "a", by: :customer, fee_cents: 40),
    ])
    expect rows(ask("prompted_hours=168&by=delay"), "delay_days") == [(1, 1, 1, 1000, 0, 55)]

    path = "/reports/stopping?prompted_hours=168"
    expect gains(get("{path}&never_after=stolen_card&never_after=fraud")) == [-945, 0]
    expect gains(get("{path}&never_after={funds}")) == [-945, -945]
  })
}
