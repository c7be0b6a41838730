import json
import server/scenarios { Reply }
import ./client { billing_token, body_of, get, save, with_server, with_token }
import ./events { Event }
import ./model { World }
import ./model_reports { ExpectedPlan, ExpectedRow, Terms }
import ./replies { gains, is_refused, options, rows, verdict }
import ./samples {
  cancellation, card_update, daily, declined, episodes_after, funds, march, paid, reversal,
}
import ./stopping { Study }

// Returns what each retry recovered, had reversed and cost, for a bill that was refused on
// March 1 and then had these events.
fn retries_after(later: [Event], prompted_hours: PromptedHours? = 48) -> List<(Int, Int, Int)> {
  [episode] = episodes_after([declined("a1", march(1))] + later) else panic("there's one bill")
  Prompting { prompted_hours }.credit(episode).attempts
    .filter(step => step.role is :retry)
    .map(step => (Int(step.recovered_cents), step.reversed_cents, step.fees_cents))
}

// Its fee isn't a retry's, so that a figure shows which it took.
fn own_payment(id: Str, at: Moment, bill: Str = "b1") -> Event {
  paid(id, at, bill, by: :customer, fee_cents: 40)
}

const refused = (0, 0, 15)
const credited = (1000, 0, 55)

test "only the latest retry is credited, and only if the analyst asks" {
  later = [declined("a2", march(2)), declined("a3", march(3)), own_payment("a4", march(4))]
  expect retries_after(later) == [refused, credited]
  expect retries_after(later, prompted_hours: none) == [refused, refused]
}

test "the payment may come from the instant of the retry to the end of the last hour" {
  (wait, retry) = each((0s, credited), (48h, credited), (48h + 1us, refused))
  expect retries_after([declined("a2", march(2)), own_payment("a0", march(2) + wait)]) == [retry]
}

test "a payment after a card update isn't credited, though the customer made it themselves" {
  (updated_at, retry) = each(
    (march(1) - 1us, credited),
    (march(2) + 1us, refused),
    (march(3), refused),
    (march(3) + 1us, credited),
  )

  later = [declined("a2", march(2)), card_update(updated_at), own_payment("a3", march(3))]
  expect retries_after(later) == [retry]
}

test "a payment by the schedule stays with the retry that got it" {
  expect retries_after([declined("a2", march(2)), paid("a3", march(3), fee_cents: 40)])
    == [refused, (1000, 0, 40)]
}

test "a latest retry that was paid and reversed isn't credited, and nor is the one before it" {
  expect retries_after([
    declined("a2", march(2)),
    paid("a3", march(3)),
    reversal("r1", march(3), "a3", 1000),
    own_payment("a4", march(4)),
  ]) == [refused, (0, 1000, 115)]
}

test "a wholly reversed payment is credited to nothing, but the customer's next one can be" {
  undone = [
    declined("a2", march(2)),
    own_payment("a3", march(3)),
    reversal("r1", march(3), "a3", 1000),
  ]
  expect retries_after(undone) == [refused]
  expect retries_after(undone[..] + [own_payment("a4", march(4))]) == [credited]
}

test "a partly reversed payment brings its reversals, and a second payment brings nothing" {
  expect retries_after([
    declined("a2", march(2)),
    own_payment("a3", march(3)),
    reversal("r1", march(3), "a3", 999),
    own_payment("a4", march(4)),
  ]) == [(1, 999, 155)]
}

test "a cancellation, or a retry after the payment, makes no difference" {
  other = each(cancellation(march(2) + 1h), declined("a4", march(3) + 1us))
  expect retries_after([declined("a2", march(2)), own_payment("a3", march(3)), other]) == [credited]
}

test "the customer's own refusal doesn't start the hours again" {
  later = [
    declined("a2", march(2)),
    declined("a3", march(4), by: :customer),
    own_payment("a4", march(5)),
  ]
  expect retries_after(later, prompted_hours: 71) == [refused]
  expect retries_after(later, prompted_hours: 72) == [credited]
}

test "both reports agree with the model when prompted payments are credited" (world: World) {
  found = episodes_after(world.events())
  for hours in model.prompting_hours {
    prompting = Prompting { prompted_hours: hours }
    var report = Report { by: Dimension.all }, study = Study { never_after: Set.of(["expired"]) }
    for episode in found {
      report.add(prompting.credit(episode))
      study.add(prompting.credit(episode))
    }

    stories = model.prompted(world.stories(), hours)
    expect json.decode_strict<List<ExpectedRow>>(json.encode(report.rows()))
      == model_reports.rows(stories, Dimension.all)

    terms = Terms { never_after: ["expired"], subscriber_cents: 500, min_retried: 1 }
    expect json.decode_strict<ExpectedPlan>(json.encode(study.plan(500, 1)))
      == model_reports.plan(stories, terms)
  }
}

const reports_on_retries = [
  "/reports/retries", "/reports/unprofitable-retries", "/reports/stopping",
]

fn ask(query: Str) -> Reply { get("/reports/retries?{query}") }

// These six are the steps of the test that follows them, and each builds on the last.
fn a_payment_within_the_hours_is_the_retrys() {
  save(daily("a", [funds, funds, funds]) + [own_payment("own", march(3) + 12h, "a")])

  for query in ["", "prompted_hours=11"] {
    expect rows(ask(query)) == [(2, 1, 0, 0, 0, 15), (3, 1, 0, 0, 0, 15)]
  }

  for query in ["prompted_hours=12", "prompted_hours=48"] {
    expect rows(ask(query)) == [(2, 1, 0, 0, 0, 15), (3, 1, 1, 1000, 0, 55)]
    reply = ask(query)
    expect reply.json_at("rows.1.success_rate") == "1.0000"
    expect reply.int_at("rows.1.net_cents") == 945
  }
}

fn a_credited_retry_is_worth_keeping() {
  losses = get("/reports/unprofitable-retries?prompted_hours=12")
  expect losses.int_at("rows.size") == 1 and losses.int_at("rows.0.group.attempt") == 2
  expect losses.int_at("net_cents") == -15

  path = "/reports/stopping?min_retried=1"
  expect verdict(get(path)) == "insufficient_funds 1 30; in all 30"
  reply = get("{path}&prompted_hours=12")
  expect options(reply)
    == [(1, 2, 1, 1000, 70, -930), (2, 1, 1, 1000, 55, -945), (3, 0, 0, 0, 0, 0)]
  expect verdict(reply) == "insufficient_funds 3 0; in all 0"
  expect gains(get("{path}&prompted_hours=12&subscriber_cents=500")) == [-1430, -1445, 0]
}

fn the_first_refusal_gets_nothing() {
  save(daily("b", [funds]) + [own_payment("own", march(1) + 1h, "b")])
  expect rows(ask("prompted_hours=12")) == [(2, 1, 0, 0, 0, 15), (3, 1, 1, 1000, 0, 55)]
}

fn the_customers_own_refusal_makes_no_difference() {
  save(daily("c", [funds, funds]))
  save([
    declined("try", march(2) + 14h, "c", funds, by: :customer, fee_cents: 40),
    own_payment("own", march(2) + 19h, "c"),
  ])

  expect rows(ask("prompted_hours=18"))[0] == (2, 2, 0, 0, 0, 30)
  expect rows(ask("prompted_hours=19"))[0] == (2, 2, 1, 1000, 0, 70)
  expect ask("prompted_hours=19").json_at("rows.0.success_rate") == "0.5000"
  expect rows(ask("prompted_hours=19&by=day_of_month"), "day_of_month")[0] == (2, 2, 1, 1000, 0, 70)

  expect get("/episodes/a").text_at("outcome") == "own_payment"
  summary = get("/reports/summary")
  expect summary.int_at("total.recovered_by_customer_cents") == 3000
  expect summary.int_at("total.recovered_by_retry_cents") == 0
}

fn a_retry_that_was_paid_prompts_nothing() {
  save(daily("d", [funds, none]))
  save([
    reversal("r1", march(2) + 2h, "2", bill: "d", fee_cents: 0),
    own_payment("own", march(2) + 4h, "d"),
  ])
  expect rows(ask("prompted_hours=19"))[0] == (2, 3, 1, 1000, 1000, 85)
}

fn reversals_follow_the_payment() {
  save([reversal("r1", march(10), "own", 400, "a")])
  expect rows(ask("prompted_hours=19"))[1] == (3, 1, 1, 600, 400, 155)
  save([reversal("r2", march(11), "own", 600, "a", fee_cents: 0)])
  expect rows(ask("prompted_hours=19"))[1] == (3, 1, 0, 0, 0, 15)
}

test "the credit changes as payments and reversals come in" with scenarios {
  with_server(() => {
    a_payment_within_the_hours_is_the_retrys()
    a_credited_retry_is_worth_keeping()
    the_first_refusal_gets_nothing()
    the_customers_own_refusal_makes_no_difference()
    a_retry_that_was_paid_prompts_nothing()
    reversals_follow_the_payment()
  })
}

test "a card update that's posted late takes the credit away in every report" with scenarios {
  with_server(() => {
    save(daily("a", [funds, funds]) + [own_payment("own", march(2) + 2h, "a")])
    expect rows(ask("prompted_hours=12")) == [(2, 1, 1, 1000, 0, 55)]

    save([card_update(march(2) + 1h)])
    for path in reports_on_retries {
      expect get("{path}?prompted_hours=12").body == get(path).body
    }
  })
}

test "a credited retry keeps its own delay, and isn't dropped for its own or a later refusal"
    with scenarios {
  with_server(() => {
    save(daily("a", [funds, "stolen_card"]))
    save([
      declined("try", march(3), "a", "fraud", by: :customer, fee_cents: 40),
      own_payment("own", march(9), "a"),
    ])
    expect rows(ask("prompted_hours=168&by=delay"), "delay_days") == [(1, 1, 1, 1000, 0, 55)]

    path = "/reports/stopping?prompted_hours=168"
    expect gains(get("{path}&never_after=stolen_card&never_after=fraud")) == [-945, 0]
    expect gains(get("{path}&never_after={funds}")) == [-945, -945]
  })
}

test "only the three reports on retries take `prompted_hours`, once and from 1 to 720"
    with scenarios {
  with_server(() => {
    for path in reports_on_retries {
      for hours in [1, 720] { expect get("{path}?prompted_hours={hours}").status() == 200 }
      for query in [
        "prompted_hours=0",
        "prompted_hours=-1",
        "prompted_hours=721",
        "prompted_hours=1.5",
        "prompted_hours=99999999999999999999",
        "prompted_hours=",
        "prompted_hours",
        "prompted_hours=1&prompted_hours=2",
        "prompted_hours=1&prompted_hours=1",
        "prompted_hours=&prompted_hours=1",
        "prompted_hours=1&prompted_hours=",
      ] {
        expect is_refused(get("{path}?{query}"), "prompted_hours")
      }
    }

    for path in ["/reports/summary", "/episodes", "/episodes/b1"] {
      expect is_refused(get("{path}?prompted_hours=12"), "prompted_hours")
    }

    posted = with_token(billing_token).post("/events?prompted_hours=12", body_of([]))
    expect is_refused(posted, "prompted_hours")
  })
}
