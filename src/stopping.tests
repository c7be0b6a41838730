import server/scenarios { Reply }
import ./client { get, save, with_server }
import ./events { Event }
import ./model { BankAnswer, World }
import ./model_reports { ExpectedPlan, Terms }
import ./replies { gains, is_refused, options, verdict }
import ./samples {
  a_month, card_update, daily, declined, episodes_after, funds, march, paid, reversal, today,
}

fn plan_for(history: [Event], never_after: List<Reason> = []) -> Plan {
  var study = Study { never_after: Set.of(never_after) }
  for episode in episodes_after(history) { study.add(episode) }
  study.plan(subscriber_cents: 0, min_retried: 1)
}

fn Advice.retries_dropped(self) -> List<Int> { @options.map(option => option.retries_dropped) }

test "an option drops the retries above it, with their money and their reversals' fees" {
  advice = plan_for(a_month()).reasons[1]
  expect advice.retries_dropped() == [4, 1, 0]
  expect advice.options[0] == StopOption {
    stop_after: 1,
    retries_dropped: 4,
    payments_forgone: 2,
    forgone_cents: 1700,
    fees_saved_cents: 335,
    gain_cents: -1365,
  }
}

test "each reason counts its episodes, and those that are open or were retried" {
  expect plan_for(a_month()).reasons.map(it => "{it.reason} {it.episodes} {it.open} {it.retried}")
    == ["expired 3 0 2", "insufficient_funds 4 1 3"]
}

test "the customer's own attempts, and those after a card update, are in no option" {
  [advice] = plan_for([
    declined("a1", march(1)),
    declined("a2", march(2), by: :customer),
    card_update(march(3)),
    paid("a3", march(4)),
  ]).reasons else panic("there's one reason")

  expect advice.retried == 0 and advice.retries_dropped() == [0]
}

test "a `never_after` refusal drops every later retry of its own episode, but not itself" {
  history = [
    declined("a1", march(1)),
    declined("a2", march(2), reason: "stolen"),
    declined("a3", march(3)),
    paid("a4", march(4)),
    reversal("r1", march(5), "a4", 1000),
    declined("a5", march(6)),
    declined("a1", march(7), "b2"),
    declined("a2", march(8), "b2"),
  ]

  expect plan_for(history, ["unheard_of"]).reasons[0].retries_dropped() == [5, 3, 2, 1, 0]
  expect plan_for(history, ["stolen"]).reasons[0].retries_dropped() == [5, 3, 3, 3, 3]
  expect plan_for(history, ["insufficient_funds"]).reasons[0].retries_dropped() == [5, 5, 5, 5, 5]
}

test "the customer's own refusal drops the retries after it, and at one instant the ids decide" {
  (id, at, dropped) =
    each(("z", march(2), 1), ("a", march(3), 1), ("z", march(3), 0), ("a", march(4), 0))
  history = [
    declined("a1", march(1)),
    declined("a2", march(3)),
    declined(id, at, reason: "stolen", by: :customer),
  ]

  expect plan_for(history, ["stolen"]).reasons[0].retries_dropped() == [1, dropped]
}

// A world has three bills, so a greater `min_retried` would never get a recommendation.
type Few = Int where 1 <= it <= 3

test "the stopping report agrees with the model" (
  world: World,
  answers: List<BankAnswer>,
  subscriber_cents: SubscriberCents,
  min_retried: Few,
) {
  never_after: List<Reason> = answers.map(answer => answer.name)
  var study = Study { never_after: Set.of(never_after) }
  for episode in episodes_after(world.events()) { study.add(episode) }

  terms = Terms { never_after: answers.map(answer => answer.name), subscriber_cents, min_retried }
  expect json.decode_strict<ExpectedPlan>(json.encode(study.plan(subscriber_cents, min_retried)))
    == model_reports.plan(world.stories(), terms)
}

fn ask(query: Str) -> Reply { get("/reports/stopping?{query}") }

// These six are the steps of the test that follows them, and each builds on the last.
fn stopping_early_forgoes_a_later_payment() {
  stolen = "stolen_card"
  save(daily("a", [funds, funds, funds, none]))
  save(daily("b", [funds, stolen, stolen, stolen, stolen]))

  reply = ask("min_retried=1")
  expect verdict(reply) == "insufficient_funds 4 15; in all 15"
  expect ["episodes", "open", "retried"].map(name => reply.int_at("reasons.0.{name}")) == [2, 0, 2]
  expect options(reply) == [
    (1, 7, 1, 1000, 105, -895),
    (2, 5, 1, 1000, 75, -925),
    (3, 3, 1, 1000, 45, -955),
    (4, 1, 0, 0, 15, 15),
    (5, 0, 0, 0, 0, 0),
  ]
}

fn never_after_drops_more() {
  query = "min_retried=1&never_after=stolen_card"
  expect verdict(ask(query)) == "insufficient_funds 4 45; in all 45"
  expect options(ask(query)) == [
    (1, 7, 1, 1000, 105, -895),
    (2, 5, 1, 1000, 75, -925),
    (3, 4, 1, 1000, 60, -940),
    (4, 3, 0, 0, 45, 45),
    (5, 3, 0, 0, 45, 45),
  ]

  expect ask("{query}&never_after=stolen_card").body == ask(query).body

  both = ask("{query}&never_after=insufficient_funds")
  expect verdict(both) == "insufficient_funds 1 -895; in all -895"
  expect options(both) == List.filled_by(5, index => (index + 1, 7, 1, 1000, 105, -895))
}

fn a_payment_with_a_new_card_is_in_no_option() {
  expired = "expired_card"
  save(
    daily("c", [expired, expired, expired, none], customer: "cy")
      + [card_update(march(3) + 6h, "cy")]
  )

  reply = ask("min_retried=1")
  expect verdict(reply) == "expired_card 1 30; insufficient_funds 4 15; in all 45"
  expect options(reply) == [(1, 2, 0, 0, 30, 30), (2, 1, 0, 0, 15, 15), (3, 0, 0, 0, 0, 0)]
}

fn a_partly_reversed_payment_still_keeps_a_subscriber() {
  save([reversal("r1", march(10), "4", 990, "a")])

  query = "reason=insufficient_funds&min_retried=1"
  expect verdict(ask(query)) == "insufficient_funds 1 195; in all 195"
  expect options(ask(query)) == [
    (1, 7, 1, 10, 205, 195),
    (2, 5, 1, 10, 175, 165),
    (3, 3, 1, 10, 145, 135),
    (4, 1, 0, 0, 15, 15),
    (5, 0, 0, 0, 0, 0),
  ]

  tied = ask("{query}&subscriber_cents=180")
  expect gains(tied) == [15, -15, -45, 15, 0] and tied.int_at("reasons.0.best") == 1
  dearer = ask("{query}&subscriber_cents=181")
  expect gains(dearer) == [14, -16, -46, 15, 0] and dearer.int_at("reasons.0.best") == 4
}

fn a_wholly_reversed_payment_keeps_none() {
  save([reversal("r2", march(11), "4", 10, "a", fee_cents: 0)])

  reply = ask("reason=insufficient_funds&min_retried=1&subscriber_cents=181")
  expect options(reply).all(option => option.2 == 0)
  expect gains(reply) == [205, 175, 145, 15, 0] and reply.int_at("reasons.0.best") == 1
}

fn too_few_episodes_get_no_recommendation() {
  save(daily("d", ["do_not_honor"], from: today - 24h))

  reply = ask("min_retried=2")
  expect verdict(reply)
    == "do_not_honor null 0; expired_card null 0; insufficient_funds 1 205; in all 205"
  expect reply.json_at("reasons.0")
    == [
      `{"reason":"do_not_honor","episodes":1,"open":1,"retried":0,"options":[`,
      `{"stop_after":1,"retries_dropped":0,"payments_forgone":0,"forgone_cents":0,`,
      `"fees_saved_cents":0,"gain_cents":0}],"best":null,"gain_cents":0}`,
    ].join("")

  expect options(reply, 1) == [(1, 2, 0, 0, 30, 30), (2, 1, 0, 0, 15, 15), (3, 0, 0, 0, 0, 0)]
  expect verdict(ask(""))
    == "do_not_honor null 0; expired_card null 0; insufficient_funds null 0; in all 0"
  expect ask("through=2026-02-28").body == `{"reasons":[],"gain_cents":0}`
}

test "the advice changes as bills, card updates and reversals come in" with scenarios {
  with_server(() => {
    stopping_early_forgoes_a_later_payment()
    never_after_drops_more()
    a_payment_with_a_new_card_is_in_no_option()
    a_partly_reversed_payment_still_keeps_a_subscriber()
    a_wholly_reversed_payment_keeps_none()
    too_few_episodes_get_no_recommendation()
  })
}

test "a recommendation needs 100 retried episodes, unless the analyst says otherwise"
    with scenarios {
  with_server(() => {
    save(List.filled_by(99, i => daily("b{i}", ["fraud", "fraud"])).flat_map(it => copy it))
    save(daily("last", ["fraud"]))
    expect verdict(ask("")) == "fraud null 0; in all 0"
    save([declined("2", march(2), "last", "fraud")])
    expect verdict(ask("")) == "fraud 1 1500; in all 1500"
  })
}

// README.md gives this example among its limits.
test "the advice assumes that an updated card is charged even after the schedule has stopped"
    with scenarios {
  with_server(() => {
    for number in 0..100 {
      bill = "b{number}"
      save(
        daily(bill, ["fraud", "fraud", none], customer: bill) + [card_update(march(2) + 6h, bill)]
      )
    }

    expect verdict(ask("")) == "fraud 1 1500; in all 1500"
    expect options(ask(""))[0] == (1, 100, 0, 0, 1500, 1500)
    expect get("/reports/summary").int_at("total.recovered_by_customer_cents") == 100_000
    expect get("/episodes?outcome=card_update&limit=200").int_at("episodes.size") == 100
  })
}

test "a refusal that came while a payment stood is in no option, and rules nothing out"
    with scenarios {
  with_server(() => {
    save(daily("b1", [funds, none, "stolen_card"]))
    save([reversal("r1", march(5), "2"), paid("4", march(6))])

    reply = ask("min_retried=1")
    expect gains(reply) == [-870, -985, 0] and reply.int_at("reasons.0.best") == 3
    expect ask("min_retried=1&never_after=stolen_card").body == reply.body
  })
}

test "a bad or empty value of one of the stopping report's own parameters is refused by name"
    with scenarios {
  with_server(() => {
    for query in [
      "never_after=",
      "never_after",
      "never_after=a&never_after=",
      "never_after=&never_after=a",
      "never_after=a&never_after={"r".repeat(101)}",
      "never_after=%ff",
      "subscriber_cents=-1",
      "subscriber_cents=1.5",
      "subscriber_cents=1000000001",
      "subscriber_cents=",
      "subscriber_cents",
      "subscriber_cents=1&subscriber_cents=1",
      "subscriber_cents=&subscriber_cents=1",
      "subscriber_cents=1&subscriber_cents=",
      "min_retried=0",
      "min_retried=1000000001",
      "min_retried=99999999999999999999",
      "min_retried=ten",
      "min_retried=",
      "min_retried=1&min_retried=2",
    ] {
      expect is_refused(get("/reports/stopping?{query}"), query.cut('=').0)
    }
  })
}
