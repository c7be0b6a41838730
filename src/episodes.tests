import server/scenarios { kill, move_clock, start }
import ./client { ending, get, save, total, with_server }
import ./events { Event }
import ./model { World }
import ./replies { bills_on, column, rows }
import ./samples {
  april, cancellation, card_update, daily, declined, episodes_after, funds, march, may, paid,
  reversal, state_after, today,
}

fn maybe_episode(history: [Event], now: Moment = march(20)) -> Episode? {
  state = state_after(history)
  Episode.of(try state.bills.get("b1"), state, Patience { now, give_up_after: 24h * 30 })
}

// Returns the episode of a bill that was refused on March 1, and then had these events.
fn after_refusal(later: [Event], now: Moment = march(20)) -> Episode {
  maybe_episode([declined("a1", march(1))] + later, now) else panic("the bill was refused")
}

test "a bill that's paid before any refusal has no episode" {
  expect maybe_episode([paid("a1", march(1))]) is none
  expect maybe_episode([paid("a1", march(1)), reversal("r1", march(2), "a1", 1000)]) is none
  expect maybe_episode([declined("a2", march(2)), paid("a1", march(1))]) is none
}

test "a retry that's paid ends the episode, under the reason of its first refusal" {
  episode = after_refusal([paid("a3", march(8)), declined("a2", march(4), reason: "do_not_honor")])
  expect episode.outcome == :retry
    and episode.ended_at == march(8)
    and episode.reason == "insufficient_funds"
  expect episode.cents == Amounts(recovered: 1000)
}

test "a payment after a card update is the customer's, even on a tie or after more refusals" {
  updated_at = each(march(1), march(2), march(8))
  by = each(bills.Initiator.all)
  episode =
    after_refusal([declined("a2", march(4)), paid("a3", march(8), by: by), card_update(updated_at)])
  expect episode.outcome == :card_update and episode.outcome.ended_by == :customer
}

test "a card update before the refusal, after the payment or by someone else takes no credit" {
  update =
    each(card_update(march(1) - 1us), card_update(march(4) + 1us), card_update(march(2), "anna"))
  expect after_refusal([paid("a2", march(4)), update]).outcome == :retry
}

test "an earlier card update doesn't hide a later one" {
  expect after_refusal([
    card_update(march(0)),
    card_update(march(2)),
    paid("a2", march(4)),
    card_update(march(5)),
  ]).outcome == :card_update
}

test "the customer's own attempts have no place in the schedule" {
  episode = after_refusal([
    declined("a2", march(2), by: :customer),
    declined("a3", march(4) - 5m),
    declined("a4", march(9) + 5m),
    paid("a5", march(10), by: :customer),
  ])

  expect episode.outcome == :own_payment
  expect episode.attempts.filter_map(step => step.slot)
    == [Slot { number: 2, delay_days: 3 }, Slot { number: 3, delay_days: 5 }]
}

test "an episode is open until 30 days after its last attempt" {
  retried = [declined("a2", march(4))]
  expect after_refusal(retried, april(3) - 1us).cents == Amounts(open: 1000)
  lapsed = after_refusal(retried, april(3))
  expect lapsed.outcome == :lapsed and lapsed.ended_at == april(3)
  expect lapsed.cents == Amounts(lost: 1000)
}

test "a cancellation ends only an episode that was under way" {
  cancelled = after_refusal([cancellation(march(3))])
  expect cancelled.outcome == :cancelled
    and cancelled.ended_at == march(3)
    and cancelled.cents.lost == 1000
  expect after_refusal([cancellation(march(0))]).outcome == :open
  expect after_refusal([cancellation(april(1))], april(9)).outcome == :lapsed
}

test "money that comes in after giving up is recovered" {
  expect after_refusal([cancellation(march(3)), paid("a2", march(4))]).outcome == :retry
  expect after_refusal([paid("a2", april(19))], may(29)).cents.recovered == 1000
}

test "the part of a payment that's reversed is lost" {
  episode =
    after_refusal([paid("a2", march(4), fee_cents: 40), reversal("r1", march(9), "a2", 300)])
  expect episode.outcome == :retry and episode.attempts[1].fees_cents == 140
  expect episode.cents == Amounts(recovered: 700, lost: 300)
}

test "a payment that's wholly reversed loses the bill, unless billing tries again" {
  undone = [
    paid("a2", march(4)),
    reversal("r2", march(9), "a2", 300),
    reversal("r1", march(6), "a2", 700),
  ]
  episode = after_refusal(undone)
  expect episode.outcome == :reversed
    and episode.ended_at == march(9)
    and episode.cents.lost == 1000
  expect after_refusal(undone[..] + [declined("a3", march(10))]).outcome == :open
  expect after_refusal(undone[..] + [card_update(march(10)), paid("a3", march(11))]).outcome
    == :card_update
}

test "a bill that's paid twice is recovered once, by the payment that's kept" {
  twice = [paid("a2", march(4)), paid("a3", march(5), by: :customer)]
  expect after_refusal(twice).cents.recovered == 1000 and after_refusal(twice).outcome == :retry
  expect after_refusal(twice[..] + [reversal("r1", march(6), "a2", 1000)]).outcome == :own_payment
  expect after_refusal(twice[..] + [reversal("r1", march(6), "a3", 1000)]).cents.recovered == 1000
}

test "a payment at the instant of a refusal comes after it" {
  expect after_refusal([paid("a0", march(1))]).outcome == :retry
}

test "a delay of a day and a half is rounded up, and one just under it down" {
  (delay, days) = each((0s, 0), (36h - 1us, 1), (36h, 2))
  expect after_refusal([declined("a2", march(1) + delay)]).attempts[1].slot?.delay_days == days
}

test "each episode begins and ends when the model says" (world: World) {
  found = episodes_after(world.events())
  expect found.map(it => (it.failed_at, it.outcome.name, it.ended_at else Moment.epoch())).sorted()
    == world.stories()
      .map(it => (it.failed_at, it.outcome[..], it.ended_at else Moment.epoch()))
      .sorted()
}

test "episodes are the same if events are posted twice and in any order" (world: World, seed: u64) {
  shuffled = world.shuffled_twice(seed)
  expect episodes_after(model.in_turn(shuffled)) == episodes_after(world.events())
}

test "a card update that's posted late takes the credit from the retry" with scenarios {
  with_server(() => {
    save([declined("a1", march(1)), paid("a2", march(4))])
    expect get("/episodes/b1").text_at("ended_by") == "retry"
    save([card_update(march(3))])
    expect get("/episodes/b1").text_at("ended_by") == "customer"
  })
}

fn is_shown_everywhere_as(outcome: Str) -> Bool {
  get("/episodes/b1").text_at("outcome") == outcome
    and bills_on(get("/episodes?outcome={outcome}")) == ["b1"]
    and get("/reports/summary").int_at("total.cents.open")
      == if outcome == "open" { 1000 } else { 0 }
}

test "a quiet episode lapses as time passes, after as many days as the setting says"
    with scenarios {
  with_server(() => {
    save([declined("a1", today - 24h * 29)])
    expect is_shown_everywhere_as("open")
    move_clock(24h)
    expect is_shown_everywhere_as("lapsed")
    kill()
    start(["GIVE_UP_DAYS=31"])
    expect is_shown_everywhere_as("open")
  })
}

test "the customer's own refusal puts off the lapse, and they may cancel up to that instant"
    with scenarios {
  with_server(() => {
    save([declined("a1", march(1)), declined("a2", march(11), by: :customer)])
    expect ending() == ("lapsed", april(10)) and get("/reports/retries").body == `{"rows":[]}`

    lapsed = get("/episodes/b1").body
    save([cancellation(april(10) + 1us)])
    expect get("/episodes/b1").body == lapsed
    save([cancellation(april(10))])
    expect ending() == ("cancelled", april(10))
  })
}

// The rest are about a bill that's refused, or paid again, while a payment stands.

test "a refusal counts again from the very instant that the last of a payment is taken back" {
  (at, outcome) = each((march(9) - 1us, Outcome.reversed), (march(9), Outcome.open))
  undone = [paid("a2", march(4)), reversal("r1", march(9), "a2", 1000)]
  expect after_refusal(undone[..] + [declined("a3", at)]).outcome == outcome
}

test "a refusal is left out while any of several payments stands" {
  episode = after_refusal([
    paid("a2", march(2)),
    paid("a3", march(3)),
    reversal("r3", march(4), "a3", 1000),
    declined("a4", march(5)),
    reversal("r2", march(6), "a2", 1000),
  ])

  expect episode.attempts.map(step => step.id) == ["a1", "a2", "a3"]
  expect episode.outcome == :reversed and episode.ended_at == march(6)
}

fn slot(index: Int) -> Text { get("/episodes/b1").json_at("attempts.{index}.slot") }

test "a bill that's refused while it's paid fails only when it's refused after the chargeback"
    with scenarios {
  restarts = each(false, true)
  with_server(() => {
    save([paid("1", march(1)), declined("2", march(2)), reversal("r1", april(30), "1")])
    expect get("/episodes/b1").status() == 404
    expect total("episodes") == 0 and total("fees_cents") == 0

    save([declined("3", april(30))])
    if restarts {
      kill()
      start([])
    }

    expect column(get("/episodes/b1"), "attempts", "id") == ["3"]
    expect get("/episodes/b1").text_at("failed_at") == "2026-04-30T06:00:00.000Z"
    expect ending() == ("lapsed", may(30))
    expect total("cents.lost") == 1000 and total("fees_cents") == 15
    expect total("episodes", "through=2026-03-31") == 0
    expect total("episodes", "from=2026-04-30") == 1
  })
}

test "a stray refusal after a paid retry is no retry, and doesn't turn a chargeback into a lapse"
    with scenarios {
  with_server(() => {
    save([declined("1", march(1)), paid("2", march(2)), declined("3", march(3))])
    save([reversal("r1", april(30), "2")])
    expect column(get("/episodes/b1"), "attempts", "id") == ["1", "2"]
      and ending() == ("reversed", april(30))
    expect total("cents.lost") == 1000 and total("fees_cents") == 130
    retries = get("/reports/retries")
    expect retries.int_at("rows.size") == 1 and retries.int_at("rows.0.group.attempt") == 2

    save([paid("4", may(1))])
    expect slot(2) == `{"number":3,"delay_days":60}`
    expect ending().0 == "retry" and total("fees_cents") == 145
  })
}

test "a payment stands until the last of it is reversed, whatever order that's posted in"
    with scenarios {
  var attempts = [
    declined("1", march(1)),
    paid("2", march(2)),
    declined("3", march(4)),
    declined("4", march(6)),
  ]
  var reversals = [reversal("r1", march(3), "2", 400), reversal("r2", march(5), "2", 600)]
  if each(false, true) {
    attempts.reverse()
    reversals.reverse()
  }

  with_server(() => {
    for event in attempts[..] + reversals { save([event]) }
    expect column(get("/episodes/b1"), "attempts", "id") == ["1", "2", "4"]
      and slot(2) == `{"number":3,"delay_days":4}`
    expect ending() == ("lapsed", april(5)) and total("fees_cents") == 245
  })
}

test "a bill that's paid twice is reversed only when both payments have been taken back"
    with scenarios {
  with_server(() => {
    save([declined("1", march(1)), paid("2", march(2)), paid("3", march(3), by: :customer)])
    save([reversal("r1", april(30), "2")])
    expect ending().0 == "own_payment" and total("cents.recovered") == 1000

    save([reversal("r2", march(4), "3")])
    expect ending() == ("reversed", april(30))
  })
}

test "a cancellation while a payment stood counts once the bill is refused again" with scenarios {
  with_server(() => {
    save(daily("b1", [funds, none]) + [cancellation(march(5)), reversal("r1", march(10), "2")])
    expect ending() == ("reversed", march(10))

    save([declined("3", march(12))])
    expect ending() == ("cancelled", march(5))
    expect total("cents.lost") == 1000 and total("fees_cents") == 145
    retries = get("/reports/retries")
    expect rows(retries) == [(2, 1, 0, 0, 1000, 115), (3, 1, 0, 0, 0, 15)]
    expect retries.int_at("rows.0.net_cents") == -115 and retries.int_at("rows.1.net_cents") == -15
  })
}

test "a second payment doesn't make up for one that was partly reversed" with scenarios {
  with_server(() => {
    save(daily("b1", [funds, none]) + [reversal("r1", march(3), "2", 999), paid("3", march(4))])
    expect column(get("/episodes/b1"), "attempts", "id") == ["1", "2"]
    expect ending() == ("retry", march(2))
    expect (total("cents.recovered"), total("cents.lost"), total("fees_cents")) == (1, 999, 130)
    expect get("/reports/unprofitable-retries").int_at("net_cents") == -114
  })
}
