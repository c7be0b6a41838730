import ./events { Event }
import ./samples { a_month, card_update, declined, episodes_after, march, paid, reversal }

fn plan_for(history: [Event], never_after: List<Reason> = []) -> Plan {
  var study = Study { never_after: Set.of(never_after) }
  for episode in episodes_after(history) { study.add(episode) }
  study.plan(subscriber_cents: 0, min_retried: 1)
}

fn Advice.retries_dropped(self) -> List<Int> { @options.map(option => option.retries_dropped) }

test "an option drops the retries above it, with their money and their reversals' fees" {
  advice = plan_for(a_month()).reasons[1]
  expect advice.retries_dropped() == [4, 1, 0]
  expect advice.options[0] == StopOption {
    stop_after: 1,
    retries_dropped: 4,
    payments_forgone: 2,
    forgone_cents: 1700,
    fees_saved_cents: 335,
    gain_cents: -1365,
  }
}

test "each reason counts its episodes, and those that are open or were retried" {
  expect plan_for(a_month()).reasons.map(it => "{it.reason} {it.episodes} {it.open} {it.retried}")
    == ["expired 3 0 2", "insufficient_funds 4 1 3"]
}

test "the customer's own attempts, and those after a card update, are in no option" {
  [advice] = plan_for([
    declined("a1", march(1)),
    declined("a2", march(2), by: :customer),
    card_update(march(3)),
    paid("a3", march(4)),
  ]).reasons else panic("there's one reason")

  expect advice.retried == 0 and advice.retries_dropped() == [0]
}

test "a `never_after` refusal drops every later retry of its own episode, but not itself" {
  history = [
    declined("a1", march(1)),
    declined("a2", march(2), reason: "stolen"),
    declined("a3", march(3)),
    paid("a4", march(4)),
    reversal("r1", march(5), "a4", 1000),
    declined("a5", march(6)),
    declined("a1", march(7), "b2"),
    declined("a2", march(8), "b2"),
  ]

  expect plan_for(history, ["unheard_of"]).reasons[0].retries_dropped() == [5, 3, 2, 1, 0]
  expect plan_for(history, ["stolen"]).reasons[0].retries_dropped() == [5, 3, 3, 3, 3]
  expect plan_for(history, ["insufficient_funds"]).reasons[0].retries_dropped() == [5, 5, 5, 5, 5]
}

test "the customer's own refusal drops the retries after it, and at one instant the ids decide" {
  (id, at, dropped) =
    each(("z", march(2), 1), ("a", march(3), 1), ("z", march(3), 0), ("a", march(4), 0))
  history = [
    declined("a1", march(1)),
    declined("a2", march(3)),
    declined(id, at, reason: "stolen", by: :customer),
  ]

  expect plan_for(history, ["stolen"]).reasons[0].retries_dropped() == [1, dropped]
}
