import ./events { Event }
import ./samples { a_month, card_update, day, declined, episodes_after, paid }

fn plan_for(history: [Event]) -> Plan {
  var study = Study {}
  for episode in episodes_after(history) { study.add(episode) }
  study.plan()
}

fn Advice.retries_dropped(self) -> List<Int> { @options.map(option => option.retries_dropped) }

test "an option drops the retries above it, with their money and their reversals' fees" {
  no_funds = plan_for(a_month()).reasons[1]
  expect no_funds.retries_dropped() == [4, 1, 0]
  expect no_funds.options[0] == StopOption {
    stop_after: 1,
    retries_dropped: 4,
    payments_forgone: 2,
    forgone_cents: 1700,
    fees_saved_cents: 1100,
    gain_cents: -600,
  }
}

test "each reason counts its episodes, and those that are open or were retried" {
  expect plan_for(a_month()).reasons.map(it => "{it.reason} {it.episodes} {it.open} {it.retried}")
    == ["expired 3 0 2", "no_funds 4 1 3"]
}

test "the customer's own attempts, and those after a card update, are in no option" {
  [advice] = plan_for([
    declined("a1", day(1)),
    declined("a2", day(2), by: :customer),
    card_update(day(3)),
    paid("a3", day(4)),
  ]).reasons else panic("there's one reason")

  expect advice.retried == 0 and advice.retries_dropped() == [0]
}
