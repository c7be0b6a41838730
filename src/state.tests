// Each test breaks a rule in `State.rules` on purpose, so that it's noticed if the rule is
// weakened.
import ./samples { cancellation, card_update, march, paid, reversal, state_after }

// Returns whether the rules allow this change to a state that has some events in it.
fn allows(change: fn(edit State)) -> Bool {
  before = state_after([
    paid("a1", march(1)),
    reversal("r1", march(2), "a1", 600),
    card_update(march(3)),
    cancellation(march(4)),
  ])

  var after = copy before, tx = saved_state.fake_tx("", Moment.epoch())
  change(edit after)
  saved_state.run_rules(before, after, edit tx)
  tx.broken_rule is none
}

fn allows_edit(change: fn(edit Bill)) -> Bool {
  allows(state => { _ = state.bills.update("b1", change) })
}

test "a bill's events are never changed or removed" {
  expect allows_edit(bill => bill.attempts.push(bills.Attempt { ..bill.attempts[0], id: "a2" }))
  expect not allows(state => state.bills.remove("b1"))
  expect not allows_edit(bill => bill.attempts.clear())
  expect not allows_edit(bill => bill.attempts[0].fee_cents = 0)
  expect not allows_edit(bill => bill.reversals.clear())
  expect not allows_edit(bill => bill.amount_cents = 1001)
  expect not allows_edit(bill => bill.customer = "bo")
}

test "a card update or a cancellation is never removed" {
  expect allows(state => state.card_updates.insert(("ann", march(5)), ()))
  expect not allows(state => state.card_updates.remove(("ann", march(3))))
  expect not allows(state => state.cancellations.remove(("ann", march(4))))
}
