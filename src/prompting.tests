import ./events { Event }
import ./samples { cancellation, card_update, declined, episodes_after, march, paid, reversal }

// Returns what each retry recovered, had reversed and cost, for a bill that was refused on
// March 1 and then had these events.
fn retries_after(later: [Event], prompted_hours: PromptedHours? = 48) -> List<(Int, Int, Int)> {
  [episode] = episodes_after([declined("a1", march(1))] + later) else panic("there's one bill")
  Prompting { prompted_hours }.credit(episode).attempts
    .filter(step => step.role is :retry)
    .map(step => (Int(step.recovered_cents), step.reversed_cents, step.fees_cents))
}

fn own_payment(id: Str, at: Moment) -> Event { paid(id, at, by: :customer, fee_cents: 40) }

const refused = (0, 0, 15)
const credited = (1000, 0, 55)

test "only the latest retry is credited, and only if the analyst asks" {
  later = [declined("a2", march(2)), declined("a3", march(3)), own_payment("a4", march(4))]
  expect retries_after(later) == [refused, credited]
  expect retries_after(later, prompted_hours: none) == [refused, refused]
}

test "the payment may come from the instant of the retry to the end of the last hour" {
  (wait, retry) = each((0s, credited), (48h, credited), (48h + 1us, refused))
  expect retries_after([declined("a2", march(2)), own_payment("a0", march(2) + wait)]) == [retry]
}

test "a payment after a card update isn't credited, though the customer made it themselves" {
  (updated_at, retry) = each(
    (march(1) - 1us, credited),
    (march(2) + 1us, refused),
    (march(3), refused),
    (march(3) + 1us, credited),
  )

  later = [declined("a2", march(2)), card_update(updated_at), own_payment("a3", march(3))]
  expect retries_after(later) == [retry]
}

test "a payment by the schedule stays with the retry that got it" {
  expect retries_after([declined("a2", march(2)), paid("a3", march(3), fee_cents: 40)])
    == [refused, (1000, 0, 40)]
}

test "a latest retry that was paid and reversed isn't credited, and nor is the one before it" {
  expect retries_after([
    declined("a2", march(2)),
    paid("a3", march(3)),
    reversal("r1", march(3), "a3", 1000),
    own_payment("a4", march(4)),
  ]) == [refused, (0, 1000, 115)]
}

test "a wholly reversed payment is credited to nothing, but the customer's next one can be" {
  undone = [
    declined("a2", march(2)),
    own_payment("a3", march(3)),
    reversal("r1", march(3), "a3", 1000),
  ]
  expect retries_after(undone) == [refused]
  expect retries_after(undone[..] + [own_payment("a4", march(4))]) == [credited]
}

test "a partly reversed payment brings its reversals, and a second payment brings nothing" {
  expect retries_after([
    declined("a2", march(2)),
    own_payment("a3", march(3)),
    reversal("r1", march(3), "a3", 999),
    own_payment("a4", march(4)),
  ]) == [(1, 999, 155)]
}

test "a cancellation, or a retry after the payment, makes no difference" {
  other = each(cancellation(march(2) + 1h), declined("a4", march(3) + 1us))
  expect retries_after([declined("a2", march(2)), own_payment("a3", march(3)), other]) == [credited]
}

test "the customer's own refusal doesn't start the hours again" {
  later = [
    declined("a2", march(2)),
    declined("a3", march(4), by: :customer),
    own_payment("a4", march(5)),
  ]
  expect retries_after(later, prompted_hours: 71) == [refused]
  expect retries_after(later, prompted_hours: 72) == [credited]
}
