// A plain model of the reports, written from SPEC.md and NOTES.md. It lives through the days one at
// a time, and calls none of the code that it's compared with.
import ./bills { Initiator }
import ./events { Event }
import ./samples { cancellation, card_update, day, declined, paid, reversal }

// There are few of everything, so that events often share a bill or an instant. Weeks are 10 days
// long here, so that some gaps are exactly the 30 days that end an episode.
pub type Week = Int where 0 <= it <= 5
pub type Invoice = ann_first | ann_second | bo_first
pub type Reply = no_funds | expired | kept | part_refunded | charged_back

pub data Charge { invoice: Invoice, week: Week, by: Initiator, reply: Reply }
pub data Action { invoice: Invoice, week: Week }
pub data World { charges: List<Charge>, updates: List<Action>, cancellations: List<Action> }

fn owner(invoice: Invoice) -> Str {
  if invoice is :bo_first { "bo" } else { "ann" }
}

fn start_of(week: Int) -> Moment { day(week * 10) }

// Returns the events in bundles, which may be posted in any order.
pub fn World.bundles(self) -> List<List<Event>> {
  var bundles = List<List<Event>>()
  for index, charge in @charges {
    id = index.zero_pad(6)
    (at, bill, customer) = (start_of(charge.week), charge.invoice.name, owner(charge.invoice))
    payment = paid(id, at, bill, charge.by, customer)
    bundles.push(match charge.reply {
      :no_funds | :expired => [declined(id, at, bill, charge.reply.name, charge.by, customer)]
      :kept => [payment]
      :part_refunded => [payment, reversal(id, at + 24h, id, 300, bill)]
      :charged_back => [payment, reversal(id, at + 24h, id, 1000, bill)]
    })
  }

  for it in @updates {
    bundles.push([card_update(start_of(it.week), owner(it.invoice))])
  }

  for it in @cancellations {
    bundles.push([cancellation(start_of(it.week), owner(it.invoice))])
  }

  bundles
}

pub data Retry {
  reason: Text,
  attempt: Int,
  delay_days: Int,
  day_of_month: Int,
  cents: Int,
  fees: Int,
}

pub data Expected {
  failed: Int = 0,
  by_retry: Int = 0,
  by_customer: Int = 0,
  lost: Int = 0,
  open: Int = 0,
  retries: List<Retry> = [],
}

// Returns the figures as they stand at the start of week 6.
pub fn World.expected(self) -> Expected {
  var expected = Expected {}
  for invoice in Invoice.all { @live_through(invoice, edit expected) }
  expected
}

fn has_acted(actions: [Action], invoice: Invoice, from: Int, through: Int) -> Bool {
  actions.any(action => owner(action.invoice) == owner(invoice) and from <= action.week <= through)
}

fn is_refusal(charge: Charge) -> Bool { charge.reply is :no_funds | :expired }

fn World.live_through(self, invoice: Invoice, edit expected: Expected) {
  var first: Charge? = none, latest: Charge? = none, attempt = 1, scheduled_week = 0
  for week in 0..=5 {
    due = @charges.filter(charge => charge.invoice == invoice and charge.week == week)
    for charge in due.filter(is_refusal) + due.filter(charge => not is_refusal(charge)) {
      (cents, fees) = match charge.reply {
        :no_funds | :expired => (0, 10)
        :kept => (1000, 30)
        :part_refunded => (700, 530)
        :charged_back => (0, 530)
      }

      latest = charge
      failure = first else {
        if cents > 0 { return }
        if is_refusal(charge) {
          first = charge
          scheduled_week = week
          expected.failed += 1000
        }

        continue
      }

      is_retry = charge.by is :schedule and not has_acted(@updates, invoice, failure.week, week)
      if is_retry {
        attempt += 1
        expected.retries.push(Retry {
          reason: failure.reply.name,
          attempt,
          delay_days: (week - scheduled_week) * 10,
          day_of_month: [31, 10, 20, 30, 9, 19][week],
          cents,
          fees,
        })

        scheduled_week = week
      }

      if cents > 0 {
        if is_retry { expected.by_retry += cents } else { expected.by_customer += cents }
        expected.lost += 1000 - cents
        return
      }
    }
  }

  failure = first else return
  last = latest else panic("the failure was a charge")
  is_open =
    is_refusal(last) and last.week > 3 and not has_acted(@cancellations, invoice, failure.week, 5)
  if is_open { expected.open += 1000 } else { expected.lost += 1000 }
}
