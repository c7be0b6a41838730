// A plain model of the episodes, written from SPEC.md, README.md and NOTES.md. It lives through the
// rounds one at a time, and calls none of the code that it's compared with.
import random
import ./bills { Amount, Initiator }
import ./events { Event }
import ./samples { cancellation, card_update, declined, paid, reversal, today }

// There are few of everything, so that events often share a bill or an instant. Everything is
// charged in rounds that are 10 days apart, so that some gaps are exactly the 30 days that end an
// episode.
pub type Round = Int where 0 <= it <= 5

// What the bank does with a charge: it refuses it, or pays it and may then take some of it back.
pub type BankAnswer =
  | no_funds
  | expired
  | kept
  | part_refunded
  | charged_back
  | twice_refunded
  | slowly_refunded
  | charged_back_late

pub table Invoice | owner: Str | price: Amount {
  ann_first       | "ann"      | 1000
  ann_second      | "ann"      | 1299
  bo_first        | "bo"       | 799
}

// These all differ, so that a figure shows which it took.
const refusal_fee = 10
const payment_fee = 30
const refund_fee = 500

pub data Charge { invoice: Invoice, round: Round, by: Initiator, answer: BankAnswer }
pub data Action { invoice: Invoice, round: Round }
pub data World { charges: List<Charge>, updates: List<Action>, cancellations: List<Action> }

pub fn start_of(round: Int) -> Moment { today - 24h * 10 * (6 - round) }

fn Charge.is_refusal(self) -> Bool { @answer is :no_funds | :expired }

data Refund { at: Moment, cents: Amount }

// Returns what's taken back of the charge, and when. A slow refund ends at the very instant of a
// later round's charges, and a late chargeback comes after them all.
fn Charge.refunds(self) -> List<Refund> {
  (next_day, price) = (start_of(@round) + 24h, @invoice.price)
  part = Refund { at: next_day, cents: 300 }
  match @answer {
    :no_funds | :expired | :kept => []
    :part_refunded => [part]
    :charged_back => [Refund { at: next_day, cents: price }]
    :twice_refunded => [part, Refund { at: next_day + 24h, cents: price - 300 }]
    :slowly_refunded => [part, Refund { at: start_of(min(@round + 2, 6)), cents: price - 300 }]
    :charged_back_late => [Refund { at: start_of(5) + 24h * 5, cents: price }]
  }
}

// Returns what's left of an invoice's earlier payments, just as a round's charges are made.
fn World.cents_held(self, invoice: Invoice, round: Int) -> Int {
  earlier =
    @charges.filter(it => it.invoice == invoice and it.round < round and not it.is_refusal())
  refunds = earlier.flat_map(payment => payment.refunds()).filter(it => it.at <= start_of(round))
  earlier.size * invoice.price - refunds.sum(refund => Int(refund.cents))
}

// Returns the events in bundles, which may be posted in any order.
pub fn World.bundles(self) -> List<List<Event>> {
  var bundles = List<List<Event>>()
  for index, charge in @charges {
    Charge { invoice, round, by, answer } = charge
    (id, at, bill) = (index.zero_pad(6), start_of(round), invoice.name)
    var bundle: List<Event> = if charge.is_refusal() {
      [declined(id, at, bill, answer.name, by, invoice.owner, invoice.price, refusal_fee)]
    } else {
      [paid(id, at, bill, by, invoice.owner, invoice.price, payment_fee)]
    }

    for earlier, refund in charge.refunds() {
      bundle.push(reversal("{id}-{earlier}", refund.at, id, refund.cents, bill, refund_fee))
    }

    bundles.push(bundle)
  }

  for it in @updates {
    bundles.push([card_update(start_of(it.round), it.invoice.owner)])
  }

  for it in @cancellations {
    bundles.push([cancellation(start_of(it.round), it.invoice.owner)])
  }

  bundles
}

pub fn in_turn(bundles: [List<Event>]) -> List<Event> { bundles.flat_map(bundle => copy bundle) }

pub fn World.events(self) -> List<Event> { in_turn(@bundles()) }

// Returns the bundles twice over, in an order that the seed picks.
pub fn World.shuffled_twice(self, seed: u64) -> List<List<Event>> {
  var bundles = @bundles() + @bundles(), rng = random.new(seed)
  rng.shuffle(edit bundles)
  bundles
}

pub data Retry {
  reason: Text,
  attempt: Int,
  delay_days: Int,
  day_of_month: Int,
  at: Moment,
  was_refused: Bool,
  follows_card_update: Bool,
  earlier_refusals: List<Text>,
  cents: Int,
  reversed: Int,
  fees: Int,
}

pub data Payment { at: Moment, cents: Int, reversed: Int, fees: Int }

// What happened to one bill that failed.
pub data Story {
  bill: Text,
  price: Int,
  reason: Text,
  failed_at: Moment,
  outcome: Text = "open",
  ended_at: Moment? = none,
  recovered: Int = 0,
  reversed: Int = 0,
  fees: Int = 0,
  retries: List<Retry> = [],
  refusals: List<Text> = [],
  own_payment: Payment? = none,  // the one that ended it, if that followed no card update
}

// Returns the stories as they stand today, which would be round 6, by date and then by bill.
pub fn World.stories(self) -> List<Story> {
  Invoice.all.filter_map(invoice => @live_through(invoice)).sorted_by(story => story.failed_at)
}

// Values of `prompted_hours` that just reach, or just miss, a payment some rounds after a retry.
pub const prompting_hours: List<Int> = [1, 239, 240, 479, 480, 719, 720]

// Returns the stories as a report on retries tells them, given `prompted_hours`.
pub fn prompted(take stories: List<Story>, hours: Int) -> List<Story> {
  for edit story in stories {
    payment = story.own_payment else continue
    for edit retry in story.retries.last_items(1) {
      if retry.was_refused and retry.at + 1h * hours >= payment.at {
        (retry.cents, retry.reversed) = (payment.cents, payment.reversed)
        retry.fees += payment.fees
      }
    }
  }

  stories
}

fn first_round(actions: [Action], invoice: Invoice, from: Int, through: Int) -> Int? {
  rounds =
    actions.filter(action => action.invoice.owner == invoice.owner).map(action => action.round)
  rounds.filter(round => from <= round <= through).min()
}

fn World.live_through(self, invoice: Invoice) -> Story? {
  var begun: Story? = none, latest: Charge? = none, failed_round = 0, scheduled_round = 0
  for round in 0..=5 {
    due = @charges.filter(charge => charge.invoice == invoice and charge.round == round)
    for charge in due.filter(it => it.is_refusal()) + due.filter(it => not it.is_refusal()) {
      if charge.is_refusal() and @cents_held(invoice, round) > 0 { continue }

      reversed = charge.refunds().sum(refund => Int(refund.cents))
      cents = if charge.is_refusal() { 0 } else { invoice.price - reversed }
      fees = if charge.is_refusal() {
        refusal_fee
      } else {
        payment_fee + refund_fee * charge.refunds().size
      }

      latest = charge
      edit story = begun else {
        if cents > 0 { return none }
        if charge.is_refusal() {
          (bill, price, reason) = (invoice.name, invoice.price, charge.answer.name)
          begun = Story {
            bill,
            price,
            reason,
            failed_at: start_of(round),
            fees,
            refusals: [reason],
          }

          (failed_round, scheduled_round) = (round, round)
        }

        continue
      }

      story.reversed += reversed
      story.fees += fees
      follows_card_update = first_round(@updates, invoice, failed_round, round) is not none
      if charge.by is :schedule {
        story.retries.push(Retry {
          reason: story.reason,
          attempt: story.retries.size + 2,
          delay_days: (round - scheduled_round) * 10,
          day_of_month: [31, 10, 20, 30, 9, 19][round],
          at: start_of(round),
          was_refused: charge.is_refusal(),
          follows_card_update,
          earlier_refusals: story.refusals,
          cents,
          reversed,
          fees,
        })

        scheduled_round = round
      }

      if charge.is_refusal() { story.refusals.push(charge.answer.name) }
      if cents > 0 {
        outcome = match (follows_card_update, charge.by) {
          (true, _) => "card_update"
          (false, :schedule) => "retry"
          (false, :customer) => "own_payment"
        }

        if charge.by is :customer and not follows_card_update {
          story.own_payment = Payment { at: start_of(round), cents, reversed, fees }
        }

        return Story { ..story, outcome, ended_at: start_of(round), recovered: cents }
      }
    }
  }

  unpaid = try begun
  last = latest else panic("the failure was a charge")
  if not last.is_refusal() {
    refunds = @charges.filter(it => it.invoice == invoice).flat_map(charge => charge.refunds())
    ended_at = refunds.map(refund => refund.at).max()
    return Story { ..unpaid, outcome: "reversed", ended_at }
  }

  if first_round(@cancellations, invoice, failed_round, last.round + 3) is some(round) {
    return Story { ..unpaid, outcome: "cancelled", ended_at: start_of(round) }
  }

  if last.round > 3 { return unpaid }
  Story { ..unpaid, outcome: "lapsed", ended_at: start_of(last.round + 3) }
}
