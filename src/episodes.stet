// An episode is the story of one unpaid bill: what was tried, how it ended, and where the money
// went. It's worked out from the stored facts on every read, so a late event corrects it.
part episodes_rules

import json { Json }
import ./amounts { Amounts, Cents }
import ./bills { Attempt, Bill, Id, Reason }
import ./state { State, Timeline }

// How long an episode may go without an attempt before it lapses.
pub type GiveUpAfter = Duration

// What decides whether a quiet episode has been given up.
pub data Patience { now: Moment, give_up_after: GiveUpAfter }

pub type EndedBy = retry | customer | giving_up

pub table Outcome | ended_by: EndedBy? {
  open            | none
  retry           | :retry
  card_update     | :customer
  own_payment     | :customer
  cancelled       | :giving_up
  lapsed          | :giving_up
  reversed        | :giving_up
}

// The part that an attempt played. Only a `retry` counts for or against the schedule.
pub type Role = first_refusal | retry | after_card_update | by_customer

// Which of the schedule's attempts this was, and how long it waited. The first refusal is number 1.
pub data Slot { number: Int, delay_days: Int }

pub data Step {
  id: Id,
  at: Moment,
  role: Role,
  slot: Slot?,  // The first refusal and the customer's own attempts have none.
  refusal: Reason?,
  recovered_cents: Cents,
  reversed_cents: Int,
  fees_cents: Int,
}

pub data Episode {
  customer: Id,
  reason: Reason,
  failed_at: Moment,
  outcome: Outcome,
  ended_at: Moment?,
  cents: Amounts,
  attempts: List<Step>,
}

pub Episode is Json { writes_null = true }

// Returns none if the bill was never refused while it was unpaid. A chargeback alone leaves a bill
// unpaid, but starts no episode.
pub fn Episode.of(bill: Bill, state: State, patience: Patience) -> Episode? {
  // There's a claim for each rule, and episodes_rules.stet spells them out.
  spec tried = bill.episode_attempts()
  claim (result is none) == tried.is_empty()
  claim if result is some(episode) { episode.has_steps_for(tried) }
  claim if result is some(episode) { episode.keeps_money_rules(tried, bill) }
  claim if result is some(episode) { episode.keeps_card_update_rules(tried, bill, state) }
  claim if result is some(episode) { episode.keeps_ending_rules(tried, bill, state, patience) }

  attempts = bill.episode_attempts()
  first = try attempts.first()
  reason = first.refusal else panic("an episode begins with a refusal")
  card_updated_at = first_since(state.card_updates, bill.customer, first.at)
  cancelled_at = first_since(state.cancellations, bill.customer, first.at)

  steps = steps_of(bill, attempts, card_updated_at)
  last = steps[steps.size - 1]
  (outcome, ended_at) = if last.recovered_cents > 0 {
    (credit_for(last, card_updated_at), some(last.at))
  } else if last.refusal is none {
    // Every payment has been taken back, and an earlier one may have stood longer than the last.
    (Outcome.reversed, bill.last_reversed_at())
  } else {
    unpaid_outcome(last.at, cancelled_at, patience)
  }

  recovered = last.recovered_cents
  unpaid = bill.amount_cents - recovered
  cents = if outcome is :open { Amounts(open: unpaid) } else { Amounts(recovered, lost: unpaid) }
  Episode {
    customer: bill.customer,
    reason,
    failed_at: first.at,
    outcome,
    ended_at,
    cents,
    attempts: steps,
  }
}

fn first_since(timeline: Timeline, customer: Str, since: Moment) -> Moment? {
  claim if result is some(first) {
    since <= first and timeline.row((customer, first)) is not none
  }

  claim every at: Moment {
    if since <= at and timeline.row((customer, at)) is not none {
      result is some(first) and first <= at
    }
  }

  keys = timeline.all().under(customer).from((customer, since)).limit(1).keys()
  (_, at) = try keys.first()
  at
}

// A tie goes to the customer, so that the schedule never gets credit that may not be its own.
fn follows(at: Moment, card_updated_at: Moment?) -> Bool {
  card_updated_at is some(updated_at) and updated_at <= at
}

fn steps_of(bill: Bill, attempts: [Attempt], card_updated_at: Moment?) -> List<Step> {
  claim is_numbered(result, attempts) and has_delays(result, attempts)
  claim every i in 0..attempts.size {
    is_step_for(result[i], attempts[i])
      and result[i].recovered_cents == bill.kept_cents(attempts[i])
      and has_money_of(result[i], attempts[i], bill)
      and (result[i].role is :after_card_update)
        == (i > 0 and attempts[i].by is :schedule and follows(attempts[i].at, card_updated_at))
      and (result[i].role is :retry)
        == (i > 0 and attempts[i].by is :schedule and not follows(attempts[i].at, card_updated_at))
  }

  var steps = List<Step>(), number = 1, scheduled_at = attempts[0].at
  for index, attempt in attempts {
    invariant number == 1 + attempts[1..max(index, 1)].count(it => it.by is :schedule)
    invariant scheduled_at == last_scheduled_at(attempts[..max(index, 1)])

    role = if index == 0 { Role.first_refusal } else { role_of(attempt, card_updated_at) }
    var slot: Slot? = none
    if role is :retry | :after_card_update {
      number += 1
      slot = Slot { number, delay_days: nearest_days(attempt.at - scheduled_at) }
      scheduled_at = attempt.at
    }

    steps.push(Step {
      id: attempt.id,
      at: attempt.at,
      role,
      slot,
      refusal: attempt.refusal,
      recovered_cents: bill.kept_cents(attempt),
      reversed_cents: bill.reversed_cents(attempt.id),
      fees_cents: bill.fees_cents(attempt),
    })
  }

  steps
}

fn role_of(attempt: Attempt, card_updated_at: Moment?) -> Role {
  match attempt.by {
    :customer => :by_customer
    :schedule => if follows(attempt.at, card_updated_at) { :after_card_update } else { :retry }
  }
}

// A daily job runs a little early or late, so rounding down would split one delay into two.
fn nearest_days(delay: Duration) -> Int { (delay + 12h).seconds() / 86_400 }

fn credit_for(payment: Step, card_updated_at: Moment?) -> Outcome {
  if payment.role is :retry { return :retry }
  if follows(payment.at, card_updated_at) { :card_update } else { :own_payment }
}

// Returns the outcome of an episode whose last attempt was refused, and when it ended.
fn unpaid_outcome(
  last_tried_at: Moment,
  cancelled_at: Moment?,
  patience: Patience,
) -> (Outcome, Moment?) {
  lapses_at = last_tried_at + patience.give_up_after
  if cancelled_at is some(at) and at <= lapses_at { return (:cancelled, at) }
  if patience.now >= lapses_at { (:lapsed, lapses_at) } else { (:open, none) }
}
