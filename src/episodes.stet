// An episode is the story of one unpaid bill: what was tried, how it ended, and where the money
// went. It's worked out from the stored facts on every read, so a late event corrects it.
import json { Json }
import ./amounts { Amounts, Cents }
import ./bills { Attempt, Bill, Id, Reason }
import ./state { State, Timeline }

// What decides whether a quiet episode has been given up.
pub data Patience { now: Moment, give_up_after: Duration }

pub type EndedBy = retry | customer | giving_up

pub table Outcome | ended_by: EndedBy? {
  open            | none
  retry           | :retry
  card_update     | :customer
  own_payment     | :customer
  cancelled       | :giving_up
  lapsed          | :giving_up
  reversed        | :giving_up
}

// The part that an attempt played. Only a `retry` counts for or against the schedule.
pub type Role = first_refusal | retry | after_card_update | by_customer

// Which of the schedule's attempts this was, and how long it waited. The first refusal is number 1.
pub data Slot { number: Int, delay_days: Int }

pub data Step {
  id: Id,
  at: Moment,
  role: Role,
  slot: Slot?,  // The first refusal and the customer's own attempts have none.
  refusal: Reason?,
  recovered_cents: Cents,
  reversed_cents: Int,
  fees_cents: Int,
}

pub data Episode {
  customer: Id,
  reason: Reason,
  failed_at: Moment,
  outcome: Outcome,
  ended_at: Moment?,
  cents: Amounts,
  attempts: List<Step>,
}

pub Episode is Json { writes_null = true }

// Returns none if the bill never went unpaid.
pub fn Episode.of(bill: Bill, state: State, patience: Patience) -> Episode? {
  claim (result is none) == bill.episode_attempts().is_empty()

  // The whole bill is accounted for, and none of it stays open once the episode has ended.
  claim if result is some(episode) {
    episode.cents.failed == bill.amount_cents
      and episode.cents.open == if episode.outcome is :open { bill.amount_cents } else { 0 }
  }

  // What's recovered is one of the bill's payments, less all that was taken back from it.
  claim if result is some(episode) and episode.cents.recovered > 0 {
    any payment in bill.attempts {
      payment.refusal is none
        and episode.cents.recovered == bill.amount_cents - bill.reversed_cents(payment.id)
    }
  }

  // Nothing at or after a card update is the schedule's, whether as an ending or as a retry.
  claim if result is some(episode) {
    every step in episode.attempts {
      if step.role is :retry {
        not has_event(state.card_updates, bill.customer, episode.failed_at, step.at)
      }
    }
  }

  // The schedule is credited for just the payments that it made with no card update before them.
  claim if result is some(episode) and episode.attempts.last() is some(ending) {
    (episode.outcome.ended_by == :retry) == (ending.role is :retry and episode.cents.recovered > 0)
  }

  // The steps are the bill's own attempts, and the schedule keeps all that aren't the customer's
  // doing.
  claim if result is some(episode) {
    tried = bill.episode_attempts()
    episode.failed_at == tried[0].at
      and episode.attempts.size == tried.size
      and every i in 0..tried.size {
        step = episode.attempts[i]
        step.at == tried[i].at
          and (step.role is :retry)
            == (i > 0
              and tried[i].by is :schedule
              and not has_event(state.card_updates, bill.customer, tried[0].at, tried[i].at))
      }
  }

  // An attempt's number is its place among the schedule's, so none is skipped or reached twice.
  claim if result is some(episode) { is_numbered(episode.attempts, bill.episode_attempts()) }

  // Each step has its own attempt's money, and the episode is under its first refusal's reason.
  claim if result is some(episode) {
    tried = bill.episode_attempts()
    tried[0].refusal == episode.reason
      and every i in 0..tried.size { has_money_of(episode.attempts[i], tried[i], bill) }
  }

  // Only the last step can bring money in, and that's what the episode recovered. This says nothing
  // of a payment that came after the episode had ended.
  claim if result is some(episode) and episode.attempts.last() is some(ending) {
    episode.cents.recovered == ending.recovered_cents
      and every i in 0..episode.attempts.size - 1 { episode.attempts[i].recovered_cents == 0 }
  }

  // A scheduled attempt that isn't a retry is counted apart, and only for a card update.
  claim if result is some(episode) {
    tried = bill.episode_attempts()
    every i in 0..tried.size {
      (episode.attempts[i].role is :after_card_update)
        == (i > 0
          and tried[i].by is :schedule
          and has_event(state.card_updates, bill.customer, tried[0].at, tried[i].at))
    }
  }

  // A delay is the time since the schedule's previous attempt, to the nearest day.
  claim if result is some(episode) { has_delays(episode.attempts, bill.episode_attempts()) }

  // It ends, or stays open, as its last attempt and the customer's actions say.
  claim if result is some(episode) and bill.episode_attempts().last() is some(last) {
    episode.outcome == outcome_after(last, episode.failed_at, bill, state, patience)
  }

  // It lapses once its last attempt is old enough, and is reversed by the last of all reversals.
  claim if result is some(episode)
      and episode.outcome is :lapsed
      and episode.attempts.last() is some(last) {
    episode.ended_at == last.at + patience.give_up_after
  }

  claim if result is some(episode) and episode.outcome is :reversed {
    episode.ended_at is some(ended_at)
      and every reversal in bill.reversals { reversal.at <= ended_at }
      and any reversal in bill.reversals { reversal.at == ended_at }
  }

  attempts = bill.episode_attempts()
  first = try attempts.first()
  reason = first.refusal else panic("an episode begins with a refusal")
  card_updated_at = first_since(state.card_updates, bill.customer, first.at)
  cancelled_at = first_since(state.cancellations, bill.customer, first.at)

  steps = steps_of(bill, attempts, card_updated_at)
  last = steps[steps.size - 1]
  (outcome, ended_at) = if last.recovered_cents > 0 {
    (credit_for(last, card_updated_at), some(last.at))
  } else if last.refusal is none {
    // Every payment has been taken back, and an earlier one may have stood longer than the last.
    (Outcome.reversed, bill.last_reversed_at())
  } else {
    unpaid_outcome(last.at, cancelled_at, patience)
  }

  recovered = last.recovered_cents
  unpaid = bill.amount_cents - recovered
  cents = if outcome is :open { Amounts(open: unpaid) } else { Amounts(recovered, lost: unpaid) }
  Episode {
    customer: bill.customer,
    reason,
    failed_at: first.at,
    outcome,
    ended_at,
    cents,
    attempts: steps,
  }
}

// No episode begins, lapses or ends as reversed while an earlier payment of its bill stands.
pub proof fn a_paid_bill_never_fails(bill: Bill, state: State, patience: Patience) {
  require bill.is_valid() and patience.give_up_after >= 0s

  claim if Episode.of(bill, state, patience) returns some(episode) {
    not bill.is_paid_at(episode.failed_at)
  }

  claim if Episode.of(bill, state, patience) returns some(episode)
      and episode.outcome is :lapsed | :reversed {
    episode.ended_at is some(ended_at) and not bill.is_paid_at(ended_at)
  }

  if Episode.of(bill, state, patience) returns some(episode)
      and episode.ended_at is some(ended_at) {
    bills.stays_unpaid(bill, ended_at)
  }
}

pub spec fn has_event(timeline: Timeline, customer: Str, from: Moment, through: Moment) -> Bool {
  any at: Moment {
    from <= at <= through and timeline.row((customer, at)) is not none
  }
}

// How NOTES.md says that an episode stands, when `last` is its latest attempt.
spec fn outcome_after(
  last: Attempt,
  failed_at: Moment,
  bill: Bill,
  state: State,
  patience: Patience,
) -> Outcome {
  if bill.is_kept(last) {
    if has_event(state.card_updates, bill.customer, failed_at, last.at) { return :card_update }
    return if last.by is :schedule { :retry } else { :own_payment }
  }

  if last.refusal is none { return :reversed }
  lapses_at = last.at + patience.give_up_after
  if has_event(state.cancellations, bill.customer, failed_at, lapses_at) { return :cancelled }
  if patience.now < lapses_at { :open } else { :lapsed }
}

spec fn has_money_of(step: Step, attempt: Attempt, bill: Bill) -> Bool {
  step.id == attempt.id
    and step.refusal == attempt.refusal
    and step.reversed_cents == bill.taken_back(attempt.id)
    and step.fees_cents == attempt.fee_cents + bill.reversal_fees(attempt.id)
    and step.recovered_cents
      == if attempt.refusal is none { bill.amount_cents - bill.taken_back(attempt.id) } else { 0 }
}

fn first_since(timeline: Timeline, customer: Str, since: Moment) -> Moment? {
  claim if result is some(first) {
    since <= first and timeline.row((customer, first)) is not none
  }

  claim every at: Moment {
    if since <= at and timeline.row((customer, at)) is not none {
      result is some(first) and first <= at
    }
  }

  keys = timeline.all().under(customer).from((customer, since)).limit(1).keys()
  (_, at) = try keys.first()
  at
}

// A tie goes to the customer, so that the schedule never gets credit that may not be its own.
fn follows(at: Moment, card_updated_at: Moment?) -> Bool {
  card_updated_at is some(updated_at) and updated_at <= at
}

spec fn is_numbered(steps: [Step], attempts: [Attempt]) -> Bool {
  steps.size == attempts.size and every i in 0..steps.size {
    if i > 0 and attempts[i].by is :schedule {
      steps[i].slot is some(slot)
        and slot.number == 1 + attempts[1..i + 1].count(it => it.by is :schedule)
    } else {
      steps[i].slot is none
    }
  }
}

// When the schedule last tried, or else when the bill was first refused.
spec fn last_scheduled_at(attempts: [Attempt]) -> Moment {
  last = attempts.last() else return Moment.epoch()
  if attempts.size == 1 or last.by is :schedule { return last.at }
  last_scheduled_at(attempts[..attempts.size - 1])
}

// A posted date's year has four digits, so no two are further apart than this.
const longest_delay = 24h * 366 * 10_000

spec fn has_delays(steps: [Step], attempts: [Attempt]) -> Bool {
  steps.size <= attempts.size and every i in 1..steps.size {
    if steps[i].slot is some(slot) {
      waited = attempts[i].at - last_scheduled_at(attempts[..i])
      if 0s <= waited <= longest_delay {
        24h * slot.delay_days - 12h <= waited < 24h * slot.delay_days + 12h
      }
    }
  }
}

fn steps_of(bill: Bill, attempts: [Attempt], card_updated_at: Moment?) -> List<Step> {
  claim is_numbered(result, attempts) and has_delays(result, attempts)
  claim every i in 0..attempts.size {
    result[i].at == attempts[i].at
      and result[i].recovered_cents == bill.kept_cents(attempts[i])
      and has_money_of(result[i], attempts[i], bill)
      and (result[i].role is :after_card_update)
        == (i > 0 and attempts[i].by is :schedule and follows(attempts[i].at, card_updated_at))
      and (result[i].role is :retry)
        == (i > 0 and attempts[i].by is :schedule and not follows(attempts[i].at, card_updated_at))
  }

  var steps = List<Step>(), number = 1, scheduled_at = attempts[0].at
  for index, attempt in attempts {
    invariant number == 1 + attempts[1..max(index, 1)].count(it => it.by is :schedule)
    invariant scheduled_at == last_scheduled_at(attempts[..max(index, 1)])

    role = if index == 0 { Role.first_refusal } else { role_of(attempt, card_updated_at) }
    var slot: Slot? = none
    if role is :retry | :after_card_update {
      number += 1
      slot = Slot { number, delay_days: nearest_days(attempt.at - scheduled_at) }
      scheduled_at = attempt.at
    }

    steps.push(Step {
      id: attempt.id,
      at: attempt.at,
      role,
      slot,
      refusal: attempt.refusal,
      recovered_cents: bill.kept_cents(attempt),
      reversed_cents: bill.reversed_cents(attempt.id),
      fees_cents: bill.fees_cents(attempt),
    })
  }

  steps
}

fn role_of(attempt: Attempt, card_updated_at: Moment?) -> Role {
  match attempt.by {
    :customer => :by_customer
    :schedule => if follows(attempt.at, card_updated_at) { :after_card_update } else { :retry }
  }
}

// A daily job runs a little early or late, so rounding down would split one delay into two.
fn nearest_days(delay: Duration) -> Int { (delay + 12h).seconds() / 86_400 }

fn credit_for(payment: Step, card_updated_at: Moment?) -> Outcome {
  if payment.role is :retry { return :retry }
  if follows(payment.at, card_updated_at) { :card_update } else { :own_payment }
}

// Returns the outcome of an episode whose last attempt was refused, and when it ended.
fn unpaid_outcome(
  last_tried_at: Moment,
  cancelled_at: Moment?,
  patience: Patience,
) -> (Outcome, Moment?) {
  lapses_at = last_tried_at + patience.give_up_after
  if cancelled_at is some(at) and at <= lapses_at { return (:cancelled, at) }
  if patience.now >= lapses_at { (:lapsed, lapses_at) } else { (:open, none) }
}
