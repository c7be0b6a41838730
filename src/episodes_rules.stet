// What's proved of an episode, a rule at a time: its steps, its money, card updates and its ending.
// `tried` is always the bill's `episode_attempts`. The server runs none of this.
part of episodes

// The episode has its first refusal's date and reason, and a step for each attempt. The schedule's
// have their numbers and their delays.
pub spec fn Episode.has_steps_for(self, tried: [Attempt]) -> Bool {
  first = tried.first() else return false
  @failed_at == first.at
    and first.refusal == @reason
    and @attempts.size == tried.size
    and every i in 0..tried.size { is_step_for(@attempts[i], tried[i]) }
    and is_numbered(@attempts, tried)
    and has_delays(@attempts, tried)
}

spec fn is_step_for(step: Step, attempt: Attempt) -> Bool {
  step.id == attempt.id and step.at == attempt.at and step.refusal == attempt.refusal
}

// An attempt's number is its place among the schedule's, so none is skipped or reached twice.
spec fn is_numbered(steps: [Step], attempts: [Attempt]) -> Bool {
  steps.size == attempts.size and every i in 0..steps.size {
    if i > 0 and attempts[i].by is :schedule {
      steps[i].slot is some(slot)
        and slot.number == 1 + attempts[1..i + 1].count(it => it.by is :schedule)
    } else {
      steps[i].slot is none
    }
  }
}

// A delay is the time since the schedule's previous attempt, to the nearest day.
spec fn has_delays(steps: [Step], attempts: [Attempt]) -> Bool {
  steps.size <= attempts.size and every i in 1..steps.size {
    if steps[i].slot is some(slot) {
      waited = attempts[i].at - last_scheduled_at(attempts[..i])
      if 0s <= waited <= longest_delay {
        24h * slot.delay_days - 12h <= waited < 24h * slot.delay_days + 12h
      }
    }
  }
}

// When the schedule last tried, or else when the bill was first refused.
spec fn last_scheduled_at(attempts: [Attempt]) -> Moment {
  last = attempts.last() else return Moment.epoch()
  if attempts.size == 1 or last.by is :schedule { return last.at }
  last_scheduled_at(attempts[..attempts.size - 1])
}

// A posted date's year has four digits, so no two are further apart than this.
const longest_delay = 24h * 366 * 10_000

pub spec fn Episode.keeps_money_rules(self, tried: [Attempt], bill: Bill) -> Bool {
  ending = @attempts.last() else return false

  // The whole bill is accounted for, and none of it stays open once the episode has ended.
  is_accounted_for = @cents.failed == bill.amount_cents
    and @cents.open == if @outcome is :open { bill.amount_cents } else { 0 }

  // Each step has its own attempt's money.
  steps_have_their_own = @attempts.size == tried.size
    and every i in 0..tried.size { has_money_of(@attempts[i], tried[i], bill) }

  // Only the last step can bring money in, and that's what the episode recovered. This says nothing
  // of a payment that came after the episode had ended.
  only_the_last_recovers = @cents.recovered == ending.recovered_cents
    and every i in 0..@attempts.size - 1 { @attempts[i].recovered_cents == 0 }

  // What's recovered is one of the bill's payments, less all that was taken back from it.
  was_really_paid = @cents.recovered == 0 or any payment in bill.attempts {
    payment.refusal is none and @cents.recovered == bill.amount_cents - bill.taken_back(payment.id)
  }

  is_accounted_for and steps_have_their_own and only_the_last_recovers and was_really_paid
}

spec fn has_money_of(step: Step, attempt: Attempt, bill: Bill) -> Bool {
  step.reversed_cents == bill.taken_back(attempt.id)
    and step.fees_cents == attempt.fee_cents + bill.reversal_fees(attempt.id)
    and step.recovered_cents
      == if attempt.refusal is none { bill.amount_cents - bill.taken_back(attempt.id) } else { 0 }
}

pub spec fn Episode.keeps_card_update_rules(
  self,
  tried: [Attempt],
  bill: Bill,
  state: State,
) -> Bool {
  ending = @attempts.last() else return false

  // Nothing at or after a card update is a retry.
  no_retry_follows_one = every step in @attempts {
    if step.role is :retry {
      not has_event(state.card_updates, bill.customer, @failed_at, step.at)
    }
  }

  // A scheduled attempt after the first refusal is counted apart if it follows a card update, and
  // is otherwise a retry.
  has_right_roles = @attempts.size == tried.size and every i in 0..tried.size {
    is_scheduled = i > 0 and tried[i].by is :schedule
    has_new_card = has_event(state.card_updates, bill.customer, tried[0].at, tried[i].at)
    (@attempts[i].role is :retry) == (is_scheduled and not has_new_card)
      and (@attempts[i].role is :after_card_update) == (is_scheduled and has_new_card)
  }

  // The schedule is credited for just the payments that its retries got.
  credits_only_retries =
    (@outcome.ended_by == :retry) == (ending.role is :retry and @cents.recovered > 0)

  no_retry_follows_one and has_right_roles and credits_only_retries
}

pub spec fn has_event(timeline: Timeline, customer: Str, from: Moment, through: Moment) -> Bool {
  any at: Moment {
    from <= at <= through and timeline.row((customer, at)) is not none
  }
}

pub spec fn Episode.keeps_ending_rules(
  self,
  tried: [Attempt],
  bill: Bill,
  state: State,
  patience: Patience,
) -> Bool {
  last = tried.last() else return false

  // It lapses once its last attempt is old enough, and is reversed by the last of all reversals.
  ends_on_time = match @outcome {
    :lapsed => @ended_at == last.at + patience.give_up_after
    :reversed => @ended_at is some(ended_at)
      and every reversal in bill.reversals { reversal.at <= ended_at }
      and any reversal in bill.reversals { reversal.at == ended_at }
    else => true
  }

  @outcome == outcome_after(last, @failed_at, bill, state, patience) and ends_on_time
}

// How README.md and NOTES.md say that an episode stands, when `last` is its latest attempt.
spec fn outcome_after(
  last: Attempt,
  failed_at: Moment,
  bill: Bill,
  state: State,
  patience: Patience,
) -> Outcome {
  if bill.is_kept(last) {
    if has_event(state.card_updates, bill.customer, failed_at, last.at) { return :card_update }
    return if last.by is :schedule { :retry } else { :own_payment }
  }

  if last.refusal is none { return :reversed }
  lapses_at = last.at + patience.give_up_after
  if has_event(state.cancellations, bill.customer, failed_at, lapses_at) { return :cancelled }
  if patience.now < lapses_at { :open } else { :lapsed }
}

// No episode begins, lapses or ends as reversed while an earlier payment of its bill stands.
pub proof fn a_paid_bill_never_fails(bill: Bill, state: State, patience: Patience) {
  require bill.is_valid() and patience.give_up_after >= 0s

  claim if Episode.of(bill, state, patience) returns some(episode) {
    not bill.is_paid_at(episode.failed_at)
  }

  claim if Episode.of(bill, state, patience) returns some(episode)
      and episode.outcome is :lapsed | :reversed {
    episode.ended_at is some(ended_at) and not bill.is_paid_at(ended_at)
  }

  if Episode.of(bill, state, patience) returns some(episode)
      and episode.ended_at is some(ended_at) {
    bills.stays_unpaid(bill, ended_at)
  }
}
