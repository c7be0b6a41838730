// Billing emails the customer when a retry is refused, and they may then pay the bill themselves.
// An analyst can ask for that payment to count as the retry's.
import server/http
import ./bills { Bill, Reason }
import ./episodes { Episode, Patience, Step }
import ./retries { Dimension, Group, Report }
import ./state { State }

pub type PromptedHours = Int where 1 <= it <= 720
pub data Prompting { prompted_hours: PromptedHours? }

// An empty value is refused, and doesn't stand for none.
pub Prompting is http.Query { null_is_none = false }

// Whether README.md says that the attempt at this position is credited with the episode's payment.
spec fn Prompting.credits(self, episode: Episode, position: Int) -> Bool {
  steps = episode.attempts
  @prompted_hours is some(hours)
    and episode.outcome is :own_payment
    and 0 <= position < steps.size
    and steps[position].role is :retry
    and steps[position].refusal is not none
    and steps[steps.size - 1].at - steps[position].at <= 1h * hours
    and every later in position + 1..steps.size { steps[later].role is not :retry }
}

// Whether these are one attempt, whatever money it's credited with.
spec fn is_same_attempt(a: Step, b: Step) -> Bool {
  (a.id, a.at, a.role, a.slot, a.refusal) == (b.id, b.at, b.role, b.slot, b.refusal)
}

spec fn has_money_of_both(step: Step, retry: Step, payment: Step) -> Bool {
  step.recovered_cents == retry.recovered_cents + payment.recovered_cents
    and step.reversed_cents == retry.reversed_cents + payment.reversed_cents
    and step.fees_cents == retry.fees_cents + payment.fees_cents
}

// Returns the position of the retry that prompted the episode's payment, if one did.
fn Prompting.find_retry(self, episode: Episode) -> Int? {
  claim every position: Int { (result == position) == @credits(episode, position) }

  hours = try @prompted_hours

  // This leaves out a payment that followed a card update, even if the customer made it themselves.
  if episode.outcome is not :own_payment { return none }

  payment = episode.attempts.last() else panic("the payment is an attempt")
  latest = try episode.attempts.find_last_where(step => step.role is :retry)
  retry = episode.attempts[latest]
  if retry.refusal is not none and payment.at - retry.at <= 1h * hours { latest } else { none }
}

// Returns the episode with a prompted payment's money and fees moved to the retry. The retry is
// still a refusal and the outcome is still the customer's, so this is only for reports on retries.
pub fn Prompting.credit(self, take episode: Episode) -> Episode {
  spec was = (old episode).attempts

  // Only money moves, so every attempt stays in its own row.
  claim result == Episode { ..old episode, attempts: result.attempts }
  claim result.attempts.size == was.size
  claim every i in 0..was.size { is_same_attempt(result.attempts[i], was[i]) }

  // The retry that prompted the payment gains it, and no other retry changes.
  claim every i in 0..was.size {
    if @credits(old episode, i) {
      has_money_of_both(result.attempts[i], was[i], was[was.size - 1])
    } else if i < was.size - 1 or was[i].role is :retry {
      result.attempts[i] == was[i]
    }
  }

  claim if @prompted_hours is none { result == old episode }

  // No money is made up, lost or counted twice.
  claim result.attempts.sum(it => it.recovered_cents) == was.sum(it => it.recovered_cents)
  claim result.attempts.sum(it => it.reversed_cents) == was.sum(it => it.reversed_cents)
  claim result.attempts.sum(it => it.fees_cents) == was.sum(it => it.fees_cents)

  prompted_by = @find_retry(episode) else return episode
  episode.attempts.edit_two(prompted_by, episode.attempts.size - 1, (retry, payment) => {
    retry.recovered_cents += replace(edit payment.recovered_cents, 0)
    retry.reversed_cents += replace(edit payment.reversed_cents, 0)
    retry.fees_cents += replace(edit payment.fees_cents, 0)
  })

  episode
}

// However many hours the analyst allows, the schedule gets nothing for a payment that followed a
// card update.
pub proof fn a_new_card_is_never_credited(
  prompting: Prompting,
  bill: Bill,
  state: State,
  patience: Patience,
) {
  claim if Episode.of(bill, state, patience) returns some(episode)
      and episode.attempts.last() is some(last)
      and episodes.has_event(state.card_updates, bill.customer, episode.failed_at, last.at) {
    every step in prompting.credit(episode).attempts {
      if step.role is :retry { step.recovered_cents == 0 }
    }
  }
}

// One attempt at most brings money in, and that's just what the bill recovered after its reversals.
pub proof fn a_payment_is_counted_once(
  prompting: Prompting,
  bill: Bill,
  state: State,
  patience: Patience,
) {
  claim if Episode.of(bill, state, patience) returns some(episode)
      and prompting.credit(episode) returns credited {
    steps = credited.attempts
    every i in 0..steps.size {
      if steps[i].recovered_cents > 0 {
        steps[i].recovered_cents == episode.cents.recovered
          and every j in 0..i { steps[j].recovered_cents == 0 }
      }
    }
  }
}

spec fn has_same_retries(a: Report, b: Report) -> Bool {
  a.by == b.by and every group: Group { a.tally(group).retries == b.tally(group).retries }
}

// Two empty reports have the same `retries`, and this keeps them so. The server never runs it.
pub fn rows_keep_their_retries(
  edit plain: Report,
  edit credited: Report,
  prompting: Prompting,
  episode: Episode,
) {
  proved require has_same_retries(plain, credited)
  claim has_same_retries(plain, credited)

  plain.add(episode)
  moved = prompting.credit(episode)
  credited.add(moved)

  prove every group: Group { plain.tally(group).retries == credited.tally(group).retries } by {
    same_attempts_count_alike(
      episode.attempts,
      moved.attempts,
      (old plain).by,
      episode.reason,
      group,
    )
  }
}

spec fn retries_in(steps: [Step], by: List<Dimension>, reason: Reason, group: Group) -> Int {
  steps.filter(step => {
    step.role is :retry and step.slot is some(slot) and Group.of(by, reason, slot, step.at) == group
  }).size
}

proof fn same_attempts_count_alike(
  a: [Step],
  b: [Step],
  by: List<Dimension>,
  reason: Reason,
  group: Group,
) {
  require a.size == b.size and every i in 0..a.size { is_same_attempt(b[i], a[i]) }
  claim retries_in(a, by, reason, group) == retries_in(b, by, reason, group)

  if not a.is_empty() {
    same_attempts_count_alike(a[..a.size - 1], b[..b.size - 1], by, reason, group)
  }
}
