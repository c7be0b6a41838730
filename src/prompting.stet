// Billing emails the customer when a retry is refused, and they may then pay the bill themselves.
// An analyst can ask for that payment to count as the retry's.
part prompting_proofs

import server/http
import ./episodes { Episode, Step }

pub type PromptedHours = Int where 1 <= it <= 720
pub data Prompting { prompted_hours: PromptedHours? }

// An empty value is refused, and doesn't stand for none.
pub Prompting is http.Query { null_is_none = false }

// Returns the episode with a prompted payment's money and fees moved to the retry. The retry is
// still a refusal and the outcome is still the customer's, so this is only for reports on retries.
pub fn Prompting.credit(self, take episode: Episode) -> Episode {
  spec was = (old episode).attempts

  // Only money moves, so every attempt stays in its own row.
  claim result == Episode { ..old episode, attempts: result.attempts }
  claim result.attempts.size == was.size
  claim every i in 0..was.size { is_same_attempt(result.attempts[i], was[i]) }

  // The retry that prompted the payment gains it, and no other retry changes.
  claim every i in 0..was.size {
    if @credits(old episode, i) {
      has_money_of_both(result.attempts[i], was[i], was[was.size - 1])
    } else if i < was.size - 1 or was[i].role is :retry {
      result.attempts[i] == was[i]
    }
  }

  claim if @prompted_hours is none { result == old episode }

  // No money is made up, lost or counted twice.
  claim result.attempts.sum(it => it.recovered_cents) == was.sum(it => it.recovered_cents)
  claim result.attempts.sum(it => it.reversed_cents) == was.sum(it => it.reversed_cents)
  claim result.attempts.sum(it => it.fees_cents) == was.sum(it => it.fees_cents)

  prompted_by = @find_retry(episode) else return episode
  episode.attempts.edit_two(prompted_by, episode.attempts.size - 1, (retry, payment) => {
    retry.recovered_cents += replace(edit payment.recovered_cents, 0)
    retry.reversed_cents += replace(edit payment.reversed_cents, 0)
    retry.fees_cents += replace(edit payment.fees_cents, 0)
  })

  episode
}

// Returns the position of the retry that prompted the episode's payment, if one did.
fn Prompting.find_retry(self, episode: Episode) -> Int? {
  claim every position: Int { (result == position) == @credits(episode, position) }

  hours = try @prompted_hours

  // This leaves out a payment that followed a card update, even if the customer made it themselves.
  if episode.outcome is not :own_payment { return none }

  payment = episode.attempts.last() else panic("the payment is an attempt")
  latest = try episode.attempts.find_last_where(step => step.role is :retry)
  retry = episode.attempts[latest]
  if retry.refusal is not none and payment.at - retry.at <= 1h * hours { latest } else { none }
}

// Whether README.md says that the attempt at this position is credited with the episode's payment.
spec fn Prompting.credits(self, episode: Episode, position: Int) -> Bool {
  steps = episode.attempts
  @prompted_hours is some(hours)
    and episode.outcome is :own_payment
    and 0 <= position < steps.size
    and steps[position].role is :retry
    and steps[position].refusal is not none
    and steps[steps.size - 1].at - steps[position].at <= 1h * hours
    and every later in position + 1..steps.size { steps[later].role is not :retry }
}

// Whether these are one attempt, whatever money it's credited with.
spec fn is_same_attempt(a: Step, b: Step) -> Bool {
  (a.id, a.at, a.role, a.slot, a.refusal) == (b.id, b.at, b.role, b.slot, b.refusal)
}

spec fn has_money_of_both(step: Step, retry: Step, payment: Step) -> Bool {
  step.recovered_cents == retry.recovered_cents + payment.recovered_cents
    and step.reversed_cents == retry.reversed_cents + payment.reversed_cents
    and step.fees_cents == retry.fees_cents + payment.fees_cents
}
