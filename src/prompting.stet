// Billing emails the customer when a retry is refused, and they may then pay the bill themselves.
// An analyst can ask for that payment to count as the retry's.
import server/http
import ./episodes { Episode }

pub type PromptedHours = Int where 1 <= it <= 720
pub data Prompting { prompted_hours: PromptedHours? }

// An empty value is refused, and doesn't stand for none.
pub Prompting is http.Query { null_is_none = false }

// Returns the position of the retry that prompted the episode's payment, if one did.
fn Prompting.find_retry(self, episode: Episode) -> Int? {
  hours = try @prompted_hours

  // This leaves out a payment that followed a card update, even if the customer made it themselves.
  if episode.outcome is not :own_payment { return none }

  payment = episode.attempts.last() else panic("the payment is an attempt")
  latest = try episode.attempts.find_last_where(step => step.role is :retry)
  retry = episode.attempts[latest]
  if retry.refusal is not none and payment.at - retry.at <= 1h * hours { latest } else { none }
}

// Returns the episode with a prompted payment's money and fees moved to the retry. The retry is
// still a refusal and the outcome is still the customer's, so this is only for reports on retries.
pub fn Prompting.credit(self, take episode: Episode) -> Episode {
  prompted_by = @find_retry(episode) else return episode
  episode.attempts.edit_two(prompted_by, episode.attempts.size - 1, (retry, payment) => {
    retry.recovered_cents += replace(edit payment.recovered_cents, 0)
    retry.reversed_cents += replace(edit payment.reversed_cents, 0)
    retry.fees_cents += replace(edit payment.fees_cents, 0)
  })

  episode
}
