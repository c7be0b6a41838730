// What the schedule would have saved and lost by stopping early, for each reason for refusal.
import json { Json }
import ./bills { Reason }
import ./episodes { Episode, Step }

pub type SubscriberCents = Int where 0 <= it <= 1_000_000_000
pub type MinRetried = Int where 1 <= it <= 1_000_000_000

// What some retries brought in and cost.
pub data Takings {
  retries: Int = 0,
  payments: Int = 0,
  recovered_cents: Int = 0,
  fees_cents: Int = 0,
}

fn Takings.of(retry: Step) -> Takings {
  Takings {
    retries: 1,
    payments: if retry.recovered_cents > 0 { 1 } else { 0 },
    recovered_cents: retry.recovered_cents,
    fees_cents: retry.fees_cents,
  }
}

fn Takings.add(edit self, other: Takings) {
  @retries += other.retries
  @payments += other.payments
  @recovered_cents += other.recovered_cents
  @fees_cents += other.fees_cents
}

// What happened in one reason's episodes. A retry is entered just once, and not under each option
// that drops it, so that a long bill costs no more here than in the retry report.
pub data History {
  episodes: Int = 0,
  open: Int = 0,
  retried: Int = 0,

  // Item 0 is for attempt 1, which is never a retry, and the last is for the highest retry.
  by_attempt: List<Takings> = [Takings {}],

  // The retries that followed a `never_after` refusal, which every option drops. They aren't also
  // in `by_attempt`.
  ruled_out: Takings = Takings {},
}

fn History.add(edit self, episode: Episode, never_after: Set<Reason>) {
  @episodes += 1
  if episode.outcome is :open { @open += 1 }
  if episode.attempts.any(step => step.role is :retry) { @retried += 1 }

  var is_ruled_out = false
  for step in episode.attempts {
    if step.role is :retry and step.slot is some(slot) {
      @by_attempt.grow_to(slot.number, Takings {})
      edit takings = if is_ruled_out { @ruled_out } else { @by_attempt[slot.number - 1] }
      takings.add(Takings.of(step))
    }

    // This comes last, since a retry's own refusal doesn't drop it.
    if step.refusal is some(reason) and never_after.has(reason) { is_ruled_out = true }
  }
}

pub data StopOption {
  stop_after: Int,
  retries_dropped: Int,
  payments_forgone: Int,
  forgone_cents: Int,
  fees_saved_cents: Int,
  gain_cents: Int,
}

fn StopOption.of(
  stop_after: Int,
  dropped: Takings,
  subscriber_cents: SubscriberCents,
) -> StopOption {
  StopOption {
    stop_after,
    retries_dropped: dropped.retries,
    payments_forgone: dropped.payments,
    forgone_cents: dropped.recovered_cents,
    fees_saved_cents: dropped.fees_cents,
    gain_cents: dropped.fees_cents - dropped.recovered_cents - subscriber_cents * dropped.payments,
  }
}

fn History.options(self, subscriber_cents: SubscriberCents) -> List<StopOption> {
  // Each option drops what the next one does, and one more attempt.
  var options = List<StopOption>(), dropped = @ruled_out
  for index, takings in reverse @by_attempt {
    options.push(StopOption.of(index + 1, dropped, subscriber_cents))
    dropped.add(takings)
  }

  options.reverse()
  options
}

pub data Advice {
  reason: Reason,
  episodes: Int,
  open: Int,
  retried: Int,
  options: List<StopOption>,
  best: Int?,
  gain_cents: Int,
}

pub Advice is Json { writes_null = true }

fn History.advice(
  self,
  reason: Reason,
  subscriber_cents: SubscriberCents,
  min_retried: MinRetried,
) -> Advice {
  options = @options(subscriber_cents)

  // Of options that gain the same, this is the first, which stops soonest.
  best = if @retried < min_retried { none } else { options.max_by(option => option.gain_cents) }
  Advice {
    reason,
    episodes: @episodes,
    open: @open,
    retried: @retried,
    best: best?.stop_after,
    gain_cents: best?.gain_cents else 0,
    options,
  }
}

pub data Plan is Json { reasons: List<Advice>, gain_cents: Int }

pub data Study { never_after: Set<Reason>, by_reason: Map<Reason, History> = Map() }

pub fn Study.add(edit self, episode: Episode) {
  @by_reason.get_or_insert_by(episode.reason, () => History {}).add(episode, @never_after)
}

pub fn Study.plan(self, subscriber_cents: SubscriberCents, min_retried: MinRetried) -> Plan {
  var reasons =
    @by_reason.map((reason, history) => history.advice(reason, subscriber_cents, min_retried))
  reasons.sort_by(advice => advice.reason[..])
  Plan { gain_cents: reasons.sum(advice => advice.gain_cents), reasons }
}
