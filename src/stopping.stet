// What the schedule would have saved and lost by stopping early, for each reason for refusal.
part stopping_agreement

import json { Json }
import server/http
import ./bills { Reason }
import ./episodes { Episode, Step }
import ./takings { Figure, Takings, figure_of }

pub type SubscriberCents = Int where 0 <= it <= 1_000_000_000
pub type MinRetried = Int where 1 <= it <= 1_000_000_000

pub data StoppingTerms {
  never_after: List<Reason> = [],
  subscriber_cents: SubscriberCents = 0,
  min_retried: MinRetried = 100,
}

// An empty value is refused, and doesn't stand for the default.
pub StoppingTerms is http.Query { null_is_none = false }

spec fn has_refusal(steps: [Step], reasons: Set<Reason>) -> Bool {
  any step in steps { step.refusal is some(reason) and reasons.has(reason) }
}

// What an option drops of an episode's attempts, as README.md defines it.
spec fn dropped_from(
  steps: [Step],
  stop_after: Int,
  never_after: Set<Reason>,
  figure: Figure,
) -> Int {
  last = steps.last() else return 0
  earlier = steps[..steps.size - 1]
  is_dropped = last.role is :retry
    and last.slot is some(slot)
    and (slot.number > stop_after or has_refusal(earlier, never_after))
  dropped_from(earlier, stop_after, never_after, figure)
    + if is_dropped { figure_of(last, figure) } else { 0 }
}

spec fn highest_retry(steps: [Step]) -> Int {
  last = steps.last() else return 1
  number = if last.role is :retry and last.slot is some(slot) { slot.number } else { 1 }
  max(highest_retry(steps[..steps.size - 1]), number)
}

type TakingsByAttempt = List<Takings> where not it.is_empty()

// What happened in one reason's episodes. A retry is entered just once, and not under each option
// that drops it, so that a long bill costs no more here than in the retry report.
pub data History {
  episodes: Int = 0,
  open: Int = 0,
  retried: Int = 0,

  // Item 0 is for attempt 1, which is never a retry, and the last is for the highest retry.
  by_attempt: TakingsByAttempt = [Takings {}],

  // The retries that followed a `never_after` refusal, which every option drops. They aren't also
  // in `by_attempt`.
  ruled_out: Takings = Takings {},
}

spec fn History.dropped(self, stop_after: Int, figure: Figure) -> Int {
  above = @by_attempt[min(max(stop_after, 0), @by_attempt.size)..]
  @ruled_out.figure(figure) + above.sum(takings => takings.figure(figure))
}

fn History.add_retry(edit self, retry: Step, number: Int, is_ruled_out: Bool) {
  claim every stop_after: Int, figure: Figure {
    added = if is_ruled_out or number > stop_after { figure_of(retry, figure) } else { 0 }
    @dropped(stop_after, figure) == (old self).dropped(stop_after, figure) + added
  }

  @by_attempt.grow_to(number, Takings {})
  edit takings = if is_ruled_out { @ruled_out } else { @by_attempt[number - 1] }
  takings.add(Takings.of(retry))
}

// Whether each option has gained just the attempts that it drops, and each of them once.
spec fn History.has_gained(
  self,
  earlier: History,
  steps: [Step],
  never_after: Set<Reason>,
) -> Bool {
  every stop_after: Int, figure: Figure {
    @dropped(stop_after, figure)
      == earlier.dropped(stop_after, figure) + dropped_from(steps, stop_after, never_after, figure)
  }
}

spec fn History.has_counted(self, earlier: History, episode: Episode) -> Bool {
  is_retried = any step in episode.attempts { step.role is :retry }
  @episodes == earlier.episodes + 1
    and @open == earlier.open + (if episode.outcome is :open { 1 } else { 0 })
    and @retried == earlier.retried + (if is_retried { 1 } else { 0 })
    and @by_attempt.size == max(earlier.by_attempt.size, highest_retry(episode.attempts))
}

fn History.add(edit self, episode: Episode, never_after: Set<Reason>) {
  claim @has_gained(old self, episode.attempts, never_after) and @has_counted(old self, episode)
  claim if never_after.is_empty() { @ruled_out == old @ruled_out }

  @episodes += 1
  if episode.outcome is :open { @open += 1 }
  if episode.attempts.any(step => step.role is :retry) { @retried += 1 }

  var is_ruled_out = false
  for done, step in episode.attempts {
    invariant is_ruled_out == has_refusal(episode.attempts[..done], never_after)
    invariant @has_gained(old self, episode.attempts[..done], never_after)
    invariant @by_attempt.size == max(old @by_attempt.size, highest_retry(episode.attempts[..done]))

    if step.role is :retry and step.slot is some(slot) {
      @add_retry(step, slot.number, is_ruled_out)
    }

    // This comes last, since a retry's own refusal doesn't drop it.
    if step.refusal is some(reason) and never_after.has(reason) { is_ruled_out = true }
  }
}

pub data StopOption {
  stop_after: Int,
  retries_dropped: Int,
  payments_forgone: Int,
  forgone_cents: Int,
  fees_saved_cents: Int,
  gain_cents: Int,
}

fn StopOption.of(
  stop_after: Int,
  dropped: Takings,
  subscriber_cents: SubscriberCents,
) -> StopOption {
  StopOption {
    stop_after,
    retries_dropped: dropped.retries,
    payments_forgone: dropped.succeeded,
    forgone_cents: dropped.recovered_cents,
    fees_saved_cents: dropped.fees_cents,
    gain_cents: dropped.fees_cents - dropped.recovered_cents - subscriber_cents * dropped.succeeded,
  }
}

spec fn History.has_option(
  self,
  option: StopOption,
  stop_after: Int,
  subscriber_cents: Int,
) -> Bool {
  option.stop_after == stop_after
    and option.retries_dropped == @dropped(stop_after, :retries)
    and option.payments_forgone == @dropped(stop_after, :succeeded)
    and option.forgone_cents == @dropped(stop_after, :recovered)
    and option.fees_saved_cents == @dropped(stop_after, :fees)
    and option.gain_cents
      == option.fees_saved_cents - option.forgone_cents - subscriber_cents * option.payments_forgone
}

fn History.options(self, subscriber_cents: SubscriberCents) -> List<StopOption> {
  claim result.size == @by_attempt.size
  claim every i in 0..result.size { @has_option(result[i], i + 1, subscriber_cents) }

  // Each option drops what the next one does, and one more attempt.
  var options = List<StopOption>(), dropped = @ruled_out
  for index, takings in reverse @by_attempt {
    invariant every figure: Figure { dropped.figure(figure) == @dropped(index, figure) }
    invariant options.size == @by_attempt.size - index
    invariant every i in 0..options.size {
      @has_option(options[i], @by_attempt.size - i, subscriber_cents)
    }

    options.push(StopOption.of(index + 1, dropped, subscriber_cents))
    dropped.add(takings)
  }

  options.reverse()
  options
}

pub data Advice {
  reason: Reason,
  episodes: Int,
  open: Int,
  retried: Int,
  options: List<StopOption>,
  best: Int?,
  gain_cents: Int,
}

pub Advice is Json { writes_null = true }

// Whether `best` is an option that no other gains more than, and no earlier one as much as.
spec fn Advice.recommends_best(self) -> Bool {
  best = @best else return @gain_cents == 0
  1 <= best <= @options.size
    and @gain_cents == @options[best - 1].gain_cents
    and every option in @options {
      option.gain_cents < @gain_cents
        or (option.gain_cents == @gain_cents and option.stop_after >= best)
    }
}

spec fn History.has_advice(self, advice: Advice, subscriber_cents: Int, min_retried: Int) -> Bool {
  (advice.episodes, advice.open, advice.retried) == (@episodes, @open, @retried)
    and advice.options.size == @by_attempt.size
    and every i in 0..advice.options.size {
      @has_option(advice.options[i], i + 1, subscriber_cents)
    }
    and (advice.best is none) == (@retried < min_retried)
    and advice.recommends_best()
}

fn History.advice(
  self,
  reason: Reason,
  subscriber_cents: SubscriberCents,
  min_retried: MinRetried,
) -> Advice {
  claim result.reason == reason and @has_advice(result, subscriber_cents, min_retried)

  options = @options(subscriber_cents)

  // Of options that gain the same, this is the first, which stops soonest.
  best = if @retried < min_retried { none } else { options.max_by(option => option.gain_cents) }
  Advice {
    reason,
    episodes: @episodes,
    open: @open,
    retried: @retried,
    best: best?.stop_after,
    gain_cents: best?.gain_cents else 0,
    options,
  }
}

pub data Plan is Json { reasons: List<Advice>, gain_cents: Int }

pub data Study { never_after: Set<Reason>, by_reason: Map<Reason, History> = Map() }

spec fn Study.history(self, reason: Reason) -> History { @by_reason.get(reason) else History {} }

pub fn Study.add(edit self, episode: Episode) {
  // The episode goes under its own reason alone.
  claim identical(@never_after, old @never_after) and @by_reason.has(episode.reason)
  claim every other: Reason {
    other == episode.reason or @by_reason.get(other) == (old @by_reason).get(other)
  }

  spec was = (old self).history(episode.reason)
  claim @history(episode.reason).has_gained(was, episode.attempts, @never_after)
  claim @history(episode.reason).has_counted(was, episode)
  claim if @never_after.is_empty() { @history(episode.reason).ruled_out == was.ruled_out }

  @by_reason.get_or_insert_by(episode.reason, () => History {}).add(episode, @never_after)
}

pub fn Study.plan(self, subscriber_cents: SubscriberCents, min_retried: MinRetried) -> Plan {
  // Each reason has one entry, with its own options and the best of them.
  claim result.reasons.size == @by_reason.size and result.reasons.all_distinct(it => it.reason)
  claim every advice in result.reasons {
    @by_reason.get(advice.reason) is some(history)
      and history.has_advice(advice, subscriber_cents, min_retried)
  }

  claim every i in 1..result.reasons.size {
    result.reasons[i - 1].reason <= result.reasons[i].reason
  }

  claim result.gain_cents == result.reasons.sum(advice => advice.gain_cents)

  // Following the advice never loses money, unless the analyst's own `never_after` does.
  claim every advice in result.reasons {
    if @history(advice.reason).ruled_out == Takings {} { advice.gain_cents >= 0 }
  }

  var reasons =
    @by_reason.map((reason, history) => history.advice(reason, subscriber_cents, min_retried))
  reasons.sort_by(advice => advice.reason[..])
  Plan { gain_cents: reasons.sum(advice => advice.gain_cents), reasons }
}
