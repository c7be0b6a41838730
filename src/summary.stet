// Where the failed money went, in all and for each reason for refusal.
import json { Json }
import ./amounts { Amounts }
import ./episodes { Episode }

pub data Endings { retry: Int = 0, customer: Int = 0, giving_up: Int = 0 }

pub data Totals {
  episodes: Int = 0,
  open: Int = 0,
  ended_by: Endings = Endings {},
  cents: Amounts = Amounts(),
  recovered_by_retry_cents: Int = 0,
  recovered_by_customer_cents: Int = 0,
  reversed_cents: Int = 0,
  fees_cents: Int = 0,
}

fn Totals.add(edit self, episode: Episode) {
  @episodes += 1
  @cents = @cents.plus(episode.cents)
  @reversed_cents += episode.attempts.sum(step => step.reversed_cents)
  @fees_cents += episode.attempts.sum(step => step.fees_cents)

  match episode.outcome.ended_by {
    none => @open += 1
    some(:retry) => {
      @ended_by.retry += 1
      @recovered_by_retry_cents += episode.cents.recovered
    }
    some(:customer) => {
      @ended_by.customer += 1
      @recovered_by_customer_cents += episode.cents.recovered
    }
    some(:giving_up) => @ended_by.giving_up += 1
  }
}

pub data Summary is Json { total: Totals = Totals {}, by_reason: Map<Text, Totals> = Map() }

spec fn Summary.totals_for(self, reason: Str) -> Totals { @by_reason.get(reason) else Totals {} }

// Whether these are the earlier totals with the episode counted once, under its own ending.
spec fn Totals.has_gained(self, earlier: Totals, episode: Episode) -> Bool {
  by_retry = if episode.outcome is :retry { 1 } else { 0 }
  by_customer = if episode.outcome is :card_update | :own_payment { 1 } else { 0 }
  given_up = if episode.outcome is :cancelled | :lapsed | :reversed { 1 } else { 0 }
  recovered = episode.cents.recovered

  @episodes == earlier.episodes + 1
    and @open == earlier.open + 1 - by_retry - by_customer - given_up
    and @ended_by.retry == earlier.ended_by.retry + by_retry
    and @ended_by.customer == earlier.ended_by.customer + by_customer
    and @ended_by.giving_up == earlier.ended_by.giving_up + given_up
    and @cents.is_sum_of(earlier.cents, episode.cents)
    and @recovered_by_retry_cents == earlier.recovered_by_retry_cents + by_retry * recovered
    and @recovered_by_customer_cents
      == earlier.recovered_by_customer_cents + by_customer * recovered
    and @reversed_cents == earlier.reversed_cents + episode.attempts.sum(it => it.reversed_cents)
    and @fees_cents == earlier.fees_cents + episode.attempts.sum(it => it.fees_cents)
}

pub fn Summary.add(edit self, episode: Episode) {
  // The episode goes into the total and under its own reason, and nowhere else.
  claim @total.has_gained(old @total, episode)
  claim every reason: Text {
    (was, now) = ((old self).totals_for(reason), @totals_for(reason))
    if reason == episode.reason { now.has_gained(was, episode) } else { now == was }
  }

  @total.add(episode)
  @by_reason.get_or_insert(episode.reason, Totals {}).add(episode)
}
