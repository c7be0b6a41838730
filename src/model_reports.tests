// The reports that README.md describes, worked out from the model's stories. The records are the
// model's own, so a reply is compared as a caller would read it, in every field.
import json { Json }
import ./model { Retry, Story }
import ./retries { Dimension }

pub data Cents { failed: Int, recovered: Int, lost: Int, open: Int }
pub data Endings { retry: Int, customer: Int, giving_up: Int }

pub data Totals {
  episodes: Int,
  open: Int,
  ended_by: Endings,
  cents: Cents,
  recovered_by_retry_cents: Int,
  recovered_by_customer_cents: Int,
  reversed_cents: Int,
  fees_cents: Int,
}

pub data ExpectedSummary is Json { total: Totals, by_reason: Map<Text, Totals> }

pub fn ended_by(story: Story) -> Text? {
  match story.outcome {
    "retry" => "retry"
    "card_update" | "own_payment" => "customer"
    "cancelled" | "lapsed" | "reversed" => "giving_up"
    else => none
  }
}

pub fn totals(stories: [Story]) -> Totals {
  open = stories.filter(story => ended_by(story) is none)
  by_retry = stories.filter(story => ended_by(story) == "retry")
  by_customer = stories.filter(story => ended_by(story) == "customer")
  given_up = stories.filter(story => ended_by(story) == "giving_up")

  Totals {
    episodes: stories.size,
    open: open.size,
    ended_by: Endings {
      retry: by_retry.size,
      customer: by_customer.size,
      giving_up: given_up.size,
    },
    cents: Cents {
      failed: stories.sum(story => story.price),
      recovered: stories.sum(story => story.recovered),
      lost: (by_retry + by_customer + given_up).sum(story => story.price - story.recovered),
      open: open.sum(story => story.price),
    },
    recovered_by_retry_cents: by_retry.sum(story => story.recovered),
    recovered_by_customer_cents: by_customer.sum(story => story.recovered),
    reversed_cents: stories.sum(story => story.reversed),
    fees_cents: stories.sum(story => story.fees),
  }
}

pub fn summary(stories: [Story]) -> ExpectedSummary {
  by_reason = Map.of(stories, story => {
    (story.reason, totals(stories.filter(other => other.reason == story.reason)))
  })

  ExpectedSummary { total: totals(stories), by_reason }
}

pub type Rate = Decimal(4)
pub data Group { reason: Text?, attempt: Int?, delay_days: Int?, day_of_month: Int? }

pub data ExpectedRow is Json {
  group: Group,
  success_rate: Rate?,
  net_cents: Int,
  retries: Int,
  succeeded: Int,
  recovered_cents: Int,
  reversed_cents: Int,
  fees_cents: Int,
  after_card_update: Int,
}

fn rate(succeeded: Int, retries: Int) -> Rate? {
  if retries == 0 { return none }
  (units, rest) = (succeeded * 10_000 / retries, succeeded * 10_000 % retries)
  rounds_up = 2 * rest > retries or (2 * rest == retries and units % 2 == 1)
  Rate.units(if rounds_up { units + 1 } else { units })
}

fn group_of(retry: Retry, by: [Dimension]) -> Group {
  var group = Group { reason: none, attempt: none, delay_days: none, day_of_month: none }
  for dimension in by {
    match dimension {
      :reason => group.reason = retry.reason
      :attempt => group.attempt = retry.attempt
      :delay => group.delay_days = retry.delay_days
      :day_of_month => group.day_of_month = retry.day_of_month
    }
  }

  group
}

pub fn rows(stories: [Story], by: [Dimension]) -> List<ExpectedRow> {
  scheduled = stories.flat_map(story => copy story.retries)
  var rows = scheduled.group_by(retry => group_of(retry, by)).map((group, members) => {
    counted = members.filter(retry => not retry.follows_card_update)
    succeeded = counted.count(retry => retry.cents > 0)
    ExpectedRow {
      group,
      success_rate: rate(succeeded, counted.size),
      net_cents: counted.sum(retry => retry.cents - retry.fees),
      retries: counted.size,
      succeeded,
      recovered_cents: counted.sum(retry => retry.cents),
      reversed_cents: counted.sum(retry => retry.reversed),
      fees_cents: counted.sum(retry => retry.fees),
      after_card_update: members.size - counted.size,
    }
  })

  rows.sort_by(row => row.group.day_of_month else 0)
  rows.sort_by(row => row.group.delay_days else 0)
  rows.sort_by(row => row.group.attempt else 0)
  rows.sort_by(row => row.group.reason else "")
  rows
}

pub data Choice {
  stop_after: Int,
  retries_dropped: Int,
  payments_forgone: Int,
  forgone_cents: Int,
  fees_saved_cents: Int,
  gain_cents: Int,
}

pub data ExpectedAdvice {
  reason: Text,
  options: List<Choice>,
  episodes: Int,
  open: Int,
  retried: Int,
  best: Int?,
  gain_cents: Int,
}

pub data ExpectedPlan is Json { reasons: List<ExpectedAdvice>, gain_cents: Int }
pub data Terms { never_after: List<Text> = [], subscriber_cents: Int = 0, min_retried: Int = 100 }

fn choice(stop_after: Int, retries: [Retry], terms: Terms) -> Choice {
  dropped = retries.filter(retry => {
    retry.attempt > stop_after or retry.earlier_refusals.any(it => terms.never_after.has(it))
  })

  Choice {
    stop_after,
    retries_dropped: dropped.size,
    payments_forgone: dropped.count(retry => retry.cents > 0),
    forgone_cents: dropped.sum(retry => retry.cents),
    fees_saved_cents: dropped.sum(retry => retry.fees),
    gain_cents: dropped.sum(retry => {
      retry.fees - if retry.cents > 0 { retry.cents + terms.subscriber_cents } else { 0 }
    }),
  }
}

fn advice(reason: Str, stories: [Story], terms: Terms) -> ExpectedAdvice {
  retries = stories.flat_map(story => story.retries.filter(it => not it.follows_card_update))
  highest = retries.map(retry => retry.attempt).max() else 1
  options = List.filled_by(highest, index => choice(index + 1, retries, terms))
  retried = stories.count(story => story.retries.any(it => not it.follows_card_update))
  unbeaten = options.filter(it => not options.any(other => other.gain_cents > it.gain_cents))
  has_enough = retried >= terms.min_retried

  ExpectedAdvice {
    reason,
    options,
    episodes: stories.size,
    open: stories.count(story => story.outcome == "open"),
    retried,
    best: if has_enough { unbeaten[0].stop_after } else { none },
    gain_cents: if has_enough { unbeaten[0].gain_cents } else { 0 },
  }
}

pub fn plan(stories: [Story], terms: Terms) -> ExpectedPlan {
  reasons = Set.of(stories.map(story => story.reason)).keys().sorted().map(reason => {
    advice(reason, stories.filter(story => story.reason == reason), terms)
  })

  ExpectedPlan { reasons, gain_cents: reasons.sum(it => it.gain_cents) }
}
