// Proofs that crediting a prompted payment breaks none of the rules that must always hold. The
// server runs none of this.
part of prompting

import ./bills { Bill, Reason }
import ./episodes { Patience }
import ./retries { Dimension, Group, Report }
import ./state { State }

// However many hours the analyst allows, the schedule gets nothing for a payment that followed a
// card update.
pub proof fn a_new_card_is_never_credited(
  prompting: Prompting,
  bill: Bill,
  state: State,
  patience: Patience,
) {
  claim if Episode.of(bill, state, patience) returns some(episode)
      and episode.attempts.last() is some(last)
      and episodes.has_event(state.card_updates, bill.customer, episode.failed_at, last.at) {
    every step in prompting.credit(episode).attempts {
      if step.role is :retry { step.recovered_cents == 0 }
    }
  }
}

// One attempt at most brings money in, and that's just what the bill recovered after its reversals.
pub proof fn a_payment_is_counted_once(
  prompting: Prompting,
  bill: Bill,
  state: State,
  patience: Patience,
) {
  claim if Episode.of(bill, state, patience) returns some(episode)
      and prompting.credit(episode) returns credited {
    steps = credited.attempts
    every i in 0..steps.size {
      if steps[i].recovered_cents > 0 {
        steps[i].recovered_cents == episode.cents.recovered
          and every j in 0..i { steps[j].recovered_cents == 0 }
      }
    }
  }
}

spec fn has_same_retries(a: Report, b: Report) -> Bool {
  a.by == b.by and every group: Group {
    a.tally(group).takings.retries == b.tally(group).takings.retries
  }
}

// Two empty reports have the same `retries`, and this keeps them so.
pub fn rows_keep_their_retries(
  edit plain: Report,
  edit credited: Report,
  prompting: Prompting,
  episode: Episode,
) {
  proved require has_same_retries(plain, credited)
  claim has_same_retries(plain, credited)

  plain.add(episode)
  moved = prompting.credit(episode)
  credited.add(moved)

  prove every group: Group {
    plain.tally(group).takings.retries == credited.tally(group).takings.retries
  } by {
    same_attempts_count_alike(
      episode.attempts,
      moved.attempts,
      (old plain).by,
      episode.reason,
      group,
    )
  }
}

spec fn retries_in(steps: [Step], by: List<Dimension>, reason: Reason, group: Group) -> Int {
  steps.filter(step => {
    step.role is :retry and step.slot is some(slot) and Group.of(by, reason, slot, step.at) == group
  }).size
}

proof fn same_attempts_count_alike(
  a: [Step],
  b: [Step],
  by: List<Dimension>,
  reason: Reason,
  group: Group,
) {
  require a.size == b.size and every i in 0..a.size { is_same_attempt(b[i], a[i]) }
  claim retries_in(a, by, reason, group) == retries_in(b, by, reason, group)

  if not a.is_empty() {
    same_attempts_count_alike(a[..a.size - 1], b[..b.size - 1], by, reason, group)
  }
}
