// Proofs about the choice of an episode's attempts. The server runs none of this.
part of bills

// These two are the invariant of the loop in `episode_attempts`, once it has seen some attempts.
spec fn Bill.is_paid_until(self, paid_until: Moment?, seen: [Attempt]) -> Bool {
  every moment: Moment {
    (paid_until is some(until) and moment < until) == any payment in seen {
      payment.refusal is none and @taken_back_by(payment.id, moment) < @amount_cents
    }
  }
}

spec fn Bill.has_chosen(self, chosen: [Attempt], seen: [Attempt]) -> Bool {
  every attempt in seen { not @is_kept(attempt) }
    and chosen.is_empty() == every attempt in seen { not @is_refusal_while_unpaid(attempt) }
    and (chosen.is_empty() or chosen[0].refusal is not none)
    and every attempt in chosen { seen.has(attempt) and @is_in_episode(attempt) }
    and if @has_distinct_attempts() { @leaves_none_out(chosen, seen) and is_in_order(chosen) }
}

// The order in which a bill's events were posted makes no difference to its episode's attempts.
pub proof fn posting_order_is_ignored(a: Bill, b: Bill) {
  require a.has_distinct_attempts() and a.amount_cents == b.amount_cents
  require is_permutation(a.attempts, b.attempts) and is_permutation(a.reversals, b.reversals)

  claim if a.episode_attempts() returns of_a and b.episode_attempts() returns of_b { of_a == of_b }

  permutation_distinct(a.attempts, b.attempts, it => it.id)
  prove every attempt in a.attempts { a.is_in_episode(attempt) == b.is_in_episode(attempt) }

  if a.episode_attempts() returns of_a and b.episode_attempts() returns of_b {
    same_members_sorted(of_a, of_b, (x, y) => x.precedes(y))
  }
}

// A refusal that comes while a payment stands makes no difference to the episode's attempts.
pub proof fn a_refusal_of_a_paid_bill_is_ignored(before: Bill, after: Bill, refused: Attempt) {
  require refused.refusal is not none and before.is_paid_at(refused.at)
  require after.amount_cents == before.amount_cents and after.reversals == before.reversals
  require after.attempts == before.attempts + [refused] and after.has_distinct_attempts()

  claim if before.episode_attempts() returns was and after.episode_attempts() returns now {
    was == now
  }

  prove every moment: Moment { before.is_paid_at(moment) == after.is_paid_at(moment) }
  prove every attempt in after.attempts {
    before.is_in_episode(attempt) == after.is_in_episode(attempt)
  }

  prove before.has_distinct_attempts()

  if before.episode_attempts() returns was and after.episode_attempts() returns now {
    same_members_sorted(was, now, (x, y) => x.precedes(y))
  }
}

// If an episode doesn't end in a payment that's kept, the bill is unpaid from its last refusal on,
// or else from its last reversal on.
pub proof fn stays_unpaid(bill: Bill, moment: Moment) {
  require bill.is_valid()

  claim if bill.episode_attempts() returns tried
      and tried.last() is some(last)
      and not bill.is_kept(last) {
    is_over = if last.refusal is none {
      every it in bill.reversals { it.at <= moment }
    } else {
      last.at <= moment
    }

    if is_over { not bill.is_paid_at(moment) }
  }

  if bill.episode_attempts() returns tried
      and tried.last() is some(last)
      and not bill.is_kept(last) {
    if last.refusal is none {
      // No payment is kept, so one can only stand while a reversal is still to come.
      prove every payment in bill.attempts {
        if bill.stands(payment, moment) {
          any it in bill.reversals { moment < it.at }
        }
      }
    } else if last.at <= moment {
      prove every payment in bill.attempts {
        if payment.refusal is none { payment.at < last.at }
      }

      prove every payment in bill.attempts { not bill.stands(payment, moment) } by {
        taken_back_in_time(bill.reversals, payment.id, last.at)
        taken_back_in_time(bill.reversals, payment.id, moment)
      }
    }
  }
}

// All that's taken back of a payment has gone once its last reversal is made, and no sooner.
proof fn taken_back_in_time(reversals: [Reversal], payment: Str, moment: Moment) {
  spec in_all = reversals.filter(it => it.payment == payment).sum(it => it.amount_cents)
  spec by_then =
    reversals.filter(it => it.payment == payment and it.at <= moment).sum(it => it.amount_cents)
  claim by_then <= in_all
  claim (by_then < in_all) == any it in reversals { it.payment == payment and moment < it.at }

  if not reversals.is_empty() {
    taken_back_in_time(reversals[..reversals.size - 1], payment, moment)
  }
}
