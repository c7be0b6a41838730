// Which of a bill's attempts make up its episode. The code comes first, and then the terms that its
// claims use.
part of bills

// Returns the attempts from the first refusal to the first payment that was kept, even in part, in
// the order that they happened. A refusal that came while a payment stood is left out, so this is
// empty if the bill was never refused while it was unpaid.
pub fn Bill.episode_attempts(self) -> List<Attempt> {
  claim every attempt in result { @attempts.has(attempt) and @is_in_episode(attempt) }

  // It starts with a refusal, and a payment that was kept can only be its last.
  claim if result.first() is some(first) { first.refusal is not none }
  claim every i in 0..result.size - 1 { not @is_kept(result[i]) }
  claim if result.last() is some(last) and not @is_kept(last) {
    every attempt in @attempts { not @is_kept(attempt) }
  }

  // None is left out, and they're in order, so none comes twice.
  claim if @has_distinct_attempts() {
    every attempt in @attempts {
      if @is_in_episode(attempt) { result.has(attempt) }
    }
  }

  claim if @has_distinct_attempts() {
    every j in 0..result.size {
      every i in 0..j { result[i].precedes(result[j]) }
    }
  }

  // Of attempts at one instant, refusals come first. The id makes the order of posting irrelevant.
  in_order = @attempts.sorted_by(attempt => (attempt.at, attempt.is_paid(), attempt.id[..]))
  prove if @has_distinct_attempts() {
    every j in 0..in_order.size {
      every i in 0..j { in_order[i].precedes(in_order[j]) }
    }
  }

  // A payment from before the first refusal isn't taken, but it stands like any other.
  var tried = List<Attempt>(), paid_until: Moment? = none
  for done, attempt in in_order {
    invariant every i in 0..done { not @is_kept(in_order[i]) }
    invariant every moment: Moment {
      (paid_until is some(until) and moment < until) == any i in 0..done {
        in_order[i].refusal is none and @taken_back_by(in_order[i].id, moment) < @amount_cents
      }
    }

    invariant tried.is_empty() == every i in 0..done { not @is_refusal_while_unpaid(in_order[i]) }
    invariant if tried.first() is some(first) { first.refusal is not none }
    invariant every it in tried { in_order[..done].has(it) and @is_in_episode(it) }
    invariant if @has_distinct_attempts() {
      every i in 0..done {
        if @is_in_episode(in_order[i]) { tried.has(in_order[i]) }
      }
    }

    invariant if @has_distinct_attempts() {
      every j in 0..tried.size {
        every i in 0..j { tried[i].precedes(tried[j]) }
      }
    }

    if attempt.is_paid() {
      undone_at = @undone_at(attempt)
      if not tried.is_empty() { tried.push(attempt) }
      until = undone_at else break
      paid_until = max(until, paid_until else until)
    } else if not (paid_until is some(until) and attempt.at < until) {
      tried.push(attempt)
    }
  }

  tried
}

// Returns when the last of a payment was taken back, or none if any of it was kept.
fn Bill.undone_at(self, payment: Attempt) -> Moment? {
  claim (result is none) == (@taken_back(payment.id) < @amount_cents)
  claim every moment: Moment {
    (@taken_back_by(payment.id, moment) < @amount_cents)
      == not (result is some(undone_at) and undone_at <= moment)
  } by {
    taken_back_in_time(@reversals, payment.id, moment)
  }

  reversals = @reversals.filter(reversal => reversal.payment == payment.id)
  kept: Cents = @amount_cents - reversals.sum(reversal => reversal.amount_cents)
  if kept > 0 { none } else { reversals.map(reversal => reversal.at).max() }
}

// The order in which attempts happened. At one instant, refusals come first, and then lesser ids.
pub spec fn Attempt.precedes(self, other: Attempt) -> Bool {
  if @at != other.at { return @at < other.at }
  if (@refusal is none) != (other.refusal is none) { return other.refusal is none }
  @id < other.id
}

// Whether this is a payment that isn't wholly reversed.
pub spec fn Bill.is_kept(self, attempt: Attempt) -> Bool {
  attempt.refusal is none and @taken_back(attempt.id) < @amount_cents
}

spec fn Bill.taken_back_by(self, payment: Str, moment: Moment) -> Int {
  @reversals.filter(it => it.payment == payment and it.at <= moment).sum(it => it.amount_cents)
}

// Whether anything is left of a payment at this moment. At the instant that it's made, refusals
// come first, so it doesn't yet stand in their way.
spec fn Bill.stands(self, payment: Attempt, moment: Moment) -> Bool {
  payment.refusal is none
    and payment.at < moment
    and @taken_back_by(payment.id, moment) < @amount_cents
}

// Whether any payment stands at this moment.
pub spec fn Bill.is_paid_at(self, moment: Moment) -> Bool {
  any payment in @attempts { @stands(payment, moment) }
}

// A refusal that comes while a payment stands is in no episode.
spec fn Bill.is_refusal_while_unpaid(self, attempt: Attempt) -> Bool {
  attempt.refusal is not none and not @is_paid_at(attempt.at)
}

// An episode runs from the first refusal while the bill was unpaid to the first payment that's
// kept.
pub spec fn Bill.is_in_episode(self, attempt: Attempt) -> Bool {
  has_begun = any other in @attempts {
    @is_refusal_while_unpaid(other) and not attempt.precedes(other)
  }

  has_ended = any other in @attempts { @is_kept(other) and other.precedes(attempt) }
  (attempt.refusal is none or @is_refusal_while_unpaid(attempt)) and has_begun and not has_ended
}
