// Which of a bill's attempts make up its episode. The code comes first, and then the terms that its
// claims use.
part of bills

// Returns the attempts from the first refusal to the first payment that was kept, even in part, in
// the order that they happened. A refusal that came while a payment stood is left out, so this is
// empty if the bill was never refused while it was unpaid.
pub fn Bill.episode_attempts(self) -> List<Attempt> {
  claim every attempt in result { @attempts.has(attempt) and @is_in_episode(attempt) }
  claim if @has_distinct_attempts() { @leaves_none_out(result, @attempts) and is_in_order(result) }
  claim @runs_from_refusal_to_payment(result)

  // Of attempts at one instant, refusals come first. The id makes the order of posting irrelevant.
  in_order = @attempts.sorted_by(attempt => (attempt.at, attempt.is_paid(), attempt.id[..]))
  prove if @has_distinct_attempts() { is_in_order(in_order) }

  // `paid_until` is when the last of the payments so far is wholly taken back, so one of them
  // stands until then. It's none if there hasn't been a payment.
  var chosen = List<Attempt>(), paid_until: Moment? = none
  for done, attempt in in_order {
    invariant @is_paid_until(paid_until, in_order[..done]) and @has_chosen(chosen, in_order[..done])

    // So `paid_until` alone says whether a refusal came while a payment stood.
    prove attempt.is_paid() or @is_paid_at(attempt.at) == is_before(attempt.at, paid_until)

    if attempt.is_paid() {
      undone_at = @undone_at(attempt)

      // A payment from before the first refusal isn't chosen, but it stands like any other.
      if not chosen.is_empty() { chosen.push(attempt) }

      // A payment that's never undone stands for good. It ends the episode, and if none has begun,
      // no later refusal can begin one.
      until = undone_at else break
      paid_until = max(until, paid_until else until)
    } else if not is_before(attempt.at, paid_until) {
      chosen.push(attempt)
    }
  }

  chosen
}

fn is_before(at: Moment, end: Moment?) -> Bool { end is some(until) and at < until }

// Returns when the last of a payment was taken back, or none if any of it was kept.
fn Bill.undone_at(self, payment: Attempt) -> Moment? {
  claim (result is none) == (@taken_back(payment.id) < @amount_cents)
  claim every moment: Moment {
    (@taken_back_by(payment.id, moment) < @amount_cents)
      == not (result is some(undone_at) and undone_at <= moment)
  } by {
    taken_back_in_time(@reversals, payment.id, moment)
  }

  reversals = @reversals.filter(reversal => reversal.payment == payment.id)
  kept: Cents = @amount_cents - reversals.sum(reversal => reversal.amount_cents)
  if kept > 0 { none } else { reversals.map(reversal => reversal.at).max() }
}

// The order in which attempts happened. At one instant, refusals come first, and then lesser ids.
pub spec fn Attempt.precedes(self, other: Attempt) -> Bool {
  if @at != other.at { return @at < other.at }
  if (@refusal is none) != (other.refusal is none) { return other.refusal is none }
  @id < other.id
}

// Whether this is a payment that isn't wholly reversed.
pub spec fn Bill.is_kept(self, attempt: Attempt) -> Bool {
  attempt.refusal is none and @taken_back(attempt.id) < @amount_cents
}

spec fn Bill.taken_back_by(self, payment: Str, moment: Moment) -> Int {
  @reversals.filter(it => it.payment == payment and it.at <= moment).sum(it => it.amount_cents)
}

// Whether anything is left of a payment at this moment. At the instant that it's made, refusals
// come first, so it doesn't yet stand in their way.
spec fn Bill.stands(self, payment: Attempt, moment: Moment) -> Bool {
  payment.refusal is none
    and payment.at < moment
    and @taken_back_by(payment.id, moment) < @amount_cents
}

// Whether any payment stands at this moment.
pub spec fn Bill.is_paid_at(self, moment: Moment) -> Bool {
  any payment in @attempts { @stands(payment, moment) }
}

// A refusal that comes while a payment stands is in no episode.
spec fn Bill.is_refusal_while_unpaid(self, attempt: Attempt) -> Bool {
  attempt.refusal is not none and not @is_paid_at(attempt.at)
}

// An episode runs from the first refusal while the bill was unpaid to the first payment that's
// kept.
pub spec fn Bill.is_in_episode(self, attempt: Attempt) -> Bool {
  has_begun = any other in @attempts {
    @is_refusal_while_unpaid(other) and not attempt.precedes(other)
  }

  has_ended = any other in @attempts { @is_kept(other) and other.precedes(attempt) }
  (attempt.refusal is none or @is_refusal_while_unpaid(attempt)) and has_begun and not has_ended
}

// Each attempt is after all of those before it, so none comes twice.
pub spec fn is_in_order(attempts: [Attempt]) -> Bool {
  every j in 0..attempts.size {
    every i in 0..j { attempts[i].precedes(attempts[j]) }
  }
}

pub spec fn Bill.leaves_none_out(self, chosen: [Attempt], among: [Attempt]) -> Bool {
  every attempt in among {
    if @is_in_episode(attempt) { chosen.has(attempt) }
  }
}

// The first is a refusal. Only the last can be a payment that's kept, and it is if the bill has
// one.
pub spec fn Bill.runs_from_refusal_to_payment(self, chosen: [Attempt]) -> Bool {
  last = chosen.last() else return true
  chosen[0].refusal is not none
    and every i in 0..chosen.size - 1 { not @is_kept(chosen[i]) }
    and (@is_kept(last) or every attempt in @attempts { not @is_kept(attempt) })
}
