// What the billing system has told us about one bill. Its events are kept in the order that they
// were posted, which needn't be the order that they happened in.
import ./amounts { Cents }

// One of the billing system's own names, for a bill, a customer or an event.
pub type Id = Text where 1 <= it.size <= 100
pub type Reason = Text where 1 <= it.size <= 100
pub type Amount = Int where 1 <= it <= 1_000_000_000
pub type Fee = Int where 0 <= it <= 1_000_000_000

// A bill is saved as one row, so it mustn't grow without end.
pub const max_events_per_bill = 1000

pub type Initiator = schedule | customer

pub data Attempt {
  id: Id,
  at: Moment,
  by: Initiator,
  fee_cents: Fee,
  refusal: Reason?,  // This is none if the attempt was paid.
}

pub fn Attempt.is_paid(self) -> Bool { @refusal is none }

// A chargeback or a refund, of all or part of a payment.
pub data Reversal {
  id: Id,
  payment: Id,  // the id of the attempt that was paid
  at: Moment,
  amount_cents: Amount,
  fee_cents: Fee,
}

pub data Bill {
  customer: Id,
  amount_cents: Amount,
  attempts: List<Attempt> = [],
  reversals: List<Reversal> = [],
}

pub spec fn Bill.has_distinct_attempts(self) -> Bool { @attempts.all_distinct(it => it.id) }

spec fn Bill.has_payment_for(self, reversal: Reversal) -> Bool {
  any attempt in @attempts {
    attempt.id == reversal.payment and attempt.refusal is none and attempt.at <= reversal.at
  }
}

// No event is there twice, and only money that was paid has been taken back.
pub spec fn Bill.is_valid(self) -> Bool {
  @has_distinct_attempts()
    and @reversals.all_distinct(it => it.id)
    and every reversal in @reversals { @has_payment_for(reversal) }
    and every payment: Id { @taken_back(payment) <= @amount_cents }
}

// Whether an event was news, or had been posted before.
pub type Posted = added | repeated

// Why an event can't be accepted.
pub type Conflict = id_reused | bill_differs | bill_full | no_such_payment | over_reversed

pub fn Bill.add_attempt(edit self, take attempt: Attempt) -> Posted {
  claim if (old self).is_valid() { @is_valid() }

  if @attempts.first_where(known => known.id == attempt.id) is some(known) {
    if known != attempt { fail Conflict.id_reused }
    return :repeated
  }

  if @is_full() { fail Conflict.bill_full }
  @attempts.push(attempt)
  :added
}

pub fn Bill.add_reversal(edit self, take reversal: Reversal) -> Posted {
  claim if (old self).is_valid() { @is_valid() }

  // No more is taken back than was paid.
  claim every payment: Id {
    @reversed_cents(payment) <= max(@amount_cents, (old self).reversed_cents(payment))
  }

  if @reversals.first_where(known => known.id == reversal.id) is some(known) {
    if known != reversal { fail Conflict.id_reused }
    return :repeated
  }

  was_paid = @attempts.any(attempt => {
    attempt.id == reversal.payment and attempt.is_paid() and attempt.at <= reversal.at
  })

  if not was_paid { fail Conflict.no_such_payment }
  if @reversed_cents(reversal.payment) + reversal.amount_cents > @amount_cents {
    fail Conflict.over_reversed
  }

  if @is_full() { fail Conflict.bill_full }
  @reversals.push(reversal)
  :added
}

fn Bill.is_full(self) -> Bool { @attempts.size + @reversals.size >= max_events_per_bill }

pub spec fn Bill.taken_back(self, payment: Str) -> Int {
  @reversals.filter(it => it.payment == payment).sum(it => it.amount_cents)
}

// Returns how much of a payment has been taken back.
pub fn Bill.reversed_cents(self, payment: Str) -> Int {
  claim result == @taken_back(payment)

  @reversals.sum(reversal => if reversal.payment == payment { reversal.amount_cents } else { 0 })
}

pub fn Bill.last_reversed_at(self) -> Moment? { @reversals.map(reversal => reversal.at).max() }

spec fn Bill.taken_back_by(self, payment: Str, moment: Moment) -> Int {
  @reversals.filter(it => it.payment == payment and it.at <= moment).sum(it => it.amount_cents)
}

// All that's taken back of a payment has gone once its last reversal is made, and no sooner.
proof fn taken_back_in_time(reversals: [Reversal], payment: Str, moment: Moment) {
  spec in_all = reversals.filter(it => it.payment == payment).sum(it => it.amount_cents)
  spec by_then =
    reversals.filter(it => it.payment == payment and it.at <= moment).sum(it => it.amount_cents)
  claim by_then <= in_all
  claim (by_then < in_all) == any it in reversals { it.payment == payment and moment < it.at }

  if not reversals.is_empty() {
    taken_back_in_time(reversals[..reversals.size - 1], payment, moment)
  }
}

// Returns when the last of a payment was taken back, or none if any of it was kept.
fn Bill.undone_at(self, payment: Attempt) -> Moment? {
  claim (result is none) == (@taken_back(payment.id) < @amount_cents)
  claim every moment: Moment {
    (@taken_back_by(payment.id, moment) < @amount_cents)
      == not (result is some(undone_at) and undone_at <= moment)
  } by {
    taken_back_in_time(@reversals, payment.id, moment)
  }

  reversals = @reversals.filter(reversal => reversal.payment == payment.id)
  kept: Cents = @amount_cents - reversals.sum(reversal => reversal.amount_cents)
  if kept > 0 { none } else { reversals.map(reversal => reversal.at).max() }
}

// Returns the money that an attempt brought in and that hasn't been taken back.
pub fn Bill.kept_cents(self, attempt: Attempt) -> Cents {
  if attempt.is_paid() { @amount_cents - @reversed_cents(attempt.id) } else { 0 }
}

pub spec fn Bill.reversal_fees(self, payment: Str) -> Int {
  @reversals.filter(it => it.payment == payment).sum(it => it.fee_cents)
}

// Returns an attempt's own fee, and those of its reversals.
pub fn Bill.fees_cents(self, attempt: Attempt) -> Int {
  claim result == attempt.fee_cents + @reversal_fees(attempt.id)

  attempt.fee_cents + @reversals.sum(reversal => if reversal.payment == attempt.id {
    reversal.fee_cents
  } else {
    0
  })
}

// The order in which attempts happened. At one instant, refusals come first, and then lesser ids.
pub spec fn Attempt.precedes(self, other: Attempt) -> Bool {
  if @at != other.at { return @at < other.at }
  if (@refusal is none) != (other.refusal is none) { return other.refusal is none }
  @id < other.id
}

pub spec fn Bill.is_kept(self, attempt: Attempt) -> Bool {
  attempt.refusal is none and @taken_back(attempt.id) < @amount_cents
}

// Whether anything is left of a payment at this moment. At the instant that it's made, refusals
// come first, so it doesn't yet stand in their way.
spec fn Bill.stands(self, payment: Attempt, moment: Moment) -> Bool {
  payment.refusal is none
    and payment.at < moment
    and @taken_back_by(payment.id, moment) < @amount_cents
}

pub spec fn Bill.is_paid_at(self, moment: Moment) -> Bool {
  any payment in @attempts { @stands(payment, moment) }
}

// Whether this is a refusal that counts, which it doesn't while a payment stands.
spec fn Bill.is_failure(self, attempt: Attempt) -> Bool {
  attempt.refusal is not none and not @is_paid_at(attempt.at)
}

// Whether this is a payment or a failure, made once the bill had failed and before it was paid for
// good.
pub spec fn Bill.is_in_recovery(self, attempt: Attempt) -> Bool {
  had_failed = any other in @attempts { @is_failure(other) and not attempt.precedes(other) }
  was_paid = any other in @attempts { @is_kept(other) and other.precedes(attempt) }
  (attempt.refusal is none or @is_failure(attempt)) and had_failed and not was_paid
}

// Returns the attempts from the first refusal to the first payment that was kept, even in part, in
// the order that they happened. A refusal that came while a payment stood is left out, so this is
// empty if the bill was never refused while it was unpaid.
pub fn Bill.recovery_attempts(self) -> List<Attempt> {
  claim every attempt in result { @attempts.has(attempt) and @is_in_recovery(attempt) }

  // It starts with a refusal, and a payment that was kept can only be its last.
  claim if result.first() is some(first) { first.refusal is not none }
  claim every i in 0..result.size - 1 { not @is_kept(result[i]) }
  claim if result.last() is some(last) and not @is_kept(last) {
    every attempt in @attempts { not @is_kept(attempt) }
  }

  // None is left out, and they're in order, so none comes twice.
  claim if @has_distinct_attempts() {
    every attempt in @attempts {
      if @is_in_recovery(attempt) { result.has(attempt) }
    }
  }

  claim if @has_distinct_attempts() {
    every j in 0..result.size {
      every i in 0..j { result[i].precedes(result[j]) }
    }
  }

  // Of attempts at one instant, refusals come first. The id makes the order of posting irrelevant.
  in_order = @attempts.sorted_by(attempt => (attempt.at, attempt.is_paid(), attempt.id[..]))
  prove if @has_distinct_attempts() {
    every j in 0..in_order.size {
      every i in 0..j { in_order[i].precedes(in_order[j]) }
    }
  }

  // A payment from before the first refusal isn't taken, but it stands like any other.
  var tried = List<Attempt>(), paid_until: Moment? = none
  for done, attempt in in_order {
    invariant every i in 0..done { not @is_kept(in_order[i]) }
    invariant every moment: Moment {
      (paid_until is some(until) and moment < until) == any i in 0..done {
        in_order[i].refusal is none and @taken_back_by(in_order[i].id, moment) < @amount_cents
      }
    }

    invariant tried.is_empty() == every i in 0..done { not @is_failure(in_order[i]) }
    invariant if tried.first() is some(first) { first.refusal is not none }
    invariant every it in tried { in_order[..done].has(it) and @is_in_recovery(it) }
    invariant if @has_distinct_attempts() {
      every i in 0..done {
        if @is_in_recovery(in_order[i]) { tried.has(in_order[i]) }
      }
    }

    invariant if @has_distinct_attempts() {
      every j in 0..tried.size {
        every i in 0..j { tried[i].precedes(tried[j]) }
      }
    }

    if attempt.is_paid() {
      undone_at = @undone_at(attempt)
      if not tried.is_empty() { tried.push(attempt) }
      until = undone_at else break
      paid_until = max(until, paid_until else until)
    } else if not (paid_until is some(until) and attempt.at < until) {
      tried.push(attempt)
    }
  }

  tried
}

// The order in which a bill's events were posted makes no difference to its episode's attempts.
pub proof fn posting_order_is_ignored(a: Bill, b: Bill) {
  require a.has_distinct_attempts() and a.amount_cents == b.amount_cents
  require is_permutation(a.attempts, b.attempts) and is_permutation(a.reversals, b.reversals)

  claim if a.recovery_attempts() returns of_a and b.recovery_attempts() returns of_b {
    of_a == of_b
  }

  permutation_distinct(a.attempts, b.attempts, it => it.id)
  prove every attempt in a.attempts { a.is_in_recovery(attempt) == b.is_in_recovery(attempt) }

  if a.recovery_attempts() returns of_a and b.recovery_attempts() returns of_b {
    same_members_sorted(of_a, of_b, (x, y) => x.precedes(y))
  }
}

// A refusal that comes while a payment stands makes no difference to the episode's attempts.
pub proof fn a_refusal_of_a_paid_bill_is_ignored(before: Bill, after: Bill, refused: Attempt) {
  require refused.refusal is not none and before.is_paid_at(refused.at)
  require after.amount_cents == before.amount_cents and after.reversals == before.reversals
  require after.attempts == before.attempts + [refused] and after.has_distinct_attempts()

  claim if before.recovery_attempts() returns was and after.recovery_attempts() returns now {
    was == now
  }

  prove every moment: Moment { before.is_paid_at(moment) == after.is_paid_at(moment) }
  prove every attempt in after.attempts {
    before.is_in_recovery(attempt) == after.is_in_recovery(attempt)
  }

  prove before.has_distinct_attempts()

  if before.recovery_attempts() returns was and after.recovery_attempts() returns now {
    same_members_sorted(was, now, (x, y) => x.precedes(y))
  }
}

// If recovery doesn't end in a payment that's kept, the bill is unpaid from its last refusal on, or
// else from its last reversal on.
pub proof fn stays_unpaid(bill: Bill, moment: Moment) {
  require bill.is_valid()

  claim if bill.recovery_attempts() returns tried
      and tried.last() is some(last)
      and not bill.is_kept(last) {
    is_over = if last.refusal is none {
      every it in bill.reversals { it.at <= moment }
    } else {
      last.at <= moment
    }

    if is_over { not bill.is_paid_at(moment) }
  }

  if bill.recovery_attempts() returns tried
      and tried.last() is some(last)
      and not bill.is_kept(last) {
    if last.refusal is none {
      prove every payment in bill.attempts {
        if bill.stands(payment, moment) {
          any it in bill.reversals { moment < it.at }
        }
      }
    } else if last.at <= moment {
      prove every payment in bill.attempts {
        if payment.refusal is none { payment.at < last.at }
      }

      prove every payment in bill.attempts { not bill.stands(payment, moment) } by {
        taken_back_in_time(bill.reversals, payment.id, last.at)
        taken_back_in_time(bill.reversals, payment.id, moment)
      }
    }
  }
}

// Returns whether this says all that `earlier` did.
pub fn Bill.extends(self, earlier: Bill) -> Bool {
  @customer == earlier.customer
    and @amount_cents == earlier.amount_cents
    and @attempts.first_items(earlier.attempts.size) == earlier.attempts[..]
    and @reversals.first_items(earlier.reversals.size) == earlier.reversals[..]
}
