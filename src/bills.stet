// What the billing system has told us about one bill. Its events are kept in the order that they
// were posted, which needn't be the order that they happened in.
import ./amounts { Cents }

// One of the billing system's own names, for a bill, a customer or an event.
pub type Id = Text where 1 <= it.size <= 100
pub type Reason = Text where 1 <= it.size <= 100
pub type Amount = Int where 1 <= it <= 1_000_000_000
pub type Fee = Int where 0 <= it <= 1_000_000_000

// A bill is saved as one row, so it mustn't grow without end.
pub const max_events_per_bill = 1000

pub type Initiator = schedule | customer

pub data Attempt {
  id: Id,
  at: Moment,
  by: Initiator,
  fee_cents: Fee,
  refusal: Reason?,  // This is none if the attempt was paid.
}

pub fn Attempt.is_paid(self) -> Bool { @refusal is none }

// A chargeback or a refund, of all or part of a payment.
pub data Reversal {
  id: Id,
  payment: Id,  // the id of the attempt that was paid
  at: Moment,
  amount_cents: Amount,
  fee_cents: Fee,
}

pub data Bill {
  customer: Id,
  amount_cents: Amount,
  attempts: List<Attempt> = [],
  reversals: List<Reversal> = [],
}

pub spec fn Bill.has_distinct_attempts(self) -> Bool { @attempts.all_distinct(it => it.id) }

spec fn Bill.has_payment_for(self, reversal: Reversal) -> Bool {
  any attempt in @attempts {
    attempt.id == reversal.payment and attempt.refusal is none and attempt.at <= reversal.at
  }
}

// No event is there twice, and only money that was paid has been taken back.
pub spec fn Bill.is_valid(self) -> Bool {
  @has_distinct_attempts()
    and @reversals.all_distinct(it => it.id)
    and every reversal in @reversals { @has_payment_for(reversal) }
    and every payment: Id { @taken_back(payment) <= @amount_cents }
}

// Whether an event was news, or had been posted before.
pub type Posted = added | repeated

// Why an event can't be accepted.
pub type Conflict = id_reused | bill_differs | bill_full | no_such_payment | over_reversed

pub fn Bill.add_attempt(edit self, take attempt: Attempt) -> Posted {
  claim if (old self).is_valid() { @is_valid() }

  if @attempts.first_where(known => known.id == attempt.id) is some(known) {
    if known != attempt { fail Conflict.id_reused }
    return :repeated
  }

  if @is_full() { fail Conflict.bill_full }
  @attempts.push(attempt)
  :added
}

pub fn Bill.add_reversal(edit self, take reversal: Reversal) -> Posted {
  claim if (old self).is_valid() { @is_valid() }

  // No more is taken back than was paid.
  claim every payment: Id {
    @reversed_cents(payment) <= max(@amount_cents, (old self).reversed_cents(payment))
  }

  if @reversals.first_where(known => known.id == reversal.id) is some(known) {
    if known != reversal { fail Conflict.id_reused }
    return :repeated
  }

  was_paid = @attempts.any(attempt => {
    attempt.id == reversal.payment and attempt.is_paid() and attempt.at <= reversal.at
  })

  if not was_paid { fail Conflict.no_such_payment }
  if @reversed_cents(reversal.payment) + reversal.amount_cents > @amount_cents {
    fail Conflict.over_reversed
  }

  if @is_full() { fail Conflict.bill_full }
  @reversals.push(reversal)
  :added
}

fn Bill.is_full(self) -> Bool { @attempts.size + @reversals.size >= max_events_per_bill }

pub spec fn Bill.taken_back(self, payment: Str) -> Int {
  @reversals.filter(it => it.payment == payment).sum(it => it.amount_cents)
}

// Returns how much of a payment has been taken back.
pub fn Bill.reversed_cents(self, payment: Str) -> Int {
  claim result == @taken_back(payment)

  @reversals.sum(reversal => if reversal.payment == payment { reversal.amount_cents } else { 0 })
}

pub fn Bill.last_reversed_at(self, payment: Str) -> Moment? {
  @reversals.filter(reversal => reversal.payment == payment).map(reversal => reversal.at).max()
}

// Returns the money that an attempt brought in and that hasn't been taken back.
pub fn Bill.kept_cents(self, attempt: Attempt) -> Cents {
  if attempt.is_paid() { @amount_cents - @reversed_cents(attempt.id) } else { 0 }
}

pub spec fn Bill.reversal_fees(self, payment: Str) -> Int {
  @reversals.filter(it => it.payment == payment).sum(it => it.fee_cents)
}

// Returns an attempt's own fee, and those of its reversals.
pub fn Bill.fees_cents(self, attempt: Attempt) -> Int {
  claim result == attempt.fee_cents + @reversal_fees(attempt.id)

  attempt.fee_cents + @reversals.sum(reversal => if reversal.payment == attempt.id {
    reversal.fee_cents
  } else {
    0
  })
}

// The order in which attempts happened. At one instant, refusals come first, and then lesser ids.
pub spec fn Attempt.precedes(self, other: Attempt) -> Bool {
  if @at != other.at { return @at < other.at }
  if (@refusal is none) != (other.refusal is none) { return other.refusal is none }
  @id < other.id
}

pub spec fn Bill.is_kept(self, attempt: Attempt) -> Bool {
  attempt.refusal is none and @taken_back(attempt.id) < @amount_cents
}

// Whether anything is left of a payment at this moment. At the instant that it's made, refusals
// come first, so it doesn't yet stand in their way.
spec fn Bill.stands(self, payment: Attempt, moment: Moment) -> Bool {
  taken_by_then = @reversals.filter(it => it.payment == payment.id and it.at <= moment)
  payment.refusal is none
    and payment.at < moment
    and taken_by_then.sum(it => it.amount_cents) < @amount_cents
}

pub spec fn Bill.is_paid_at(self, moment: Moment) -> Bool {
  any payment in @attempts { @stands(payment, moment) }
}

// Whether the bill had been refused by the time of this attempt, and hadn't yet been paid for good.
pub spec fn Bill.is_in_recovery(self, attempt: Attempt) -> Bool {
  was_refused = any other in @attempts { other.refusal is not none and not attempt.precedes(other) }
  was_paid = any other in @attempts { @is_kept(other) and other.precedes(attempt) }
  was_refused and not was_paid
}

// Returns the attempts from the first refusal to the first payment that was kept, even in part, in
// the order that they happened. It's empty if the bill was paid before it was ever refused.
pub fn Bill.recovery_attempts(self) -> List<Attempt> {
  claim every attempt in result { @attempts.has(attempt) and @is_in_recovery(attempt) }

  // It starts with a refusal, and a payment that was kept can only be its last.
  claim if result.first() is some(first) { first.refusal is not none }
  claim every i in 0..result.size - 1 { not @is_kept(result[i]) }

  // None is left out, and they're in order, so none comes twice.
  claim if @has_distinct_attempts() {
    every attempt in @attempts {
      if @is_in_recovery(attempt) { result.has(attempt) }
    }
  }

  claim if @has_distinct_attempts() {
    every j in 0..result.size {
      every i in 0..j { result[i].precedes(result[j]) }
    }
  }

  // Of attempts at one instant, refusals come first. The id makes the order of posting irrelevant.
  in_order = @attempts.sorted_by(attempt => (attempt.at, attempt.is_paid(), attempt.id[..]))
  end = if in_order.find_where(attempt => @kept_cents(attempt) > 0) is some(at) {
    at + 1
  } else {
    in_order.size
  }

  start = in_order[..end].find_where(attempt => not attempt.is_paid()) else return []
  copy in_order[start..end]
}

// The order in which a bill's events were posted makes no difference to its episode's attempts.
pub proof fn posting_order_is_ignored(a: Bill, b: Bill) {
  require a.has_distinct_attempts() and a.amount_cents == b.amount_cents
  require is_permutation(a.attempts, b.attempts) and is_permutation(a.reversals, b.reversals)

  claim if a.recovery_attempts() returns of_a and b.recovery_attempts() returns of_b {
    of_a == of_b
  }

  permutation_distinct(a.attempts, b.attempts, it => it.id)
  prove every attempt in a.attempts { a.is_in_recovery(attempt) == b.is_in_recovery(attempt) }

  if a.recovery_attempts() returns of_a and b.recovery_attempts() returns of_b {
    same_members_sorted(of_a, of_b, (x, y) => x.precedes(y))
  }
}

// A refusal that comes while a payment stands makes no difference to the episode's attempts.
pub proof fn a_refusal_of_a_paid_bill_is_ignored(before: Bill, after: Bill, refused: Attempt) {
  require refused.refusal is not none and before.is_paid_at(refused.at)
  require after.amount_cents == before.amount_cents and after.reversals == before.reversals
  require after.attempts == before.attempts + [refused] and after.has_distinct_attempts()

  claim if before.recovery_attempts() returns was and after.recovery_attempts() returns now {
    was == now
  }
}

// Returns whether this says all that `earlier` did.
pub fn Bill.extends(self, earlier: Bill) -> Bool {
  @customer == earlier.customer
    and @amount_cents == earlier.amount_cents
    and @attempts.first_items(earlier.attempts.size) == earlier.attempts[..]
    and @reversals.first_items(earlier.reversals.size) == earlier.reversals[..]
}
