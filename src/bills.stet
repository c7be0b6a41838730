// What the billing system has told us about one bill. Its events are kept in the order that they
// were posted, which needn't be the order that they happened in. This file accepts those events
// and adds up their money.
part episode_attempts, episode_attempts_proofs

import ./amounts { Cents }

// One of the billing system's own names, for a bill, a customer or an event.
pub type Id = Text where 1 <= it.size <= 100
pub type Reason = Text where 1 <= it.size <= 100
pub type Amount = Int where 1 <= it <= 1_000_000_000
pub type Fee = Int where 0 <= it <= 1_000_000_000

// A bill is saved as one row, so it mustn't grow without end.
pub const max_events_per_bill = 1000

pub type Initiator = schedule | customer

pub data Attempt {
  id: Id,
  at: Moment,
  by: Initiator,
  fee_cents: Fee,
  refusal: Reason?,  // This is none if the attempt was paid.
}

pub fn Attempt.is_paid(self) -> Bool { @refusal is none }

// A chargeback or a refund, of all or part of a payment.
pub data Reversal {
  id: Id,
  payment: Id,  // the id of the attempt that was paid
  at: Moment,
  amount_cents: Amount,
  fee_cents: Fee,
}

pub data Bill {
  customer: Id,
  amount_cents: Amount,
  attempts: List<Attempt> = [],
  reversals: List<Reversal> = [],
}

pub spec fn Bill.has_distinct_attempts(self) -> Bool { @attempts.all_distinct(it => it.id) }

spec fn Bill.has_payment_for(self, reversal: Reversal) -> Bool {
  any attempt in @attempts {
    attempt.id == reversal.payment and attempt.refusal is none and attempt.at <= reversal.at
  }
}

// No event is there twice, and only money that was paid has been taken back.
pub spec fn Bill.is_valid(self) -> Bool {
  @has_distinct_attempts()
    and @reversals.all_distinct(it => it.id)
    and every reversal in @reversals { @has_payment_for(reversal) }
    and every payment: Id { @taken_back(payment) <= @amount_cents }
}

// Whether an event was news, or had been posted before.
pub type Posted = added | repeated

// Why an event can't be accepted.
pub type Conflict = id_reused | bill_differs | bill_full | no_such_payment | over_reversed

pub fn Bill.add_attempt(edit self, take attempt: Attempt) -> Posted {
  claim if (old self).is_valid() { @is_valid() }

  if @attempts.first_where(known => known.id == attempt.id) is some(known) {
    if known != attempt { fail Conflict.id_reused }
    return :repeated
  }

  if @is_full() { fail Conflict.bill_full }
  @attempts.push(attempt)
  :added
}

pub fn Bill.add_reversal(edit self, take reversal: Reversal) -> Posted {
  claim if (old self).is_valid() { @is_valid() }

  // No more is taken back than was paid.
  claim every payment: Id {
    @reversed_cents(payment) <= max(@amount_cents, (old self).reversed_cents(payment))
  }

  if @reversals.first_where(known => known.id == reversal.id) is some(known) {
    if known != reversal { fail Conflict.id_reused }
    return :repeated
  }

  was_paid = @attempts.any(attempt => {
    attempt.id == reversal.payment and attempt.is_paid() and attempt.at <= reversal.at
  })

  if not was_paid { fail Conflict.no_such_payment }
  if @reversed_cents(reversal.payment) + reversal.amount_cents > @amount_cents {
    fail Conflict.over_reversed
  }

  if @is_full() { fail Conflict.bill_full }
  @reversals.push(reversal)
  :added
}

fn Bill.is_full(self) -> Bool { @attempts.size + @reversals.size >= max_events_per_bill }

// Returns whether this says all that `earlier` did.
pub fn Bill.extends(self, earlier: Bill) -> Bool {
  @customer == earlier.customer
    and @amount_cents == earlier.amount_cents
    and @attempts.first_items(earlier.attempts.size) == earlier.attempts[..]
    and @reversals.first_items(earlier.reversals.size) == earlier.reversals[..]
}

pub spec fn Bill.taken_back(self, payment: Str) -> Int {
  @reversals.filter(it => it.payment == payment).sum(it => it.amount_cents)
}

// Returns how much of a payment has been taken back.
pub fn Bill.reversed_cents(self, payment: Str) -> Int {
  claim result == @taken_back(payment)

  @reversals.sum(reversal => if reversal.payment == payment { reversal.amount_cents } else { 0 })
}

pub fn Bill.last_reversed_at(self) -> Moment? { @reversals.map(reversal => reversal.at).max() }

// Returns the money that an attempt brought in and that hasn't been taken back.
pub fn Bill.kept_cents(self, attempt: Attempt) -> Cents {
  if attempt.is_paid() { @amount_cents - @reversed_cents(attempt.id) } else { 0 }
}

pub spec fn Bill.reversal_fees(self, payment: Str) -> Int {
  @reversals.filter(it => it.payment == payment).sum(it => it.fee_cents)
}

// Returns an attempt's own fee, and those of its reversals.
pub fn Bill.fees_cents(self, attempt: Attempt) -> Int {
  claim result == attempt.fee_cents + @reversal_fees(attempt.id)

  attempt.fee_cents + @reversals.sum(reversal => if reversal.payment == attempt.id {
    reversal.fee_cents
  } else {
    0
  })
}
