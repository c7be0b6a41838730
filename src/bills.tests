fn attempt(id: Str) -> Attempt {
  Attempt { id, at: Moment.epoch(), by: :schedule, fee_cents: 0, refusal: none }
}

test "a full bill refuses news, but still knows a repeat" {
  var bill = Bill { customer: "ann", amount_cents: 1000 }
  for number in 0..1000 { expect bill.add_attempt(attempt("a{number}")) == :added }
  expect bill.add_attempt(attempt("a1000")) fails :bill_full
  refund = Reversal { id: "r1", payment: "a0", at: Moment.epoch(), amount_cents: 1, fee_cents: 0 }
  expect bill.add_reversal(refund) fails :bill_full
  expect bill.add_attempt(attempt("a0")) == :repeated
}

test "reversals take up a bill's room too" {
  var bill = Bill { customer: "ann", amount_cents: 1000 }
  for number in 0..999 { expect bill.add_attempt(attempt("a{number}")) == :added }
  refund = Reversal { id: "r1", payment: "a0", at: Moment.epoch(), amount_cents: 1, fee_cents: 0 }
  expect bill.add_reversal(refund) == :added
  expect bill.add_attempt(attempt("a999")) fails :bill_full
  expect bill.add_reversal(refund) == :repeated
}
