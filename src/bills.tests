import ./events { record }
import ./samples { march, paid, reversal, state_after }

test "a full bill refuses news, but still knows a repeat" {
  var state = state_after([])
  for number in 0..1000 {
    expect record(edit state, paid("a{number}", march(1))) == :added
  }

  expect record(edit state, paid("a1000", march(1))) fails :bill_full
  expect record(edit state, reversal("r1", march(1), "a0", 1)) fails :bill_full
  expect record(edit state, paid("a0", march(1))) == :repeated
}

test "reversals take up a bill's room too" {
  var state = state_after([])
  for number in 0..999 {
    expect record(edit state, paid("a{number}", march(1))) == :added
  }

  refund = reversal("r1", march(1), "a0", 1)
  expect record(edit state, refund) == :added
  expect record(edit state, paid("a999", march(1))) fails :bill_full
  expect record(edit state, refund) == :repeated
}
