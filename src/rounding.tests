test "a call is billed for its minimum, and then in steps" {
  rounding = Rounding { minimum: 45, step: 10 }
  expect [0, 1, 45, 46, 55, 56].map(used => rounding.round_up(used)) == [0, 45, 45, 55, 55, 65]
}

test "a split session is rounded once, in its last part that used anything" {
  rounding = Rounding { minimum: 0, step: 100 }
  expect rounding.bill_parts([10, 10, 10]) == [10, 10, 80]
  expect rounding.bill_parts([60, 0, 60, 0]) == [60, 0, 140, 0]
  expect rounding.bill_parts([0, 0]) == [0, 0]
  expect rounding.bill_parts([]) == []
}

test "the largest amounts can be rounded" {
  most = 1_000_000_000_000_000_000
  expect Rounding { minimum: 0, step: most - 1 }.bill_parts([most]) == [2 * most - 2]
}
