test "an amount is whole cents, and not negative" {
  expect parse_amount("12.5") == 12.50
  expect parse_amount(each("", "-1", "0.125", "1,50", "99999999999999999999")) is none
  expect parse_price("0.000125") == 0.000125
  expect parse_price("-0.1") is none
}

test "a price keeps its places" {
  expect show_price(0.2) == "0.20"
  expect show_price(3) == "3.00"
  expect show_price(0.0125) == "0.0125"
}

test "a cost is rounded as the carrier says" {
  half_a_cent = [Portion { units: 3, price: 0.10 }]
  expect CentRounding.all.map(rounding => cost(half_a_cent, 60, rounding)) == [0.01, 0.01, 0.00]
  less = [Portion { units: 2, price: 0.10 }]
  expect CentRounding.all.map(rounding => cost(less, 60, rounding)) == [0.00, 0.01, 0.00]
}

test "portions are added up before they're rounded" {
  expect cost(List.filled(10, Portion { units: 1, price: 0.06 }), 60, :up) == 0.01
}

test "what's too large to hold is a failure" {
  most = Money.units(Int.max_value())
  expect add(most, 0.01) fails TooLarge {}
  expect cost([Portion { units: Int.max_value(), price: 1000 }], 1, :up) fails TooLarge {}
}
