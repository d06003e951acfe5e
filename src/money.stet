// Exact amounts of money, in whatever currency the tables use.
import ./rounding { Billable }

pub type Money = Decimal(2)
pub type Amount = Money where it >= 0

// The price of a minute, a message or a MB.
pub type FinePrice = Decimal(6)
pub type Price = FinePrice where it >= 0

const price_units_per_cent = 10_000

// How a carrier rounds a charge to a whole cent.
pub table CentRounding | mode: Round {
  nearest              | :half_up
  up                   | :up
  down                 | :down
}

// Says that `cents` is the fraction `exact / divisor` of a cent, rounded this way.
pub spec fn CentRounding.gives(self, exact: Int, divisor: Int, cents: Int) -> Bool {
  excess = cents * divisor - exact
  match self {
    :nearest => -divisor < 2 * excess <= divisor
    :up => 0 <= excess < divisor
    :down => -divisor < excess <= 0
  }
}

// The failure for a charge or a total that Money can't hold.
pub data TooLarge {}

pub fn parse_amount(text: Str) -> Amount? { Amount.of(try Money.read(text)) }

pub fn parse_price(text: Str) -> Price? { Price.of(try FinePrice.read(text)) }

// Shows a price with as many places as it needs, but at least two.
pub fn show_price(price: Price) -> Text {
  cents = Money.from_decimal(FinePrice(price), :down) else panic("fewer places always fit")
  if price.units % price_units_per_cent == 0 {
    "{cents}"
  } else {
    price.text().without_trailing_zeros()
  }
}

pub fn add(a: Amount, b: Amount) -> Amount {
  claim if succeeds { result.units == a.units + b.units }

  if a.units > Int.max_value() - b.units { fail TooLarge {} }
  a + b
}

pub fn total(amounts: [Amount]) -> Amount {
  claim if succeeds { result.units == amounts.sum(amount => amount.units) }

  var sum: Amount = 0
  for amount in amounts { sum = add(sum, amount) }
  sum
}

// Some units, and the price that they're charged at.
pub data Portion { units: Billable, price: Price }

// Returns the cost of all the portions, where each price is for `per` units. They're added up
// exactly and rounded once, so that many small portions can't each gain or lose a cent.
pub fn cost(portions: [Portion], per: Int, rounding: CentRounding) -> Amount {
  require per >= 1
  claim if succeeds {
    rounding.gives(
      portions.sum(portion => portion.units * portion.price.units),
      per * 10_000,
      result.units,
    )
  }

  var exact: i128 = 0
  for portion in portions {
    exact = exact.checked_add(i128(portion.units) * portion.price.units) else fail TooLarge {}
  }

  cents = exact.div_round(i128(per) * price_units_per_cent, rounding.mode) else never
  Money.units(Int.of(cents) else fail TooLarge {})
}
