// Exact fractions that are never negative.
//
// A rollout's chances have many thousands of digits, and reducing one costs far more than adding or
// comparing it. So arithmetic doesn't reduce, and `compare` is the way to test for the same value.

import big { Nat }

pub data Fraction { numerator: Nat, denominator: Nat } where not denominator.is_zero()

pub fn nat(number: Int) -> Nat {
  require number >= 0
  claim result.value() == number

  Nat.from_u64(u64(number))
}

pub fn Fraction.of(numerator: Int, denominator: Int = 1) -> Fraction {
  require numerator >= 0, denominator > 0
  claim result.numerator.value() == numerator and result.denominator.value() == denominator

  Fraction { numerator: nat(numerator), denominator: nat(denominator) }
}

// Reads a decimal such as 0.025, a percentage such as 2.5% or a ratio such as 1/40.
pub fn Fraction.parse(text: Str) -> Fraction? {
  if text.strip_suffix("%") is some(percent) {
    return (try parse_decimal(percent)).mul(Fraction.of(1, 100)).reduced()
  }

  (above, some(below)) = text.cut('/') else return (try parse_decimal(text)).reduced()
  denominator = try Nat.parse_decimal(below)
  if denominator.is_zero() { return none }
  Fraction { numerator: try Nat.parse_decimal(above), denominator }.reduced()
}

fn parse_decimal(text: Str) -> Fraction? {
  (whole, after_point) = text.cut('.')
  if whole.is_empty() or after_point == "" { return none }
  places = after_point else ""
  Fraction {
    numerator: try Nat.parse_decimal(whole + places),
    denominator: nat(10).pow(places.size),
  }
}

pub fn Fraction.is_zero(self) -> Bool { @numerator.is_zero() }

pub fn Fraction.is_one(self) -> Bool { @numerator == @denominator }

// The value is exactly `above` divided by `below`.
pub spec fn Fraction.is_ratio(self, above: Int, below: Int) -> Bool {
  below > 0 and @numerator.value() * below == above * @denominator.value()
}

pub spec fn Fraction.is_sum(self, left: Fraction, right: Fraction) -> Bool {
  @is_ratio(
    left.numerator.value() * right.denominator.value()
      + right.numerator.value() * left.denominator.value(),
    left.denominator.value() * right.denominator.value(),
  )
}

pub spec fn Fraction.is_within(self, most: Int) -> Bool {
  @numerator.value() <= most * @denominator.value()
}

// The value is from `low` to `high`, each divided by `below`.
pub spec fn Fraction.is_between(self, low: Int, high: Int, below: Int) -> Bool {
  low * @denominator.value() <= @numerator.value() * below <= high * @denominator.value()
}

pub spec fn Fraction.is_at_most(self, other: Fraction) -> Bool {
  @numerator.value() * other.denominator.value() <= other.numerator.value() * @denominator.value()
}

pub proof fn order_is_transitive(low: Fraction, middle: Fraction, high: Fraction) {
  about low.is_at_most(middle), middle.is_at_most(high)
  claim if low.is_at_most(middle) and middle.is_at_most(high) { low.is_at_most(high) }
}

pub proof fn ratios_compare(
  left: Fraction,
  left_above: Int,
  right: Fraction,
  right_above: Int,
  below: Int,
) {
  require left.is_ratio(left_above, below), right.is_ratio(right_above, below)
  claim left.is_at_most(right) == (left_above <= right_above)
}

pub proof fn sum_is_within(
  left: Fraction,
  left_most: Int,
  right: Fraction,
  right_most: Int,
  sum: Fraction,
) {
  require left.is_within(left_most), right.is_within(right_most), sum.is_sum(left, right)
  claim sum.is_within(left_most + right_most)

  spec below = left.denominator.value() * right.denominator.value()
  spec above = left.numerator.value() * right.denominator.value()
    + right.numerator.value() * left.denominator.value()
  prove above <= (left_most + right_most) * below
  prove sum.numerator.value() * below <= (left_most + right_most) * sum.denominator.value() * below
}

// Returns -1, 0 or 1 as this is less than, equal to or more than `other`.
pub fn Fraction.compare(self, other: Fraction) -> Int {
  claim (result <= 0) == @is_at_most(other)
  claim (result >= 0) == other.is_at_most(self)

  @numerator.mul(other.denominator).compare(other.numerator.mul(@denominator))
}

pub fn Fraction.add(self, other: Fraction) -> Fraction {
  claim result.is_sum(self, other)

  common = common_denominator([copy self, other])
  Fraction {
    numerator: @numerator_over(common).add(other.numerator_over(common)),
    denominator: common,
  }
}

pub fn Fraction.mul(self, other: Fraction) -> Fraction {
  claim result.numerator.value() == @numerator.value() * other.numerator.value()
  claim result.denominator.value() == @denominator.value() * other.denominator.value()

  Fraction {
    numerator: @numerator.mul(other.numerator),
    denominator: @denominator.mul(other.denominator),
  }
}

// Returns one minus this, which is a chance.
pub fn Fraction.opposite(self) -> Fraction {
  numerator = @denominator.checked_sub(@numerator) else panic("a chance is at most one")
  Fraction { numerator, denominator: @denominator }
}

// Rounds down a value that's no more than a count of cars.
pub fn Fraction.floor(self) -> Int {
  division = @numerator.div_rem(@denominator) else panic("a denominator isn't zero")
  Int(division.quotient.to_u64() else panic("a count of cars fits in an Int"))
}

// Returns the same value in lowest terms.
pub fn Fraction.reduced(self) -> Fraction {
  claim result.is_ratio(@numerator.value(), @denominator.value())

  common = @numerator.gcd(@denominator)
  Fraction {
    numerator: divide_exactly(@numerator, common),
    denominator: divide_exactly(@denominator, common),
  }
}

// Divides by a known factor. A remainder would mean a bug, so it panics instead of rounding.
pub fn divide_exactly(multiple: Nat, factor: Nat) -> Nat {
  claim factor.value() > 0 and result.value() * factor.value() == multiple.value()

  division = multiple.div_rem(factor) else panic("the factor isn't zero")
  if not division.remainder.is_zero() { panic("the factor divides its multiple") }
  division.quotient
}

// Writes the value in lowest terms, as in 3/8 or 2.
pub fn Fraction.exact_text(self) -> Text {
  lowest = @reduced()
  if lowest.denominator == nat(1) { return "{lowest.numerator}" }
  "{lowest.numerator}/{lowest.denominator}"
}

// Returns the smallest denominator that all of `fractions` can be written over as they stand.
pub fn common_denominator(fractions: [Fraction]) -> Nat {
  claim result.value() > 0

  var common = nat(1)
  for fraction in fractions {
    common = common.mul(divide_exactly(fraction.denominator, common.gcd(fraction.denominator)))
  }

  common
}

// Returns the numerator that this value has over `common`, which is a multiple of its denominator.
pub fn Fraction.numerator_over(self, common: Nat) -> Nat {
  claim result.value() * @denominator.value() == @numerator.value() * common.value()

  @numerator.mul(divide_exactly(common, @denominator))
}
