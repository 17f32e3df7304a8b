// Rounds exact figures for print. A figure that rounds to nothing, or a chance that rounds to
// certainty, is shown as a bound unless it's exactly that.

import big { Nat }
import ./fraction { Fraction, nat, ratios_compare }
import ./reporting { Chance }

pub fn percent(chance: Chance) -> Text {
  // Rounding never shows a risk as none or as certain.
  claim reads_as_none(result) == (chance.numerator.value() == 0)
  claim reads_as_certain(result) == (chance.numerator.value() == chance.denominator.value())

  proof chance.numerator.equals_by_value(chance.denominator)
  if chance.is_zero() { return "0%" }
  if chance.is_one() { return "100%" }
  thousandths = rounded(chance, 100_000)
  if thousandths.is_zero() { return "<0.001%" }
  if thousandths == nat(100_000) { return ">99.999%" }
  "{with_point(thousandths, 3)}%"
}

pub fn average_cars(cars: Fraction) -> Text {
  claim reads_as_none(result) == (cars.numerator.value() == 0)

  if cars.is_zero() { return "0" }
  hundredths = rounded(cars, 100)
  if hundredths.is_zero() { "<0.01" } else { with_point(hundredths, 2) }
}

// Returns one value for all the chances that `percent` prints alike, in the same order.
pub fn chance_as_printed(chance: Chance) -> Chance {
  claim result.is_ratio(printed_millionths(chance), 1_000_000)
  claim nearest(result, 100_000) == nearest(chance, 100_000)
  claim result.is_ratio(0, 1) == chance.is_ratio(0, 1)
  claim result.is_ratio(1, 1) == chance.is_ratio(1, 1)

  proof chance.numerator.equals_by_value(chance.denominator)
  if chance.is_zero() or chance.is_one() { return chance }
  thousandths = rounded(chance, 100_000)
  if thousandths.is_zero() { return Fraction.of(1, 1_000_000) }
  if thousandths == nat(100_000) { return Fraction.of(999_999, 1_000_000) }
  Fraction { numerator: thousandths, denominator: nat(100_000) }
}

// Returns one value for all the averages that `average_cars` prints alike, in the same order.
pub fn cars_as_printed(cars: Fraction) -> Fraction {
  claim nearest(result, 100) == nearest(cars, 100)
  claim result.is_ratio(0, 1) == cars.is_ratio(0, 1)

  if cars.is_zero() { return cars }
  hundredths = rounded(cars, 100)
  if hundredths.is_zero() { return Fraction.of(1, 1_000) }
  Fraction { numerator: hundredths, denominator: nat(100) }
}

// As printed, 0 is below <0.01, which is below 0.01, and averages that round alike are equal.
pub proof fn cars_compare_as_printed(one: Fraction, other: Fraction) {
  claim cars_as_printed(one).is_at_most(cars_as_printed(other))
    == (printed_rank(one, 100) <= printed_rank(other, 100))
}

// The same holds for chances, and >99.999% is below 100%.
pub proof fn chances_compare_as_printed(one: Chance, other: Chance) {
  claim chance_as_printed(one).is_at_most(chance_as_printed(other))
    == (printed_rank(one, 100_000) + Int(one.is_ratio(1, 1))
      <= printed_rank(other, 100_000) + Int(other.is_ratio(1, 1)))

  if chance_as_printed(one) returns left and chance_as_printed(other) returns right {
    ratios_compare(left, printed_millionths(one), right, printed_millionths(other), 1_000_000)
    prove 0 <= nearest(one, 100_000) <= 100_000 and 0 <= nearest(other, 100_000) <= 100_000
    prove if one.is_ratio(1, 1) { nearest(one, 100_000) == 100_000 }
  }
}

spec fn printed_millionths(chance: Fraction) -> Int {
  if chance.is_ratio(0, 1) { return 0 }
  if chance.is_ratio(1, 1) { return 1_000_000 }
  min(max(10 * nearest(chance, 100_000), 1), 999_999)
}

spec fn printed_rank(value: Fraction, scale: Int) -> Int {
  if value.is_ratio(0, 1) { 0 } else { 1 + nearest(value, scale) }
}

// How many last digits `value` is printed as, if `scale` of them make one.
pub spec fn nearest(value: Fraction, scale: Int) -> Int {
  (2 * value.numerator.value() * scale + value.denominator.value())
    / (2 * value.denominator.value())
}

// `figure` is printed within 0.51 of a last digit of `exact`.
pub spec fn prints_close_to(figure: Fraction, exact: Fraction, scale: Int) -> Bool {
  error = nearest(figure, scale) * exact.denominator.value() - exact.numerator.value() * scale
  -51 * exact.denominator.value() <= 100 * error <= 51 * exact.denominator.value()
}

// That holds if limits on both are within a hundredth of a last digit of each other.
pub proof fn close_figures_print_closely(
  figure: Fraction,
  exact: Fraction,
  scale: Int,
  low: Int,
  high: Int,
  below: Int,
) {
  require scale > 0, below > 0, 100 * scale * (high - low) <= below
  require figure.is_between(low, high, below), exact.is_between(low, high, below)
  claim prints_close_to(figure, exact, scale)

  rounds_between(figure, scale, low, high, below)
}

pub proof fn rounds_between(value: Fraction, scale: Int, low: Int, high: Int, below: Int) {
  require scale > 0, below > 0, value.is_between(low, high, below)
  claim 2 * scale * low - below < 2 * nearest(value, scale) * below <= 2 * scale * high + below
}

// It has no digit but 0, as in "0%" or "0.00".
spec fn reads_as_none(text: [u8]) -> Bool {
  not any letter in text { '1' <= letter <= '9' }
}

// It starts as "100%" or "100.000%" does.
spec fn reads_as_certain(text: [u8]) -> Bool { text.starts_with("100") }

// Returns the whole number that's nearest to `value` times `scale`. A half rounds up.
pub fn rounded(value: Fraction, scale: Size) -> Nat {
  spec error = result.value() * value.denominator.value() - value.numerator.value() * scale
  claim -value.denominator.value() < 2 * error <= value.denominator.value()
  claim result.value() == nearest(value, scale)

  doubled = value.numerator.mul(nat(2 * scale)).add(value.denominator)
  (doubled.div_rem(value.denominator.mul(nat(2))) else panic("a denominator isn't zero")).quotient
}

fn with_point(units: Nat, places: Size) -> Text {
  claim if units.value() > 0 { not reads_as_none(result) }

  // Less than 100 has at most two digits before its point.
  claim if places == 3 and units.value() < 100_000 {
    result.size >= 3 and (result[1] == '.' or result[2] == '.')
  }

  digits = units.decimal()
  if digits.size <= places { return "0.{digits.pad_start(places, '0')}" }
  point = digits.size - places
  "{digits[..point].with_commas()}.{digits[point..]}"
}
