// Rounds exact figures for print. A figure that rounds to nothing, or a chance that rounds to
// certainty, is shown as a bound unless it's exactly that.

import big { Nat }
import ./fraction { Fraction, nat }

pub fn percent(chance: Fraction) -> Text {
  if chance.is_zero() { return "0%" }
  if chance.is_one() { return "100%" }
  thousandths = rounded(chance, 100_000)
  if thousandths.is_zero() { return "<0.001%" }
  if thousandths == nat(100_000) { return ">99.999%" }
  "{with_point(thousandths, 3)}%"
}

pub fn average_cars(cars: Fraction) -> Text {
  if cars.is_zero() { return "0" }
  hundredths = rounded(cars, 100)
  if hundredths.is_zero() { "<0.01" } else { with_point(hundredths, 2) }
}

// Returns the whole number that's nearest to `value` times `scale`. A half rounds up.
fn rounded(value: Fraction, scale: Size) -> Nat {
  spec error = result.value() * value.denominator.value() - value.numerator.value() * scale
  claim -value.denominator.value() < 2 * error <= value.denominator.value()

  doubled = value.numerator.mul(nat(2 * scale)).add(value.denominator)
  (doubled.div_rem(value.denominator.mul(nat(2))) else panic("a denominator isn't zero")).quotient
}

fn with_point(units: Nat, places: Size) -> Text {
  digits = units.decimal().pad_start(places + 1, '0')
  point = digits.size - places
  "{digits[..point]}.{digits[point..]}".with_commas()
}
