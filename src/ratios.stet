// Exact fractions of any size, for results such as 1/3 that no decimal can hold.
import big { Integer, Nat }
import ./decimals { BigDecimal }
import ./fractions { Fraction }

// It needn't be in lowest terms, and its zero has no sign.
pub data Ratio { numerator: Integer, denominator: Nat } where not denominator.is_zero()

pub spec fn Ratio.value(self) -> Fraction {
  Fraction { top: @numerator.value(), bottom: @denominator.value() }
}

// This multiplies the exponent out, so it's only for a number whose exponent has been limited.
pub fn from_decimal(number: BigDecimal) -> Ratio {
  claim result.value() == fractions.of_decimal(number)

  places = number.exponent.abs().to_int() else panic("the exponent is limited")
  scale = Nat.from_u64(10).pow(Size.of(places) else panic("the exponent is limited"))
  digits = Integer.from_sign_and_magnitude(number.is_negative, number.digits)
  if number.exponent.negative {
    Ratio { numerator: digits, denominator: scale }
  } else {
    Ratio { numerator: digits.mul(scale.to_integer()), denominator: Nat.from_u64(1) }
  }
}

pub fn Ratio.is_zero(self) -> Bool { @numerator.is_zero() }
pub fn Ratio.is_negative(self) -> Bool { @numerator.sign() < 0 }

pub fn Ratio.negated(self) -> Ratio { Ratio { ..self, numerator: @numerator.neg() } }
pub fn Ratio.abs(self) -> Ratio { Ratio { ..self, numerator: @numerator.abs() } }

pub fn Ratio.plus(self, other: Ratio) -> Ratio {
  claim result.value() == @value().plus(other.value())

  left = @numerator.mul(other.denominator.to_integer())
  right = other.numerator.mul(@denominator.to_integer())
  Ratio { numerator: left.add(right), denominator: @denominator.mul(other.denominator) }
}

pub fn Ratio.minus(self, other: Ratio) -> Ratio {
  claim result.value() == @value().minus(other.value())

  @plus(other.negated())
}

pub fn Ratio.times(self, other: Ratio) -> Ratio {
  claim result.value() == @value().times(other.value())

  Ratio {
    numerator: @numerator.mul(other.numerator),
    denominator: @denominator.mul(other.denominator),
  }
}

// Returns none if `other` is zero.
pub fn Ratio.divided_by(self, other: Ratio) -> Ratio? {
  claim (result is none) == (other.value().top == 0)
  claim if result is some(quotient) { quotient.value() == @value().over(other.value()) }

  if other.is_zero() { return none }
  @times(Ratio {
    numerator: Integer.from_sign_and_magnitude(other.is_negative(), other.denominator),
    denominator: other.numerator.magnitude,
  })
}

// Writes a decimal if that ends, and otherwise a fraction in lowest terms.
pub fn Ratio.in_full(self) -> Text {
  claim fractions.spells(result, @value())

  lowest = @in_lowest_terms()

  // A decimal that ends has a place for each 2 or 5 in its denominator, which has more bits.
  (number, is_complete) = lowest.cut_off(lowest.denominator.bit_length())
  if is_complete { return number.in_full() }
  "{lowest.numerator.decimal()}/{lowest.denominator.decimal()}"
}

// Writes the first digits and an exponent, cut off just as a decimal's are.
pub fn Ratio.in_brief(self, max_digits: u8) -> Text {
  require max_digits >= 1

  // Each bit that the denominator has over the numerator puts at most one zero after the point.
  places = max(@denominator.bit_length() - @numerator.magnitude.bit_length() + 1, 0) + max_digits
  (number, is_complete) = @cut_off(places)
  if is_complete { return number.in_brief(max_digits) }

  // A last 1, which is never shown, stands for the digits that go on.
  BigDecimal {
    ..number,
    digits: number.digits.mul(Nat.from_u64(10)).add(Nat.from_u64(1)),
    exponent: number.exponent.sub_int(1),
  }.in_brief(max_digits)
}

// Returns the decimal as far as that many places, and whether that's all of it.
fn Ratio.cut_off(self, places: Size) -> (BigDecimal, Bool) {
  claim result.0.is_negative == (@value().top < 0)
  claim result.1 == fractions.of_decimal(result.0).equals(@value())

  scaled = @numerator.magnitude.mul(Nat.from_u64(10).pow(places))
  division = scaled.div_rem(@denominator) else panic("the denominator isn't 0")
  number = BigDecimal {
    is_negative: @is_negative(),
    digits: division.quotient,
    exponent: Integer.from_int(-places),
  }

  (number, division.remainder.is_zero())
}

fn Ratio.in_lowest_terms(self) -> Ratio {
  claim result.value().equals(@value())

  common = @numerator.magnitude.gcd(@denominator)
  magnitude = divide_exactly(@numerator.magnitude, common)
  Ratio {
    numerator: Integer.from_sign_and_magnitude(@is_negative(), magnitude),
    denominator: divide_exactly(@denominator, common),
  }
}

// The library doesn't prove its gcd, so this checks that nothing is left over.
fn divide_exactly(multiple: Nat, divisor: Nat) -> Nat {
  claim divisor.value() > 0 and result.value() * divisor.value() == multiple.value()

  division = multiple.div_rem(divisor) else panic("a common divisor isn't 0")
  if not division.remainder.is_zero() { panic("a common divisor leaves no remainder") }
  division.quotient
}
