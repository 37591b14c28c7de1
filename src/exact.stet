// A float's exact decimal value, and the gap to its neighbor.
import big { Integer, Nat, power }
import ./decimals { BigDecimal }
import ./float { Float, Precision }
import ./fractions
import ./neighbors { Direction, neighbor }
import ./ratios { Ratio }

// Returns none for an infinity or a NaN.
pub fn value_of(value: Float) -> BigDecimal? {
  claim (result is not none) == value.is_finite()
  claim if result is some(number) {
    number.is_negative == value.is_negative and equals_units(number, value.units(), value.precision)
  }

  if not value.is_finite() { return none }
  units = Nat.from_u64(u64(value.significand())).shl(value.scale())
  from_units(value.is_negative, units, value.precision)
}

// As in rounding, infinity counts as lying one gap beyond the largest finite number. This means
// nothing for a NaN.
pub fn ratio_of(value: Float) -> Ratio {
  claim result.value() == fractions.of_float(value)

  units = Nat.from_u64(u64(value.significand())).shl(value.scale())
  Ratio {
    numerator: Integer.from_sign_and_magnitude(value.is_negative, units),
    denominator: Nat.from_u64(1).shl(value.precision.binary_places()),
  }
}

// The distance between two neighbors is always a power of two.
pub data Gap { power_of_two: Int, size: BigDecimal }

// Returns none unless the value and that neighbor are both finite.
pub fn gap(value: Float, direction: Direction) -> Gap? {
  claim (result is not none)
    == (value.is_finite() and neighbor(value, direction) is some(next) and next.is_finite())
  claim if result is some(found) and neighbor(value, direction) is some(next) {
    distance =
      max(next.signed_units() - value.signed_units(), value.signed_units() - next.signed_units())
    not found.size.is_negative
      and equals_units(found.size, distance, value.precision)
      and power(2, found.power_of_two + value.precision.binary_places()) == distance
  }

  next = try neighbor(value, direction)
  if not (value.is_finite() and next.is_finite()) { return none }

  // At a power of two, the gap toward zero is the smaller one.
  scale = min(value.scale(), next.scale())
  Gap {
    power_of_two: scale - value.precision.binary_places(),
    size: from_units(false, Nat.from_u64(1).shl(scale), value.precision),
  }
}

// Whether digits × 10^exponent = units × 2^-binary_places, with both sides multiplied out.
spec fn equals_units(number: BigDecimal, units: Int, precision: Precision) -> Bool {
  exponent = number.exponent.value()
  exponent <= 0
    and number.digits.value() * power(2, precision.binary_places()) == units * power(10, -exponent)
}

// Dividing by 2^n is the same as multiplying by 5^n and moving the point n places.
fn from_units(is_negative: Bool, units: Nat, precision: Precision) -> BigDecimal {
  claim result.is_negative == is_negative and equals_units(result, units.value(), precision)

  places = precision.binary_places()
  proof tens_split(places)
  BigDecimal {
    is_negative,
    digits: units.mul(Nat.from_u64(5).pow(places)),
    exponent: Integer.from_int(-places),
  }
}

proof fn tens_split(n: Int) { claim power(10, n) == power(5, n) * power(2, n) }
