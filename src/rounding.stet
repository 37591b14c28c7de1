// Finds the float that a decimal number lands on, in exact integer arithmetic.
import big { Nat }
import ./decimals { BigDecimal }
import ./float { Float, Precision }

// Rounds to the nearest value, with ties to even. As in IEEE 754, a number lands on infinity if it
// would round to a value beyond the largest finite one.
pub fn nearest(number: BigDecimal, precision: Precision) -> Float {
  // These two are settled first, since an exponent such as 1e999999999's is too large to expand.
  if is_far_too_small(number, precision) { return Float.zero(precision, number.is_negative) }
  if is_far_too_large(number, precision) { return Float.infinity(precision, number.is_negative) }

  exponent = number.exponent.to_int() else panic("an exponent that's in range fits in an Int")
  ten = Nat.from_u64(10)
  numerator = number.digits.mul(ten.pow(max(exponent, 0))).shl(precision.binary_places())
  denominator = ten.pow(max(-exponent, 0))
  nearest_to_ratio(numerator, denominator, precision, number.is_negative)
}

// Returns true only for a number under half the smallest subnormal. Like the next test, it's rough,
// and counts a power of ten as just a power of two.
fn is_far_too_small(number: BigDecimal, precision: Precision) -> Bool {
  number.digits.is_zero()
    or number.exponent.add_int(number.digits.bit_length() + precision.binary_places()).sign() < 0
}

fn is_far_too_large(number: BigDecimal, precision: Precision) -> Bool {
  not number.digits.is_zero() and number.exponent.sub_int(precision.bias()).sign() > 0
}

// The ratio counts the precision's smallest subnormals.
fn nearest_to_ratio(
  numerator: Nat,
  denominator: Nat,
  precision: Precision,
  is_negative: Bool,
) -> Float {
  require not denominator.is_zero()

  // Floats of this size are 2^scale apart, so round to a multiple of that.
  whole = numerator.div_rem(denominator) else panic("the denominator isn't 0")
  scale = max(whole.quotient.bit_length() - (precision.fraction_bits + 1), 0)
  rounded = numerator.to_integer().div_rounded(denominator.shl(scale).to_integer(), :half_even)
  significand = rounded?.to_int() else panic("a significand fits in an Int")
  from_significand(significand, scale, precision, is_negative)
}

// Returns significand × 2^scale smallest subnormals, or infinity if that's too large.
fn from_significand(
  significand: Size,
  scale: Size,
  precision: Precision,
  is_negative: Bool,
) -> Float {
  require significand <= 2 * precision.hidden_bit()
  require scale == 0 or significand >= precision.hidden_bit()

  // What's above the fraction is 0 for a subnormal, 1 for a hidden bit, or 2 if rounding carried.
  exponent = scale + significand / precision.hidden_bit()
  if exponent >= precision.special_exponent() { return Float.infinity(precision, is_negative) }
  Float { precision, is_negative, exponent, fraction: significand % precision.hidden_bit() }
}
