// Finds the float that a decimal number lands on, in exact integer arithmetic.
import big { Integer, Nat, is_rounded_quotient, power }
import ./decimals { BigDecimal, tens_outgrow_twos }
import ./exact
import ./float { Float, Precision, units_grow }

part rounding_proofs

// Rounds to the nearest value, with ties to even. As in IEEE 754, a number lands on infinity if it
// would round to a value beyond the largest finite one.
pub fn nearest(number: BigDecimal, precision: Precision) -> Float {
  claim result.precision == precision and rounds_to(number, result)

  // These two are settled first, since an exponent such as 1e999999999's is too large to expand.
  if is_far_too_small(number, precision) {
    proof tiny_lands_on_zero(number, precision)
    return Float.zero(precision, number.is_negative)
  }

  if is_far_too_large(number, precision) {
    proof huge_lands_on_infinity(number, precision)
    return Float.infinity(precision, number.is_negative)
  }

  exponent = number.exponent.to_int() else panic("an exponent that's in range fits in an Int")
  ten = Nat.from_u64(10)
  numerator = number.digits.mul(ten.pow(max(exponent, 0))).shl(precision.binary_places())
  denominator = ten.pow(max(-exponent, 0))
  nearest_to_ratio(numerator, denominator, precision, number.is_negative)
}

// Gives a pattern's value in another precision.
pub fn convert(value: Float, precision: Precision) -> Float {
  claim result.precision == precision and converts_to(value, result)

  // A NaN keeps the top 23 bits of its fraction, or gets the lowest of them if none was set.
  claim if value.is_nan() and value.precision != precision {
    result.fraction == match precision {
      :single => max(value.fraction >> 29, 1)
      :double => value.fraction << 29
    }
  }

  if value.precision == precision { return value }
  if exact.value_of(value) is some(number) {
    converted = nearest(number, precision)
    proof nearest_to_same_ratio(
      converted,
      numerator_of(number, precision),
      denominator_of(number),
      value.units() * power(2, precision.binary_places()),
      power(2, value.precision.binary_places()),
    )
    return converted
  }

  // A NaN keeps the top of its fraction. If that's all zeros, it would turn into an infinity.
  moved = Precision.double.fraction_bits - Precision.single.fraction_bits
  top = if precision == :single { value.fraction >> moved } else { value.fraction << moved }
  fraction = if value.is_nan() and top == 0 { 1 } else { top }
  Float { ..Float.infinity(precision, value.is_negative), fraction }
}

// Whether `stored` has the number's sign, and is the nearest value in its precision.
pub spec fn rounds_to(number: BigDecimal, stored: Float) -> Bool {
  stored.is_negative == number.is_negative
    and is_nearest(stored, numerator_of(number, stored.precision), denominator_of(number))
}

// Whether `converted` is the nearest to `value` that its precision has. An infinity or a NaN stays
// what it is.
pub spec fn converts_to(value: Float, converted: Float) -> Bool {
  if converted.precision == value.precision { return converted == value }
  if converted.is_negative != value.is_negative { return false }
  if not value.is_finite() { return converted.kind() == value.kind() }
  is_nearest(
    converted,
    value.units() * power(2, converted.precision.binary_places()),
    power(2, value.precision.binary_places()),
  )
}

// A number's distance from zero, in the precision's smallest subnormals, is the ratio of these two.
// A power whose exponent is negative counts as 1.
spec fn numerator_of(number: BigDecimal, precision: Precision) -> Int {
  number.digits.value() * power(10, number.exponent.value()) * power(2, precision.binary_places())
}

spec fn denominator_of(number: BigDecimal) -> Int { power(10, -number.exponent.value()) }

// Whether no float's magnitude is nearer to the ratio, and `chosen` is even if another is as near.
pub spec fn is_nearest(chosen: Float, numerator: Int, denominator: Int) -> Bool {
  not chosen.is_nan() and every other: Float {
    if other.precision == chosen.precision and not other.is_nan() {
      wins(chosen.units(), chosen.fraction % 2 == 0, other.units(), numerator, denominator)
    }
  }
}

spec fn wins(chosen: Int, is_even: Bool, other: Int, numerator: Int, denominator: Int) -> Bool {
  chosen_miss = distance(chosen * denominator, numerator)
  other_miss = distance(other * denominator, numerator)
  chosen == other or chosen_miss < other_miss or (chosen_miss == other_miss and is_even)
}

spec fn distance(a: Int, b: Int) -> Int { max(a - b, b - a) }

// Returns true only for a number under half the smallest subnormal. Like the next test, it's rough,
// and counts a power of ten as just a power of two.
fn is_far_too_small(number: BigDecimal, precision: Precision) -> Bool {
  limit = Integer.from_int(-(number.digits.bit_length() + precision.binary_places()))
  number.digits.is_zero() or number.exponent.compare(limit) < 0
}

fn is_far_too_large(number: BigDecimal, precision: Precision) -> Bool {
  not number.digits.is_zero() and number.exponent.compare(Integer.from_int(precision.bias())) > 0
}

// The ratio counts the precision's smallest subnormals.
pub fn nearest_to_ratio(
  numerator: Nat,
  denominator: Nat,
  precision: Precision,
  is_negative: Bool,
) -> Float {
  require not denominator.is_zero()
  claim result.precision == precision and result.is_negative == is_negative
  claim is_nearest(result, numerator.value(), denominator.value())

  // Floats of this size are 2^scale apart, so round to a multiple of that.
  whole = numerator.div_rem(denominator) else panic("the denominator isn't 0")
  scale = max(whole.quotient.bit_length() - (precision.fraction_bits + 1), 0)
  rounded = numerator.to_integer().div_rounded(denominator.shl(scale).to_integer(), :half_even)
  significand = rounded?.to_int() else panic("a significand fits in an Int")
  proof significand_fits(significand, scale, numerator.value(), denominator.value(), precision)
  chosen = from_significand(significand, scale, precision, is_negative)
  proof scale_is_not_too_large(numerator.value(), denominator.value(), scale, precision)
  proof rounded_is_nearest(chosen, significand, scale, numerator.value(), denominator.value())
  chosen
}

// Returns significand × 2^scale smallest subnormals, or infinity if that's too large.
fn from_significand(
  significand: Size,
  scale: Size,
  precision: Precision,
  is_negative: Bool,
) -> Float {
  require significand <= 2 * precision.hidden_bit()
  require scale == 0 or significand >= precision.hidden_bit()
  claim result.precision == precision and result.is_negative == is_negative
  claim stands_for(result, significand, scale)

  // What's above the fraction is 0 for a subnormal, 1 for a hidden bit, or 2 if rounding carried.
  exponent = scale + significand / precision.hidden_bit()
  if exponent >= precision.special_exponent() { return Float.infinity(precision, is_negative) }
  Float { precision, is_negative, exponent, fraction: significand % precision.hidden_bit() }
}
