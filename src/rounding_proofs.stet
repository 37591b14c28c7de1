// Why `nearest` gives the nearest float. Throughout, a number is `numerator / denominator` of the
// precision's smallest subnormals.
part of rounding

// Whether `value` is significand × 2^scale, or is infinity in place of something at least as large.
spec fn stands_for(value: Float, significand: Int, scale: Int) -> Bool {
  units = significand * power(2, scale)
  if value.kind() == :infinity { return value.units() <= units }
  value.is_finite() and value.units() == units and value.fraction % 2 == significand % 2
}

// Whether the number is at least the smallest float of that scale.
spec fn reaches_scale(numerator: Int, denominator: Int, scale: Int, precision: Precision) -> Bool {
  scale == 0 or precision.hidden_bit() * power(2, scale) * denominator <= numerator
}

proof fn scale_is_not_too_large(
  numerator: Int,
  denominator: Int,
  scale: Int,
  precision: Precision,
) {
  require numerator >= 0, denominator > 0
  require scale == max(big.bit_size(numerator / denominator) - (precision.fraction_bits + 1), 0)
  claim reaches_scale(numerator, denominator, scale, precision)

  if scale > 0 {
    big.bit_size_lower_bound(numerator / denominator)
    big.exponents_add(2, precision.fraction_bits, scale)
  }
}

// The number lies between the first floats of this scale and the next, so it rounds past neither.
proof fn significand_fits(
  significand: Int,
  scale: Int,
  numerator: Int,
  denominator: Int,
  precision: Precision,
) {
  require numerator >= 0, denominator > 0
  require scale == max(big.bit_size(numerator / denominator) - (precision.fraction_bits + 1), 0)
  require is_rounded_quotient(significand, numerator, denominator * power(2, scale), :half_even)
  claim 0 <= significand <= 2 * precision.hidden_bit()
  claim scale == 0 or significand >= precision.hidden_bit()

  scale_is_not_too_large(numerator, denominator, scale, precision)
  big.bit_size_upper_bound(numerator / denominator)
  big.power_of_two_is_monotonic(
    big.bit_size(numerator / denominator),
    precision.fraction_bits + 1 + scale,
  )
  big.exponents_add(2, precision.fraction_bits + 1, scale)

  // So the number is below the next scale's first float.
  prove numerator < 2 * precision.hidden_bit() * power(2, scale) * denominator
}

proof fn rounded_is_nearest(
  chosen: Float,
  significand: Int,
  scale: Int,
  numerator: Int,
  denominator: Int,
) {
  require numerator >= 0, denominator > 0, scale >= 0
  require reaches_scale(numerator, denominator, scale, chosen.precision)
  require is_rounded_quotient(significand, numerator, denominator * power(2, scale), :half_even)
  require stands_for(chosen, significand, scale)
  claim is_nearest(chosen, numerator, denominator)

  prove every other: Float {
    if other.precision == chosen.precision and not other.is_nan() {
      wins(chosen.units(), chosen.fraction % 2 == 0, other.units(), numerator, denominator)
    }
  } by {
    rounded_beats_float(significand, scale, other, numerator, denominator)
    if chosen.kind() == :infinity {
      units_grow(other, chosen)
      cap_wins(
        chosen.units(),
        significand * power(2, scale),
        significand % 2 == 0,
        other.units(),
        numerator,
        denominator,
      )
    }
  }
}

// A float of this scale or a larger one is a multiple of 2^scale. One of a smaller scale is below
// this scale's first float, which is such a multiple and is nearer.
proof fn rounded_beats_float(
  significand: Int,
  scale: Int,
  other: Float,
  numerator: Int,
  denominator: Int,
) {
  require numerator >= 0, denominator > 0, scale >= 0
  require reaches_scale(numerator, denominator, scale, other.precision)
  require is_rounded_quotient(significand, numerator, denominator * power(2, scale), :half_even)
  claim wins(
    significand * power(2, scale),
    significand % 2 == 0,
    other.units(),
    numerator,
    denominator,
  )

  step = power(2, scale)
  hidden = other.precision.hidden_bit()
  if other.scale() >= scale {
    multiple = other.significand() * power(2, other.scale() - scale)
    big.exponents_add(2, other.scale() - scale, scale)

    // So the other float is one of the multiples that the rounding chose among.
    prove other.units() == multiple * step
    rounded_beats_multiple(significand, multiple, step, numerator, denominator)
  } else {
    prove other.units() < hidden * step

    // The rounded value wins against this scale's first float, and so against all below it.
    rounded_beats_multiple(significand, hidden, step, numerator, denominator)
  }
}

proof fn rounded_beats_multiple(
  rounded: Int,
  other: Int,
  step: Int,
  numerator: Int,
  denominator: Int,
) {
  require denominator > 0, step > 0
  require is_rounded_quotient(rounded, numerator, denominator * step, :half_even)
  claim wins(rounded * step, rounded % 2 == 0, other * step, numerator, denominator)
}

// Lowering the winner to a cap doesn't let anything below the cap win.
proof fn cap_wins(
  cap: Int,
  winner: Int,
  is_even: Bool,
  other: Int,
  numerator: Int,
  denominator: Int,
) {
  require denominator > 0, other <= cap <= winner
  require wins(winner, is_even, other, numerator, denominator)
  claim wins(cap, true, other, numerator, denominator)
}

// What's nearest to a ratio doesn't depend on how the ratio is written.
proof fn nearest_to_same_ratio(chosen: Float, a: Int, b: Int, c: Int, d: Int) {
  require b > 0, d > 0, a * d == c * b
  require is_nearest(chosen, a, b)
  claim is_nearest(chosen, c, d)

  prove every other: Float {
    if other.precision == chosen.precision and not other.is_nan() {
      wins(chosen.units(), chosen.fraction % 2 == 0, other.units(), c, d)
    }
  } by {
    scaling_keeps_winner(chosen.units(), chosen.fraction % 2 == 0, other.units(), a, b, d)
    scaling_keeps_winner(chosen.units(), chosen.fraction % 2 == 0, other.units(), c, d, b)
  }
}

proof fn scaling_keeps_winner(
  chosen: Int,
  is_even: Bool,
  other: Int,
  numerator: Int,
  denominator: Int,
  factor: Int,
) {
  require factor > 0
  claim wins(chosen, is_even, other, numerator * factor, denominator * factor)
    == wins(chosen, is_even, other, numerator, denominator)
}

proof fn tiny_lands_on_zero(number: BigDecimal, precision: Precision) {
  require is_far_too_small(number, precision)
  claim is_nearest(
    Float.zero(precision, number.is_negative),
    numerator_of(number, precision),
    denominator_of(number),
  )

  digits = number.digits.value()
  places = precision.binary_places()
  if digits > 0 {
    size = big.bit_size(digits)
    big.exponents_add(2, size, places + 1)
    big.power_of_two_is_monotonic(size + places + 1, -number.exponent.value())
    tens_outgrow_twos(-number.exponent.value())
    mul_monotonic(digits + 1, power(2, size), power(2, places))
  }
}

proof fn huge_lands_on_infinity(number: BigDecimal, precision: Precision) {
  require is_far_too_large(number, precision)
  claim is_nearest(
    Float.infinity(precision, number.is_negative),
    numerator_of(number, precision),
    denominator_of(number),
  )

  infinity = Float.infinity(precision, number.is_negative)
  exponent = number.exponent.value()
  places = precision.binary_places()
  big.exponents_add(2, precision.fraction_bits, precision.special_exponent() - 1)
  big.exponents_add(2, precision.bias() + 1, places)
  big.power_of_two_is_monotonic(precision.bias() + 1, exponent)
  tens_outgrow_twos(exponent)
  infinity_is_nearest(infinity, numerator_of(number, precision))
}

proof fn infinity_is_nearest(infinity: Float, whole: Int) {
  require infinity.kind() == :infinity, infinity.units() <= whole
  claim is_nearest(infinity, whole, 1)

  prove every other: Float {
    if other.precision == infinity.precision and not other.is_nan() {
      other.units() <= infinity.units()
    }
  } by {
    units_grow(other, infinity)
  }
}
