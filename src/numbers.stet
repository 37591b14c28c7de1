// A number as the user types it, alone or in a calculation: a decimal, an infinity, a NaN or a
// bit pattern.
import ./decimals { BigDecimal }
import ./exact
import ./float { Float, Precision }
import ./fractions { Fraction }
import ./numerals { Numeral }
import ./patterns
import ./ratios { Ratio }
import ./rounding

// A pattern's precision is the one that it was written in.
pub type Number =
  | decimal(BigDecimal)
  | infinity(is_negative: Bool)
  | nan(is_negative: Bool)
  | pattern(Float)

pub fn parse(text: Str) -> Number? {
  claim every number: Number {
    (result == number) == number.is_written(text.trim().lower_ascii())
  } by {
    if number is :decimal(wanted) and result is some(:decimal(found)) {
      wanted.digits.equals_by_value(found.digits)
      wanted.exponent.equals_by_value(found.exponent)
    }
  }

  lowercase = text.trim().lower_ascii()
  if patterns.parse(lowercase) is some(pattern) { return Number.pattern(pattern) }

  (is_negative, unsigned) = decimals.split_sign(lowercase)
  match unsigned {
    "inf" | "infinity" => Number.infinity(is_negative)
    "nan" => Number.nan(is_negative)
    else => Number.decimal(try decimals.parse(text.trim()))
  }
}

// Whether the text, which is in lowercase, is a way to write this.
pub spec fn Number.is_written(self, text: [u8]) -> Bool {
  match self {
    :decimal(decimal) => any numeral: Numeral {
      numeral.is_written(text) and numeral.is_read_as(decimal)
    }
    :infinity(is_negative) =>
      is_word(text, is_negative, "inf") or is_word(text, is_negative, "infinity")
    :nan(is_negative) => is_word(text, is_negative, "nan")
    :pattern(pattern) => patterns.is_written(text, pattern)
  }
}

spec fn is_word(text: [u8], is_negative: Bool, word: [u8]) -> Bool {
  if is_negative { text == "-" + word } else { text == word or text == "+" + word }
}

pub fn Number.stored_in(self, precision: Precision) -> Float {
  claim result.precision == precision and @lands_on(result)

  match self {
    :decimal(decimal) => rounding.nearest(decimal, precision)
    :infinity(is_negative) => Float.infinity(precision, is_negative)
    :nan(is_negative) => Float.quiet_nan(precision, is_negative)
    :pattern(pattern) => rounding.convert(pattern, precision)
  }
}

// Whether `stored` is what this should become in that precision.
pub spec fn Number.lands_on(self, stored: Float) -> Bool {
  match self {
    :decimal(decimal) => rounding.rounds_to(decimal, stored)
    :infinity(is_negative) => stored.kind() == :infinity and stored.is_negative == is_negative
    :nan(is_negative) => stored.kind() == :quiet_nan
      and stored.is_negative == is_negative
      and stored.fraction == stored.precision.quiet_bit()
    :pattern(pattern) => rounding.converts_to(pattern, stored)
  }
}

// Returns none for an infinity or a NaN, however it was written.
pub fn Number.as_decimal(self) -> BigDecimal? {
  claim if self is :decimal(decimal) { result == decimal }
  claim if self is :pattern(pattern) { result == exact.value_of(pattern) }
  claim if self is :infinity(_) | :nan(_) { result is none }

  match self {
    :decimal(decimal) => decimal
    :pattern(pattern) => exact.value_of(pattern)
    :infinity(_) | :nan(_) => none
  }
}

// The same value, for a number whose exponent is small enough to multiply out.
pub fn Number.as_ratio(self) -> Ratio? {
  claim match result {
    some(ratio) => @as_fraction() == ratio.value()
    none => @as_fraction() is none
  }

  match self {
    :decimal(decimal) => ratios.from_decimal(decimal)
    :pattern(pattern) if pattern.is_finite() => exact.ratio_of(pattern)
    :pattern(_) | :infinity(_) | :nan(_) => none
  }
}

pub spec fn Number.as_fraction(self) -> Fraction? {
  match self {
    :decimal(decimal) => fractions.of_decimal(decimal)
    :pattern(pattern) if pattern.is_finite() => fractions.of_float(pattern)
    else => none
  }
}

test "numbers, infinities and NaNs can be typed" {
  (text, bits) = each(
    (" 1.5 ", 0x3fc0_0000),
    ("inf", 0x7f80_0000),
    ("-Infinity", 0xff80_0000),
    ("+NaN", 0x7fc0_0000),
    ("-nan", 0xffc0_0000),
  )
  expect parse(text).map(number => Int(number.stored_in(:single).bits())) == bits
}

test "other words are refused" { expect parse(each("", "infinite", "--inf", "nan1")) is none }
