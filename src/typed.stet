// A number as the user types it, alone or in a calculation: a decimal number, an infinity or a NaN.
import ./decimals { BigDecimal }
import ./float { Float, Precision }
import ./numerals { Numeral }
import ./rounding

pub type Typed = number(BigDecimal) | infinity(is_negative: Bool) | nan(is_negative: Bool)

pub fn parse(text: Str) -> Typed? {
  claim every typed: Typed {
    (result == typed) == typed.is_written(text.trim().lower_ascii())
  } by {
    if typed is :number(wanted) and result is some(:number(found)) {
      wanted.digits.equals_by_value(found.digits)
      wanted.exponent.equals_by_value(found.exponent)
    }
  }

  lowercase = text.trim().lower_ascii()
  (is_negative, unsigned) = decimals.split_sign(lowercase)
  match unsigned {
    "inf" | "infinity" => Typed.infinity(is_negative)
    "nan" => Typed.nan(is_negative)
    else => Typed.number(try decimals.parse(text.trim()))
  }
}

// Whether the text, which is in lowercase, is a way to write this.
pub spec fn Typed.is_written(self, text: [u8]) -> Bool {
  match self {
    :number(number) => any numeral: Numeral {
      numeral.is_written(text) and numeral.is_read_as(number)
    }
    :infinity(is_negative) =>
      is_word(text, is_negative, "inf") or is_word(text, is_negative, "infinity")
    :nan(is_negative) => is_word(text, is_negative, "nan")
  }
}

spec fn is_word(text: [u8], is_negative: Bool, word: [u8]) -> Bool {
  if is_negative { text == "-" + word } else { text == word or text == "+" + word }
}

pub fn Typed.stored_in(self, precision: Precision) -> Float {
  claim result.precision == precision and @lands_on(result)

  match self {
    :number(number) => rounding.nearest(number, precision)
    :infinity(is_negative) => Float.infinity(precision, is_negative)
    :nan(is_negative) => Float.quiet_nan(precision, is_negative)
  }
}

// Whether `stored` is what this should become in that precision.
pub spec fn Typed.lands_on(self, stored: Float) -> Bool {
  match self {
    :number(number) => rounding.rounds_to(number, stored)
    :infinity(is_negative) => stored.kind() == :infinity and stored.is_negative == is_negative
    :nan(is_negative) => stored.kind() == :quiet_nan
      and stored.is_negative == is_negative
      and stored.fraction == stored.precision.quiet_bit()
  }
}

test "numbers, infinities and NaNs can be typed" {
  (text, bits) = each(
    (" 1.5 ", 0x3fc0_0000),
    ("inf", 0x7f80_0000),
    ("-Infinity", 0xff80_0000),
    ("+NaN", 0x7fc0_0000),
    ("-nan", 0xffc0_0000),
  )
  expect parse(text).map(typed => Int(typed.stored_in(:single).bits())) == bits
}

test "other words are refused" { expect parse(each("", "infinite", "--inf", "nan1")) is none }
