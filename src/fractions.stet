// School arithmetic on fractions. The claims on calculations are stated in these terms, and nothing
// here is run.
import big { power }
import ./decimals { BigDecimal }
import ./float { Float }
import ./numerals

// The bottom is always positive.
pub spec data Fraction { top: Int, bottom: Int }

// A power whose exponent is negative counts as 1.
pub spec fn of_decimal(number: BigDecimal) -> Fraction {
  size = number.digits.value() * power(10, number.exponent.value())
  Fraction {
    top: if number.is_negative { -size } else { size },
    bottom: power(10, -number.exponent.value()),
  }
}

pub spec fn of_float(value: Float) -> Fraction {
  Fraction { top: value.signed_units(), bottom: power(2, value.precision.binary_places()) }
}

pub spec fn Fraction.equals(self, other: Fraction) -> Bool {
  @top * other.bottom == other.top * @bottom
}

pub spec fn Fraction.negated(self) -> Fraction { Fraction { top: -@top, bottom: @bottom } }
pub spec fn Fraction.abs(self) -> Fraction { Fraction { top: max(@top, -@top), bottom: @bottom } }

pub spec fn Fraction.plus(self, other: Fraction) -> Fraction {
  Fraction { top: @top * other.bottom + other.top * @bottom, bottom: @bottom * other.bottom }
}

pub spec fn Fraction.minus(self, other: Fraction) -> Fraction {
  Fraction { top: @top * other.bottom - other.top * @bottom, bottom: @bottom * other.bottom }
}

pub spec fn Fraction.times(self, other: Fraction) -> Fraction {
  Fraction { top: @top * other.top, bottom: @bottom * other.bottom }
}

// This means nothing if `other` is zero.
pub spec fn Fraction.over(self, other: Fraction) -> Fraction {
  quotient = Fraction { top: @top * other.bottom, bottom: @bottom * other.top }
  if other.top < 0 { Fraction { top: -quotient.top, bottom: -quotient.bottom } } else { quotient }
}

// Whether the text is exactly this number, as a decimal or as a fraction with any minus first.
pub spec fn spells(text: [u8], wanted: Fraction) -> Bool {
  is_decimal = any number: BigDecimal {
    numerals.spells(text, number)
      and of_decimal(number).equals(wanted)
      and number.is_negative == (wanted.top < 0)
  }

  is_decimal or any written: Fraction { written.is_written(text) and written.equals(wanted) }
}

pub spec fn Fraction.is_written(self, text: [u8]) -> Bool {
  @bottom > 0 and text == signed_decimal(@top) + "/" + decimal(@bottom)
}
