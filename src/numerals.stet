// What a decimal number's text means. The claims on reading and on writing are both stated in these
// terms, and nothing here is run.
import big { power }
import ./decimals { BigDecimal }

// The pieces of a text such as -6.02e+23, in order. One that's left out is empty.
pub spec data Numeral {
  sign: List<u8>,
  whole: List<u8>,
  point: List<u8>,
  places: List<u8>,
  marker: List<u8>,
  exponent_sign: List<u8>,
  exponent: List<u8>,
}

// Whether the pieces make a number, and that's how it's written.
pub spec fn Numeral.is_written(self, text: [u8]) -> Bool {
  @is_well_formed()
    and text == @sign + @whole + @point + @places + @marker + @exponent_sign + @exponent
}

pub spec fn Numeral.is_well_formed(self) -> Bool {
  is_sign(@sign)
    and are_digits(@whole + @places)
    and (@point == "." or (@point == "" and @places == ""))
    and if @marker == "e" {
      is_sign(@exponent_sign) and are_digits(@exponent)
    } else {
      @marker == "" and @exponent_sign == "" and @exponent == ""
    }
}

pub spec fn is_sign(text: [u8]) -> Bool { text == "" or text == "+" or text == "-" }

pub spec fn are_digits(text: [u8]) -> Bool {
  text.size > 0 and every c in text { '0' <= c <= '9' }
}

// The digits as a whole number, without their point.
pub spec fn Numeral.digits(self) -> Int { value_of_digits(@whole + @places, 10) }

// The power of ten that the last digit stands for.
pub spec fn Numeral.last_place(self) -> Int {
  exponent = value_of_digits(@exponent, 10)
  (if @exponent_sign == "-" { -exponent } else { exponent }) - @places.size
}

// Whether the number has the numeral's sign, its digits and its last place.
pub spec fn Numeral.is_read_as(self, number: BigDecimal) -> Bool {
  number.is_negative == (@sign == "-")
    and number.digits.value() == @digits()
    and number.exponent.value() == @last_place()
}

// Whether the text is a numeral for exactly this number. It may have more zeros, or fewer.
pub spec fn spells(text: [u8], number: BigDecimal) -> Bool {
  any numeral: Numeral {
    numeral.is_written(text)
      and number.is_negative == (numeral.sign == "-")
      and is_same_amount(
        numeral.digits(),
        numeral.last_place(),
        number.digits.value(),
        number.exponent.value(),
      )
  }
}

// Whether a × 10^m = b × 10^n. A power whose exponent is negative counts as 1.
pub spec fn is_same_amount(a: Int, m: Int, b: Int, n: Int) -> Bool {
  a * power(10, m - n) == b * power(10, n - m)
}
