// A float's bits in hexadecimal, such as 0x3f800000. The title shows them, and the user types them.
import ./float { Float, Precision }

const prefix = "0x"

fn digit_count(precision: Precision) -> Size { precision.width() / 4 }

pub fn in_hex(value: Float) -> Text {
  claim is_written(result, value) and result == result.trim().lower_ascii()

  prefix + value.bits().hex(digit_count(value.precision))
}

// Whether the text begins as a pattern does, in either case. The rest may be mistyped.
pub fn has_prefix(text: [u8]) -> Bool { text.first_items(prefix.size).equals_no_case_ascii(prefix) }

// The count of digits says which precision it is.
pub fn parse(lowercase: Str) -> Float? {
  claim every value: Float { (result == value) == is_written(lowercase, value) }

  digits = try lowercase.strip_prefix(prefix)
  precision = try Precision.all.first_where(known => digit_count(known) == digits.size)
  var bits: u64 = 0
  for digit in digits.bytes { bits = bits * 16 + u64(try digit.to_digit(16)) }
  Float.from_bits(precision, bits)
}

// Whether the text, which is in lowercase, is a way to write these bits.
pub spec fn is_written(text: [u8], value: Float) -> Bool {
  text.size == 2 + (if value.precision == :single { 8 } else { 16 })
    and text[..2] == "0x"
    and (every c in text[2..] { digit_of(c) < 16 })
    and value_of_digits(text[2..], 16) == value.bits()
}
