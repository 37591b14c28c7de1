// Decimal numbers of any size, which are read and written without losing a digit.
import big { Integer, Nat }
import system

// The number `digits` × 10^`exponent`. A zero keeps its sign.
pub data BigDecimal { is_negative: Bool, digits: Nat, exponent: Integer }

// A number that needs more zeros than this to write out is given an exponent instead. No float
// needs as many, but someone may type 1e-999999999.
const max_zeros = 2_000

// Returns whether the text starts with a minus sign, and what follows its sign.
pub fn split_sign(text: Str) -> (Bool, Str) {
  if text.strip_prefix("-") is some(rest) { (true, rest) } else { (false, text.trim_prefix("+")) }
}

// Reads a number such as 12, -0.5, .5, 5. or 6.02E+23.
pub fn parse(text: Str) -> BigDecimal? {
  lowercase = text.lower_ascii()
  (is_negative, unsigned) = split_sign(lowercase)
  (mantissa, exponent_text) = unsigned.cut('e')
  (whole, after_point) = mantissa.cut('.')
  places = after_point else ""
  digits = try Nat.parse_decimal("{whole}{places}", system.no_limit)
  exponent = try Integer.parse_decimal(exponent_text else "0", system.no_limit)
  BigDecimal { is_negative, digits, exponent: exponent.sub_int(places.size) }
}

// A number's digits from its first to its last that isn't 0, and the first one's power of ten.
type Significant { digits: Text, exponent: Integer }

fn BigDecimal.significant(self) -> Significant {
  all = @digits.decimal()
  last = all.bytes.find_last_where(digit => digit != '0')
    else return Significant { digits: "0", exponent: Integer.from_int(0) }

  Significant { digits: all[..last + 1], exponent: @exponent.add_int(all.size - 1) }
}

fn Significant.scientific(self, max_digits: Size) -> Text {
  require max_digits >= 1

  shown = @digits.first_bytes(max_digits)
  point = if shown.size > 1 { "." } else { "" }
  ellipsis = if shown.size < @digits.size { "…" } else { "" }
  "{shown[..1]}{point}{shown[1..]}{ellipsis}e{@exponent}"
}

// Returns none if that would take too many zeros.
fn Significant.positional(self) -> Text? {
  exponent = try @exponent.to_int()
  if not -max_zeros <= exponent <= max_zeros + @digits.size { return none }

  whole_size = exponent + 1
  if whole_size <= 0 { return "0." + "0".repeat(-whole_size) + @digits }
  if whole_size >= @digits.size { return @digits + "0".repeat(whole_size - @digits.size) }
  "{@digits[..whole_size]}.{@digits[whole_size..]}"
}

fn BigDecimal.sign(self) -> Str {
  if @is_negative { "-" } else { "" }
}

// Writes every digit, with no zeros at the end of a fraction.
pub fn BigDecimal.in_full(self) -> Text {
  significant = @significant()
  "{@sign()}{significant.positional() else significant.scientific(significant.digits.size)}"
}

// Writes the first digits and an exponent, as in 5.551…e-18. The digits are cut off and never
// rounded, so each one that's shown is right.
pub fn BigDecimal.in_brief(self, max_digits: Size) -> Text {
  require max_digits >= 1

  "{@sign()}{@significant().scientific(max_digits)}"
}
