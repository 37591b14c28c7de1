// Decimal numbers of any size, which are read and written without losing a digit.
import big { Integer, Nat, power }
import system
import ./numerals { Numeral, are_digits, is_same_amount, spells }

part decimals_proofs

// The number `digits` × 10^`exponent`. A zero keeps its sign.
pub data BigDecimal { is_negative: Bool, digits: Nat, exponent: Integer }

// A number that needs more zeros than this to write out is given an exponent instead. No float
// needs as many, but someone may type 1e-999999999.
const max_zeros = 2_000

// Returns whether the text starts with a minus sign, and what follows its sign.
pub fn split_sign(text: Str) -> (Bool, Str) {
  if text.strip_prefix("-") is some(rest) { (true, rest) } else { (false, text.trim_prefix("+")) }
}

// Reads a number such as 12, -0.5, .5, 5. or 6.02E+23.
pub fn parse(text: Str) -> BigDecimal? {
  // Every numeral is read, as just what it says, and nothing else is.
  claim every numeral: Numeral {
    if numeral.is_written(text.lower_ascii()) {
      result is some(number) and numeral.is_read_as(number)
    }
  } by {
    if numeral.is_written(text.lower_ascii()) { pieces_are_unique(numeral, text.lower_ascii()) }
  }

  claim if result is not none {
    any numeral: Numeral { numeral.is_written(text.lower_ascii()) }
  }

  lowercase = text.lower_ascii()
  proof pieces_make_text(lowercase)
  spec pieces = pieces_of(lowercase)
  (is_negative, unsigned) = split_sign(lowercase)
  (mantissa, exponent_text) = unsigned.cut('e')
  (whole, after_point) = mantissa.cut('.')
  places = after_point else ""
  prove is_negative == (pieces.sign == "-") and whole == pieces.whole and places == pieces.places
  digits = try Nat.parse_decimal("{whole}{places}", system.no_limit)
  exponent = if exponent_text is some(written) {
    try parse_exponent(written)
  } else {
    Integer.from_int(0)
  }

  BigDecimal { is_negative, digits, exponent: exponent.sub_int(places.size) }
}

// `Integer.parse_decimal` does the same, but makes no claim about a + or leading zeros.
fn parse_exponent(text: Str) -> Integer? {
  (is_negative, digits) = split_sign(text)
  Integer.from_sign_and_magnitude(is_negative, try Nat.parse_decimal(digits, system.no_limit))
}

// Returns none if the two are so far apart in size that the answer would be mostly filler, as the
// billion nines of 1 - 1e-999999999 would.
pub fn BigDecimal.minus(self, other: BigDecimal) -> BigDecimal? {
  claim if result is some(difference) {
    exponent = difference.exponent.value()
    @is_multiple_of(exponent)
      and other.is_multiple_of(exponent)
      and difference.count_of(exponent) == @count_of(exponent) - other.count_of(exponent)
  }

  claim if result is none { @dwarfs(other) or other.dwarfs(self) }
  claim (result is some(difference) and difference.digits.value() == 0) == @is_equal_to(other) by {
    dwarfed_is_unequal(self, other)
    dwarfed_is_unequal(other, self)
  }

  // A zero's exponent means nothing, and may be huge.
  if other.digits.is_zero() { return self }
  if @digits.is_zero() {
    return BigDecimal { ..other, is_negative: not other.is_negative }
  }

  proof dwarfs_if_far_above(self, other)
  proof dwarfs_if_far_above(other, self)
  limit = max_zeros + @digits.bit_length() + other.digits.bit_length()
  apart = try @exponent.sub(other.exponent).to_int()
  if not (-limit <= apart <= limit) { return none }

  difference = @shifted(max(apart, 0)).sub(other.shifted(max(-apart, 0)))
  BigDecimal {
    is_negative: difference.negative,
    digits: difference.magnitude,
    exponent: if apart > 0 { other.exponent } else { @exponent },
  }
}

// The signed digits, with zeros added at the end.
fn BigDecimal.shifted(self, zeros: Size) -> Integer {
  Integer.from_sign_and_magnitude(@is_negative, @digits.mul(Nat.from_u64(10).pow(zeros)))
}

// The two zeros count as equal.
pub spec fn BigDecimal.is_equal_to(self, other: BigDecimal) -> Bool {
  if @digits.value() == 0 or other.digits.value() == 0 {
    return @digits.value() == other.digits.value()
  }

  @is_negative == other.is_negative
    and is_same_amount(
      @digits.value(),
      @exponent.value(),
      other.digits.value(),
      other.exponent.value(),
    )
}

// Whether the number is plainly a whole multiple of 10^exponent.
spec fn BigDecimal.is_multiple_of(self, exponent: Int) -> Bool {
  @digits.value() == 0 or exponent <= @exponent.value()
}

// How many times 10^exponent goes into a number that's a multiple of it.
spec fn BigDecimal.count_of(self, exponent: Int) -> Int {
  count = @digits.value() * power(10, @exponent.value() - exponent)
  if @is_negative { -count } else { count }
}

// Whether this is over 10^2000 times the size of `other`, which isn't zero.
spec fn BigDecimal.dwarfs(self, other: BigDecimal) -> Bool {
  apart = @exponent.value() - other.exponent.value()
  apart >= 2_000 and 0 < other.digits.value() < @digits.value() * power(10, apart - 2_000)
}

// A number's digits from its first to its last that isn't 0, and the first one's power of ten.
type Significant { digits: Text, exponent: Integer }
  claim are_digits(@digits)

spec fn Significant.value(self) -> Int { value_of_digits(@digits, 10) }
spec fn Significant.last_place(self) -> Int { @exponent.value() - (@digits.size - 1) }

fn BigDecimal.significant(self) -> Significant {
  claim is_same_amount(result.value(), result.last_place(), @digits.value(), @exponent.value())

  all = @digits.decimal()
  proof decimal_back(@digits.value())
  last = all.bytes.find_last_where(digit => digit != '0')
    else return Significant { digits: "0", exponent: Integer.from_int(0) }

  proof trailing_zeros_multiply(all[..last + 1], all[last + 1..])
  Significant { digits: all[..last + 1], exponent: @exponent.add_int(all.size - 1) }
}

fn Significant.scientific(self, max_digits: Size) -> Text {
  require max_digits >= 1
  claim if max_digits >= @digits.size { spells_unsigned(result, @value(), @last_place()) }

  proof scientific_spells(@digits, @exponent.value())
  shown = @digits.first_bytes(max_digits)
  point = if shown.size > 1 { "." } else { "" }
  ellipsis = if shown.size < @digits.size { "…" } else { "" }
  "{shown[..1]}{point}{shown[1..]}{ellipsis}e{@exponent.decimal()}"
}

// Returns none if that would take too many zeros.
fn Significant.positional(self) -> Text? {
  claim if result is some(text) { spells_unsigned(text, @value(), @last_place()) }

  exponent = try @exponent.to_int()
  if not -max_zeros <= exponent < max_zeros + @digits.size { return none }

  whole_size = exponent + 1
  if whole_size <= 0 {
    zeros = "0".repeat(-whole_size)
    proof fraction_spells(zeros, @digits)
    return "0.{zeros}{@digits}"
  }

  if whole_size >= @digits.size {
    zeros = "0".repeat(whole_size - @digits.size)
    proof whole_spells(@digits, zeros)
    return @digits + zeros
  }

  proof mixed_spells(@digits, whole_size)
  "{@digits[..whole_size]}.{@digits[whole_size..]}"
}

fn BigDecimal.sign(self) -> Str {
  if @is_negative { "-" } else { "" }
}

// Writes every digit, with no zeros at the end of a fraction.
pub fn BigDecimal.in_full(self) -> Text {
  claim spells(result, self)

  significant = @significant()
  unsigned = significant.positional() else significant.scientific(significant.digits.size)
  proof signed_spells(self, unsigned, significant.value(), significant.last_place())
  "{@sign()}{unsigned}"
}

// Writes the first digits and an exponent, as in 5.551…e-18. The digits are cut off and never
// rounded, so each one that's shown is right.
pub fn BigDecimal.in_brief(self, max_digits: Size) -> Text {
  require max_digits >= 1

  "{@sign()}{@significant().scientific(max_digits)}"
}
